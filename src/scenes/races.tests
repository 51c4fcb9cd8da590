// Uploads that race with other requests, or are cut off by a fault.
import tasks
import server/scenarios { TestClient }
import ./helpers {
  Sent, add_staff, ann_rows, ask_in_force, encoded, firm_system, grouped, ill_bands, in_force_json,
  instrument_sheet, instruments_file, liq_bands, listing_only, log_in, marked_sheet, orders_file,
  send_form, sheet, totals_at, under_key, upload, with_server,
}

// An upload whose one order says which upload it is. An even one has a group, which says so too.
fn numbered(number: Int) -> Sent {
  sent = Sent { orders: orders_file("n{number},ann,ABC,buy,10.12") }
  if number % 2 == 1 { return sent }
  Sent {
    ..sent,
    table: "group,from,to,tick\ng{number},0,,0.05\n",
    instruments: instruments_file("ABC,g{number}"),
  }
}

// It also expects an even upload's instruments to be wherever its report is, and nowhere else, and
// any upload's totals to be there too.
fn has_report(staff: TestClient, revision: Int, number: Int) -> Bool {
  report = staff.get("/tables/2027-04-01/report?revision={revision}")
  is_there = report.body == marked_sheet(["ann,n{number},ABC,buy,10.12,move,10.1,"])
  listed = staff.get("/tables/2027-04-01/instruments?revision={revision}")
  expect (listed.body == instrument_sheet(["ABC,g{number}"])) == (is_there and number % 2 == 0)
  if is_there {
    history = staff.get("/tables")
    expect totals_at(history, history.int_at("tables.size") - revision)
      == if number % 2 == 0 { "1 1 0, g{number} 1 1 1 0" } else { "1 1 0" }
  }

  is_there
}

test "uploads at the same time each get their own revision and report" with scenarios {
  with_server(() => {
    admin = log_in("admin")
    receipts = simulate(only: [], () => tasks.map_index(3, i => upload(admin, numbered(i))))
    expect receipts.map(receipt => receipt.int_at("revision")).sorted() == [1, 2, 3]
    for i, receipt in receipts { expect has_report(admin, receipt.int_at("revision"), i) }
  })
}

test "a firm that fetches during an upload gets the old sheet or the new one, whole"
    with scenarios {
  with_server(() => {
    admin = log_in("admin")
    ann = firm_system(admin, "ann")
    expect upload(admin, numbered(1)).status() == 201
    replies = simulate(only: [], () => tasks.map_index(3, i => {
      if i == 0 { upload(admin) } else { ann.get("/reports/2027-04-01") }
    }))

    for fetched in replies[1..] {
      is_new = fetched.header("content-disposition").contains("-r2.csv")
      expect fetched.body
        == if is_new { sheet(ann_rows) } else { sheet(["ann,n1,ABC,buy,10.12,move,10.1,"]) }
    }
  })
}

test "a firm that asks during an upload gets the old group and its table, or the new, whole"
    with scenarios {
  with_server(() => {
    admin = log_in("admin")
    bolt = firm_system(admin, "BOLT")
    expect upload(admin, grouped).status() == 201
    replies = simulate(only: [], () => tasks.map_index(3, i => match i {
      0 => upload(admin, listing_only("ABC,ILL\nXYZ,LIQ"))
      1 => ask_in_force(bolt, "ABC", "2035-04-02")
      else => bolt.get("/tables/2035-04-02/instruments")
    }))

    expect [
      in_force_json("ABC", "2035-04-02", 1, "LIQ", liq_bands),
      in_force_json("ABC", "2035-04-02", 2, "ILL", ill_bands),
    ].has(replies[1].body)
    is_new = replies[2].header("content-disposition").contains("-r2.csv")
    expect replies[2].body == instrument_sheet(
      if is_new { ["ABC,ILL", "XYZ,LIQ"] } else { ["ABC,LIQ", "EUR/USD,LIQ", "XYZ,ILL"] }
    )
  })
}

// This runs with a crash, a power loss, a full disk or a failed sync at each write in turn.
test "whatever fails, an acknowledged upload is kept whole, and a retry doesn't save it twice"
    with scenarios {
  set_time_limit(5m)
  with_server(() => {
    admin = log_in("admin")
    forms = List.filled_by(2, i => encoded(numbered(i)))
    clients = List.filled_by(2, i => admin.with_header("idempotency-key", "key-{i}"))
    replies = simulate(() => tasks.map_index(2, i => send_form(clients[i], forms[i])))
    for i, reply in replies {
      if reply.end is :status(201) { expect has_report(admin, reply.int_at("revision"), i) }
    }

    // A key is used up exactly when its upload was saved, even for another of the staff.
    expect add_staff(admin, "bob").status() == 201
    retriers = [clients[0], under_key(log_in("bob"), "key-1")]
    for i in 0..2 {
      was_saved = has_report(admin, 1, i) or has_report(admin, 2, i)
      retry = send_form(retriers[i], forms[i])
      expect if was_saved {
        retry.text_at("error") == "already_done"
      } else {
        retry.status() == 201
      }
    }

    expect admin.get("/tables").int_at("tables.size") == 2
    for i in 0..2 { expect has_report(admin, 1, i) != has_report(admin, 2, i) }
  })
}
