// These tests run the real server on a simulated network, disk and clock. It starts on 2027-03-01.
import tasks
import server/access_test { Customer }
import server/request_search
import server/scenarios { TestClient, anonymous, power_loss, start, wait }
import server/two_worlds
import ./build_before_spent_keys
import ./build_before_totals
import ./old_build
import ./plain_model { Group, Member, PlainUpload, Stock }
import ./scenes/helpers {
  Sent, acme_rows, add_staff, ann_rows, ask_in_force, buy_cancelled, encoded, expect_already_done,
  firm_system, grouped, ill_bands, in_force_json, instrument_sheet, instruments_file, issue_key,
  liq_bands, listing_only, log_in, marked_sheet, one_band, one_buy, orders_file, send_form, sheet,
  totals_at, totals_in, under_key, upload, usual_totals, with_key, with_server,
}

test "a stranger can't upload" with scenarios {
  with_server(() => { expect upload(anonymous()).status() == 401 })
}

test "a firm's key opens no staff route, and nothing once it's revoked" with scenarios {
  with_server(() => {
    admin = log_in("admin")
    issued = issue_key(admin, "ann")
    ann = with_key("ann", issued)
    expect upload(admin).json_at("firms_without_keys") == `["bo"]`
    expect upload(ann).status() == 401
    expect ann.get("/tables/2027-04-01/report").status() == 401
    expect issue_key(ann, "bo").status() == 401
    expect admin.get("/reports/2027-04-01").status() == 401

    expect upload(admin, grouped).status() == 201
    paths = [
      "/reports/2027-04-01", "/tables/2035-04-02/instruments",
      "/in-force?instrument=A&on=2035-04-02",
    ]

    for path in paths { expect ann.get(path).status() == 200 }
    expect admin.delete("/firms/ann/keys/{issued.text_at("id")}").status() == 204
    for path in paths { expect ann.get(path).status() == 401 }
  })
}

// An upload whose one order says which upload it is. An even one has a group, which says so too.
fn numbered(number: Int) -> Sent {
  sent = Sent { orders: orders_file("n{number},ann,ABC,buy,10.12") }
  if number % 2 == 1 { return sent }
  Sent {
    ..sent,
    table: "group,from,to,tick\ng{number},0,,0.05\n",
    instruments: instruments_file("ABC,g{number}"),
  }
}

// It also expects an even upload's instruments to be wherever its report is, and nowhere else, and
// any upload's totals to be there too.
fn has_report(staff: TestClient, revision: Int, number: Int) -> Bool {
  report = staff.get("/tables/2027-04-01/report?revision={revision}")
  is_there = report.body == marked_sheet(["ann,n{number},ABC,buy,10.12,move,10.1,"])
  listed = staff.get("/tables/2027-04-01/instruments?revision={revision}")
  expect (listed.body == instrument_sheet(["ABC,g{number}"])) == (is_there and number % 2 == 0)
  if is_there {
    history = staff.get("/tables")
    expect totals_at(history, history.int_at("tables.size") - revision)
      == if number % 2 == 0 { "1 1 0, g{number} 1 1 1 0" } else { "1 1 0" }
  }

  is_there
}

test "uploads at the same time each get their own revision and report" with scenarios {
  with_server(() => {
    admin = log_in("admin")
    receipts = simulate(only: [], () => tasks.map_index(3, i => upload(admin, numbered(i))))
    expect receipts.map(receipt => receipt.int_at("revision")).sorted() == [1, 2, 3]
    for i, receipt in receipts { expect has_report(admin, receipt.int_at("revision"), i) }
  })
}

test "a firm that fetches during an upload gets the old sheet or the new one, whole"
    with scenarios {
  with_server(() => {
    admin = log_in("admin")
    ann = firm_system(admin, "ann")
    expect upload(admin, numbered(1)).status() == 201
    replies = simulate(only: [], () => tasks.map_index(3, i => {
      if i == 0 { upload(admin) } else { ann.get("/reports/2027-04-01") }
    }))

    for fetched in replies[1..] {
      is_new = fetched.header("content-disposition").contains("-r2.csv")
      expect fetched.body
        == if is_new { sheet(ann_rows) } else { sheet(["ann,n1,ABC,buy,10.12,move,10.1,"]) }
    }
  })
}

test "a firm that asks during an upload gets the old group and its table, or the new, whole"
    with scenarios {
  with_server(() => {
    admin = log_in("admin")
    bolt = firm_system(admin, "BOLT")
    expect upload(admin, grouped).status() == 201
    replies = simulate(only: [], () => tasks.map_index(3, i => match i {
      0 => upload(admin, listing_only("ABC,ILL\nXYZ,LIQ"))
      1 => ask_in_force(bolt, "ABC", "2035-04-02")
      else => bolt.get("/tables/2035-04-02/instruments")
    }))

    expect [
      in_force_json("ABC", "2035-04-02", 1, "LIQ", liq_bands),
      in_force_json("ABC", "2035-04-02", 2, "ILL", ill_bands),
    ].has(replies[1].body)
    is_new = replies[2].header("content-disposition").contains("-r2.csv")
    expect replies[2].body == instrument_sheet(
      if is_new { ["ABC,ILL", "XYZ,LIQ"] } else { ["ABC,LIQ", "EUR/USD,LIQ", "XYZ,ILL"] }
    )
  })
}

// This runs with a crash, a power loss, a full disk or a failed sync at each write in turn.
test "whatever fails, an acknowledged upload is kept whole, and a retry doesn't save it twice"
    with scenarios {
  set_time_limit(5m)
  with_server(() => {
    admin = log_in("admin")
    forms = List.filled_by(2, i => encoded(numbered(i)))
    clients = List.filled_by(2, i => admin.with_header("idempotency-key", "key-{i}"))
    replies = simulate(() => tasks.map_index(2, i => send_form(clients[i], forms[i])))
    for i, reply in replies {
      if reply.end is :status(201) { expect has_report(admin, reply.int_at("revision"), i) }
    }

    // A key is used up exactly when its upload was saved, even for another of the staff.
    expect add_staff(admin, "bob").status() == 201
    retriers = [clients[0], under_key(log_in("bob"), "key-1")]
    for i in 0..2 {
      was_saved = has_report(admin, 1, i) or has_report(admin, 2, i)
      retry = send_form(retriers[i], forms[i])
      expect if was_saved {
        retry.text_at("error") == "already_done"
      } else {
        retry.status() == 201
      }
    }

    expect admin.get("/tables").int_at("tables.size") == 2
    for i in 0..2 { expect has_report(admin, 1, i) != has_report(admin, 2, i) }
  })
}

// Sets up one firm, with a key that it keeps and one that's revoked. The next two tests find each
// route by themselves.
fn set_up_firm(name: Str) -> Customer {
  admin = log_in("admin")
  spare = issue_key(admin, name)
  rows = access_test.names.map(firm => "{firm}-order,{firm},ABC,buy,10.12").join("\n")
  _ = upload(admin, Sent { orders: orders_file(rows) })
  _ = upload(admin, Sent { ..grouped, orders: orders_file(rows) })
  firm = firm_system(admin, name)
  for path in ["/reports/2027-04-01", "/reports/2035-04-02", "/tables/2035-04-02/instruments"] {
    _ = firm.get(path)
  }

  _ = firm.get("/in-force?instrument=ABC&on=2035-04-02")

  // The tests can't make up a change of password, so they're shown one.
  _ = add_staff(admin, "{name}_contact")
  passwords = "password={name}_contact+long+password&new_password=another+phrase"
  _ = log_in("{name}_contact").put("/password", passwords, :form)

  revoke = admin.new_request("DELETE", "/firms/{name}/keys/{spare.text_at("id")}", "")
  Customer {
    people: [firm],
    staff: [admin],
    staff_only: ["/tables/:date/report", "/keys", "/firms/*", "/staff/*", "/password", "/logout"],
    refused: [(firm, "POST /tables")],
    leavers: [(with_key(name, spare), revoke)],
  }
}

test "each route keeps firms apart" with scenarios {
  set_time_limit(5m)
  access_test.run(with_server, set_up_firm, [
    :shared_reply("GET /tables"),
    :shared_reply("GET /tables/:date/instruments"),
    :shared_input("GET /tables/:date/instruments", "revision"),
    :shared_reply("GET /in-force"),
  ])
}

test "no sequence of requests breaks a rule" (seed: request_search.Seed) with scenarios {
  request_search.run(with_server, seed, set_up_firm)
}

// Ann has these orders in both worlds, and Bo has none. Only one world has anyone else's.
const ann_orders = "1,ann,ABC,buy,10.12\n2,ann,XYZ,buy,200.7"

test "a firm's replies are the same, whatever other firms' orders are" with scenarios {
  set_time_limit(5m)
  others = each(
    // Her ids, instruments and prices, from the firms that are stored on either side of her.
    "1,an,ABC,buy,10.12\n1,anna,ABC,sell,10.13\n2,anna,XYZ,buy,200.7\n1,ANN,ABC,buy,10.11",
    // A report of two parts, and a firm with no key.
    List.filled_by(1_001, i => "{i},anna,NEW,buy,0.004").join("\n") + "\n1,cy,ABC,sell,10.17",
  )

  sent = each(
    Sent {},
    Sent {
      table: "group,from,to,tick\nlow,0,,0.05\nhigh,0,,0.5\n",
      instruments: instruments_file("ABC,low\nXYZ,high\nNEW,low"),
    },
  )

  two_worlds.run(with_server, worlds => {
    admin = log_in("admin")
    (ann, anna, bo) =
      (firm_system(admin, "ann"), firm_system(admin, "anna"), firm_system(admin, "bo"))
    expect upload(admin).status() == 201
    _ = worlds.secretly_either(
      owner: anna,
      outsiders: [ann, bo, anonymous()],
      () => upload(admin, Sent { ..sent, orders: orders_file("{others}\n{ann_orders}") }),
      () => upload(admin, Sent { ..sent, orders: orders_file(ann_orders) }),
    )

    expect ann.get("/reports/2027-04-01").body
      == sheet(["ann,1,ABC,buy,10.12,move,10.1,", "ann,2,XYZ,buy,200.7,cancel,,crosses_spread"])

    // The test can't find arguments for these by itself.
    staff_id = admin.get("/staff").text_at("staff.0.id")
    key_id = admin.get("/firms/anna/keys").text_at("keys.0.id")
    for outsider in [ann, bo, anonymous()] {
      expect outsider.delete("/staff/{staff_id}").status() == 401
      expect outsider.delete("/firms/anna/keys/{key_id}").status() == 401
    }

    worlds.also_get([
      "/reports/2027-04-01",
      "/reports/2027-04-01?revision=1&firm=anna",
      "/reports/2027-04-02",
      "/tables?limit=1",
      "/tables/2027-04-01/instruments",
      "/in-force?instrument=NEW&on=2027-04-01",
      "/tables/2027-04-01/report?revision=2",
    ])
  })
}

data PlainStep { is_for_may: Bool, upload: PlainUpload, sends_count: Bool, then_loses_power: Bool }
type PlainSteps = List<PlainStep> where it.size <= 5

// Each sheet has to follow from the tables that the history shows beside it, and from the group and
// best prices of each order's own instrument, however many uploads come after it.
test "the history and every sheet agree with a plain model" (steps: PlainSteps) with scenarios {
  set_time_limit(5m)
  with_server(() => {
    admin = log_in("admin")
    firms = Member.all.map(firm => firm_system(admin, firm.name))
    dates = ["2027-04-01", "2027-05-01"]
    var saved = [List<PlainUpload>(), List<PlainUpload>()]  // each date's revisions
    for step in steps {
      (day, plain) = (Int(step.is_for_may), step.upload)
      saved[day].push(plain)
      count = plain.orders().size
      receipt = upload(admin, Sent {
        effective_date: dates[day],
        table: plain.table_file(),
        instruments: plain.instrument_rows().map(rows => instruments_file(rows.join("\n"))),
        orders: plain.orders_file(),
        best_prices: plain.best_prices_file(),
        order_count: if step.sends_count or count == 0 { "{count}" } else { none },
      })

      rows = all_rows(plain)
      expect receipt.int_at("revision") == saved[day].size
      expect receipt.int_at("orders") == count
      expect receipt.int_at("moved") == rows.count(row => row.contains(",move,"))
      expect receipt.int_at("cancelled") == rows.count(row => row.contains(",cancel,"))
      if plain.tables is :by_group(_) {
        for at, group in Group.all {
          expect receipt.text_at("groups.{at}.group") == group.name
          for column, name in ["instruments", "orders", "moved", "cancelled"] {
            expect receipt.int_at("groups.{at}.{name}") == plain.totals_for(group)[column]
          }
        }
      }

      expect totals_in(receipt.body) == plain.totals_text(true)
      if step.then_loses_power {
        power_loss()
        start([])
      }

      for firm in Member.all {
        expect firms[Int(firm)].get("/reports/{dates[day]}").body == sheet(plain.rows_for(firm))
      }

      expect_in_force(firms[0], dates, saved)
    }

    (history, staff_history) = (firms[0].get("/tables"), admin.get("/tables"))
    expect history.int_at("tables.size") == steps.size
    var position = 0
    for day, date in reverse dates {
      for at, plain in reverse saved[day] {
        expect history.text_at("tables.{position}.effective_date") == date
        expect history.int_at("tables.{position}.revision") == at + 1
        expect totals_at(history, position) == plain.totals_text(false)
        expect totals_at(staff_history, position) == plain.totals_text(true)
        match plain.tables {
          :one(table) => expect history.json_at("tables.{position}.bands") == table.bands_json()
          :by_group(groups) => for index, group in Group.all {
            shown = "tables.{position}.groups.{index}"
            expect history.text_at("{shown}.group") == group.name
            expect history.json_at("{shown}.bands") == groups.tables[index].bands_json()
          }
        }

        listed = firms[0].get("/tables/{date}/instruments?revision={at + 1}")
        expect match plain.instrument_rows() {
          some(rows) => listed.body == instrument_sheet(rows.sorted())
          none => listed.status() == 404
        }

        expect admin.get("/tables/{date}/report?revision={at + 1}").body
          == marked_sheet(all_rows(plain))
        expect admin.get("/tables/{date}/report?revision={at + 1}&format=plain").body
          == sheet(all_rows(plain))
        position += 1
      }
    }
  })
}

// `dates` is in order, and `saved` has each one's revisions.
fn expect_in_force(client: TestClient, dates: [Str], saved: [List<PlainUpload>]) {
  for stock in Stock.all {
    var expected: Text? = none
    for day, date in dates {
      if saved[day].last() is some(plain) and plain.table_for(stock) is some(table) {
        group = plain.group_for(stock)?.name
        expected = in_force_json(stock.name, date, saved[day].size, group, table.bands_json())
      }

      reply = ask_in_force(client, stock.name, date)
      expect if expected is some(body) { reply.body == body } else { reply.status() == 404 }
    }
  }
}

fn all_rows(plain: PlainUpload) -> List<Text> { Member.all.flat_map(firm => plain.rows_for(firm)) }

fn any_build() -> u8 {
  match Env.get("BUILD") else "" {
    "before_groups" => old_build.save_an_upload()
    "before_totals" => build_before_totals.save_two_uploads()
    "before_spent_keys" => build_before_spent_keys.save_an_upload()
    else => main()
  }
}

// The scene starts on data that an earlier build saved.
fn with_old_data(build: Str, scene: fn()) {
  scenarios.run(any_build, settings: ["BUILD={build}"], () => {
    start(["BUILD=new", "ADMIN_NAME=admin", "ADMIN_PASSWORD=admin long password"])
    scene()
  })
}

test "an upload from before there were groups has the same history and sheets" with scenarios {
  with_old_data("before_groups", () => {
    admin = log_in("admin")
    expect admin.get("/tables").body
      == `{"tables":[{"effective_date":"2035-04-02","revision":1,"is_superseded":false,`
        + `"uploaded_at":"1970-01-01T00:00:00.000Z","uploaded_by":"olga",`
        + `"bands":[{"from":"0","to":null,"tick":"0.05"}]}],"next":null}`
    expect firm_system(admin, "ACME").get("/reports/2035-04-02").body == sheet(acme_rows[..1])
    expect admin.get("/tables/2035-04-02/report").body == marked_sheet(acme_rows[..1])
  })
}

test "an upload from before there were groups covers every instrument, until it's superseded"
    with scenarios {
  with_old_data("before_groups", () => {
    admin = log_in("admin")
    for name in ["ABC", "NEW"] {
      expect ask_in_force(admin, name, "2035-04-02").body
        == in_force_json(name, "2035-04-02", 1, none, one_band)
    }

    expect admin.get("/tables/2035-04-02/instruments").status() == 404
    expect upload(admin, grouped).int_at("revision") == 2
    start([])
    expect admin.get("/tables/2035-04-02/report?revision=1").body == marked_sheet(acme_rows[..1])
    expect ask_in_force(admin, "NEW", "2035-04-02").status() == 404
  })
}

test "uploads from before there were totals are shown as they were, even beside a new one"
    with scenarios {
  with_old_data("before_totals", () => {
    admin = log_in("admin")
    heading = `"revision":1,"is_superseded":false,`
      + `"uploaded_at":"1970-01-01T00:00:00.000Z","uploaded_by":"olga",`
    expect admin.get("/tables").body
      == `{"tables":[{"effective_date":"2035-04-02",`
        + heading
        + `"groups":[{"group":"LIQ","bands":`
        + liq_bands
        + `},{"group":"ILL","bands":`
        + ill_bands
        + `},{"group":"SPARE","bands":[{"from":"0","to":null,"tick":"1"}]}]},`
        + `{"effective_date":"2035-03-01",`
        + heading
        + `"bands":[{"from":"0","to":null,"tick":"0.05"}]}],"next":null}`

    expect upload(admin, grouped).int_at("revision") == 2
    if each(false, true) { start([]) }
    history = admin.get("/tables")
    expect List.filled_by(3, position => totals_at(history, position))
      == [usual_totals, "- - -, LIQ - - - -, ILL - - - -, SPARE - - - -", "- - -"]
  })
}

test "an older upload keeps its no-break space, and a key that's used after it holds for good"
    with scenarios {
  with_old_data("before_spent_keys", () => {
    admin = log_in("admin")
    expect admin.get("/tables").body
      == `{"tables":[{"effective_date":"2035-04-02","revision":1,"is_superseded":false,`
        + `"uploaded_at":"1970-01-01T00:00:00.000Z","uploaded_by":"olga",`
        + `"orders":1,"moved":0,"cancelled":1,"groups":[`
        + `{"group":"G","instruments":2,"orders":1,"moved":0,"cancelled":1,"bands":`
        + one_band
        + `}]}],"next":null}`
    expect firm_system(admin, "ACME").get("/reports/2035-04-02").body == sheet([buy_cancelled])
    expect admin.get("/tables/2035-04-02/report").body == marked_sheet([buy_cancelled])
    expect admin.get("/tables/2035-04-02/instruments").body
      == instrument_sheet(["ABC,G", "XYZ\u{a0},G"])
    expect ask_in_force(admin, "XYZ\u{a0}", "2035-04-02").text_at("group") == "G"
    expect ask_in_force(admin, "XYZ", "2035-04-02").status() == 404

    expect upload(under_key(admin, "new"), one_buy).int_at("revision") == 2
    wait(48h)
    expect_already_done(upload(under_key(admin, "new"), one_buy))
  })
}
