// Effective dates, and the numbering of each date's revisions.
import server/scenarios { kill, start }
import ./helpers {
  Sent, ann_rows, firm_system, log_in, orders_file, post_form, refusal, sheet, upload, wait_until,
  with_server,
}

test "each date's uploads are numbered, across a crash" with scenarios {
  with_server(() => {
    admin = log_in("admin")
    expect upload(admin).body
      == `{"effective_date":"2027-04-01","revision":1,"orders":6,"moved":2,"cancelled":2,`
        + `"firms_without_keys":["bo","ann"]}`
    kill()
    start([])
    expect upload(admin).int_at("revision") == 2
    expect upload(admin, Sent { effective_date: "2027-04-02" }).int_at("revision") == 1
  })
}

test "the effective date is a real one, and isn't over" with scenarios {
  with_server(() => {
    admin = log_in("admin")
    expect upload(admin, Sent { effective_date: "2027-03-01" }).status() == 201
    expect refusal(upload(admin, Sent { effective_date: "2027-02-28" }))
      == "effective_date: has passed"
    expect refusal(upload(admin, Sent { effective_date: "2027-04-31" }))
      == "effective_date: must be a date, such as 2027-03-01"
    expect refusal(post_form(admin, [])) == "effective_date: is required"
  })
}

test "an effective date is over at midnight in UTC, and no sooner" with scenarios {
  with_server(() => {
    admin = log_in("admin")
    ann = firm_system(admin, "ann")
    wait_until("2027-03-01T23:59:59Z")
    expect upload(admin, Sent { effective_date: "2027-03-01" }).status() == 201

    wait_until("2027-03-02T00:00:00Z")
    expect refusal(upload(admin, Sent { effective_date: "2027-03-01", orders: orders_file("") }))
      == "effective_date: has passed"
    expect upload(admin, Sent { effective_date: "2027-03-02" }).status() == 201
    expect ann.get("/reports/2027-03-01").body == sheet(ann_rows)
  })
}

test "an upload that's still arriving at midnight is too late" with scenarios {
  with_server(() => {
    admin = log_in("admin")
    wait_until("2027-03-01T23:59:55Z")
    expect refusal(upload(admin.with_slow_body(10s), Sent { effective_date: "2027-03-01" }))
      == "effective_date: has passed"
    expect admin.get("/tables").int_at("tables.size") == 0
  })
}

test "dates are in calendar order, up to the last one that can be written" with scenarios {
  with_server(() => {
    admin = log_in("admin")
    expect refusal(upload(admin, Sent { effective_date: "2026-12-31" }))
      == "effective_date: has passed"
    for effective_date in ["2028-01-01", "9999-12-31", "2027-12-31", "2028-02-29"] {
      expect upload(admin, Sent { effective_date }).int_at("revision") == 1
    }

    history = admin.get("/tables")
    expect List.filled_by(4, i => history.text_at("tables.{i}.effective_date"))
      == ["9999-12-31", "2028-02-29", "2028-01-01", "2027-12-31"]
  })
}
