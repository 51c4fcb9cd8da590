// Who may call each route, and what a firm can learn about the others.
import server/access_test { Customer }
import server/request_search
import server/scenarios { anonymous }
import server/two_worlds
import ./helpers {
  Sent, add_staff, firm_system, grouped, instruments_file, issue_key, log_in, orders_file, sheet,
  upload, with_key, with_server,
}

test "a stranger can't upload" with scenarios {
  with_server(() => { expect upload(anonymous()).status() == 401 })
}

test "a firm's key opens no staff route, and nothing once it's revoked" with scenarios {
  with_server(() => {
    admin = log_in("admin")
    issued = issue_key(admin, "ann")
    ann = with_key("ann", issued)
    expect upload(admin).json_at("firms_without_keys") == `["bo"]`
    expect upload(ann).status() == 401
    expect ann.get("/tables/2027-04-01/report").status() == 401
    expect issue_key(ann, "bo").status() == 401
    expect admin.get("/reports/2027-04-01").status() == 401

    expect upload(admin, grouped).status() == 201
    paths = [
      "/reports/2027-04-01", "/tables/2035-04-02/instruments",
      "/in-force?instrument=A&on=2035-04-02",
    ]

    for path in paths { expect ann.get(path).status() == 200 }
    expect admin.delete("/firms/ann/keys/{issued.text_at("id")}").status() == 204
    for path in paths { expect ann.get(path).status() == 401 }
  })
}

// Sets up one firm, with a key that it keeps and one that's revoked. The next two tests find each
// route by themselves.
fn set_up_firm(name: Str) -> Customer {
  admin = log_in("admin")
  spare = issue_key(admin, name)
  rows = access_test.names.map(firm => "{firm}-order,{firm},ABC,buy,10.12").join("\n")
  _ = upload(admin, Sent { orders: orders_file(rows) })
  _ = upload(admin, Sent { ..grouped, orders: orders_file(rows) })
  firm = firm_system(admin, name)
  for path in ["/reports/2027-04-01", "/reports/2035-04-02", "/tables/2035-04-02/instruments"] {
    _ = firm.get(path)
  }

  _ = firm.get("/in-force?instrument=ABC&on=2035-04-02")

  // The tests can't make up a change of password, so they're shown one.
  _ = add_staff(admin, "{name}_contact")
  passwords = "password={name}_contact+long+password&new_password=another+phrase"
  _ = log_in("{name}_contact").put("/password", passwords, :form)

  revoke = admin.new_request("DELETE", "/firms/{name}/keys/{spare.text_at("id")}", "")
  Customer {
    people: [firm],
    staff: [admin],
    staff_only: ["/tables/:date/report", "/keys", "/firms/*", "/staff/*", "/password", "/logout"],
    refused: [(firm, "POST /tables")],
    leavers: [(with_key(name, spare), revoke)],
  }
}

test "each route keeps firms apart" with scenarios {
  set_time_limit(5m)
  access_test.run(with_server, set_up_firm, [
    :shared_reply("GET /tables"),
    :shared_reply("GET /tables/:date/instruments"),
    :shared_input("GET /tables/:date/instruments", "revision"),
    :shared_reply("GET /in-force"),
  ])
}

test "no sequence of requests breaks a rule" (seed: request_search.Seed) with scenarios {
  request_search.run(with_server, seed, set_up_firm)
}

// Ann has these orders in both worlds, and Bo has none. Only one world has anyone else's.
const ann_orders = "1,ann,ABC,buy,10.12\n2,ann,XYZ,buy,200.7"

test "a firm's replies are the same, whatever other firms' orders are" with scenarios {
  set_time_limit(5m)
  others = each(
    // Her ids, instruments and prices, from the firms that are stored on either side of her.
    "1,an,ABC,buy,10.12\n1,anna,ABC,sell,10.13\n2,anna,XYZ,buy,200.7\n1,ANN,ABC,buy,10.11",
    // A report of two parts, and a firm with no key.
    List.filled_by(1_001, i => "{i},anna,NEW,buy,0.004").join("\n") + "\n1,cy,ABC,sell,10.17",
  )

  sent = each(
    Sent {},
    Sent {
      table: "group,from,to,tick\nlow,0,,0.05\nhigh,0,,0.5\n",
      instruments: instruments_file("ABC,low\nXYZ,high\nNEW,low"),
    },
  )

  two_worlds.run(with_server, worlds => {
    admin = log_in("admin")
    (ann, anna, bo) =
      (firm_system(admin, "ann"), firm_system(admin, "anna"), firm_system(admin, "bo"))
    expect upload(admin).status() == 201
    _ = worlds.secretly_either(
      owner: anna,
      outsiders: [ann, bo, anonymous()],
      () => upload(admin, Sent { ..sent, orders: orders_file("{others}\n{ann_orders}") }),
      () => upload(admin, Sent { ..sent, orders: orders_file(ann_orders) }),
    )

    expect ann.get("/reports/2027-04-01").body
      == sheet(["ann,1,ABC,buy,10.12,move,10.1,", "ann,2,XYZ,buy,200.7,cancel,,crosses_spread"])

    // The test can't find arguments for these by itself.
    staff_id = admin.get("/staff").text_at("staff.0.id")
    key_id = admin.get("/firms/anna/keys").text_at("keys.0.id")
    for outsider in [ann, bo, anonymous()] {
      expect outsider.delete("/staff/{staff_id}").status() == 401
      expect outsider.delete("/firms/anna/keys/{key_id}").status() == 401
    }

    worlds.also_get([
      "/reports/2027-04-01",
      "/reports/2027-04-01?revision=1&firm=anna",
      "/reports/2027-04-02",
      "/tables?limit=1",
      "/tables/2027-04-01/instruments",
      "/in-force?instrument=NEW&on=2027-04-01",
      "/tables/2027-04-01/report?revision=2",
    ])
  })
}
