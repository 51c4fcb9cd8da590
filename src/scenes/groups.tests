// Uploads with groups, and their lists of instruments.
import json
import server/scenarios { anonymous, start }
import ./helpers {
  Sent, firm_system, grouped, grouped_table, ill_bands, instrument_sheet, liq_bands, listing,
  listing_only, log_in, parts_of, post_form, refusal, sheet, upload, with_server,
}

test "each order is judged by its group's table, and the history keeps every group" with scenarios {
  with_server(() => {
    admin = log_in("admin")
    receipt = upload(admin, grouped)
    expect receipt.status() == 201
    expect ["orders", "moved", "cancelled"].map(name => receipt.int_at(name)) == [5, 3, 1]
    start([])

    expect firm_system(admin, "ACME").get("/reports/2035-04-02").body
      == sheet(["ACME,A2,XYZ,buy,10.06,move,10,", "ACME,A3,ABC,sell,10.31,move,10.32,"])
    expect firm_system(admin, "BOLT").get("/reports/2035-04-02").body
      == sheet(["BOLT,B1,XYZ,sell,10.31,move,10.5,", "BOLT,B2,XYZ,buy,10.4,cancel,,crosses_spread"])

    history = admin.get("/tables")
    expect history.json_at("tables.0.groups")
      == `[{"group":"LIQ","instruments":2,"orders":2,"moved":1,"cancelled":0,"bands":`
        + liq_bands
        + `},{"group":"ILL","instruments":1,"orders":3,"moved":2,"cancelled":1,"bands":`
        + ill_bands
        + `},{"group":"SPARE","instruments":0,"orders":0,"moved":0,"cancelled":0,`
        + `"bands":[{"from":"0","to":null,"tick":"1"}]}]`
    expect json.parse(history.body).at("tables").item(0).tree().get("bands") is none
  })
}

test "the receipt has each group's totals, in the table's order" with scenarios {
  with_server(() => {
    expect upload(log_in("admin"), grouped).body
      == `{"effective_date":"2035-04-02","revision":1,"orders":5,"moved":3,"cancelled":1,`
        + `"firms_without_keys":["ACME","BOLT"],"groups":[`
        + `{"group":"LIQ","instruments":2,"orders":2,"moved":1,"cancelled":0},`
        + `{"group":"ILL","instruments":1,"orders":3,"moved":2,"cancelled":1},`
        + `{"group":"SPARE","instruments":0,"orders":0,"moved":0,"cancelled":0}]}`
  })
}

test "groups, instruments and orders that don't fit together are refused" with scenarios {
  with_server(() => {
    admin = log_in("admin")
    no_groups = Sent { ..grouped, table: "from,to,tick\n0,,0.05\n" }
    bad_name = "group: must be 1 to 64 letters, digits, hyphens or underscores"
    for (sent, message) in [
      (Sent { ..grouped, instruments: none }, "instruments: is required, as a file"),
      (no_groups, "instruments: needs a table with a group column"),
      (Sent { ..grouped, table: "group,from,to,tick" }, "table: has no bands"),
      (
        Sent { ..grouped, table: grouped_table.replace("SPARE", "") },
        "table.group: can't be blank, on line 6",
      ),
      (
        Sent { ..grouped, table: grouped_table.replace("SPARE", "S".repeat(65)) },
        "table.{bad_name}, on line 6",
      ),
      (listing_only(""), "instruments: has no rows"),
      (Sent { ..grouped, instruments: "instrument" }, "instruments.group: is a required column"),
      (listing_only("{listing}\nABC,LIQ"), "instruments.instrument: is repeated, on line 5"),
      (listing_only("XYZ,ill\nABC,LIQ"), "instruments.group: has no bands in table, on line 2"),
      (listing_only("XYZ,\nABC,LIQ"), "instruments.{bad_name}, on line 2"),
      (listing_only(",ILL"), "instruments.instrument: must have 1 to 200 bytes, on line 2"),
      (
        Sent { ..listing_only("ABC,LIQ\nEUR/USD,LIQ"), order_count: "9" },
        "orders.instrument: has no row in instruments, on line 3",
      ),

      // Instruments are checked right after the table.
      (Sent { ..listing_only(""), best_prices: "", orders: "" }, "instruments: has no rows"),
      (Sent { ..listing_only(""), table: "group" }, "table.from: is a required column"),
    ] {
      expect refusal(upload(admin, sent)) == message
    }

    as_text = parts_of(Sent { ..no_groups, instruments: none }) + [:field("instruments", "")]
    expect refusal(post_form(admin, as_text)) == "instruments: needs a table with a group column"
    expect admin.get("/tables").int_at("tables.size") == 0
  })
}

test "a new revision replaces the instruments, and each revision's list is kept" with scenarios {
  with_server(() => {
    admin = log_in("admin")
    (bolt, path) = (firm_system(admin, "BOLT"), "/tables/2035-04-02/instruments")
    expect bolt.get(path).status() == 404
    expect upload(admin, grouped).status() == 201
    first = instrument_sheet(["ABC,LIQ", "EUR/USD,LIQ", "XYZ,ILL"])
    expect bolt.get(path).body == first and admin.get(path).body == first

    expect upload(admin, listing_only(listing.replace("ABC,LIQ", "ABC,ILL"))).status() == 201
    expect firm_system(admin, "ACME").get("/reports/2035-04-02").body == sheet([
      "ACME,A1,ABC,buy,10.06,move,10,",
      "ACME,A2,XYZ,buy,10.06,move,10,",
      "ACME,A3,ABC,sell,10.31,move,10.5,",
    ])
    latest = bolt.get(path)
    expect latest.body == instrument_sheet(["ABC,ILL", "EUR/USD,LIQ", "XYZ,ILL"])
    expect latest.header("content-disposition").contains("tick-instruments-2035-04-02-r2.csv")
    expect bolt.get("{path}?revision=1").body == first
    expect bolt.get("{path}?revision=3").status() == 404
    expect bolt.get("{path}?revision=x").status() == 400
    expect anonymous().get(path).status() == 401

    expect upload(admin, Sent { effective_date: "2035-04-02" }).int_at("revision") == 3
    expect bolt.get(path).status() == 404 and bolt.get("{path}?revision=1").body == first
  })
}

test "a list is in the order of the instruments' bytes, and has no marks" with scenarios {
  with_server(() => {
    admin = log_in("admin")
    many = List.filled_by(600, i => "N{i.zero_pad(3)}")
    names: List<Text> = ["007", "=1+1", "ABC", `"ABC,""D"""`, "ABC1"] + many + ["XYZ", "abc", "é"]
    rows = names.map(name => "{name},LIQ")
    expect upload(admin, listing_only(rows.reversed().join("\n"))).status() == 201
    expect admin.get("/tables/2035-04-02/instruments").body == instrument_sheet(rows)
  })
}
