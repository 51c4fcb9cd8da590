// The table that's in force for an instrument on a day.
import server/scenarios { TestClient, anonymous }
import ./helpers {
  Sent, ask_in_force, firm_system, grouped, ill_bands, in_force_json, liq_bands, listing_only,
  log_in, one_band, one_buy, one_table, upload, wait_until, with_server, without_orders,
}

fn upload_three_dates(staff: TestClient) {
  for sent in [
    without_orders("2035-05-01", listing_only("XYZ,LIQ")),
    grouped,
    Sent { ..one_table, effective_date: "2035-03-01" },
  ] {
    expect upload(staff, sent).status() == 201
  }
}

test "the table in force is from the latest date that covers the instrument" with scenarios {
  with_server(() => {
    admin = log_in("admin")
    bolt = firm_system(admin, "BOLT")
    upload_three_dates(admin)
    expect ask_in_force(bolt, "ABC", "2035-02-28").status() == 404
    cases: List<(Str, Str, Str, Str?, Str)> = [
      ("ABC", "2035-04-01", "2035-03-01", none, one_band),
      ("XYZ", "2035-04-02", "2035-04-02", "ILL", ill_bands),
      ("XYZ", "2035-05-01", "2035-05-01", "LIQ", liq_bands),
      ("ABC", "2035-05-01", "2035-04-02", "LIQ", liq_bands),
      ("EUR/USD", "2035-05-01", "2035-04-02", "LIQ", liq_bands),
      ("NEW", "2035-05-01", "2035-03-01", none, one_band),
      ("abc", "2035-05-01", "2035-03-01", none, one_band),
      (" ABC", "9999-12-31", "2035-03-01", none, one_band),
    ]

    for (instrument, on, date, group, bands) in cases {
      for client in [admin, bolt] {
        expect ask_in_force(client, instrument, on).body
          == in_force_json(instrument, date, 1, group, bands)
      }
    }

    expect ask_in_force(anonymous(), "ABC", "2035-05-01").status() == 401
  })
}

test "a superseded revision is never in force, and a table without groups covers everything"
    with scenarios {
  with_server(() => {
    admin = log_in("admin")
    upload_three_dates(admin)
    expect upload(admin, without_orders("2035-05-01", listing_only("ABC,ILL"))).status() == 201
    names = ["ABC", "XYZ", "NEW"]
    in_may = [
      in_force_json("ABC", "2035-05-01", 2, "ILL", ill_bands),
      in_force_json("XYZ", "2035-04-02", 1, "ILL", ill_bands),
      in_force_json("NEW", "2035-03-01", 1, none, one_band),
    ]

    expect names.map(name => ask_in_force(admin, name, "2035-05-01").body) == in_may
    expect upload(admin, Sent { ..one_table, effective_date: "2035-06-01" }).status() == 201
    expect names.map(name => ask_in_force(admin, name, "2035-05-31").body) == in_may
    for name in names {
      expect ask_in_force(admin, name, "2035-06-01").body
        == in_force_json(name, "2035-06-01", 1, none, one_band)
    }
  })
}

test "the day is today in UTC unless it's given, and may be in the past" with scenarios {
  with_server(() => {
    admin = log_in("admin")
    expect upload(admin, Sent { ..grouped, effective_date: "2027-03-01" }).status() == 201
    expect upload(admin, Sent { ..one_table, effective_date: "2027-03-02" }).status() == 201
    wait_until("2027-03-01T23:59:59Z")
    expect admin.get("/in-force?instrument=ABC").text_at("effective_date") == "2027-03-01"

    wait_until("2027-03-02T00:00:00Z")
    expect admin.get("/in-force?instrument=ABC").text_at("effective_date") == "2027-03-02"
    expect ask_in_force(admin, "ABC", "2027-03-01").text_at("group") == "LIQ"
    expect ask_in_force(admin, "ABC", "0001-01-01").status() == 404
  })
}

test "a missing or malformed instrument, or a malformed day, is refused" with scenarios {
  with_server(() => {
    admin = log_in("admin")
    expect upload(admin, Sent { ..one_table, effective_date: "2027-03-01" }).status() == 201
    longest = "instrument={"%C3%A9".repeat(100)}"
    expect admin.get("/in-force?{longest}").status() == 200
    for query in ["", "on=2035-04-02", "instrument=", "{longest}x", "instrument=%FF"] {
      expect admin.get("/in-force?{query}").status() == 400
    }

    for on in ["2035-02-30", "", "2035-4-2", "today", "2035-04-02T00:00:00Z"] {
      expect ask_in_force(admin, "ABC", on).status() == 400
    }

    expect admin.get("/in-force?instrument=ABC&instrument=XYZ").status() == 400
  })
}

test "a later date stays in force from then on, over a newer upload for an earlier date"
    with scenarios {
  with_server(() => {
    admin = log_in("admin")
    expect upload(admin, Sent { ..one_buy, effective_date: "2053-04-02" }).status() == 201
    newer = Sent { ..one_buy, effective_date: "2040-01-02", table: "from,to,tick\n0,,1\n" }
    expect upload(admin, newer).status() == 201

    expect ask_in_force(admin, "ABC", "2053-04-01").body
      == in_force_json("ABC", "2040-01-02", 1, none, `[{"from":"0","to":null,"tick":"1"}]`)
    expect ask_in_force(admin, "ABC", "2054-01-01").body
      == in_force_json("ABC", "2053-04-02", 1, none, one_band)
  })
}
