// Today's server, on data that earlier builds saved.
import server/scenarios { start, wait }
import ../main
import ./earlier_builds/before_groups
import ./earlier_builds/before_spent_keys
import ./earlier_builds/before_totals
import ./helpers {
  acme_rows, ask_in_force, buy_cancelled, expect_already_done, firm_system, grouped, ill_bands,
  in_force_json, instrument_sheet, liq_bands, log_in, marked_sheet, one_band, one_buy, sheet,
  totals_at, under_key, upload, usual_totals,
}

fn any_build() -> u8 {
  match Env.get("BUILD") else "" {
    "before_groups" => before_groups.save() catch _ { return 1 }
    "before_totals" => before_totals.save() catch _ { return 1 }
    "before_spent_keys" => before_spent_keys.save() catch _ { return 1 }
    else => return main.main()
  }

  0
}

// The scene starts on data that an earlier build saved.
fn with_old_data(build: Str, scene: fn()) {
  scenarios.run(any_build, settings: ["BUILD={build}"], () => {
    start(["BUILD=new", "ADMIN_NAME=admin", "ADMIN_PASSWORD=admin long password"])
    scene()
  })
}

test "an upload from before there were groups has the same history and sheets" with scenarios {
  with_old_data("before_groups", () => {
    admin = log_in("admin")
    expect admin.get("/tables").body
      == `{"tables":[{"effective_date":"2035-04-02","revision":1,"is_superseded":false,`
        + `"uploaded_at":"1970-01-01T00:00:00.000Z","uploaded_by":"olga",`
        + `"bands":[{"from":"0","to":null,"tick":"0.05"}]}],"next":null}`
    expect firm_system(admin, "ACME").get("/reports/2035-04-02").body == sheet(acme_rows[..1])
    expect admin.get("/tables/2035-04-02/report").body == marked_sheet(acme_rows[..1])
  })
}

test "an upload from before there were groups covers every instrument, until it's superseded"
    with scenarios {
  with_old_data("before_groups", () => {
    admin = log_in("admin")
    for name in ["ABC", "NEW"] {
      expect ask_in_force(admin, name, "2035-04-02").body
        == in_force_json(name, "2035-04-02", 1, none, one_band)
    }

    expect admin.get("/tables/2035-04-02/instruments").status() == 404
    expect upload(admin, grouped).int_at("revision") == 2
    start([])
    expect admin.get("/tables/2035-04-02/report?revision=1").body == marked_sheet(acme_rows[..1])
    expect ask_in_force(admin, "NEW", "2035-04-02").status() == 404
  })
}

test "uploads from before there were totals are shown as they were, even beside a new one"
    with scenarios {
  with_old_data("before_totals", () => {
    admin = log_in("admin")
    heading = `"revision":1,"is_superseded":false,`
      + `"uploaded_at":"1970-01-01T00:00:00.000Z","uploaded_by":"olga",`
    expect admin.get("/tables").body
      == `{"tables":[{"effective_date":"2035-04-02",`
        + heading
        + `"groups":[{"group":"LIQ","bands":`
        + liq_bands
        + `},{"group":"ILL","bands":`
        + ill_bands
        + `},{"group":"SPARE","bands":[{"from":"0","to":null,"tick":"1"}]}]},`
        + `{"effective_date":"2035-03-01",`
        + heading
        + `"bands":[{"from":"0","to":null,"tick":"0.05"}]}],"next":null}`

    expect upload(admin, grouped).int_at("revision") == 2
    if each(false, true) { start([]) }
    history = admin.get("/tables")
    expect List.filled_by(3, position => totals_at(history, position))
      == [usual_totals, "- - -, LIQ - - - -, ILL - - - -, SPARE - - - -", "- - -"]
  })
}

test "an older upload keeps its no-break space, and a key that's used after it holds for good"
    with scenarios {
  with_old_data("before_spent_keys", () => {
    admin = log_in("admin")
    expect admin.get("/tables").body
      == `{"tables":[{"effective_date":"2035-04-02","revision":1,"is_superseded":false,`
        + `"uploaded_at":"1970-01-01T00:00:00.000Z","uploaded_by":"olga",`
        + `"orders":1,"moved":0,"cancelled":1,"groups":[`
        + `{"group":"G","instruments":2,"orders":1,"moved":0,"cancelled":1,"bands":`
        + one_band
        + `}]}],"next":null}`
    expect firm_system(admin, "ACME").get("/reports/2035-04-02").body == sheet([buy_cancelled])
    expect admin.get("/tables/2035-04-02/report").body == marked_sheet([buy_cancelled])
    expect admin.get("/tables/2035-04-02/instruments").body
      == instrument_sheet(["ABC,G", "XYZ\u{a0},G"])
    expect ask_in_force(admin, "XYZ\u{a0}", "2035-04-02").text_at("group") == "G"
    expect ask_in_force(admin, "XYZ", "2035-04-02").status() == 404

    expect upload(under_key(admin, "new"), one_buy).int_at("revision") == 2
    wait(48h)
    expect_already_done(upload(under_key(admin, "new"), one_buy))
  })
}
