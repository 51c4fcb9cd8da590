// These tests run the real server on a simulated network, disk and clock. It starts on 2027-03-01.
import server/scenarios { TestClient, power_loss, start, wait }
import ./build_before_spent_keys
import ./build_before_totals
import ./old_build
import ./plain_model { Group, Member, PlainUpload, Stock }
import ./scenes/helpers {
  Sent, acme_rows, ask_in_force, buy_cancelled, expect_already_done, firm_system, grouped,
  ill_bands, in_force_json, instrument_sheet, instruments_file, liq_bands, log_in, marked_sheet,
  one_band, one_buy, sheet, totals_at, totals_in, under_key, upload, usual_totals, with_server,
}

data PlainStep { is_for_may: Bool, upload: PlainUpload, sends_count: Bool, then_loses_power: Bool }
type PlainSteps = List<PlainStep> where it.size <= 5

// Each sheet has to follow from the tables that the history shows beside it, and from the group and
// best prices of each order's own instrument, however many uploads come after it.
test "the history and every sheet agree with a plain model" (steps: PlainSteps) with scenarios {
  set_time_limit(5m)
  with_server(() => {
    admin = log_in("admin")
    firms = Member.all.map(firm => firm_system(admin, firm.name))
    dates = ["2027-04-01", "2027-05-01"]
    var saved = [List<PlainUpload>(), List<PlainUpload>()]  // each date's revisions
    for step in steps {
      (day, plain) = (Int(step.is_for_may), step.upload)
      saved[day].push(plain)
      count = plain.orders().size
      receipt = upload(admin, Sent {
        effective_date: dates[day],
        table: plain.table_file(),
        instruments: plain.instrument_rows().map(rows => instruments_file(rows.join("\n"))),
        orders: plain.orders_file(),
        best_prices: plain.best_prices_file(),
        order_count: if step.sends_count or count == 0 { "{count}" } else { none },
      })

      rows = all_rows(plain)
      expect receipt.int_at("revision") == saved[day].size
      expect receipt.int_at("orders") == count
      expect receipt.int_at("moved") == rows.count(row => row.contains(",move,"))
      expect receipt.int_at("cancelled") == rows.count(row => row.contains(",cancel,"))
      if plain.tables is :by_group(_) {
        for at, group in Group.all {
          expect receipt.text_at("groups.{at}.group") == group.name
          for column, name in ["instruments", "orders", "moved", "cancelled"] {
            expect receipt.int_at("groups.{at}.{name}") == plain.totals_for(group)[column]
          }
        }
      }

      expect totals_in(receipt.body) == plain.totals_text(true)
      if step.then_loses_power {
        power_loss()
        start([])
      }

      for firm in Member.all {
        expect firms[Int(firm)].get("/reports/{dates[day]}").body == sheet(plain.rows_for(firm))
      }

      expect_in_force(firms[0], dates, saved)
    }

    (history, staff_history) = (firms[0].get("/tables"), admin.get("/tables"))
    expect history.int_at("tables.size") == steps.size
    var position = 0
    for day, date in reverse dates {
      for at, plain in reverse saved[day] {
        expect history.text_at("tables.{position}.effective_date") == date
        expect history.int_at("tables.{position}.revision") == at + 1
        expect totals_at(history, position) == plain.totals_text(false)
        expect totals_at(staff_history, position) == plain.totals_text(true)
        match plain.tables {
          :one(table) => expect history.json_at("tables.{position}.bands") == table.bands_json()
          :by_group(groups) => for index, group in Group.all {
            shown = "tables.{position}.groups.{index}"
            expect history.text_at("{shown}.group") == group.name
            expect history.json_at("{shown}.bands") == groups.tables[index].bands_json()
          }
        }

        listed = firms[0].get("/tables/{date}/instruments?revision={at + 1}")
        expect match plain.instrument_rows() {
          some(rows) => listed.body == instrument_sheet(rows.sorted())
          none => listed.status() == 404
        }

        expect admin.get("/tables/{date}/report?revision={at + 1}").body
          == marked_sheet(all_rows(plain))
        expect admin.get("/tables/{date}/report?revision={at + 1}&format=plain").body
          == sheet(all_rows(plain))
        position += 1
      }
    }
  })
}

// `dates` is in order, and `saved` has each one's revisions.
fn expect_in_force(client: TestClient, dates: [Str], saved: [List<PlainUpload>]) {
  for stock in Stock.all {
    var expected: Text? = none
    for day, date in dates {
      if saved[day].last() is some(plain) and plain.table_for(stock) is some(table) {
        group = plain.group_for(stock)?.name
        expected = in_force_json(stock.name, date, saved[day].size, group, table.bands_json())
      }

      reply = ask_in_force(client, stock.name, date)
      expect if expected is some(body) { reply.body == body } else { reply.status() == 404 }
    }
  }
}

fn all_rows(plain: PlainUpload) -> List<Text> { Member.all.flat_map(firm => plain.rows_for(firm)) }

fn any_build() -> u8 {
  match Env.get("BUILD") else "" {
    "before_groups" => old_build.save_an_upload()
    "before_totals" => build_before_totals.save_two_uploads()
    "before_spent_keys" => build_before_spent_keys.save_an_upload()
    else => main()
  }
}

// The scene starts on data that an earlier build saved.
fn with_old_data(build: Str, scene: fn()) {
  scenarios.run(any_build, settings: ["BUILD={build}"], () => {
    start(["BUILD=new", "ADMIN_NAME=admin", "ADMIN_PASSWORD=admin long password"])
    scene()
  })
}

test "an upload from before there were groups has the same history and sheets" with scenarios {
  with_old_data("before_groups", () => {
    admin = log_in("admin")
    expect admin.get("/tables").body
      == `{"tables":[{"effective_date":"2035-04-02","revision":1,"is_superseded":false,`
        + `"uploaded_at":"1970-01-01T00:00:00.000Z","uploaded_by":"olga",`
        + `"bands":[{"from":"0","to":null,"tick":"0.05"}]}],"next":null}`
    expect firm_system(admin, "ACME").get("/reports/2035-04-02").body == sheet(acme_rows[..1])
    expect admin.get("/tables/2035-04-02/report").body == marked_sheet(acme_rows[..1])
  })
}

test "an upload from before there were groups covers every instrument, until it's superseded"
    with scenarios {
  with_old_data("before_groups", () => {
    admin = log_in("admin")
    for name in ["ABC", "NEW"] {
      expect ask_in_force(admin, name, "2035-04-02").body
        == in_force_json(name, "2035-04-02", 1, none, one_band)
    }

    expect admin.get("/tables/2035-04-02/instruments").status() == 404
    expect upload(admin, grouped).int_at("revision") == 2
    start([])
    expect admin.get("/tables/2035-04-02/report?revision=1").body == marked_sheet(acme_rows[..1])
    expect ask_in_force(admin, "NEW", "2035-04-02").status() == 404
  })
}

test "uploads from before there were totals are shown as they were, even beside a new one"
    with scenarios {
  with_old_data("before_totals", () => {
    admin = log_in("admin")
    heading = `"revision":1,"is_superseded":false,`
      + `"uploaded_at":"1970-01-01T00:00:00.000Z","uploaded_by":"olga",`
    expect admin.get("/tables").body
      == `{"tables":[{"effective_date":"2035-04-02",`
        + heading
        + `"groups":[{"group":"LIQ","bands":`
        + liq_bands
        + `},{"group":"ILL","bands":`
        + ill_bands
        + `},{"group":"SPARE","bands":[{"from":"0","to":null,"tick":"1"}]}]},`
        + `{"effective_date":"2035-03-01",`
        + heading
        + `"bands":[{"from":"0","to":null,"tick":"0.05"}]}],"next":null}`

    expect upload(admin, grouped).int_at("revision") == 2
    if each(false, true) { start([]) }
    history = admin.get("/tables")
    expect List.filled_by(3, position => totals_at(history, position))
      == [usual_totals, "- - -, LIQ - - - -, ILL - - - -, SPARE - - - -", "- - -"]
  })
}

test "an older upload keeps its no-break space, and a key that's used after it holds for good"
    with scenarios {
  with_old_data("before_spent_keys", () => {
    admin = log_in("admin")
    expect admin.get("/tables").body
      == `{"tables":[{"effective_date":"2035-04-02","revision":1,"is_superseded":false,`
        + `"uploaded_at":"1970-01-01T00:00:00.000Z","uploaded_by":"olga",`
        + `"orders":1,"moved":0,"cancelled":1,"groups":[`
        + `{"group":"G","instruments":2,"orders":1,"moved":0,"cancelled":1,"bands":`
        + one_band
        + `}]}],"next":null}`
    expect firm_system(admin, "ACME").get("/reports/2035-04-02").body == sheet([buy_cancelled])
    expect admin.get("/tables/2035-04-02/report").body == marked_sheet([buy_cancelled])
    expect admin.get("/tables/2035-04-02/instruments").body
      == instrument_sheet(["ABC,G", "XYZ\u{a0},G"])
    expect ask_in_force(admin, "XYZ\u{a0}", "2035-04-02").text_at("group") == "G"
    expect ask_in_force(admin, "XYZ", "2035-04-02").status() == 404

    expect upload(under_key(admin, "new"), one_buy).int_at("revision") == 2
    wait(48h)
    expect_already_done(upload(under_key(admin, "new"), one_buy))
  })
}
