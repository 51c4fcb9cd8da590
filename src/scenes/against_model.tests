// Generated uploads go through the whole server, and are compared with plain_model.tests.
import server/scenarios { TestClient, power_loss, start }
import ../plain_model { Group, Member, PlainUpload, Stock }
import ./helpers {
  Sent, ask_in_force, firm_system, in_force_json, instrument_sheet, instruments_file, log_in,
  marked_sheet, sheet, totals_at, totals_in, upload, with_server,
}

data PlainStep { is_for_may: Bool, upload: PlainUpload, sends_count: Bool, then_loses_power: Bool }
type PlainSteps = List<PlainStep> where it.size <= 5

// `dates` is in order, and `saved` has each one's revisions.
fn expect_in_force(client: TestClient, dates: [Str], saved: [List<PlainUpload>]) {
  for stock in Stock.all {
    var expected: Text? = none
    for day, date in dates {
      if saved[day].last() is some(plain) and plain.table_for(stock) is some(table) {
        group = plain.group_for(stock)?.name
        expected = in_force_json(stock.name, date, saved[day].size, group, table.bands_json())
      }

      reply = ask_in_force(client, stock.name, date)
      expect if expected is some(body) { reply.body == body } else { reply.status() == 404 }
    }
  }
}

fn all_rows(plain: PlainUpload) -> List<Text> { Member.all.flat_map(firm => plain.rows_for(firm)) }

// Each sheet has to follow from the tables that the history shows beside it, and from the group and
// best prices of each order's own instrument, however many uploads come after it.
test "the history and every sheet agree with a plain model" (steps: PlainSteps) with scenarios {
  set_time_limit(5m)
  with_server(() => {
    admin = log_in("admin")
    firms = Member.all.map(firm => firm_system(admin, firm.name))
    dates = ["2027-04-01", "2027-05-01"]
    var saved = [List<PlainUpload>(), List<PlainUpload>()]  // each date's revisions
    for step in steps {
      (day, plain) = (Int(step.is_for_may), step.upload)
      saved[day].push(plain)
      count = plain.orders().size
      receipt = upload(admin, Sent {
        effective_date: dates[day],
        table: plain.table_file(),
        instruments: plain.instrument_rows().map(rows => instruments_file(rows.join("\n"))),
        orders: plain.orders_file(),
        best_prices: plain.best_prices_file(),
        order_count: if step.sends_count or count == 0 { "{count}" } else { none },
      })

      rows = all_rows(plain)
      expect receipt.int_at("revision") == saved[day].size
      expect receipt.int_at("orders") == count
      expect receipt.int_at("moved") == rows.count(row => row.contains(",move,"))
      expect receipt.int_at("cancelled") == rows.count(row => row.contains(",cancel,"))
      if plain.tables is :by_group(_) {
        for at, group in Group.all {
          expect receipt.text_at("groups.{at}.group") == group.name
          for column, name in ["instruments", "orders", "moved", "cancelled"] {
            expect receipt.int_at("groups.{at}.{name}") == plain.totals_for(group)[column]
          }
        }
      }

      expect totals_in(receipt.body) == plain.totals_text(true)
      if step.then_loses_power {
        power_loss()
        start([])
      }

      for firm in Member.all {
        expect firms[Int(firm)].get("/reports/{dates[day]}").body == sheet(plain.rows_for(firm))
      }

      expect_in_force(firms[0], dates, saved)
    }

    (history, staff_history) = (firms[0].get("/tables"), admin.get("/tables"))
    expect history.int_at("tables.size") == steps.size
    var position = 0
    for day, date in reverse dates {
      for at, plain in reverse saved[day] {
        expect history.text_at("tables.{position}.effective_date") == date
        expect history.int_at("tables.{position}.revision") == at + 1
        expect totals_at(history, position) == plain.totals_text(false)
        expect totals_at(staff_history, position) == plain.totals_text(true)
        match plain.tables {
          :one(table) => expect history.json_at("tables.{position}.bands") == table.bands_json()
          :by_group(groups) => for index, group in Group.all {
            shown = "tables.{position}.groups.{index}"
            expect history.text_at("{shown}.group") == group.name
            expect history.json_at("{shown}.bands") == groups.tables[index].bands_json()
          }
        }

        listed = firms[0].get("/tables/{date}/instruments?revision={at + 1}")
        expect match plain.instrument_rows() {
          some(rows) => listed.body == instrument_sheet(rows.sorted())
          none => listed.status() == 404
        }

        expect admin.get("/tables/{date}/report?revision={at + 1}").body
          == marked_sheet(all_rows(plain))
        expect admin.get("/tables/{date}/report?revision={at + 1}&format=plain").body
          == sheet(all_rows(plain))
        position += 1
      }
    }
  })
}
