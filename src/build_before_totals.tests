// Saves data as the server did before it kept totals, with its own copy of the State from then.
import time { Date }
import server/private_rows { Private }
import server/rules
import server/saved_state { Tx }
import server/saved_state_disk
import server/store
import ./grid { Band, Price, TickTable }
import ./groups { Tables }
import ./report { Line, Order }
import ./state { ReportPart, Upload }

data InstrumentPart { group_of: Map<Text, Text> = Map() }

type State {
  uploads: store.Table<(Date, Int), Upload> = store.Table(),
  reports: store.Table<(Date, Int, Text, Int), Private<ReportPart>, store.OnDisk> = store.Table(),
  instruments: store.Table<(Date, Int, Int), InstrumentPart, store.OnDisk> = store.Table(),
  added_admins: List<Text> = [],
  keyed_firms: store.Table<Text, ()> = store.Table(),
}

State is store.Tables

State is saved_state.Stored {
  keeps_members = true
  fn rules(_before: State, _after: State, edit _tx: Tx) {}
}

const database = saved_state.Database<State>.new()

fn split_at_ten(below: Price, above: Price) -> TickTable {
  TickTable([Band { from: 0, to: 10, tick: below }, Band { from: 10, to: none, tick: above }])
}

fn one_band(tick: Price) -> TickTable { TickTable([Band { from: 0, to: none, tick }]) }

fn by_olga(take tables: Tables) -> Upload {
  Upload { tables, uploaded_at: Moment.epoch(), uploaded_by: "olga" }
}

// The one for 2035-03-01 has one band. The one for 2035-04-02 has three groups, and is saved with
// its instruments and an affected order.
pub fn save_two_uploads() -> u8 {
  (march, april) = (Date { year: 2035, month: 3, day: 1 }, Date { year: 2035, month: 4, day: 2 })
  order = Order { id: "A2", instrument: "XYZ", side: :buy, price: 10.06 }
  part = ReportPart { lines: [Line { order, action: :move(10) }] }
  {
    single = by_olga(:single(one_band(0.05)))
    grouped = by_olga(:grouped(Map.of_pairs([
      ("LIQ", split_at_ten(0.01, 0.02)),
      ("ILL", split_at_ten(0.05, 0.25)),
      ("SPARE", one_band(1)),
    ])))

    with saved_state.Store = saved_state_disk.open(database) {
      database.change(rules.no_caller(), (state, _) => {
        state.uploads.insert((march, 1), single)
        state.uploads.insert((april, 1), grouped)
        state.reports.insert((april, 1, "ACME", 0), Private("ACME", part))
        for (number, instrument, group) in [
          (72, "ABC", "LIQ"),
          (98, "EUR/USD", "LIQ"),
          (237, "XYZ", "ILL"),
        ] {
          state.instruments.insert((april, 1, number), InstrumentPart {
            group_of: Map.of_pairs([(instrument, group)]),
          })
        }
      })
    }
  } catch _ {
    return 1
  }

  0
}
