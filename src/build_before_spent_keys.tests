// Saves data as the server did before it kept idempotency keys or dropped no-break spaces, with its
// own copy of the State from then.
import time { Date }
import server/private_rows { Private }
import server/rules
import server/saved_state { Tx }
import server/saved_state_disk
import server/store
import ./grid { Band, TickTable }
import ./report { Line, Order }
import ./state { ReportPart, Upload }
import ./totals { Counts, Totals }

data InstrumentPart { group_of: Map<Text, Text> = Map() }

type State {
  uploads: store.Table<(Date, Int), Upload> = store.Table(),
  totals: store.Table<(Date, Int), Totals> = store.Table(),
  reports: store.Table<(Date, Int, Text, Int), Private<ReportPart>, store.OnDisk> = store.Table(),
  instruments: store.Table<(Date, Int, Int), InstrumentPart, store.OnDisk> = store.Table(),
  added_admins: List<Text> = [],
  keyed_firms: store.Table<Text, ()> = store.Table(),
}

State is store.Tables

State is saved_state.Stored {
  keeps_members = true
  fn rules(_before: State, _after: State, edit _tx: Tx) {}
}

const database = saved_state.Database<State>.new()

// It's for 2035-04-02, and has one cancelled order. Its one group has ABC, and XYZ with a no-break
// space after it.
pub fn save_an_upload() -> u8 {
  date = Date { year: 2035, month: 4, day: 2 }
  order = Order { id: "A1", instrument: "ABC", side: :buy, price: 10.27 }
  part = ReportPart { lines: [Line { order, action: :cancel(:crosses_spread) }] }
  counts = Counts { orders: 1, cancelled: 1 }
  totals = Totals {
    whole: counts,
    by_group: Map.of_pairs([("G", counts)]),
    instruments: Map.of_pairs([("G", 2)]),
  }

  {
    upload = Upload {
      tables: :grouped(Map.of_pairs([("G", TickTable([Band { from: 0, to: none, tick: 0.05 }]))])),
      uploaded_at: Moment.epoch(),
      uploaded_by: "olga",
    }

    with saved_state.Store = saved_state_disk.open(database) {
      database.change(rules.no_caller(), (state, _) => {
        state.uploads.insert((date, 1), upload)
        state.totals.insert((date, 1), totals)
        state.reports.insert((date, 1, "ACME", 0), Private("ACME", part))
        for (number, instrument) in [(72, "ABC"), (125, "XYZ\u{a0}")] {
          state.instruments.insert((date, 1, number), InstrumentPart {
            group_of: Map.of_pairs([(instrument, "G")]),
          })
        }
      })
    }
  } catch _ {
    return 1
  }

  0
}
