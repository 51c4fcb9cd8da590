// Saves data as the server did before it kept idempotency keys or dropped no-break spaces.
import time { Date }
import server/private_rows { Private }
import server/saved_state { Tx }
import server/store
import /src/state { ReportPart, Upload }
import /src/totals { Counts, Totals }
import ./saving { acme_report, april, one_band, saved_number }

data InstrumentPart { group_of: Map<Text, Text> = Map() }

type State {
  uploads: store.Table<(Date, Int), Upload> = store.Table(),
  totals: store.Table<(Date, Int), Totals> = store.Table(),
  reports: store.Table<(Date, Int, Text, Int), Private<ReportPart>, store.OnDisk> = store.Table(),
  instruments: store.Table<(Date, Int, Int), InstrumentPart, store.OnDisk> = store.Table(),
  added_admins: List<Text> = [],
  keyed_firms: store.Table<Text, ()> = store.Table(),
}

State is store.Tables

State is saved_state.Stored {
  keeps_members = true
  fn rules(_before: State, _after: State, edit _tx: Tx) {}
}

// Its one upload is for 2035-04-02, and has one cancelled order. Its one group has ABC, and XYZ
// with a no-break space after it.
pub fn save() {
  upload = Upload {
    tables: :grouped(Map.of_pairs([("G", one_band(0.05))])),
    uploaded_at: Moment.epoch(),
    uploaded_by: "olga",
  }

  counts = Counts { orders: 1, cancelled: 1 }
  totals = Totals {
    whole: counts,
    by_group: Map.of_pairs([("G", counts)]),
    instruments: Map.of_pairs([("G", 2)]),
  }

  report = acme_report("A1", "ABC", 10.27, :cancel(:crosses_spread))
  with saved_state.Store = saving.open<State>() {
    saving.change<State>((state, _) => {
      state.uploads.insert((april, 1), upload)
      state.totals.insert((april, 1), totals)
      state.reports.insert((april, 1, "ACME", 0), report)
      for instrument in ["ABC", "XYZ\u{a0}"] {
        state.instruments.insert((april, 1, saved_number(instrument)), InstrumentPart {
          group_of: Map.of_pairs([(instrument, "G")]),
        })
      }
    })
  }
}
