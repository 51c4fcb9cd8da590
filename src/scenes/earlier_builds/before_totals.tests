// Saves data as the server did before it kept totals.
import time { Date }
import server/private_rows { Private }
import server/saved_state { Tx }
import server/store
import /src/grid { Band, Price, TickTable }
import /src/groups { Tables }
import /src/state { ReportPart, Upload }
import ./saving { acme_report, april, one_band, saved_number, table_of }

data InstrumentPart { group_of: Map<Text, Text> = Map() }

type State {
  uploads: store.Table<(Date, Int), Upload> = store.Table(),
  reports: store.Table<(Date, Int, Text, Int), Private<ReportPart>, store.OnDisk> = store.Table(),
  instruments: store.Table<(Date, Int, Int), InstrumentPart, store.OnDisk> = store.Table(),
  added_admins: List<Text> = [],
  keyed_firms: store.Table<Text, ()> = store.Table(),
}

State is store.Tables

State is saved_state.Stored {
  keeps_members = true
  fn rules(_before: State, _after: State, edit _tx: Tx) {}
}

fn split_at_ten(below: Price, above: Price) -> TickTable {
  table_of([Band { from: 0, to: 10, tick: below }, Band { from: 10, to: none, tick: above }])
}

fn by_olga(take tables: Tables) -> Upload {
  Upload { tables, uploaded_at: Moment.epoch(), uploaded_by: "olga" }
}

// The upload for 2035-03-01 has one band. The one for 2035-04-02 has three groups, and is saved
// with its instruments and an affected order.
pub fn save() {
  march = Date { year: 2035, month: 3, day: 1 }
  with saved_state.Store = saving.open<State>() {
    saving.change<State>((state, _) => {
      state.uploads.insert((march, 1), by_olga(:single(one_band(0.05))))
      state.uploads.insert((april, 1), by_olga(:grouped(Map.of_pairs([
        ("LIQ", split_at_ten(0.01, 0.02)),
        ("ILL", split_at_ten(0.05, 0.25)),
        ("SPARE", one_band(1)),
      ]))))

      state.reports.insert((april, 1, "ACME", 0), acme_report("A2", "XYZ", 10.06, :move(10)))
      for (instrument, group) in [("ABC", "LIQ"), ("EUR/USD", "LIQ"), ("XYZ", "ILL")] {
        state.instruments.insert((april, 1, saved_number(instrument)), InstrumentPart {
          group_of: Map.of_pairs([(instrument, group)]),
        })
      }
    })
  }
}
