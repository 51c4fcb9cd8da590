// Saves data as the server did before there were groups.
import time { Date }
import server/private_rows { Private }
import server/saved_state { Tx }
import server/store
import /src/grid { TickTable }
import /src/state { ReportPart }
import ./saving { acme_report, april, one_band }

data Upload { table: TickTable, uploaded_at: Moment, uploaded_by: Text }

type State {
  uploads: store.Table<(Date, Int), Upload> = store.Table(),
  reports: store.Table<(Date, Int, Text, Int), Private<ReportPart>, store.OnDisk> = store.Table(),
  added_admins: List<Text> = [],
  keyed_firms: store.Table<Text, ()> = store.Table(),
}

State is store.Tables

State is saved_state.Stored {
  keeps_members = true
  fn rules(_before: State, _after: State, edit _tx: Tx) {}
}

// Its one upload is for 2035-04-02, and has one band and one affected order.
pub fn save() {
  upload = Upload { table: one_band(0.05), uploaded_at: Moment.epoch(), uploaded_by: "olga" }
  with saved_state.Store = saving.open<State>() {
    saving.change<State>((state, _) => {
      state.uploads.insert((april, 1), upload)
      state.reports.insert((april, 1, "ACME", 0), acme_report("A1", "ABC", 10.07, :move(10.05)))
    })
  }
}
