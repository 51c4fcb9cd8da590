// Saves data as the server did before there were groups. It has its own copy of the types that have
// changed since.
import time { Date }
import server/private_rows { Private }
import server/rules
import server/saved_state { Tx }
import server/saved_state_disk
import server/store
import ./grid { Band, TickTable }
import ./report { Line, Order }
import ./state { ReportPart }

data Upload { table: TickTable, uploaded_at: Moment, uploaded_by: Text }

type State {
  uploads: store.Table<(Date, Int), Upload> = store.Table(),
  reports: store.Table<(Date, Int, Text, Int), Private<ReportPart>, store.OnDisk> = store.Table(),
  added_admins: List<Text> = [],
  keyed_firms: store.Table<Text, ()> = store.Table(),
}

State is store.Tables

State is saved_state.Stored {
  keeps_members = true
  fn rules(_before: State, _after: State, edit _tx: Tx) {}
}

const database = saved_state.Database<State>.new()

// It's for 2035-04-02, and has one band and one affected order.
pub fn save_an_upload() -> u8 {
  date = Date { year: 2035, month: 4, day: 2 }
  order = Order { id: "A1", instrument: "ABC", side: :buy, price: 10.07 }
  part = ReportPart { lines: [Line { order, action: :move(10.05) }] }
  {
    table = TickTable([Band { from: 0, to: none, tick: 0.05 }])
    upload = Upload { table, uploaded_at: Moment.epoch(), uploaded_by: "olga" }
    with saved_state.Store = saved_state_disk.open(database) {
      database.change(rules.no_caller(), (state, _) => {
        state.uploads.insert((date, 1), upload)
        state.reports.insert((date, 1, "ACME", 0), Private("ACME", part))
      })
    }
  } catch _ {
    return 1
  }

  0
}
