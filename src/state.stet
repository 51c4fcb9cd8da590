// The stored data, and the rules that it follows. Each change is synced to disk before its response
// is sent.
import time { Date }
import server/saved_state { Tx }
import server/store
import ./grid { TickTable }

// An upload's effective date and revision. A date's uploads are numbered from 1, and the last one
// supersedes the others.
pub type UploadKey = (Date, Int)

pub data Upload { table: TickTable, uploaded_at: Moment, uploaded_by: Text }

pub type State { pub uploads: store.Table<UploadKey, Upload> = store.Table() }
pub State is store.Tables

pub const database = saved_state.Database<State>.new()

pub State is saved_state.Stored {
  keeps_members = true

  // This runs after every change. If a rule is broken, nothing is saved.
  fn rules(before: State, after: State, edit tx: Tx) {
    State { uploads } = after

    uploads_fixed = uploads.all_old_rows(before.uploads, _ => false)
    tx.guard_rule("an upload is never changed or removed", uploads_fixed)
  }
}
