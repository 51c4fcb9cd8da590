// The stored data, and the rules that it follows. Each change is synced to disk before its response
// is sent.
import time { Date }
import server/private_rows { Private }
import server/saved_state { Tx }
import server/store
import ./grid { TickTable }
import ./report { Line }

// An upload's effective date and revision. A date's uploads are numbered from 1, and the last one
// supersedes the others.
pub type UploadKey = (Date, Int)

// `uploaded_by` is a name and not an id, since the history outlasts the account.
pub data Upload { table: TickTable, uploaded_at: Moment, uploaded_by: Text }

// Some of one firm's affected orders in one upload. A report is saved in parts, since other
// requests wait while a row is read or written. Only access.stet can look inside a stored one.
pub data ReportPart { lines: List<Line> }

pub const lines_per_part = 1_000

pub type State {
  pub uploads: store.Table<UploadKey, Upload> = store.Table(),

  // By effective date, revision, firm and part. These are large and kept for good, so they're on
  // disk.
  pub reports: store.Table<(Date, Int, Text, Int), Private<ReportPart>, store.OnDisk> =
    store.Table(),
}

pub State is store.Tables

// The revision that counts for this effective date, or none if the date has no upload.
pub fn State.latest_revision(self, date: Date) -> Int? {
  (_, revision) = try @uploads.all().under(date).reversed().limit(1).keys().first()
  revision
}

pub const database = saved_state.Database<State>.new()

pub State is saved_state.Stored {
  keeps_members = true

  // This runs after every change. If a rule is broken, nothing is saved.
  fn rules(before: State, after: State, edit tx: Tx) {
    State { uploads, reports } = after

    uploads_fixed = uploads.all_old_rows(before.uploads, _ => false)
    tx.guard_rule("an upload is never changed or removed", uploads_fixed)

    // An upload's reports are complete once it's saved, so a firm never fetches part of one.
    with_upload = reports.all_changes(before.reports, ((date, revision, _, _), _, _) => {
      uploads.has((date, revision)) and not before.uploads.has((date, revision))
    })

    tx.guard_rule("a report is only written along with its upload", with_upload)

    true_owner = reports.all_changes(before.reports, ((_, _, firm, _), _, saved) => {
      saved is not some(row) or row.owner == firm
    })

    tx.guard_rule("a report belongs to the firm in its key", true_owner)
  }
}
