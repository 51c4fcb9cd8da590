// What a firm can count on, from an upload to its own request. Nothing calls this code, which is
// only here to be proved.
import time { Date }
import ./access { FirmViewer }
import ./report { lines_due, Assessment, Line, Resting }
import ./state { lines_per_part, ReportPart, State }

// After an upload, a firm's report for that date is the new revision, and has just the lines that
// follow from the new tables and the firm's own orders.
pub fn firm_gets_its_due(
  edit state: State,
  viewer: FirmViewer,
  date: Date,
  assessment: Assessment,
  uploaded_at: Moment,
  uploaded_by: Str,
) -> ProofOnly<Bool> fails nothing {
  proved require state.is_valid()
  claim result

  revision = state.add_upload(date, assessment, uploaded_at, uploaded_by)
  fetched = access.own_report(state, viewer, date) else return proof_only(false)
  spec due = lines_due(assessment.schedule, assessment.snapshot.orders, viewer.firm())

  // A valid state has no stray parts under a new revision, so these are just the ones it saved.
  prove are_shares_of(fetched.parts, due)
  proof shares_join_up(fetched.parts, due)
  proof_only(fetched.revision == revision and fetched.parts.flat_map(part => part.lines) == due)
}

// After an upload, the table that's in force on its date for any order's instrument is the one that
// judged that order, and is the table of the group that's named.
pub fn judging_table_is_in_force(
  edit state: State,
  date: Date,
  assessment: Assessment,
  uploaded_at: Moment,
  uploaded_by: Str,
  resting: Resting,
) -> ProofOnly<Bool> fails nothing {
  proved require state.is_valid() and assessment.snapshot.orders.has(resting)
  claim result

  (schedule, instrument) = (assessment.schedule, resting.order.instrument)
  revision = state.add_upload(date, assessment, uploaded_at, uploaded_by)
  found = state.in_force(instrument, date) else return proof_only(false)
  proof_only(
    (found.date, found.revision) == (date, revision)
      and found.group == schedule.group_of.get(instrument)
      and schedule.table_of(instrument) == some(found.table)
  )
}

// It stays in force on that date, whatever is then uploaded for any other.
pub fn other_dates_leave_it_in_force(
  edit state: State,
  date: Date,
  instrument: Text,
  other_date: Date,
  assessment: Assessment,
  uploaded_at: Moment,
  uploaded_by: Str,
) -> ProofOnly<Bool> fails nothing {
  proved require other_date != date
  claim result

  before = state.in_force(instrument, date)
  _ = state.add_upload(other_date, assessment, uploaded_at, uploaded_by)
  after = state.in_force(instrument, date)
  proof_only(before?.date != date or after == before)
}

spec fn are_shares_of(parts: [ReportPart], lines: [Line]) -> Bool {
  every number, part in parts {
    start = number * lines_per_part
    start < lines.size and part.lines == lines[start..min(start + lines_per_part, lines.size)]
  }
}

proof fn shares_join_up(parts: [ReportPart], lines: [Line]) {
  require are_shares_of(parts, lines)
  claim parts.flat_map(part => part.lines) == lines[..min(parts.size * lines_per_part, lines.size)]

  if parts.size > 0 { shares_join_up(parts[..parts.size - 1], lines) }
}
