// Who may read a stored report. Handlers can only look inside one through these functions.
import error
import time { Date }
import server/api_keys
import server/http { SignedIn, Staff }
import server/members
import server/private_rows { Private, Reader }
import ./state { lines_inside, ReportPart, State }

// Operations staff may read every firm's.
pub fn read_as_staff(_caller: Staff<Text>, stored: Private<ReportPart>) -> ReportPart {
  stored.read(private_rows.read_as(stored.owner)) else panic("an owner can read its own row")
}

// A member firm's system, which has signed in with one of the firm's keys.
pub check FirmViewer { reader: Reader }

pub fn firm_viewer(all: members.Members, caller: SignedIn<Text>) -> FirmViewer {
  claim if succeeds { api_keys.team_of(all, caller) == some(result.reader.owner) }

  firm = api_keys.team_of(all, caller) else fail error.new(401, code: "key_revoked")
  FirmViewer { reader: private_rows.read_as(firm) }
}

pub fn FirmViewer.firm(self) -> Str { @reader.owner }

// Returns none if the report is another firm's.
fn read_as_firm(viewer: FirmViewer, stored: Private<ReportPart>) -> ReportPart? {
  claim (result is not none) == (stored.owner == viewer.reader.owner)

  stored.read(viewer.reader)
}

pub data Report { revision: Int, parts: List<ReportPart> }

// The firm's report for this date, or none if the date has no upload. A firm only gets the latest
// revision, so that it can't act on a superseded one.
pub fn own_report(state: State, viewer: FirmViewer, date: Date) -> Report? {
  claim state.is_latest(date, result?.revision)
  claim if result is some(Report { revision, parts }) {
    are_first_parts(state, date, revision, viewer.firm(), parts)
      and state.reports.row((date, revision, viewer.firm(), parts.size)) is none
  }

  revision = try state.latest_revision(date)
  var parts = List<ReportPart>()
  while state.reports.get((date, revision, viewer.firm(), parts.size)) is some(stored) {
    parts.push(read_as_firm(viewer, stored) else panic("a report belongs to the firm in its key"))
  }

  Report { revision, parts }
}

spec fn are_first_parts(
  state: State,
  date: Date,
  revision: Int,
  firm: Text,
  parts: [ReportPart],
) -> Bool {
  every number, part in parts {
    state.reports.row((date, revision, firm, number)) is some(stored)
      and lines_inside(stored) == part.lines
  }
}
