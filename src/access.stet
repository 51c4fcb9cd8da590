// Who may read a stored report. Handlers can only look inside one through these functions.
import error
import server/api_keys
import server/http { SignedIn, Staff }
import server/members
import server/private_rows { Private, Reader }
import ./state { ReportPart }

// Operations staff may read every firm's.
pub fn read_as_staff(_caller: Staff<Text>, stored: Private<ReportPart>) -> ReportPart {
  stored.read(private_rows.read_as(stored.owner)) else panic("an owner can read its own row")
}

// A member firm's system, which has signed in with one of the firm's keys.
pub check FirmViewer { reader: Reader }

pub fn firm_viewer(all: members.Members, caller: SignedIn<Text>) -> FirmViewer {
  claim if succeeds { api_keys.team_of(all, caller) == some(result.reader.owner) }

  firm = api_keys.team_of(all, caller) else fail error.new(401, code: "key_revoked")
  FirmViewer { reader: private_rows.read_as(firm) }
}

pub fn FirmViewer.firm(self) -> Str { @reader.owner }

// Returns none if the report is another firm's.
pub fn read_as_firm(viewer: FirmViewer, stored: Private<ReportPart>) -> ReportPart? {
  claim (result is not none) == (stored.owner == viewer.reader.owner)

  stored.read(viewer.reader)
}
