// Who may read a stored report. Handlers can only look inside one through these functions.
import server/http { Staff }
import server/private_rows { Private }
import ./state { Report }

// Operations staff may read every firm's.
pub fn read_as_staff(_caller: Staff<Text>, stored: Private<Report>) -> Report {
  stored.read(private_rows.read_as(stored.owner)) else panic("an owner can read its own row")
}
