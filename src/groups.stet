// An upload's tick tables, and which of them applies to each instrument.
import ./grid { Band, TickTable }

// One table for every instrument, or a table for each group, in order of first appearance.
pub type Tables = single(TickTable) | grouped(Map<Text, TickTable>)

// A row of a table that has groups, and the line of the file that it's on.
pub data ListedBand { group: Text, band: Band, line: Int }

// Why a group's bands aren't a table. `lines` has the line of each of that group's bands.
pub data GroupFault { group: Text, fault: grid.Fault, lines: List<Int> }

// The line of the band that's out of place.
fn GroupFault.line(self) -> Int {
  match @fault {
    :no_bands => panic("a group is only known by its bands")
    :empty_band(at) | :gap(at, _, _) | :overlap(at, _, _, _) | :out_of_order(at) => @lines[at]
  }
}

// Returns each group's table, in order of first appearance. If several groups have a band out of
// place, it fails with the one on the earliest line.
pub fn tables_by_group(rows: [ListedBand]) -> Map<Text, TickTable> fails GroupFault {
  var tables = Map<Text, TickTable>(), faults = List<GroupFault>()
  for group, own in rows.group_by(row => row.group) {
    tables[group] = TickTable(own.map(row => row.band)) catch fault {
      faults.push(GroupFault { group, fault, lines: own.map(row => row.line) })
      continue
    }
  }

  if faults.min_by(fault => fault.line()) is some(earliest) { fail earliest }
  tables
}
