// An upload's tick tables, and which of them applies to each instrument.
import ./grid { Band, TickTable }

// One table for every instrument, or a table for each group, in order of first appearance.
pub type Tables = single(TickTable) | grouped(Map<Text, TickTable>)

// The table for an instrument that's listed in `group`, or isn't listed if that's none.
pub fn Tables.table_for(self, group: Text?) -> read TickTable? {
  from self

  match self {
    :single(table) => table
    :grouped(tables) => tables.get(try group)
  }
}

// An upload's tables, and the group of each instrument that it lists.
pub type Schedule { pub readonly tables: Tables, pub readonly group_of: Map<Text, Text> = Map() }
  // An instrument is only listed in a group that has a table.
  claim every _, group in @group_of { @tables is :grouped(by_name) and by_name.has(group) }

pub fn Schedule.new(take tables: Tables) -> Schedule {
  claim identical(result.tables, old tables) and result.group_of.is_empty()

  Schedule { tables }
}

pub type AssignError = repeated | no_table

pub fn Schedule.assign(edit self, instrument: Text, group: Text) fails AssignError {
  claim succeeds
    == (not (old @group_of).has(instrument) and @tables is :grouped(by_name) and by_name.has(group))
  claim every name: Text {
    @group_of.get(name)
      == if succeeds and name == instrument { some(group) } else { (old @group_of).get(name) }
  }

  claim identical(@tables, old @tables)

  if @group_of.has(instrument) { fail AssignError.repeated }
  if @tables is not :grouped(by_name) or not by_name.has(group) { fail AssignError.no_table }
  @group_of[instrument] = group
}

// Returns none if there are groups, and the instrument isn't listed. There's no default group.
pub fn Schedule.table_of(self, instrument: Text) -> read TickTable? {
  from self
  claim if @tables is :single(table) { result == some(table) }
  claim if @tables is :grouped(by_name) {
    if @group_of.get(instrument) is some(group) {
      result is some(table) and by_name.get(group) == some(table)
    } else {
      result is none
    }
  }

  @tables.table_for(@group_of.get(instrument))
}

// A row of a table that has groups, and the line of the file that it's on.
pub data ListedBand { group: Text, band: Band, line: Int }

// Why a group's bands aren't a table. `lines` has the line of each of that group's bands.
pub data GroupFault { group: Text, fault: grid.Fault, lines: List<Int> }

// The line of the band that's out of place.
fn GroupFault.line(self) -> Int {
  match @fault {
    :no_bands => panic("a group is only known by its bands")
    :empty_band(at) | :gap(at, _, _) | :overlap(at, _, _, _) | :out_of_order(at) => @lines[at]
  }
}

// Returns each group's table, in order of first appearance. If several groups have a band out of
// place, it fails with the one on the earliest line.
pub fn tables_by_group(rows: [ListedBand]) -> Map<Text, TickTable> fails GroupFault {
  // A group's table has that group's rows, in order, and no others.
  claim if succeeds {
    every group: Text { (result.get(group)?.bands else []) == bands_of(rows, group) }
  }

  var tables = Map<Text, TickTable>(), faults = List<GroupFault>()
  by_group = rows.group_by(row => row.group)
  for group, own in by_group {
    invariant if faults.is_empty() {
      every name: Text {
        (tables.get(name)?.bands else []) == if _rest.has(name) { [] } else { bands_of(rows, name) }
      }
    }

    tables[group] = TickTable(own.map(row => row.band)) catch fault {
      faults.push(GroupFault { group, fault, lines: own.map(row => row.line) })
      continue
    }
  }

  if faults.min_by(fault => fault.line()) is some(earliest) { fail earliest }
  tables
}

spec fn bands_of(rows: [ListedBand], group: Text) -> [Band] {
  rows.filter(row => row.group == group).map(row => row.band)
}
