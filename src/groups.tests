fn listed(rows: [(Str, grid.Bound, grid.Bound?)]) -> List<ListedBand> {
  List.filled_by(rows.size, at => {
    (group, from, to) = rows[at]
    ListedBand { group, band: Band { from, to, tick: 1 }, line: at + 2 }
  })
}

test "interleaved rows make a table for each group, in order of first appearance" {
  rows = listed([("b", 0, 10), ("B", 5, none), ("a", 0, 1), ("b", 10, none)])
  tables = tables_by_group(rows)
  expect tables.keys() == ["b", "B", "a"]
  expect tables.values().map(table => table.bands)
    == [[rows[0].band, rows[3].band], [rows[1].band], [rows[2].band]]
}

test "the group with the earliest band out of place is named, and not the first group" {
  expect tables_by_group(listed([
    ("a", 0, 10),
    ("b", 0, 10),
    ("b", 9, none),
    ("a", 11, none),
  ])) fails GroupFault { group: "b", fault: :overlap(1, 0, _, _), lines: [3, 4] }
}

type Name = a | b | c
type Width = Int where 0 <= it <= 5

// A drawn band starts where its group's last one ended, unless it's drawn to jump.
data DrawnBand { group: Name, jumps_to: Width?, width: Width }

test "a table is refused at the first row that doesn't continue its own group" (
  drawn: List<DrawnBand>,
) {
  var rows = List<ListedBand>(), ends = Map<Text, Int>(), first_wrong: ListedBand? = none
  for at, next in drawn {
    end = ends.get(next.group.name)
    from = next.jumps_to else end else 0
    band = Band { from: grid.Amount(from), to: grid.Amount(from + next.width), tick: 1 }
    row = ListedBand { group: next.group.name, band, line: 2 * at + 2 }
    if first_wrong is none and (next.width == 0 or from != (end else from)) { first_wrong = row }
    ends[row.group] = from + next.width
    rows.push(row)
  }

  tables = tables_by_group(rows) catch fault {
    expect first_wrong is some(row) and fault.group == row.group and fault.line() == row.line
    return
  }

  expect first_wrong is none and tables.keys() == ends.keys()
  for group, table in tables {
    expect table.bands == rows.filter(row => row.group == group).map(row => row.band)
  }
}
