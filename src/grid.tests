fn band(from: Bound, to: Bound?, tick: Price = 1) -> Band { Band { from, to, tick } }

test "contiguous, ascending bands make a table, with or without an upper end" {
  bands = [band(0, 1), band(1, 5), band(5, each(some(9), none))]
  expect TickTable(bands).bands == bands
}

test "a gap or an overlap is named by its prices" {
  expect TickTable([band(0, 1), band(1.00000001, 2)]) fails :gap(1, 1, 1.00000001)
  expect TickTable([band(0, 2), band(1, 3)]) fails :overlap(1, 1, some(2))
  expect TickTable([band(0, 9), band(1, 3)]) fails :overlap(1, 1, some(3))
  expect TickTable([band(0, none), band(1, 3)]) fails :overlap(1, 1, some(3))
  expect TickTable([band(0, none), band(1, none)]) fails :overlap(1, 1, none)
  expect TickTable([band(1, 2), band(1, 2)]) fails :overlap(1, 1, some(2))
}

test "bands that don't ascend are refused" {
  expect TickTable([]) fails :no_bands
  expect TickTable([band(1, 1)]) fails :empty_band(0)
  expect TickTable([band(0, 2), band(2, 1)]) fails :empty_band(1)
  expect TickTable([band(5, 9), band(0, 5)]) fails :out_of_order(1)
}

test "of several faults, the first is named" {
  expect TickTable([band(0, 1), band(1, 2), band(3, 5), band(4, 6)]) fails :gap(2, 2, 3)
  expect TickTable([band(0, 2), band(1, 3), band(4, 5)]) fails :overlap(1, 1, some(2))
}
