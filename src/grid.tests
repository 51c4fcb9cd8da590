fn band(from: Bound, to: Bound?, tick: Price = 1) -> Band { Band { from, to, tick } }

test "a price is written exactly, so one on the grid is still on it when it's read" (
  price: Amount,
) {
  expect Amount.read(price_text(price)) == some(price)
}

test "contiguous, ascending bands make a table, with or without an upper end" {
  bands = [band(0, 1), band(1, 5), band(5, each(some(9), none))]
  expect TickTable(bands).bands == bands
}

test "a gap or an overlap is named by its prices" {
  expect TickTable([band(0, 1), band(1.00000001, 2)]) fails :gap(1, 1, 1.00000001)
  expect TickTable([band(0, 2), band(1, 3)]) fails :overlap(1, 0, 1, some(2))
  expect TickTable([band(0, 9), band(1, 3)]) fails :overlap(1, 0, 1, some(3))
  expect TickTable([band(0, none), band(1, 3)]) fails :overlap(1, 0, 1, some(3))
  expect TickTable([band(0, none), band(1, none)]) fails :overlap(1, 0, 1, none)
  expect TickTable([band(1, 2), band(1, 2)]) fails :overlap(1, 0, 1, some(2))
}

test "bands that don't ascend are refused" {
  expect TickTable([]) fails :no_bands
  expect TickTable([band(1, 1)]) fails :empty_band(0)
  expect TickTable([band(0, 2), band(2, 1)]) fails :empty_band(1)
  expect TickTable([band(0, 9), band(5, 3)]) fails :empty_band(1)
  expect TickTable([band(5, 9), band(0, 5)]) fails :out_of_order(1)
}

test "of several faults, the first is named" {
  expect TickTable([band(0, 1), band(1, 2), band(3, 5), band(4, 6)]) fails :gap(2, 2, 3)
  expect TickTable([band(0, 2), band(1, 3), band(4, 5)]) fails :overlap(1, 0, 1, some(2))
}

// 0.25, 0.5, 0.75, 1, 1.4, 1.8, 2, 3 and 4. The second band isn't a whole number of ticks wide.
fn uneven_table() -> TickTable {
  TickTable([band(0, 1, 0.25), band(1, 2, 0.4), band(2, 5, 1)])
}

test "a price's neighbors on the grid" {
  table = uneven_table()
  expect table.at_or_below(0.6) == some(0.5) and table.at_or_above(0.6) == some(0.75)
  expect table.at_or_below(1) == some(1) and table.at_or_above(1) == some(1)
  expect table.at_or_below(1.9) == some(1.8) and table.at_or_above(1.9) == some(2)
  expect table.tick_at(0.99999999) == 0.25 and table.tick_at(1) == 0.4
}

test "zero and a table's upper end aren't on the grid" {
  table = uneven_table()
  expect table.at_or_below(0.1) is none and table.at_or_above(0.1) == some(0.25)
  expect table.at_or_below(5) == some(4) and table.at_or_above(4.5) is none
}

test "the highest price can be moved up by the largest tick" {
  table = TickTable([band(9_999_999_999, none, 10_000_000_000)])
  expect table.at_or_above(10_000_000_000) == some(19_999_999_999)
}
