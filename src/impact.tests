import ./grid { Band }

const empty_book = BestPrices { bid: none, ask: none }

fn sample_table() -> TickTable {
  TickTable([Band { from: 1, to: 10, tick: 0.01 }, Band { from: 10, to: 100, tick: 0.05 }])
}

fn action(side: Side, price: Price, best: BestPrices = empty_book) -> Action? {
  action_for(sample_table(), side, price, best)
}

test "a buy moves down and a sell moves up, even if the other way is nearer" {
  expect action(:buy, 10.14) == some(:move(10.1))
  expect action(:sell, 10.11) == some(:move(10.15))
  expect action(:sell, 9.995) == some(:move(10))
}

test "an order on the grid stays, even in a crossed book" {
  expect action(each(Side.all), 10.15, BestPrices { bid: 11, ask: 10 }) is none
}

test "an order is cancelled if its new price would touch or cross the other side" {
  expect action(:buy, 10.12, BestPrices { bid: 10.12, ask: each(10.1, 10.09) })
    == some(:cancel(:crosses_spread))
  expect action(:sell, 10.12, BestPrices { bid: each(10.15, 10.16), ask: 10.12 })
    == some(:cancel(:crosses_spread))
}

test "an order in a locked book moves clear of the other side" {
  locked = BestPrices { bid: 10.12, ask: 10.12 }
  expect action(:buy, 10.12, locked) == some(:move(10.1))
  expect action(:sell, 10.12, locked) == some(:move(10.15))
}

test "an order doesn't skip a grid price to stay clear of the spread" {
  expect action(:buy, 10.02, BestPrices { bid: 10.02, ask: 10 }) == some(:cancel(:crosses_spread))
}

test "an order outside the table only moves if the grid is within a tick, on its side" {
  expect action(:sell, 0.99) == some(:move(1))
  expect action(:buy, 100) == some(:move(99.95))
  expect action(:sell, each(0.989, 99.96, 100)) == some(:cancel(:no_price_within_tick))
  expect action(:buy, each(0.999, 100.01)) == some(:cancel(:no_price_within_tick))
}

test "a buy is never moved to zero" {
  table = TickTable([Band { from: 0, to: none, tick: 0.01 }])
  expect action_for(table, :buy, 0.004, empty_book) == some(:cancel(:no_price_within_tick))
}
