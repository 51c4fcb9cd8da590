import ./grid { Band }

fn buy(id: Label, instrument: Label, price: Price) -> Order {
  Order { id, instrument, side: :buy, price }
}

fn by_tick(tick: Price) -> TickTable { TickTable([Band { from: 0, to: none, tick }]) }

test "each firm gets its own affected orders, in the snapshot's order" {
  orders = [
    ("ann", buy("9", "ABC", 2.5)),
    ("bo", buy("1", "XYZ", 3.5)),
    ("cy", buy("2", "ABC", 4)),
    ("ann", buy("3", "ABC", 5)),
    ("ann", buy("4", "ABC", 1.5)),
  ]

  var snapshot = Snapshot()
  expect snapshot.add_book("ABC", BestPrices { bid: none, ask: none })
  expect snapshot.add_book("XYZ", BestPrices { bid: none, ask: 3 })
  for (firm, order) in orders { expect snapshot.add_order(firm, order) }

  reports = by_firm(Schedule(:single(by_tick(1))), snapshot)
  expect reports == Map.of_pairs([
    (
      "ann",
      [
        Line { order: orders[0].1, action: :move(2) },
        Line { order: orders[4].1, action: :move(1) },
      ],
    ),
    ("bo", [Line { order: orders[1].1, action: :cancel(:crosses_spread) }]),
  ])
}

test "each order is judged by the table of its own instrument's group" {
  var schedule = Schedule(:grouped(Map.of_pairs([("fine", by_tick(0.5)), ("wide", by_tick(2))])))
  schedule.assign("XYZ", "wide")
  schedule.assign("ABC", "fine")

  var snapshot = Snapshot()
  orders = [buy("1", "ABC", 3.5), buy("2", "XYZ", 3.5), buy("3", "ABC", 3.7)]
  for order in orders {
    _ = snapshot.add_book(order.instrument, BestPrices { bid: none, ask: none })
    expect snapshot.add_order("ann", order)
  }

  expect by_firm(schedule, snapshot).get("ann")?.map(line => (line.order.id, line.action))
    == [("2", :move(2)), ("3", :move(3.5))]
}
