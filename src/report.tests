import ./grid { Band }

fn buy(id: Label, instrument: Label, price: Price) -> Order {
  Order { id, instrument, side: :buy, price }
}

test "each firm gets its own affected orders, in the snapshot's order" {
  orders = [
    ("ann", buy("9", "ABC", 2.5)),
    ("bo", buy("1", "XYZ", 3.5)),
    ("cy", buy("2", "ABC", 4)),
    ("ann", buy("3", "ABC", 5)),
    ("ann", buy("4", "ABC", 1.5)),
  ]

  var snapshot = Snapshot()
  expect snapshot.add_book("ABC", BestPrices { bid: none, ask: none })
  expect snapshot.add_book("XYZ", BestPrices { bid: none, ask: 3 })
  for (firm, order) in orders { expect snapshot.add_order(firm, order) }

  reports = by_firm(TickTable([Band { from: 0, to: none, tick: 1 }]), snapshot)
  expect reports == Map.of_pairs([
    (
      "ann",
      [
        Line { order: orders[0].1, action: :move(2) },
        Line { order: orders[4].1, action: :move(1) },
      ],
    ),
    ("bo", [Line { order: orders[1].1, action: :cancel(:crosses_spread) }]),
  ])
}
