import ./grid { Band }

fn resting(firm: Firm, id: Label, price: Price, ask: Price? = none) -> Resting {
  order = Order { id, instrument: "ABC", side: :buy, price }
  Resting { firm, order, best: BestPrices { bid: none, ask } }
}

test "each firm gets its own affected orders, in the snapshot's order" {
  snapshot = [
    resting("ann", "9", 2.5),
    resting("bo", "1", 3.5, ask: 3),
    resting("cy", "2", 4),
    resting("ann", "3", 5),
    resting("ann", "4", 1.5),
  ]

  reports = by_firm(TickTable([Band { from: 0, to: none, tick: 1 }]), snapshot)
  expect reports == Map.of_pairs([
    (
      "ann",
      [
        Line { order: snapshot[0].order, action: :move(2) },
        Line { order: snapshot[4].order, action: :move(1) },
      ],
    ),
    ("bo", [Line { order: snapshot[1].order, action: :cancel(:crosses_spread) }]),
  ])
}
