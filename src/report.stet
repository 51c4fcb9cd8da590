// Turns a snapshot of resting orders into a report for each firm.
import ./grid { Price, TickTable }
import ./groups { Schedule }
import ./impact { Action, BestPrices, Side }
import ./totals { add_up_to, group_sizes, Totals }

const code_letters = ascii_set_where(c => c is 'A'..='Z' | 'a'..='z' | '0'..='9' | '-' | '_')

// A name that's safe in a route's path or a log, so it has fewer characters to choose from than a
// Label.
pub type Code = Text
  where 1 <= it.size <= 64 and it.bytes.all(c => code_letters.has(c)),
    "must be 1 to 64 letters, digits, hyphens or underscores"

pub type Firm = Code

pub type Label = Text where 1 <= it.size <= 200

pub data Order { id: Label, instrument: Label, side: Side, price: Price }

// An order in a snapshot, with its owner and its instrument's best prices.
pub data Resting { firm: Firm, order: Order, best: BestPrices }

// The best prices of each instrument, and the resting orders in the order that they were listed.
pub type Snapshot {
  pub readonly books: Map<Text, BestPrices> = Map(),
  pub readonly orders: List<Resting> = [],
}
  // Each order has the bid and the ask of its own instrument.
  claim every resting in @orders { @books.get(resting.order.instrument) == some(resting.best) }

pub fn Snapshot.new() -> Snapshot {
  claim result.books.is_empty() and result.orders.is_empty()

  Snapshot {}
}

// Returns false, and changes nothing, if the instrument already has best prices.
pub fn Snapshot.add_book(edit self, instrument: Label, best: BestPrices) -> Bool {
  claim result == not (old @books).has(instrument)
  claim every name: Text {
    @books.get(name)
      == if result and name == instrument { some(best) } else { (old @books).get(name) }
  }

  claim @orders == old @orders

  if @books.has(instrument) { return false }
  @books[instrument] = best
  true
}

// Returns false, and changes nothing, if the order's instrument has no best prices. Taking that for
// an empty book could move the order across the spread.
pub fn Snapshot.add_order(edit self, take firm: Firm, take order: Order) -> Bool {
  claim if @books.get(old order.instrument) is some(best) {
    result and @orders == old @orders + [Resting { firm: old firm, order: old order, best }]
  } else {
    not result and @orders == old @orders
  }

  claim identical(@books, old @books)

  best = @books.get(order.instrument) else return false
  @orders.push(Resting { firm, order, best })
  true
}

// An affected order, and what to do with it.
pub data Line { order: Order, action: Action }

pub spec fn Line.follows_from(self, table: TickTable) -> Bool {
  opaque
  impact.follows_from(table, @order.side, @order.price, @action)
}

// It doesn't move the order onto or across the other side of its own instrument's book.
pub spec fn Line.stays_clear_in(self, books: Map<Text, BestPrices>) -> Bool {
  books.get(@order.instrument) is some(best)
    and (@action is not :move(proposed) or not impact.crosses(@order.side, proposed, best))
}

spec fn Line.is_right_for(self, schedule: Schedule, books: Map<Text, BestPrices>) -> Bool {
  schedule.table_of(@order.instrument) is some(table)
    and @follows_from(table)
    and @stays_clear_in(books)
}

// An upload's tables, with the reports and totals that follow from them and a snapshot. Keeping
// them in one value means that a report can't be saved beside other tables or instruments.
pub type Assessment {
  pub readonly schedule: Schedule,
  pub readonly reports: Map<Text, List<Line>>,
  pub readonly totals: Totals,
  pub readonly snapshot: ProofOnly<Snapshot>,
}
  claim covers(@schedule, @snapshot.orders)
  claim every firm: Text {
    lines_in(@reports, firm) == lines_due(@schedule, @snapshot.orders, firm)
  }

  claim @totals.whole.orders == @snapshot.orders.size
  claim if @schedule.tables is :grouped(_) { add_up_to(@totals.by_group, @totals.whole) }
  claim identical(@totals.instruments, group_sizes(@schedule))

  // The harm: no line is wrong for its own instrument's table or best prices.
  claim every firm: Text {
    every line in lines_in(@reports, firm) { line.is_right_for(@schedule, @snapshot.books) }
  }

// Panics if an order's instrument has no table.
pub fn Assessment.new(schedule: Schedule, snapshot: Snapshot) -> Assessment {
  claim identical(result.schedule, schedule) and identical(result.snapshot, snapshot)

  reports = by_firm(schedule, snapshot)
  totals = Totals(schedule, snapshot.orders, reports)
  Assessment { schedule, reports, totals, snapshot: proof_only(snapshot) }
}

pub spec fn Assessment.lines_of(self, firm: Text) -> [Line] { lines_in(@reports, firm) }

// Returns each firm's affected orders, in the snapshot's order. A firm with none is left out.
fn by_firm(schedule: Schedule, snapshot: Snapshot) -> Map<Text, List<Line>> {
  claim covers(schedule, snapshot.orders)
  claim every firm: Text {
    lines_in(result, firm) == lines_due(schedule, snapshot.orders, firm)
  }

  claim every firm: Text {
    every line in lines_in(result, firm) { line.is_right_for(schedule, snapshot.books) }
  }

  var reports = Map<Text, List<Line>>()
  for done, resting in snapshot.orders {
    invariant every firm: Text {
      lines_in(reports, firm) == lines_due(schedule, snapshot.orders[..done], firm)
    }

    invariant every firm: Text {
      every line in lines_in(reports, firm) { line.is_right_for(schedule, snapshot.books) }
    }

    Resting { firm, order, best } = resting
    table = schedule.table_of(order.instrument) else panic("an unlisted instrument is refused")
    action = impact.action_for(table, order.side, order.price, best) else continue
    reports.get_or_insert(firm, []).push(Line { order, action })
  }

  reports
}

spec fn lines_in(reports: Map<Text, List<Line>>, firm: Text) -> [Line] { reports.get(firm) else [] }

spec fn covers(schedule: Schedule, snapshot: [Resting]) -> Bool {
  every resting in snapshot { schedule.table_of(resting.order.instrument) is not none }
}

pub spec fn lines_due(schedule: Schedule, snapshot: [Resting], firm: Text) -> [Line] {
  snapshot.filter(resting => resting.firm == firm).filter_map(resting => {
    order = resting.order
    table = try schedule.table_of(order.instrument)
    impact.action_for(table, order.side, order.price, resting.best)
      .map(action => Line { order, action })
  })
}
