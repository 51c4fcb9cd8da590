// Turns a snapshot of resting orders into a report for each firm.
import ./grid { Price, TickTable }
import ./impact { Action, BestPrices, Side }

const code_letters = ascii_set_where(c => c is 'A'..='Z' | 'a'..='z' | '0'..='9' | '-' | '_')

// A firm's code is part of a route's path, so it has fewer characters to choose from than a Label.
pub type Firm = Text
  where 1 <= it.size <= 64 and it.bytes.all(c => code_letters.has(c)),
    "must be 1 to 64 letters, digits, hyphens or underscores"

pub type Label = Text where 1 <= it.size <= 200

pub data Order { id: Label, instrument: Label, side: Side, price: Price }

// An order in a snapshot, with its owner and its instrument's best prices.
pub data Resting { firm: Firm, order: Order, best: BestPrices }

// An affected order, and what to do with it.
pub data Line { order: Order, action: Action }

// Returns each firm's affected orders, in the snapshot's order. A firm with none is left out.
pub fn by_firm(table: TickTable, snapshot: [Resting]) -> Map<Text, List<Line>> {
  claim every firm: Text { lines_in(result, firm) == lines_due(table, snapshot, firm) }

  var reports = Map<Text, List<Line>>()
  for done, resting in snapshot {
    invariant every firm: Text {
      lines_in(reports, firm) == lines_due(table, snapshot[..done], firm)
    }

    Resting { firm, order, best } = resting
    action = impact.action_for(table, order.side, order.price, best) else continue
    reports.get_or_insert(firm, []).push(Line { order, action })
  }

  reports
}

spec fn lines_in(reports: Map<Text, List<Line>>, firm: Text) -> [Line] { reports.get(firm) else [] }

spec fn lines_due(table: TickTable, snapshot: [Resting], firm: Text) -> [Line] {
  snapshot.filter(resting => resting.firm == firm).filter_map(resting => {
    order = resting.order
    impact.action_for(table, order.side, order.price, resting.best)
      .map(action => Line { order, action })
  })
}
