// What a new tick table does to one resting order.
import ./grid { Amount, Price, TickTable }

pub type Side = buy | sell

// An instrument's best prices. A side of the book that's empty has none. They may be locked or
// crossed, as in an auction.
pub data BestPrices { bid: Price?, ask: Price? }

pub type CancelReason = crosses_spread | no_price_within_tick
pub type Action = move(Amount) | cancel(CancelReason)

// Returns none if the order can stay as it is.
pub fn action_for(table: TickTable, side: Side, price: Price, best: BestPrices) -> Action? {
  claim (result is none) == table.is_on_grid(price)
  claim if result is some(:move(proposed)) {
    is_next_on_grid(table, side, price, proposed)
      and is_within_tick(table, price, proposed)
      and not crosses(side, proposed, best)
  }

  // An order is only cancelled if it has to be, and the reason is the true one.
  claim if result is some(:cancel(reason)) {
    every next: Amount {
      if is_next_on_grid(table, side, price, next) and is_within_tick(table, price, next) {
        crosses(side, next, best) and reason is :crosses_spread
      }
    }
  }

  claim if result is some(:cancel(:crosses_spread)) {
    any next: Amount {
      is_next_on_grid(table, side, price, next) and is_within_tick(table, price, next)
    }
  }

  claim if result is some(action) { follows_from(table, side, price, action) }

  // The harm: a firm never pays more or takes less than it asked, or trades for nothing.
  claim if result is some(:move(proposed)) {
    proposed > 0 and if side is :buy { proposed < price } else { proposed > price }
  }

  // The harm: an order that rests clear of the other side is never cancelled for crossing it.
  claim if not crosses(side, price, best) { result is not some(:cancel(:crosses_spread)) }

  nearest = match side {
    :buy => table.at_or_below(price)
    :sell => table.at_or_above(price)
  }

  proposed = nearest else return :cancel(:no_price_within_tick)
  if proposed == price { return none }
  if (proposed - price).abs() > table.tick_at(price) { return :cancel(:no_price_within_tick) }

  is_clear = match side {
    :buy => best.ask is not some(ask) or proposed < ask
    :sell => best.bid is not some(bid) or proposed > bid
  }

  if is_clear { :move(proposed) } else { :cancel(:crosses_spread) }
}

// All that can be said of an action without the best prices, which aren't stored.
pub spec fn follows_from(table: TickTable, side: Side, price: Price, action: Action) -> Bool {
  can_move = any next: Amount {
    is_next_on_grid(table, side, price, next) and is_within_tick(table, price, next)
  }

  not table.is_on_grid(price) and match action {
    :move(proposed) =>
      is_next_on_grid(table, side, price, proposed) and is_within_tick(table, price, proposed)
    :cancel(:crosses_spread) => can_move
    :cancel(:no_price_within_tick) => not can_move
  }
}

// `next` is the first grid price below a buy's price, or above a sell's.
spec fn is_next_on_grid(table: TickTable, side: Side, price: Price, next: Amount) -> Bool {
  table.is_on_grid(next) and match side {
    :buy => next < price and every other: Amount {
      if next < other <= price { not table.is_on_grid(other) }
    }
    :sell => next > price and every other: Amount {
      if price <= other < next { not table.is_on_grid(other) }
    }
  }
}

spec fn is_within_tick(table: TickTable, price: Price, other: Amount) -> Bool {
  tick = table.tick_at(price).units
  price.units - tick <= other.units <= price.units + tick
}

// An order at this price would trade with the best one on the other side.
pub spec fn crosses(side: Side, price: Amount, best: BestPrices) -> Bool {
  match side {
    :buy => best.ask is some(ask) and price >= ask
    :sell => best.bid is some(bid) and price <= bid
  }
}
