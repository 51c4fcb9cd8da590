// A tick table, and the grid of prices that it allows.
import server/store

// Every amount is exact, to eight places.
pub type Amount = Decimal(8)

// The upper limit leaves room to add a tick to any price without overflow.
pub type Price = Amount where 0 < it <= 10_000_000_000
pub type Bound = Amount where 0 <= it <= 10_000_000_000

pub fn price_text(price: Amount) -> Text { price.text().without_trailing_zeros() }

// The prices that start at `from` and go up by `tick`, up to but not including `to`. A band with no
// `to` has no upper end.
pub data Band { from: Bound, to: Bound?, tick: Price }

// Bands that are contiguous and ascending.
pub type TickTable { pub readonly bands: List<Band> }
  claim is_contiguous(@bands)

pub TickTable is store.Row

// Why a list of bands isn't a table. `at` is a band's position, and a fault between two bands is at
// the second. An overlap is with the band at `earlier`, the first one that it shares a price with.
pub type Fault =
  | no_bands
  | empty_band(at: Size)
  | gap(at: Size, from: Amount, to: Amount)
  | overlap(at: Size, earlier: Size, from: Amount, to: Amount?)
  | out_of_order(at: Size)

// The band ends above its start, and starts just where the one before it ends.
fn is_in_place(bands: [Band], at: Size) -> Bool {
  require at < bands.size

  (bands[at].to is not some(to) or bands[at].from < to)
    and (at == 0 or bands[at - 1].to == some(bands[at].from))
}

fn is_contiguous(bands: [Band]) -> Bool {
  bands.size > 0 and every at in 0..bands.size { is_in_place(bands, at) }
}

spec fn Band.holds(self, price: Amount) -> Bool {
  @from <= price and (@to is not some(to) or price < to)
}

// Fails with the first fault, in the order that the bands are listed.
pub fn TickTable.new(take bands: List<Band>) -> TickTable fails Fault {
  claim succeeds == is_contiguous(old bands)
  claim if succeeds { result.bands == old bands }
  claim if fails fault { is_first_fault(old bands, fault) }

  // The harm: staff are never told only that a band is out of order, when it overlaps another.
  claim if fails fault {
    fault is not :out_of_order(at) or overlaps_none(old bands, at, at)
  }

  // The harm: staff are sent to look at a band's neighbors, when its own ends are wrong.
  claim if fails fault {
    every at, band in old bands {
      if is_first_misplaced(old bands, at) and band.to is some(end) and end <= band.from {
        fault == :empty_band(at)
      }
    }
  }

  if bands.is_empty() { fail Fault.no_bands }
  for at, band in bands {
    if band.to is some(to) and to <= band.from { fail Fault.empty_band(at) }
    if at > 0 and fault_at(bands, at) is some(fault) { fail fault }
  }

  TickTable { bands }
}

// For a band that isn't empty. Returns none if it starts just where the one before it ends.
fn fault_at(bands: [Band], at: Size) -> Fault? {
  require 0 < at < bands.size

  band = bands[at]
  if bands[at - 1].to is some(end) {
    if band.from == end { return none }
    if band.from > end { return :gap(at, end, band.from) }
  }

  for earlier in 0..at {
    from = max(bands[earlier].from, band.from)
    to = lower_end(bands[earlier].to, band.to)
    if to is not some(end) or from < end { return :overlap(at, earlier, from, to) }
  }

  :out_of_order(at)
}

fn lower_end(first: Bound?, second: Bound?) -> Amount? {
  match (first, second) {
    (some(one), some(other)) => min(one, other)
    (some(only), none) | (none, some(only)) => only
    (none, none) => none
  }
}

spec fn is_first_fault(bands: [Band], fault: Fault) -> Bool {
  match fault {
    :no_bands => bands.size == 0
    :empty_band(at) => {
      is_first_misplaced(bands, at) and bands[at].to is some(end) and end <= bands[at].from
    }
    :out_of_order(at) => {
      is_first_misplaced(bands, at)
        and at > 0
        and bands[at].to is some(end)
        and bands[at].from < end <= bands[at - 1].from
    }
    :gap(at, from, to) => {
      is_first_misplaced(bands, at)
        and at > 0
        and from < to
        and bands[at - 1].to is some(end)
        and end == from
        and bands[at].from == to
    }
    :overlap(at, earlier, from, to) => {
      is_first_misplaced(bands, at)
        and earlier < at
        and overlaps_none(bands, at, earlier)
        and (to is not some(top) or from < top)
        and every price: Price {
          (bands[earlier].holds(price) and bands[at].holds(price))
            == (from <= price and (to is not some(end) or price < end))
        }
    }
  }
}

// The band at `at` shares no price with any of the first `count` bands.
spec fn overlaps_none(bands: [Band], at: Size, count: Size) -> Bool {
  count <= at < bands.size and every earlier in 0..count {
    every price: Amount { not (bands[earlier].holds(price) and bands[at].holds(price)) }
  }
}

spec fn is_first_misplaced(bands: [Band], at: Size) -> Bool {
  at < bands.size
    and not is_in_place(bands, at)
    and every earlier in 0..at { is_in_place(bands, earlier) }
}

// ## The grid

pub spec fn TickTable.is_on_grid(self, price: Amount) -> Bool {
  price > 0 and any band in @bands {
    band.holds(price) and (price.units - band.from.units) % band.tick.units == 0
  }
}

// The band that holds `price`, or the nearest one if the price is outside the table.
spec fn TickTable.is_band_for(self, at: Int, price: Amount) -> Bool {
  0 <= at < @bands.size
    and (at == 0 or @bands[at].from <= price)
    and (at == @bands.size - 1 or price < @bands[at + 1].from)
}

fn TickTable.band_position(self, price: Price) -> Size {
  claim @is_band_for(result, price)
  claim every at in 0..@bands.size {
    if @is_band_for(at, price) { at == result }
  }

  claim every at in 0..@bands.size {
    if @bands[at].holds(price) { at == result }
  }

  max(@bands.partition_point(band => band.from <= price) - 1, 0)
}

// The tick of the band that holds `price`. Outside the table, it's that of the nearest band.
pub fn TickTable.tick_at(self, price: Price) -> Price {
  claim every band in @bands {
    if band.holds(price) { result == band.tick }
  }

  claim if price < @bands[0].from { result == @bands[0].tick }
  claim if price >= @bands[@bands.size - 1].from { result == @bands[@bands.size - 1].tick }

  @bands[@band_position(price)].tick
}

// The highest grid price that's at most `price`.
pub fn TickTable.at_or_below(self, price: Price) -> Amount? {
  claim if result is some(found) { found <= price and @is_on_grid(found) }
  claim every other: Amount {
    if other <= price and @is_on_grid(other) { result is some(found) and other <= found }
  }

  band = @bands[@band_position(price)]
  if price < band.from { return none }

  // A price above the table starts from the last price that the band holds.
  start: Amount = if band.to is some(to) and to <= price { to - Amount.units(1) } else { price }
  found = band.step_at_or_below(start)
  if found > 0 { found } else { none }
}

// The lowest grid price that's at least `price`.
pub fn TickTable.at_or_above(self, price: Price) -> Amount? {
  claim if result is some(found) { found >= price and @is_on_grid(found) }
  claim every other: Amount {
    if other >= price and @is_on_grid(other) { result is some(found) and other >= found }
  }

  at = @band_position(price)
  band = @bands[at]
  if price < band.from { return band.from }

  below = band.step_at_or_below(price)
  found = if below == price { below } else { below + band.tick }
  if band.to is not some(to) or found < to { return found }

  // The band has ended, and the next one's start is always on the grid.
  next = try @bands.get(at + 1)
  next.from
}

fn Band.step_at_or_below(self, price: Amount) -> Amount {
  require price >= @from

  price - (price - @from) % @tick
}
