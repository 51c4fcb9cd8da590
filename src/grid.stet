// A tick table, and the grid of prices that it allows.

// Every amount is exact, to eight places.
pub type Amount = Decimal(8)

// The upper limit leaves room to add a tick to any price without overflow.
pub type Price = Amount where 0 < it <= 10_000_000_000
pub type Bound = Amount where 0 <= it <= 10_000_000_000

// The prices that start at `from` and go up by `tick`, up to but not including `to`. A band with no
// `to` has no upper end.
pub data Band { from: Bound, to: Bound?, tick: Price }
