// What the other files in this folder share. Each saves data as an earlier build did, for
// older_data.tests to open. It has its own copy of each stored type that has changed since, and
// imports the rest. So before changing one of those, copy it into the files that use it.
import time { Date }
import server/private_rows { Private }
import server/rules
import server/saved_state
import server/saved_state_disk
import /src/grid { Band, Price, TickTable }
import /src/impact { Action }
import /src/report { Label, Line, Order }
import /src/state { ReportPart }

// Opens the data folder for a build whose State is S. The `with` can't be in here too, since a
// closure only sees the one that it's written in.
pub fn open<S: saved_state.Stored>() -> saved_state_disk.OpenStore<S> {
  saved_state_disk.open(saved_state.Database<S>.new())
}

pub fn change<S: saved_state.Stored>(fill: saved_state.Edit<S>) {
  saved_state.Database<S>.new().change(rules.no_caller(), fill)
}

pub const april = Date { year: 2035, month: 4, day: 2 }

pub fn table_of(take bands: List<Band>) -> TickTable {
  TickTable(bands) catch _ { panic("the test's table is valid") }
}

pub fn one_band(tick: Price) -> TickTable { table_of([Band { from: 0, to: none, tick }]) }

// ACME's whole report, which has one buy.
pub fn acme_report(
  id: Label,
  instrument: Label,
  price: Price,
  action: Action,
) -> Private<ReportPart> {
  order = Order { id, instrument, side: :buy, price }
  Private("ACME", ReportPart { lines: [Line { order, action }] })
}

// The number that earlier builds saved an instrument under, which is its CRC-32 modulo 256. These
// are written out, so that the tests fail if `bucket_number` in state.stet ever looks elsewhere.
pub fn saved_number(instrument: Str) -> Int {
  match instrument {
    "ABC" => 72
    "EUR/USD" => 98
    "XYZ" => 237
    "XYZ\u{a0}" => 125
    else => panic("the test's instrument has a number")
  }
}
