// Gives each file of an upload its meaning. `table` and `instruments` make a Schedule, and
// `best_prices` and `orders` make a Snapshot.
import csv
import error
import multipart
import ./grid { Band, Bound, Price, TickTable }
import ./groups { ListedBand, Schedule, Tables }
import ./impact { BestPrices, Side }
import ./report { Code, Firm, Label, Order, Snapshot }
import ./upload_csv { read_rows, File }
import ./upload_form { refusal }

const max_bands = 1_000
const max_orders = 500_000
const max_instruments = 100_000
const max_firms = 5_000  // Each has a row to save, and other writers wait for that.

type GroupName = Code

// `group` is none in every row or in no row, since only its whole column can be left out.
data BandRow is csv.Csv { group: GroupName?, from: Bound, to: Bound?, tick: Price }

fn BandRow.band(self) -> Band { Band { from: @from, to: @to, tick: @tick } }

fn read_tables(file: File) -> Tables {
  var rows = List<(BandRow, Int)>()
  read_rows<BandRow>(file, max_bands, optional: ["group"], (row, line) => {
    rows.push((row, line))
  })

  grouped =
    rows.filter_map(((row, line)) => ListedBand { group: try row.group, band: row.band(), line })
  if grouped.is_empty() {
    :single(TickTable(rows.map(((row, _)) => row.band())) catch fault {
      fail table_refusal(fault, rows.map(((_, line)) => line))
    })
  } else {
    :grouped(groups.tables_by_group(grouped) catch found {
      // A group's name has been checked, and has nothing that could harm a log or a reply.
      fail table_refusal(found.fault, found.lines, error.any_text(", in group {found.group}"))
    })
  }
}

// `lines` has the line number of each band.
fn table_refusal(fault: grid.Fault, lines: [Int], ending: error.Sentence = "") -> error.Error {
  (code, reason): (error.Sentence, error.Sentence) = match fault {
    :no_bands => ("no_bands", "has no bands")
    :empty_band(at) => ("not_ascending", "the band on line {lines[at]} must end above its start")
    :out_of_order(at) =>
      ("not_ascending", "the band on line {lines[at]} is below the one on line {lines[at - 1]}")
    :gap(at, from, to) =>
      ("gap", "gap from {from} to {to}, between lines {lines[at - 1]} and {lines[at]}")
    :overlap(at, earlier, from, some(to)) =>
      ("overlap", "overlap from {from} to {to}, between lines {lines[earlier]} and {lines[at]}")
    :overlap(at, earlier, from, none) =>
      ("overlap", "overlap from {from} up, between lines {lines[earlier]} and {lines[at]}")
  }

  refusal("table", "{reason}{ending}", code)
}

data InstrumentRow is csv.Csv { instrument: Label, group: GroupName }

fn read_instruments(file: File, edit schedule: Schedule) {
  read_rows<InstrumentRow>(file, max_instruments, (row, line) => {
    schedule.assign(row.instrument, row.group) catch e {
      fail match e {
        :repeated => refusal("instruments.instrument", "is repeated, on line {line}")
        :no_table => refusal("instruments.group", "has no bands in table, on line {line}")
      }
    }
  })

  if schedule.group_of.is_empty() { fail refusal("instruments", "has no rows") }
}

pub fn read_schedule(form: multipart.Form) -> Schedule {
  var schedule = Schedule(upload_csv.read(form, "table", read_tables))
  if schedule.tables is :grouped(_) {
    upload_csv.read(form, "instruments", file => read_instruments(file, edit schedule))
  } else if form.file("instruments") is not none or form.fields.get("instruments") is not none {
    fail refusal("instruments", "needs a table with a group column")
  }

  schedule
}

data BestPricesRow is csv.Csv { instrument: Label, best_bid: Price?, best_ask: Price? }

fn read_best_prices(file: File, edit snapshot: Snapshot) {
  read_rows<BestPricesRow>(file, max_instruments, (row, line) => {
    if not snapshot.add_book(row.instrument, BestPrices { bid: row.best_bid, ask: row.best_ask }) {
      fail refusal("best_prices.instrument", "is repeated, on line {line}")
    }
  })
}

data OrderRow is csv.Csv {
  order_id: Label,
  firm: Firm,
  instrument: Label,
  side: Side,
  price: Price,
}

fn read_orders(file: File, schedule: Schedule, edit snapshot: Snapshot) {
  var firms = Set<Text>(), seen = Set<(Text, Text, Text)>()
  read_rows<OrderRow>(file, max_orders, (row, line) => {
    OrderRow { order_id, firm, instrument, side, price } = row
    if schedule.table_of(instrument) is none {
      fail refusal("orders.instrument", "has no row in instruments, on line {line}")
    }

    if not snapshot.add_order(firm, Order { id: order_id, instrument, side, price }) {
      fail refusal("orders.instrument", "has no row in best_prices, on line {line}")
    }

    if not seen.add((firm, instrument, order_id)) {
      fail refusal("orders.order_id", "is repeated, on line {line}")
    }

    firms.add(firm)
    if firms.size > max_firms { fail refusal("orders", "has over {max_firms} firms") }
  })
}

pub fn read_snapshot(form: multipart.Form, schedule: Schedule) -> Snapshot {
  var snapshot = Snapshot()
  upload_csv.read(form, "best_prices", file => read_best_prices(file, edit snapshot))
  upload_csv.read(form, "orders", file => read_orders(file, schedule, edit snapshot))
  snapshot
}
