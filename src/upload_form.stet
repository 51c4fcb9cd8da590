// Reads the fields and CSV files of an upload. A refusal is a 400 that names the field at fault.
import csv
import error
import multipart
import time { Date }
import unicode
import ./grid { Band, Bound, Price, TickTable }
import ./groups { ListedBand, Schedule, Tables }
import ./impact { BestPrices, Side }
import ./report { Code, Firm, Label, Order, Snapshot }

const max_bands = 1_000
const max_orders = 500_000
const max_instruments = 100_000
const max_firms = 5_000  // Each has a row to save, and other writers wait for that.
const max_columns = 100

const part_names: [Str] = [
  "effective_date", "order_count", "table", "instruments", "orders", "best_prices",
]

// Otherwise a misspelled `order_count` would turn its check off.
pub fn refuse_unknown_parts(form: multipart.Form) {
  names = form.fields.all.map(((name, _)) => name) + form.files.map(file => file.header.field_name)
  for name in names {
    if not part_names.has(name) { fail refusal(name, "isn't a part of an upload") }
  }
}

pub fn effective_date(form: multipart.Form) -> Date {
  refuse_repeat(form, "effective_date")
  text = error.check_field("effective_date", form.fields.get("effective_date"), "is required")
  error.check_field("effective_date", Date.parse(text), "must be a date, such as 2027-03-01")
}

// The number of orders that the exporting system gave, or none if the form doesn't say.
pub fn order_count(form: multipart.Form) -> Int? {
  refuse_repeat(form, "order_count")
  if form.file("order_count") is not none {
    fail refusal("order_count", "must be text, and not a file")
  }

  text = try form.fields.get("order_count")
  error.check_field(
    "order_count",
    text.bytes.parse_digits(10),
    "must be a number of orders, in digits alone",
  )
}

// Refuses a snapshot that may have been cut short. `found` is the number of orders in its file.
pub fn check_count(stated: Int?, found: Size) {
  claim succeeds == (stated == some(found) or (stated is none and found > 0))

  if stated is some(count) and count != found {
    fail refusal("order_count", "is {count}, but the orders file has {found}", "wrong_count")
  }

  if stated is none and found == 0 {
    fail refusal("orders", "has no orders. If that's meant, send an order_count of 0", "no_orders")
  }
}

type GroupName = Code

// `group` is none in every row or in no row, since only its whole column can be left out.
data BandRow is csv.Csv { group: GroupName?, from: Bound, to: Bound?, tick: Price }

fn BandRow.band(self) -> Band { Band { from: @from, to: @to, tick: @tick } }

fn tick_tables(form: multipart.Form) -> Tables {
  var rows = List<(BandRow, Int)>()
  read_rows<BandRow>(form, "table", max_bands, optional: ["group"], (row, line) => {
    rows.push((row, line))
  })

  grouped =
    rows.filter_map(((row, line)) => ListedBand { group: try row.group, band: row.band(), line })
  tables: Tables = if grouped.is_empty() {
    :single(TickTable(rows.map(((row, _)) => row.band())) catch fault {
      fail table_refusal(fault, rows.map(((_, line)) => line))
    })
  } else {
    :grouped(groups.tables_by_group(grouped) catch found {
      // A group's name has been checked, and has nothing that could harm a log or a reply.
      fail table_refusal(found.fault, found.lines, error.any_text(", in group {found.group}"))
    })
  }

  refuse_cut(form, "table")
  tables
}

// `lines` has the line number of each band.
fn table_refusal(fault: grid.Fault, lines: [Int], ending: error.Sentence = "") -> error.Error {
  (code, reason): (error.Sentence, error.Sentence) = match fault {
    :no_bands => ("no_bands", "has no bands")
    :empty_band(at) => ("not_ascending", "the band on line {lines[at]} must end above its start")
    :out_of_order(at) =>
      ("not_ascending", "the band on line {lines[at]} is below the one on line {lines[at - 1]}")
    :gap(at, from, to) =>
      ("gap", "gap from {from} to {to}, between lines {lines[at - 1]} and {lines[at]}")
    :overlap(at, earlier, from, some(to)) =>
      ("overlap", "overlap from {from} to {to}, between lines {lines[earlier]} and {lines[at]}")
    :overlap(at, earlier, from, none) =>
      ("overlap", "overlap from {from} up, between lines {lines[earlier]} and {lines[at]}")
  }

  refusal("table", "{reason}{ending}", code)
}

data InstrumentRow is csv.Csv { instrument: Label, group: GroupName }

fn read_instruments(form: multipart.Form, edit schedule: Schedule) {
  read_rows<InstrumentRow>(form, "instruments", max_instruments, (row, line) => {
    schedule.assign(row.instrument, row.group) catch e {
      fail match e {
        :repeated => refusal("instruments.instrument", "is repeated, on line {line}")
        :no_table => refusal("instruments.group", "has no bands in table, on line {line}")
      }
    }
  })

  if schedule.group_of.is_empty() { fail refusal("instruments", "has no rows") }
  refuse_cut(form, "instruments")
}

pub fn read_schedule(form: multipart.Form) -> Schedule {
  var schedule = Schedule(tick_tables(form))
  if schedule.tables is :grouped(_) {
    read_instruments(form, edit schedule)
  } else if form.file("instruments") is not none or form.fields.get("instruments") is not none {
    fail refusal("instruments", "needs a table with a group column")
  }

  schedule
}

data BestPricesRow is csv.Csv { instrument: Label, best_bid: Price?, best_ask: Price? }

fn read_best_prices(form: multipart.Form, edit snapshot: Snapshot) {
  read_rows<BestPricesRow>(form, "best_prices", max_instruments, (row, line) => {
    if not snapshot.add_book(row.instrument, BestPrices { bid: row.best_bid, ask: row.best_ask }) {
      fail refusal("best_prices.instrument", "is repeated, on line {line}")
    }
  })

  refuse_cut(form, "best_prices")
}

data OrderRow is csv.Csv {
  order_id: Label,
  firm: Firm,
  instrument: Label,
  side: Side,
  price: Price,
}

fn read_orders(form: multipart.Form, schedule: Schedule, edit snapshot: Snapshot) {
  var firms = Set<Text>(), seen = Set<(Text, Text, Text)>()
  read_rows<OrderRow>(form, "orders", max_orders, (row, line) => {
    OrderRow { order_id, firm, instrument, side, price } = row
    if schedule.table_of(instrument) is none {
      fail refusal("orders.instrument", "has no row in instruments, on line {line}")
    }

    if not snapshot.add_order(firm, Order { id: order_id, instrument, side, price }) {
      fail refusal("orders.instrument", "has no row in best_prices, on line {line}")
    }

    if not seen.add((firm, instrument, order_id)) {
      fail refusal("orders.order_id", "is repeated, on line {line}")
    }

    firms.add(firm)
    if firms.size > max_firms { fail refusal("orders", "has over {max_firms} firms") }
  })

  refuse_cut(form, "orders")
}

pub fn read_snapshot(form: multipart.Form, schedule: Schedule) -> Snapshot {
  var snapshot = Snapshot()
  read_best_prices(form, edit snapshot)
  read_orders(form, schedule, edit snapshot)
  snapshot
}

// Passes each row of the CSV file in `field` to `visit`, with its line number. The file has to
// have each of Row's columns, unless it's `optional`. Such a column can't have a blank cell.
fn read_rows<Row: csv.Csv + Owned>(
  form: multipart.Form,
  field: Str,
  max_rows: Int,
  optional: [Str] = [],
  visit: fn(Row, Int) fails error.Error,
) {
  refuse_repeat(form, field)
  file = form.file(field) else fail refusal(field, "is required, as a file")
  text = file.content.utf8() else fail refusal(field, "must be UTF-8 text")

  {
    tidy = tidied(text)
    var reader = csv.named_reader(tidy, ','), row_count = 0

    // Without this, a file with the wrong columns and no rows would pass for an empty one.
    for column in csv.column_names<Row>() {
      if not reader.names.has(column) and not optional.has(column) {
        fail refusal("{field}.{column}", "is a required column")
      }
    }

    options = csv.RecordOptions { allow_missing: optional }
    while reader.next() {
      row_count += 1
      if row_count > max_rows { fail refusal(field, "has over {max_rows} rows") }
      for column in optional {
        if reader.get(column) is some(cell) and cell.is_blank() {
          fail refusal("{field}.{column}", "can't be blank, on line {reader.line}")
        }
      }

      visit(reader.decode<Row>(options), reader.line)
    }
  } catch e {
    match e {
      csv.ParseError(problem) => fail error.with_field(problem.error(), field)
      csv.RecordError(problem) => fail error.with_field(problem.error(), "{field}.{problem.column}")
      error.Error(problem) => fail problem
    }
  }
}

// Rewrites a file as the strict CSV that a named reader takes: with no blank rows, no white space
// around cells, and plain column names. Each row stays on its line, so that a refusal can point to
// it.
fn tidied(text: Str) -> Text {
  repaired = trimmed_around_quotes(text)
  var reader = csv.reader(repaired, ','), tidy = "", line = 1
  reader.max_cells = max_columns
  while reader.next() {
    if reader.row.all(cell => cell.is_blank()) { continue }

    start = tidy.size
    tidy.add("\n".repeat(reader.line - line))
    if start == 0 {
      csv.add_exact_row(edit tidy, reader.row.map(name => unicode.trim(name).lower_ascii()), ',')
    } else {
      csv.add_exact_row(edit tidy, reader.row.map(cell => copy unicode.trim(cell)), ',')
    }

    line += tidy[start..].count("\n")
  }

  tidy
}

// Drops the white space just outside a cell's quotes, but no CR or LF. `csv.repair` only does that
// for spaces and tabs.
fn trimmed_around_quotes(text: Str) -> Text {
  var trimmed = "", quotes_seen = 0
  quote_count = text.count("\"")
  for piece in text.split('"') {
    bare = unicode.trim_where(piece, c => c.is_space() and c is not '\r' | '\n')

    // Two quotes mustn't be brought together, where they'd stand for one inside a cell.
    is_kept = quotes_seen % 2 == 1 or (bare.is_empty() and 0 < quotes_seen < quote_count)
    if quotes_seen > 0 { trimmed.push('"') }
    trimmed.add(if is_kept { piece } else { bare })
    quotes_seen += 1
  }

  trimmed
}

// What's left of a row that was cut can still be a good row, so only its line ending shows that
// it's whole. This is a file's last check, since any other fault in it is named first.
fn refuse_cut(form: multipart.Form, field: Str) {
  if form.file(field) is some(file) and not file.content.ends_with("\n") {
    fail refusal(field, "may have been cut short. Its last line needs a line ending", "cut_short")
  }
}

// The library refuses two files or two text fields with one name, but not one of each.
fn refuse_repeat(form: multipart.Form, field: Str) {
  if form.fields.get(field) is not none and form.file(field) is not none {
    fail refusal(field, "it was sent more than once")
  }
}

pub fn refusal(field: Str, take reason: error.Sentence, code: error.Sentence = "") -> error.Error {
  error.with_field(error.bad_request(reason, code), field)
}
