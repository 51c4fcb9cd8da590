// The routes that send a report as a CSV sheet.
import csv
import error
import time { Date }
import server/http { Request, Response, SignedIn, Staff }
import server/sheets
import server/verbs { Verbs }
import ./access { FirmViewer, Report }
import ./grid { price_text }
import ./query
import ./report { Line }
import ./state { database, ReportPart, State, UploadKey }

pub fn add_routes(edit router: http.Router<Text>) {
  router.with(http.Options { memory: 1 << 30, cpu: 10s, slow: :finish }, large => {
    large.read("GET /tables/:date/report", whole_report)
    large.with(http.Options { caller_kinds: ["team_key"] }, firms => {
      firms.read("GET /reports/:date", own_report)
    })
  })
}

type Format = | plain

data Wanted is http.Query { revision: Int??, format: Format?? }

fn whole_report(
  caller: Staff<Text>,
  request: Request,
  date: Date,
  sent: http.Later<Wanted>,
) -> Response {
  wanted = query.read(request, sent)
  named = query.unless_blank("revision", wanted.revision)
  format = query.unless_blank("format", wanted.format)
  database.read(request, state => {
    revision = error.found(state.chosen_revision(date, named))
    var sheet = match format {
      some(:plain) => plain_sheet()
      none => spreadsheet(has_long_price(caller, state, (date, revision)))
    }

    sheet.write_row(columns)
    for row in state.reports.all().under((date, revision)) {
      stored = row.value()
      write_part(edit sheet, stored.owner, access.read_as_staff(caller, stored))
    }

    sheets.download(file_name(date, revision), sheet)
  })
}

fn has_long_price(caller: Staff<Text>, state: State, upload: UploadKey) -> Bool {
  for row in state.reports.all().under(upload) {
    if access.read_as_staff(caller, row.value()).lines.any(line => is_long(line)) { return true }
  }

  false
}

// A spreadsheet shows and saves only this many characters of a number.
const longest_shown_number = 11

fn is_long(line: Line) -> Bool {
  price_text(line.order.price).size > longest_shown_number
    or (line.action is :move(proposed) and price_text(proposed).size > longest_shown_number)
}

// A spreadsheet mustn't take a code for a formula or a date, or round a price off the grid. Prices
// are otherwise left as numbers, so that staff can sort and add them.
fn spreadsheet(marks_prices: Bool) -> csv.Writer {
  price: csv.ColumnFormat = if marks_prices { :codes } else { :general }
  csv.Writer.for_people(',', [:codes, :codes, :codes, :general, price, :general, price])
}

fn plain_sheet() -> csv.Writer { csv.Writer.for_programs(',') }

fn own_report(caller: SignedIn<Text>, request: Request, date: Date) -> Response {
  viewer = access.firm_viewer(database.members(), caller)
  query.refuse_any(request)
  database.read(request, state => firm_reply(state, viewer, date))
}

pub fn firm_reply(state: State, viewer: FirmViewer, date: Date) -> Response {
  firm_sheet(viewer.firm(), date, error.found(access.own_report(state, viewer, date)))
}

fn firm_sheet(firm: Str, date: Date, report: Report) -> Response {
  var sheet = plain_sheet()
  sheet.write_row(columns)
  for part in report.parts { write_part(edit sheet, firm, part) }
  sheets.download(file_name(date, report.revision), sheet)
}

fn file_name(date: Date, revision: Int) -> Text { "tick-report-{date}-r{revision}.csv" }

const columns: List<Text> = [
  "firm", "order_id", "instrument", "side", "price", "action", "new_price", "reason",
]

fn write_part(edit sheet: csv.Writer, firm: Str, part: ReportPart) {
  for line in part.lines {
    order = line.order
    (action, new_price, reason): (Str, Text, Str) = match line.action {
      :move(proposed) => ("move", price_text(proposed), "")
      :cancel(why) => ("cancel", "", why.name)
    }

    price = price_text(order.price)
    sheet.write_row([
      firm,
      order.id,
      order.instrument,
      order.side.name,
      price,
      action,
      new_price,
      reason,
    ])
  }
}
