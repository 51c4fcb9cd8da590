// A slow, plain account of an upload, written from SPEC.md and NOTES.md. It shares no code with the
// server, and has few firms, instruments and prices, so that generated ones often meet.

// Every price is a whole number of tenths.
pub type Tenths = Int where 1 <= it <= 24
pub type Step = Int where 1 <= it <= 7
pub type Start = Int where 0 <= it <= 5

pub type Member = ann | anna | bo
pub type Stock = abc | xyz | new

pub data PlainBand { width: Step, tick: Step }
pub data PlainBook { bid: Tenths?, ask: Tenths? }
pub data PlainOrder { firm: Member, stock: Stock, is_buy: Bool, price: Tenths }

pub type LaterBands = List<PlainBand> where it.size <= 3

pub data PlainTable {
  start: Start,
  first_band: PlainBand,
  later_bands: LaterBands,
  has_upper_end: Bool,
}

pub type Group = mid | thin | busy

pub data PlainGroups {
  tables: [PlainTable; 3],  // by Group
  group_of: [Group?; 3],    // by Stock, and none if it isn't listed
  is_interleaved: Bool,
}

pub type PlainTables = one(PlainTable) | by_group(PlainGroups)

pub data PlainUpload {
  tables: PlainTables,
  books: [PlainBook; 3],  // by Stock
  drawn_orders: List<PlainOrder>,
  is_quiet: Bool,
}

pub fn PlainUpload.group_for(self, stock: Stock) -> Group? {
  if @tables is :by_group(groups) { groups.group_of[Int(stock)] } else { none }
}

// Returns none if the upload doesn't cover the stock.
pub fn PlainUpload.table_for(self, stock: Stock) -> PlainTable? {
  match @tables {
    :one(table) => table
    :by_group(groups) => groups.tables[Int(try @group_for(stock))]
  }
}

// The orders in the stocks that the upload covers.
pub fn PlainUpload.orders(self) -> List<PlainOrder> {
  @possible_orders().filter(order => @table_for(order.stock) is not none)
}

// Drawn orders seldom land near a best price, so an upload that isn't quiet also has one on each
// side of each book at every price.
fn PlainUpload.possible_orders(self) -> List<PlainOrder> {
  var orders = copy @drawn_orders
  if @is_quiet { return orders }
  for price in 1..=24 {
    for stock in Stock.all {
      for is_buy in [true, false] {
        orders.push(PlainOrder {
          firm: Member.all[(price + orders.size) % 3],
          stock,
          is_buy,
          price,
        })
      }
    }
  }

  orders
}

data Span { from: Int, to: Int?, tick: Int }

fn PlainTable.spans(self) -> List<Span> {
  var spans = List<Span>(), from: Int = @start
  for band in [@first_band] + @later_bands {
    spans.push(Span { from, to: from + band.width, tick: band.tick })
    from += band.width
  }

  if not @has_upper_end { spans[spans.size - 1].to = none }
  spans
}

fn text(tenths: Int?) -> Text {
  n = tenths else return ""
  if n % 10 == 0 { "{n / 10}" } else { "{n / 10}.{n % 10}" }
}

fn PlainOrder.cells(self, id: Int) -> Text {
  "{@firm.name},n{id},{@stock.name},{if @is_buy { "buy" } else { "sell" }},{text(@price)}"
}

fn PlainTable.rows(self) -> List<Text> {
  @spans().map(span => "{text(span.from)},{text(span.to)},{text(span.tick)}")
}

pub fn PlainUpload.table_file(self) -> Text {
  groups = match @tables {
    :one(table) => return "from,to,tick\n" + table.rows().join("\n") + "\n"
    :by_group(drawn) => drawn
  }

  var rows = List<(Int, Text)>()
  for group in Group.all {
    for at, row in groups.tables[Int(group)].rows() { rows.push((at, "{group.name},{row}")) }
  }

  if groups.is_interleaved { rows.sort_by(row => row.0) }
  "group,from,to,tick\n" + rows.map(row => row.1).join("\n") + "\n"
}

// An upload with groups also lists `idle`, which has no orders and no best prices.
pub fn PlainUpload.instrument_rows(self) -> List<Text>? {
  if @tables is :one(_) { return none }
  Stock.all.filter_map(stock => "{stock.name},{(try @group_for(stock)).name}") + ["idle,thin"]
}

pub fn PlainUpload.orders_file(self) -> Text {
  orders = @orders()
  rows = List.filled_by(orders.size, id => orders[id].cells(id))
  "firm,order_id,instrument,side,price\n" + rows.map(row => "{row}\n").join("")
}

pub fn PlainUpload.best_prices_file(self) -> Text {
  var file = "instrument,best_bid,best_ask\n"
  for at, book in @books {
    file.add("{Stock.all[at].name},{text(book.bid)},{text(book.ask)}\n")
  }

  file
}

// The table, as the history shows it.
pub fn PlainTable.bands_json(self) -> Text {
  objects = @spans().map(span => {
    to = if span.to is none { "null" } else { "\"{text(span.to)}\"" }
    "\{\"from\":\"{text(span.from)}\",\"to\":{to},\"tick\":\"{text(span.tick)}\"}"
  })

  "[{objects.join(",")}]"
}

// Every price on the grid, up to well past the highest order.
fn PlainTable.grid(self) -> List<Int> {
  var prices = List<Int>()
  for span in @spans() {
    var price = span.from
    while price < (span.to else 50) {
      if price > 0 { prices.push(price) }
      price += span.tick
    }
  }

  prices
}

// The last three cells of an order's row, or none if it has no row.
fn PlainUpload.outcome(self, order: PlainOrder) -> Text? {
  table = @table_for(order.stock) else panic("an order's stock is covered")
  (grid, spans, book) = (table.grid(), table.spans(), @books[Int(order.stock)])
  if grid.has(order.price) { return none }

  tick = (spans.last_where(span => span.from <= order.price) else spans[0]).tick
  next = if order.is_buy {
    grid.filter(price => order.price - tick <= price < order.price).max()
  } else {
    grid.filter(price => order.price < price <= order.price + tick).min()
  }

  moved = next else return "cancel,,no_price_within_tick"
  crosses = if order.is_buy {
    book.ask is some(ask) and moved >= ask
  } else {
    book.bid is some(bid) and moved <= bid
  }

  if crosses { "cancel,,crosses_spread" } else { "move,{text(moved)}," }
}

// The rows of a firm's sheet.
pub fn PlainUpload.rows_for(self, firm: Member) -> List<Text> {
  var rows = List<Text>()
  for id, order in @orders() {
    if order.firm == firm and @outcome(order) is some(cells) {
      rows.push("{order.cells(id)},{cells}")
    }
  }

  rows
}

// The receipt's numbers of instruments, orders, moves and cancellations for a group.
pub fn PlainUpload.totals_for(self, group: Group) -> [Int; 4] {
  own = @orders().filter(order => @group_for(order.stock) == group)
  outcomes = own.filter_map(order => @outcome(order))
  [
    (@instrument_rows() else []).count(row => row.ends_with(",{group.name}")),
    own.size,
    outcomes.count(cells => cells.starts_with("move")),
    outcomes.count(cells => cells.starts_with("cancel")),
  ]
}

// The upload's numbers in the history, and then each group's, with a dash for one that's left out.
pub fn PlainUpload.totals_text(self, is_for_staff: Bool) -> Text {
  outcomes = @orders().filter_map(order => @outcome(order))
  moved = outcomes.count(cells => cells.starts_with("move"))
  whole = if is_for_staff { "{@orders().size} {moved} {outcomes.size - moved}" } else { "- - -" }
  if @tables is :one(_) { return whole }

  groups = Group.all.map(group => {
    own = @totals_for(group)
    counts = if is_for_staff { "{own[1]} {own[2]} {own[3]}" } else { "- - -" }
    "{group.name} {own[0]} {counts}"
  })

  "{whole}, {groups.join(", ")}"
}
