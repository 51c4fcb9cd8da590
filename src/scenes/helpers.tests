// What the scenes in this folder share. A scene runs the real server on a simulated network, disk
// and clock, which starts on 2027-03-01. Each of the other files has the scenes on one subject.
import json
import multipart
import time
import server/scenarios { Reply, TestClient, anonymous, as_user, checkpoint, wait }
import ../main

// ## The server and its clock

pub fn with_server(scene: fn()) {
  scenarios.run(
    main.main,
    settings: ["ADMIN_NAME=admin", "ADMIN_PASSWORD=admin long password"],
    scene,
  )
}

// Lets time pass until the server's clock reads `moment`.
pub fn wait_until(moment: Str) {
  target = time.parse(moment) else panic("the test's time is valid")
  wait(target - Moment.from_ms(checkpoint().at))
}

// ## Staff and firms

pub fn try_log_in(name: Str) -> Reply {
  anonymous().post("/login", "name={name}&password={name}+long+password", :form)
}

// A test's own record of someone who has been added.
pub data Person {
  name: Text,
  id: Text,
  client: TestClient,
  is_admin: Bool,
  is_removed: Bool = false,
}

// Logs them in. `is_admin` is only for the test's own record, and isn't sent.
pub fn Person.new(name: Str, is_admin: Bool = false) -> Person {
  login = try_log_in(name)
  Person { name, id: login.text_at("id"), client: as_user(name).with_login(login), is_admin }
}

pub fn log_in(name: Str) -> TestClient { Person(name).client }

pub fn add_staff(admin: TestClient, name: Str) -> Reply {
  admin.post(
    "/staff",
    json.object().put("name", name).put("password", "{name} long password").finish(),
  )
}

// A Pick chooses among everyone so far, including those who have been removed.
pub type Pick = Int where 0 <= it <= 11

// `people` is in the order that they were added.
pub fn try_removal(edit people: List<Person>, by: Int, whom: Int) {
  (caller, target) = (people[by], people[whom])
  status = caller.client.delete("/staff/{target.id}").status()
  expect status
    == if caller.is_removed {
      401
    } else if not caller.is_admin {
      403
    } else if target.is_removed {
      404
    } else if target.is_admin and whom >= by {
      403
    } else {
      204
    }

  if status == 204 { people[whom].is_removed = true }
  expect people.any(person => person.is_admin and not person.is_removed)
}

pub fn issue_key(staff: TestClient, firm: Str) -> Reply {
  staff.post("/firms/{firm}/keys", json.object().put("label", "{firm} gateway").finish())
}

pub fn with_key(firm: Str, issued: Reply) -> TestClient {
  as_user(firm).with_header("authorization", "Bearer {issued.text_at("key")}")
}

pub fn firm_system(staff: TestClient, firm: Str) -> TestClient {
  with_key(firm, issue_key(staff, firm))
}

pub fn under_key(client: TestClient, key: Str) -> TestClient {
  client.with_header("idempotency-key", key)
}

// ## Sending an upload

// A whole file, whose last line has its line ending.
pub fn csv_file(header: Str, rows: Str) -> Text {
  text = "{header}\n{rows}"
  if text.ends_with("\n") { text } else { text + "\n" }
}

pub fn orders_file(rows: Str) -> Text { csv_file("order_id,firm,instrument,side,price", rows) }

pub fn instruments_file(rows: Str) -> Text { csv_file("instrument,group", rows) }

// An upload's form. A test changes the parts that it's about.
pub data Sent {
  effective_date: Text = "2027-04-01",
  table: Text = "from,to,tick\n0,10,0.01\n10,100,0.05\n100,,0.5\n",
  orders: Text = orders_file("""
    bo-1,bo,ABC,sell,10.17
    ann-1,ann,ABC,buy,10.12
    ann-2,ann,ABC,buy,10.10
    ann-3,ann,XYZ,buy,200.7
    cy-1,cy,ABC,sell,10.2
    bo-2,bo,NEW,buy,0.004
    """),
  best_prices: Text =
    "instrument,best_bid,best_ask\nABC,10.12,10.17\nXYZ,200.7,200.5\nNEW,0.004,\n",
  order_count: Text? = none,
  instruments: Text? = none,
}

pub fn parts_of(sent: Sent) -> List<multipart.Part> {
  var parts: List<multipart.Part> = [
    :field("effective_date", sent.effective_date),
    :file("table", "table.csv", "text/csv", sent.table),
    :file("orders", "orders.csv", "text/csv", sent.orders),
    :file("best_prices", "best_prices.csv", "text/csv", sent.best_prices),
  ]

  if sent.order_count is some(count) { parts.push(:field("order_count", count)) }
  if sent.instruments is some(file) {
    parts.push(:file("instruments", "instruments.csv", "text/csv", file))
  }

  parts
}

pub fn encoded(sent: Sent) -> multipart.EncodedForm {
  multipart.encode(parts_of(sent)) catch _ { panic("the test's form is valid") }
}

pub fn send_form(
  client: TestClient,
  form: multipart.EncodedForm,
  target: Str = "/tables",
) -> Reply {
  client.with_header("content-type", form.content_type).call_with_bytes("POST", target, form.body)
}

pub fn post_form(client: TestClient, parts: [multipart.Part]) -> Reply {
  send_form(client, multipart.encode(parts) catch _ { panic("the test's form is valid") })
}

pub fn upload(client: TestClient, sent: Sent = Sent {}) -> Reply {
  send_form(client, encoded(sent))
}

// ## Reading replies

// Returns the message of a reply that has to be a 400.
pub fn refusal(reply: Reply) -> Text {
  expect reply.status() == 400
  reply.text_at("message")
}

pub fn refused_field(reply: Reply) -> Text {
  expect reply.status() == 400
  reply.text_at("field")
}

pub fn expect_already_done(reply: Reply) {
  expect reply.status() == 409 and reply.text_at("error") == "already_done"
  expect reply.header("x-key-conflict") == "already_done"
}

pub fn sheet(rows: [Text]) -> Text {
  var text = "firm,order_id,instrument,side,price,action,new_price,reason\r\n"
  for row in rows { text.add("{row}\r\n") }
  text
}

// The staff's sheet of rows whose ids, such as n1, have a letter and a digit, and so are marked.
pub fn marked_sheet(rows: [Text]) -> Text {
  "\u{feff}" + sheet(rows.map(row => {
    (firm, rest) = row.cut(',')
    cells = "{firm},'{rest else panic("a row has several cells")}"
    "\"{cells.replace(",", `","`)}\""
  }))
}

pub fn instrument_sheet(rows: [Text]) -> Text {
  "instrument,group\r\n" + rows.map(row => "{row}\r\n").join("")
}

pub fn ask_in_force(client: TestClient, instrument: Str, on: Str) -> Reply {
  client.get("/in-force?instrument={instrument.percent_encode()}&on={on}")
}

// The whole reply that says which table is in force.
pub fn in_force_json(instrument: Str, date: Str, revision: Int, group: Str?, bands: Str) -> Text {
  name = group.map(text => json.quote(text)) else "null"
  "\{\"instrument\":\"{instrument}\",\"effective_date\":\"{date}\",\"revision\":{revision},"
    + "\"group\":{name},\"bands\":{bands}}"
}

fn numbers_in(object: json.Node, names: [Str]) -> Text {
  fields = object.tree()
  names
    .map(name => if fields.get(name) is none { "-" } else { "{object.at(name).int()}" })
    .join(" ")
}

// The numbers in one upload's JSON, which may be its receipt, and then each group's, as in
// "5 3 1, LIQ 2 2 1 0". One that's left out is a dash.
pub fn totals_in(body: Str) -> Text {
  {
    shown = json.parse(body)
    var parts: List<Text> = [numbers_in(shown.root(), ["orders", "moved", "cancelled"])]
    if shown.root().tree().get("groups") is not none {
      for group in shown.at("groups").items() {
        numbers = numbers_in(group, ["instruments", "orders", "moved", "cancelled"])
        parts.push("{group.at("group").text()} {numbers}")
      }
    }

    parts.join(", ")
  } catch _ {
    panic("an upload's numbers are JSON numbers")
  }
}

// The same for the history's upload at this position.
pub fn totals_at(history: Reply, position: Int) -> Text {
  totals_in(history.json_at("tables.{position}"))
}

// ## Sample uploads, and what they lead to

// The rows of these two firms' sheets, after the default `Sent`.
pub const ann_rows: List<Text> = [
  "ann,ann-1,ABC,buy,10.12,move,10.1,", "ann,ann-3,XYZ,buy,200.7,cancel,,crosses_spread",
]

pub const bo_rows: List<Text> = [
  "bo,bo-1,ABC,sell,10.17,move,10.2,", "bo,bo-2,NEW,buy,0.004,cancel,,no_price_within_tick",
]

// An upload of these orders in ABC, with one band.
pub fn counted(rows: Str, take order_count: Text?) -> Sent {
  Sent {
    table: "from,to,tick\n0,,0.05\n",
    orders: orders_file(rows),
    best_prices: "instrument,best_bid,best_ask\nABC,10.10,10.20\n",
    order_count,
  }
}

pub const acme_orders = "A1,ACME,ABC,buy,10.07\n\nA2,ACME,ABC,buy,10.02\nA3,ACME,ABC,sell,10.27\n"

pub const acme_rows: List<Text> = [
  "ACME,A1,ABC,buy,10.07,move,10.05,", "ACME,A2,ABC,buy,10.02,move,10,",
  "ACME,A3,ABC,sell,10.27,move,10.3,",
]

pub const one_band = `[{"from":"0","to":null,"tick":"0.05"}]`

// One order, which is cancelled since 10.25 is above the ask.
pub const one_buy = Sent { ..counted("A1,ACME,ABC,buy,10.27", "1"), effective_date: "2035-04-02" }

pub const one_buy_in_group = Sent {
  ..one_buy,
  table: "group,from,to,tick\nG,0,,0.05\n",
  instruments: instruments_file("ABC,G"),
}

pub const buy_cancelled = "ACME,A1,ABC,buy,10.27,cancel,,crosses_spread"

pub const grouped_table =
  "group,from,to,tick\nLIQ,0,10,0.01\nILL,0,10,0.05\nLIQ,10,,0.02\nILL,10,,0.25\nSPARE,0,,1\n"

pub const listing = "XYZ,ILL\nABC,LIQ\nEUR/USD,LIQ"

pub const grouped = Sent {
  effective_date: "2035-04-02",
  table: grouped_table,
  instruments: instruments_file(listing),
  best_prices: "instrument,best_bid,best_ask\nABC,10.06,10.31\nXYZ,10.10,10.20\n",
  orders: orders_file("""
    A1,ACME,ABC,buy,10.06
    A2,ACME,XYZ,buy,10.06
    A3,ACME,ABC,sell,10.31
    B1,BOLT,XYZ,sell,10.31
    B2,BOLT,XYZ,buy,10.40
    """),
}

// Bands, as the history writes them.
pub const liq_bands = `[{"from":"0","to":"10","tick":"0.01"},{"from":"10","to":null,"tick":"0.02"}]`
pub const ill_bands = `[{"from":"0","to":"10","tick":"0.05"},{"from":"10","to":null,"tick":"0.25"}]`

// The totals of `grouped`.
pub const usual_totals = "5 3 1, LIQ 2 2 1 0, ILL 1 3 2 1, SPARE 0 0 0 0"

pub const one_table = Sent { ..grouped, table: "from,to,tick\n0,,0.05\n", instruments: none }

pub fn listing_only(rows: Str) -> Sent { Sent { ..grouped, instruments: instruments_file(rows) } }

pub fn without_orders(effective_date: Str, sent: Sent) -> Sent {
  Sent { ..sent, effective_date, orders: orders_file(""), order_count: "0" }
}
