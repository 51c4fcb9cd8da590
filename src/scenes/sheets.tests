// The firms' and the staff's sheets of affected orders.
import csv
import server/scenarios { anonymous, power_loss, start }
import ../grid
import ./helpers {
  Sent, ann_rows, bo_rows, counted, firm_system, log_in, marked_sheet, orders_file, refusal, sheet,
  upload, with_server,
}

test "each firm fetches just its own orders, even after a power failure" with scenarios {
  with_server(() => {
    admin = log_in("admin")
    (ann, bo, cy) = (firm_system(admin, "ann"), firm_system(admin, "bo"), firm_system(admin, "cy"))
    expect upload(admin).int_at("firms_without_keys.size") == 0
    power_loss()
    start([])

    expect ann.get("/reports/2027-04-01").body == sheet(ann_rows)
    expect bo.get("/reports/2027-04-01").body == sheet(bo_rows)
    expect cy.get("/reports/2027-04-01").body == sheet([])
    expect ann.get("/reports/2027-04-02").status() == 404
  })
}

test "a later upload for a date replaces a firm's report, and other dates keep theirs"
    with scenarios {
  with_server(() => {
    admin = log_in("admin")
    (ann, bo) = (firm_system(admin, "ann"), firm_system(admin, "bo"))
    expect upload(admin).status() == 201
    expect upload(admin, Sent { effective_date: "2027-05-01" }).status() == 201
    expect upload(admin, Sent { orders: orders_file(`"007,a",ann,ABC,sell,10.16`) }).status() == 201

    fetched = ann.get("/reports/2027-04-01")
    expect fetched.body == sheet([`ann,"007,a",ABC,sell,10.16,move,10.2,`])
    expect fetched.header("content-disposition").contains("tick-report-2027-04-01-r2.csv")
    expect bo.get("/reports/2027-04-01").body == sheet([])
    expect bo.get("/reports/2027-05-01").body == sheet(bo_rows)
  })
}

test "a report of several parts is sent whole and in order, and not to a firm with a shorter code"
    with scenarios {
  with_server(() => {
    admin = log_in("admin")
    orders = List.filled_by(2_001, i => "n{i},anna,ABC,buy,10.12")
    expect upload(admin, Sent { orders: orders_file(orders.join("\n")) }).int_at("moved") == 2_001

    rows = List.filled_by(2_001, i => "anna,n{i},ABC,buy,10.12,move,10.1,")
    expect firm_system(admin, "anna").get("/reports/2027-04-01").body == sheet([rows.join("\r\n")])
    expect firm_system(admin, "ann").get("/reports/2027-04-01").body == sheet([])
  })
}

test "an order's id comes back as it was sent, and can't add a row or a cell to a sheet"
    with scenarios {
  with_server(() => {
    admin = log_in("admin")
    cells = [`"say ""no"""`, "\"1,ABC,buy,1,move,2,\r\nann,2\"", "=1+1", "'007", "1e5"]
    orders = orders_file(cells.map(id => "{id},ann,ABC,buy,10.12").join("\n"))
    expect upload(admin, Sent { orders }).int_at("orders") == cells.size
    as_sent = sheet(cells.map(id => "ann,{id},ABC,buy,10.12,move,10.1,"))
    expect firm_system(admin, "ann").get("/reports/2027-04-01").body == as_sent
    expect admin.get("/tables/2027-04-01/report?format=plain").body == as_sent
  })
}

test "staff download every firm's affected orders, of any revision" with scenarios {
  with_server(() => {
    admin = log_in("admin")
    expect admin.get("/tables/2027-04-01/report").status() == 404
    expect upload(admin).status() == 201
    expect upload(admin, Sent { orders: orders_file(""), order_count: "0" }).status() == 201

    first = admin.get("/tables/2027-04-01/report?revision=1")
    expect first.body == marked_sheet(ann_rows + bo_rows)
    expect first.header("content-disposition").contains("tick-report-2027-04-01-r1.csv")
    expect admin.get("/tables/2027-04-01/report").body == "\u{feff}" + sheet([])
    expect admin.get("/tables/2027-04-01/report?revision=3").status() == 404
    expect anonymous().get("/tables/2027-04-01/report").status() == 401
  })
}

test "staff can have the codes as they were uploaded" with scenarios {
  with_server(() => {
    admin = log_in("admin")
    path = "/tables/2027-04-01/report"
    sent = counted("007,M042,ABC,buy,10.07\nMAR12,ACME,ABC,sell,10.27", none)
    expect upload(admin, sent).status() == 201
    plain = sheet(["ACME,MAR12,ABC,sell,10.27,move,10.3,", "M042,007,ABC,buy,10.07,move,10.05,"])
    expect admin.get("{path}?format=plain").body == plain
    expect ["'MAR12", "'M042", "'007"].all(cell => admin.get(path).body.contains(cell))

    expect upload(admin).status() == 201
    expect admin.get("{path}?format=plain&revision=1").body == plain
    expect admin.get("{path}?format=plain").body == sheet(ann_rows + bo_rows)
    expect refusal(admin.get("{path}?format=plain&revision=")) == "revision: can't be blank"
    expect admin.get("{path}?format=plain&revision=3").status() == 404
    for format in ["excel", "PLAIN", "", "plain&format=excel"] {
      expect admin.get("{path}?format={format}").status() == 400
    }

    expect firm_system(admin, "ACME").get("{path}?format=plain").status() == 401
  })
}

test "an order's id can't run as a formula in the staff's sheet" with scenarios {
  with_server(() => {
    admin = log_in("admin")
    expect upload(admin, Sent { orders: orders_file("=1+1,ann,ABC,buy,10.01") }).status() == 201
    expect admin.get("/tables/2027-04-01/report").body.contains("'=1+1")
  })
}

test "the staff's sheet marks a code that looks like a date, and a price too long to show"
    with scenarios {
  with_server(() => {
    admin = log_in("admin")
    sent = Sent {
      table: "from,to,tick\n0,,0.00000005\n",
      orders: orders_file("MAR12,OCT1,DEC27,buy,12345.12345678\n7,ann,ABC,sell,12.12345678"),
      best_prices: "instrument,best_bid,best_ask\nDEC27,,\nABC,,\n",
    }

    expect upload(admin, sent).status() == 201
    expect admin.get("/tables/2027-04-01/report").body
      == "\u{feff}" + sheet([
        `"'OCT1","'MAR12","'DEC27","buy","'12345.12345678","move","'12345.12345675",""`,
        `"ann","7","ABC","sell","'12.12345678","move","'12.1234568",""`,
      ])

    // With no price of over 11 characters, they all stay numbers.
    orders = orders_file("7,ann,ABC,sell,12.12345678")
    expect upload(admin, Sent { ..sent, orders }).status() == 201
    expect admin.get("/tables/2027-04-01/report").body
      == "\u{feff}" + sheet(["ann,7,ABC,sell,12.12345678,move,12.1234568,"])
  })
}

type CodePiece = letter | month | digit | zero | hyphen | exponent
type Code = List<CodePiece> where 1 <= it.size <= 15

fn code_text(code: Code) -> Text {
  code.map(piece => ["x", "Mar", "1", "0", "-", "E"][Int(piece)]).join("")
}

// A spreadsheet shows a cell as it is if it's marked, is only words, or is a short, plain number.
fn is_shown_intact(cell: Str) -> Bool {
  is_words = not cell.starts_with("-") and cell.bytes.all(c => c.is_letter() or c is '_' | '-')
  if is_words or cell.starts_with("'") { return true }
  number = grid.Amount.read(cell) else return false
  cell.size <= 11 and cell == grid.price_text(number)
}

test "a spreadsheet alters no cell of the staff's sheet, and their plain one is the firm's" (
  codes: [Code; 3],
  price: grid.Price,
  tick: grid.Price,
) with scenarios {
  [id, firm, instrument] = codes.map(code => code_text(code)) else panic("there are three")
  with_server(() => {
    admin = log_in("admin")
    sent = Sent {
      table: "from,to,tick\n0,,{tick}\n",
      orders: orders_file("{id},{firm},{instrument},sell,{price}"),
      best_prices: "instrument,best_bid,best_ask\n{instrument},,\n",
    }

    expect upload(admin, sent).status() == 201
    rows = csv.rows(admin.get("/tables/2027-04-01/report").body, ',')
    expect rows.all(row => row.all(cell => is_shown_intact(cell)))
    firms_own = firm_system(admin, firm).get("/reports/2027-04-01").body
    expect rows.map(row => row.map(cell => csv.unescape_formula(cell))) == csv.rows(firms_own, ',')
    expect admin.get("/tables/2027-04-01/report?format=plain").body == firms_own
  })
}
