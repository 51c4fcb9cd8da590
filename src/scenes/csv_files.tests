// Reading an upload's CSV files: their encoding, white space and limits.
import multipart
import server/scenarios { Reply, TestClient }
import ./helpers {
  Sent, ask_in_force, buy_cancelled, csv_file, firm_system, grouped, in_force_json,
  instruments_file, log_in, one_buy, one_buy_in_group, orders_file, post_form, refusal, sheet,
  upload, with_server,
}

test "a table is read as a spreadsheet saves it" with scenarios {
  with_server(() => {
    saved = "\u{feff}Tick, From ,To,Note\r\n0.01, 0,1,low\r\n0.05,1,,\r\n,,,\r\n"
    expect upload(log_in("admin"), Sent { table: saved }).status() == 201
  })
}

test "groups and instruments are read as a spreadsheet saves them" with scenarios {
  with_server(() => {
    sent = Sent {
      ..grouped,
      table: "\u{feff}From,To,Tick, GROUP \r\n0,,0.01, a\r\n,,,\r\n0,,0.05,A \r\n",
      instruments: "\u{feff}Group,Note, Instrument\r\n\r\n a ,, \"ABC\"\r\nA,thin,XYZ\r\n",
    }

    expect upload(log_in("admin"), sent).int_at("moved") == 2
  })
}

test "blank rows and spaces around cells don't get an upload refused" with scenarios {
  with_server(() => {
    admin = log_in("admin")
    for table in [
      "from,to,tick\n0,,1\n  \n",
      "from,to,tick\n,\n0,,1\n",
      ",,\nfrom,to,tick\n0,,1\n",
      "from, to, tick, note\n0, , 1, \"low, and all\"\n",
      "from,to,tick, , \n0,,1, , \n",
    ] {
      expect upload(admin, Sent { table }).status() == 201
    }
  })
}

// Uploads these files, with `ending` added to the one in the field `chosen`, and LF to the others.
fn post_files(client: TestClient, files: [(Str, Str)], chosen: Str, ending: [u8]) -> Reply {
  contents =
    files.map(((field, text)) => concat([text, if field == chosen { ending } else { "\n" }]))
  var parts: List<multipart.Part> = [:field("effective_date", "2027-04-01")]
  for at, (field, _) in files {
    parts.push(:file(field, "file.csv", "text/csv", contents[at]))
  }

  post_form(client, parts)
}

test "a file that isn't UTF-8 is refused, even if the fault is in a column that's ignored"
    with scenarios {
  with_server(() => {
    admin = log_in("admin")
    files = [
      ("table", "from,to,tick,note\n0,,1,"),
      ("orders", "order_id,firm,instrument,side,price,note\n1,ann,A,buy,1.5,"),
      ("best_prices", "instrument,best_bid,best_ask,note\nA,,,"),
    ]

    // Latin-1, a character that's cut off, an overlong one, and half of a UTF-16 pair.
    endings: List<List<u8>> = [[0xe9, '\n'], [0xe2, 0x82], [0xc0, 0xac], [0xed, 0xa0, 0x80]]
    for (damaged, _) in files {
      for ending in endings {
        expect refusal(post_files(admin, files, damaged, ending)) == "{damaged}: must be UTF-8 text"
      }

      expect post_files(admin, files, damaged, "é€\n").status() == 201
    }

    expect admin.get("/tables").int_at("tables.size") == files.size
  })
}

// test/limits.py has the limits that take a large upload to reach.
test "a name, a price or a header may be at its limit, but not one over" with scenarios {
  with_server(() => {
    admin = log_in("admin")
    (firm, label) = ("f".repeat(64), "é".repeat(100))
    best_prices = "instrument,best_bid,best_ask\n{label},,\nA,,\n"
    for (row, message) in [
      ("{label}x,ann,A,buy,1", "order_id: must have 1 to 200 bytes"),
      ("1,ann,{label}x,buy,1", "instrument: must have 1 to 200 bytes"),
      ("1,{firm}x,A,buy,1", "firm: must be 1 to 64 letters, digits, hyphens or underscores"),
      ("1,ann,A,buy,10000000000.00000001", "price: must be more than 0 and at most 10000000000"),
      ("1,ann,A,buy,1.000000001", "price: must be a number with at most 8 decimal places"),
    ] {
      expect refusal(upload(admin, Sent { orders: orders_file(row), best_prices }))
        == "orders.{message}, on line 2"
    }

    table = "from,to,tick{",".repeat(97)}\n0.00000001,,10000000000{",".repeat(97)}\n"
    expect refusal(upload(admin, Sent { table: table.replace("tick", "tick,") }))
      == "table: a row has too many cells, on line 1"

    orders = orders_file("{label},{firm},{label},sell,10000000000")
    expect upload(admin, Sent { table, orders, best_prices }).int_at("revision") == 1
    expect firm_system(admin, firm).get("/reports/2027-04-01").body
      == sheet(["{firm},{label},{label},sell,10000000000,move,10000000000.00000001,"])
  })
}

fn with_no_break_spaces(text: Str) -> Text { text.replace("~", "\u{a0}") }

test "a no-break space around a cell doesn't hide an instrument" with scenarios {
  with_server(() => {
    admin = log_in("admin")
    expect upload(admin, Sent { ..one_buy, effective_date: "2035-03-01" }).status() == 201
    instruments = instruments_file(with_no_break_spaces("ABC,G\n~,~\nXYZ~,G\nA~B,G"))
    sent = Sent {
      ..one_buy,
      table: with_no_break_spaces("group~,from,to,tick\nG,0,,0.25\n"),
      instruments,
      orders: orders_file(with_no_break_spaces("~A1,ACME,ABC,buy,10.27\u{3000}")),
    }

    expect upload(admin, Sent { ..one_buy_in_group, instruments }).status() == 201
    expect ask_in_force(admin, "XYZ", "2035-04-02").text_at("effective_date") == "2035-04-02"

    expect upload(admin, sent).int_at("groups.0.instruments") == 3
    for name in ["XYZ", "A\u{a0}B"] {
      expect ask_in_force(admin, name, "2035-04-02").body
        == in_force_json(name, "2035-04-02", 2, "G", `[{"from":"0","to":null,"tick":"0.25"}]`)
    }

    expect ask_in_force(admin, "XYZ\u{a0}", "2035-04-02").text_at("effective_date") == "2035-03-01"
    expect firm_system(admin, "ACME").get("/reports/2035-04-02").body == sheet([buy_cancelled])
    expect refusal(upload(admin, Sent { ..sent, instruments: instruments + "XYZ,G\n" }))
      == "instruments.instrument: is repeated, on line 6"
  })
}

test "white space outside quotes is dropped, and doesn't hide a quote that's out of place"
    with scenarios {
  with_server(() => {
    admin = log_in("admin")
    padded = with_no_break_spaces(`~"ABC"~,~,"10.20~"~`)
    best_prices = csv_file("instrument,best_bid,best_ask", padded)
    expect upload(admin, Sent { ..one_buy, best_prices }).int_at("cancelled") == 1
    for (id, message) in [
      (`"A"~"1"`, "there's text after a cell's closing quote"),
      (`"A" "1"`, "there's text after a cell's closing quote"),
      (`"A"~1`, "there's text after a cell's closing quote"),
      (`A~"1"`, "an unquoted cell contains a quote"),
      ("\"A\"~\r~", "a CR isn't followed by an LF"),
    ] {
      orders = orders_file("{with_no_break_spaces(id)},ACME,ABC,buy,10.27")
      expect refusal(upload(admin, Sent { ..one_buy, orders })) == "orders: {message}, on line 2"
    }
  })
}
