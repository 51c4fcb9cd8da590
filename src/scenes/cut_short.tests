// Files that were cut short. form.tests has the cuts that `order_count` catches.
import server/scenarios { Reply }
import ./helpers {
  Sent, buy_cancelled, firm_system, listing_only, log_in, one_buy, one_buy_in_group, orders_file,
  refusal, sheet, upload, with_server,
}

fn expect_cut_short(reply: Reply, field: Str) {
  expect refusal(reply) == "{field}: may have been cut short. Its last line needs a line ending"
  expect reply.text_at("error") == "cut_short" and reply.text_at("field") == field
}

test "a file with no last line ending doesn't replace a good upload" with scenarios {
  with_server(() => {
    admin = log_in("admin")
    acme = firm_system(admin, "ACME")
    expect upload(admin, one_buy).int_at("revision") == 1
    history = admin.get("/tables").body

    sent = Sent { ..one_buy, order_count: each(one_buy.order_count, none) }
    two_groups = "group,from,to,tick\nL1,0,,0.01\nL10,0,,0.25\n"
    for (field, cut) in [
      ("best_prices", Sent { ..sent, best_prices: sent.best_prices.trim_suffix("10.20\n") }),
      ("orders", Sent { ..sent, orders: sent.orders.trim_suffix("7\n") }),
      ("table", Sent { ..sent, table: sent.table.trim_suffix("\n") }),
      ("instruments", Sent { ..sent, table: two_groups, instruments: "instrument,group\nABC,L1" }),
    ] {
      expect_cut_short(upload(admin, cut), field)
    }

    expect admin.get("/tables").body == history
    expect acme.get("/reports/2035-04-02").body == sheet([buy_cancelled])
  })
}

test "a cut is named after its own file's other faults, and ahead of anything later"
    with scenarios {
  with_server(() => {
    admin = log_in("admin")
    in_group = "group,from,to,tick\nG,0,,0.05\n"
    for (sent, message) in [
      (
        Sent { ..one_buy, best_prices: one_buy.best_prices.trim_suffix("0,10.20\n") },
        "best_prices: a row has a different number of cells than the header, on line 2",
      ),
      (
        Sent { ..one_buy, table: "from,to,tick\n0,1,1\n2,,1" },
        "table: gap from 1.00000000 to 2.00000000, between lines 2 and 3",
      ),
      (Sent { ..one_buy, table: "from,to,tick" }, "table: has no bands"),
      (
        Sent { ..one_buy, table: "from,to,tick\r\n0,,1\r" },
        "table: a CR isn't followed by an LF, on line 2",
      ),
      (
        Sent { ..one_buy, table: in_group, instruments: "instrument,group" },
        "instruments: has no rows",
      ),
    ] {
      expect refusal(upload(admin, sent)) == message
    }

    orders = one_buy.orders.trim_suffix("7\n")
    for (field, sent) in [
      ("table", Sent { ..one_buy, table: in_group.trim_end() }),
      ("table", Sent { ..one_buy, table: one_buy.table + " " }),
      ("instruments", Sent { ..listing_only(""), instruments: "instrument,group\nA,LIQ" }),
      ("best_prices", Sent { ..one_buy, best_prices: "instrument,best_bid,best_ask" }),
      ("orders", Sent { ..one_buy, orders, order_count: "2" }),
      ("orders", Sent { ..one_buy, orders, effective_date: "2027-02-28" }),
      ("orders", Sent { ..one_buy, orders: orders_file("").trim_end(), order_count: none }),
    ] {
      expect_cut_short(upload(admin, sent), field)
    }
  })
}

test "a last line may end with CRLF, or have a blank last cell" with scenarios {
  with_server(() => {
    admin = log_in("admin")
    with_crlf = Sent {
      ..one_buy,
      table: one_buy.table.replace("\n", "\r\n"),
      orders: one_buy.orders.replace("\n", "\r\n"),
      best_prices: one_buy.best_prices.replace("\n", "\r\n"),
    }

    expect upload(admin, with_crlf).status() == 201
    no_ask = Sent { ..one_buy, best_prices: one_buy.best_prices.replace("10.20", "") }
    expect upload(admin, no_ask).status() == 201
    expect firm_system(admin, "ACME").get("/reports/2035-04-02").body
      == sheet(["ACME,A1,ABC,buy,10.27,move,10.25,"])
  })
}

type FileName = table | instruments | best_prices | orders

fn with_file(sent: Sent, name: FileName, text: Text) -> Sent {
  match name {
    :table => Sent { ..sent, table: text }
    :instruments => Sent { ..sent, instruments: text }
    :best_prices => Sent { ..sent, best_prices: text }
    :orders => Sent { ..sent, orders: text }
  }
}

// Each file's header and two rows. `one_buy_in_group` is good with the first row, or both.
fn rows_of(name: FileName) -> [Str; 3] {
  match name {
    :table => ["group,from,to,tick", "G,0,,0.05", "G2,0,,0.25"]
    :instruments => ["instrument,group", "ABC,G", "XYZ,G"]
    :best_prices => ["instrument,best_bid,best_ask", "ABC,10.10,10.20", "XYZ,1,22"]
    :orders => [
      "order_id,firm,instrument,side,price", "A1,ACME,ABC,buy,10.27", "A2,ACME,ABC,buy,1.5",
    ]
  }
}

test "any file that's cut at any byte is saved only if the cut is between rows" with scenarios {
  set_time_limit(5m)
  (name, ending, has_notes) = (each(FileName.all), each("\n", "\r\n"), each(false, true))
  var text = "", row_ends = List<Int>()
  for at, row in rows_of(name) {
    // A cut just after this cell's line break leaves a file that ends with a line ending.
    note = if has_notes { ",\"a{ending}b\"" } else { "" }
    text.add("{row}{note}{ending}")
    if at > 0 { row_ends.push(text.size) }
  }

  with_server(() => {
    admin = log_in("admin")
    uncounted = Sent { ..one_buy_in_group, order_count: none }
    for size in 0..=text.size {
      expect upload(admin, with_file(uncounted, name, text[..size])).status()
        == if row_ends.has(size) { 201 } else { 400 }
    }

    expect admin.get("/tables").int_at("tables.size") == row_ends.size
  })
}
