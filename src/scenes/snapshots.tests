// The orders and best prices in an upload.
import server/scenarios
import ./helpers {
  Sent, log_in, one_buy_in_group, orders_file, refusal, sheet, upload, with_server,
}

test "a snapshot with a bad order is refused whole" with scenarios {
  with_server(() => {
    admin = log_in("admin")
    for (row, message) in [
      ("1,ann,ABC,sell,2", "orders.order_id: is repeated, on line 3"),
      ("2,ann,abc,buy,1", "orders.instrument: has no row in best_prices, on line 3"),
      ("2,ann,ABC,short,1", "orders.side: must be one of the allowed values, on line 3"),
      ("2,ann,ABC,buy,0", "orders.price: must be more than 0 and at most 10000000000, on line 3"),
      (
        "2,a/b,ABC,buy,1",
        "orders.firm: must be 1 to 64 letters, digits, hyphens or underscores, on line 3",
      ),
      (",ann,ABC,buy,1", "orders.order_id: must have 1 to 200 bytes, on line 3"),
    ] {
      sent = Sent { orders: orders_file("1,ann,ABC,buy,1.001\n{row}") }
      expect refusal(upload(admin, sent)) == message
    }

    expect upload(admin).int_at("revision") == 1
  })
}

test "an instrument has one row of best prices" with scenarios {
  with_server(() => {
    sent = Sent { best_prices: "instrument,best_bid,best_ask\nABC,1,2\nABC,1,3" }
    expect refusal(upload(log_in("admin"), sent))
      == "best_prices.instrument: is repeated, on line 3"
  })
}

test "a snapshot may be empty, and other firms and instruments may reuse an order id"
    with scenarios {
  with_server(() => {
    admin = log_in("admin")
    expect upload(admin, Sent { orders: orders_file(""), order_count: "0" }).int_at("orders") == 0

    orders = orders_file("1,ann,ABC,buy,1.001\n1,bo,ABC,buy,1.001\n1,ann,XYZ,buy,1.001")
    expect upload(admin, Sent { orders }).int_at("moved") == 3
  })
}

test "the bid and the ask are each read from their own column" with scenarios {
  with_server(() => {
    admin = log_in("admin")
    sent = Sent {
      orders: orders_file(
        "1,ann,A,buy,10.12\n2,ann,A,sell,10.12\n3,ann,B,buy,10.12\n4,ann,B,sell,10.12"
      ),
      best_prices: "instrument,best_bid,best_ask\nA,10.15,\nB,,10.1\n",
    }

    expect upload(admin, sent).status() == 201
    expect admin.get("/tables/2027-04-01/report").body
      == "\u{feff}" + sheet([
        "ann,1,A,buy,10.12,move,10.1,",
        "ann,2,A,sell,10.12,cancel,,crosses_spread",
        "ann,3,B,buy,10.12,cancel,,crosses_spread",
        "ann,4,B,sell,10.12,move,10.15,",
      ])
  })
}

test "an order whose instrument is in neither file is refused for `instruments`" with scenarios {
  with_server(() => {
    sent = Sent { ..one_buy_in_group, orders: orders_file("A1,ACME,NEW,buy,10.27") }
    expect refusal(upload(log_in("admin"), sent))
      == "orders.instrument: has no row in instruments, on line 2"
  })
}
