// The parts of an upload's form, and its count of orders.
import multipart
import server/scenarios { Reply, TestClient }
import ./helpers {
  Sent, acme_orders, acme_rows, counted, firm_system, grouped, log_in, one_buy, parts_of, post_form,
  refusal, sheet, upload, with_server,
}

test "a column, a file or a date that's given twice is refused, since either could be meant"
    with scenarios {
  with_server(() => {
    admin = log_in("admin")
    expect refusal(upload(admin, Sent { table: "from,to,tick, TICK\n0,,1,2" }))
      == "table: two columns have the same name, on line 1"

    table: multipart.Part = :file("table", "table.csv", "text/csv", "from,to,tick\n0,,1")
    date: multipart.Part = :field("effective_date", "2027-04-01")
    expect refusal(post_form(admin, [date, table, table])) == "table: it was sent more than once"
    expect refusal(post_form(admin, [date, :field("effective_date", "2027-05-01"), table]))
      == "effective_date: it was sent more than once"
  })
}

test "every part of the form is refused if it's repeated, in either way and at either end"
    with scenarios {
  with_server(() => {
    (admin, sent) =
      (log_in("admin"), each(Sent { order_count: "6" }, Sent { ..grouped, order_count: "5" }))
    parts = parts_of(sent)
    var names: List<Str> = ["effective_date", "table", "orders", "best_prices", "order_count"]
    if sent.instruments is not none { names.push("instruments") }
    for name in names {
      repeats: List<multipart.Part> = [:field(name, "more"), :file(name, "more.csv", "", "more")]
      for repeat in repeats {
        expect refusal(post_form(admin, [repeat] + parts)) == "{name}: it was sent more than once"
        expect refusal(post_form(admin, parts + [repeat])) == "{name}: it was sent more than once"
      }
    }

    expect post_form(admin, parts).int_at("revision") == 1
  })
}

test "a count that's malformed, misspelled or sent as a file is refused" with scenarios {
  with_server(() => {
    admin = log_in("admin")
    for count in ["", "three", "-3", "+3", "3.0", " 3", "0x3", "٣", "18446744073709551619"] {
      expect refusal(upload(admin, counted(acme_orders, count)))
        == "order_count: must be a number of orders, in digits alone"
    }

    sent = counted(acme_orders, none)
    count: multipart.Part = :field("order_count", "3")
    extras: List<(List<multipart.Part>, Str)> = [
      ([count, count], "order_count: it was sent more than once"),
      ([:file("order_count", "count.txt", "", "3")], "order_count: must be text, and not a file"),
      ([:field("orders_count", "3")], "orders_count: isn't a part of an upload"),
      ([count, :field("Order_Count", "")], "Order_Count: isn't a part of an upload"),
      ([:file("orders2", "more.csv", "", "")], "orders2: isn't a part of an upload"),
    ]

    for (extra, message) in extras {
      expect refusal(post_form(admin, parts_of(sent) + extra)) == message
    }

    expect admin.get("/tables").int_at("tables.size") == 0
  })
}

test "a snapshot that was cut short doesn't replace a good one" with scenarios {
  with_server(() => {
    admin = log_in("admin")
    acme = firm_system(admin, "ACME")
    expect upload(admin, counted(acme_orders, "3")).int_at("revision") == 1
    for (rows, count, message) in [
      ("A1,ACME,ABC,buy,10.07\nA2,ACME,ABC,buy,10.02", "3", "is 3, but the orders file has 2"),
      (acme_orders, "2", "is 2, but the orders file has 3"),
      (acme_orders, "0", "is 0, but the orders file has 3"),
      ("", "3", "is 3, but the orders file has 0"),
    ] {
      reply = upload(admin, counted(rows, count))
      expect refusal(reply) == "order_count: {message}" and reply.text_at("error") == "wrong_count"
    }

    uncounted = upload(admin, counted("", none))
    expect refusal(uncounted) == "orders: has no orders. If that's meant, send an order_count of 0"
    expect uncounted.text_at("error") == "no_orders"
    expect acme.get("/reports/2027-04-01").body == sheet(acme_rows)

    expect upload(admin, counted("", "0")).int_at("revision") == 2
    expect acme.get("/reports/2027-04-01").body == sheet([])
    expect upload(admin, counted(acme_orders, none)).int_at("revision") == 3
    expect upload(admin, counted(acme_orders, "003")).int_at("revision") == 4
  })
}

// How an order's row is written. One that has a line break in its id takes two lines.
data RowShape { has_blank_row_above: Bool, has_line_break: Bool, ends_in_crlf: Bool }
type RowShapes = List<RowShape> where 1 <= it.size <= 3

test "only the true count gets a snapshot saved, and no cut does" (shapes: RowShapes)
    with scenarios {
  set_time_limit(5m)
  var rows = ""
  for at, shape in shapes {
    if shape.has_blank_row_above { rows.add(",,,,\n") }
    rows.add(if shape.has_line_break { "\"A\n{at}\"" } else { "A{at}" })
    rows.add(",ACME,ABC,buy,10.07{if shape.ends_in_crlf { "\r\n" } else { "\n" }}")
  }

  with_server(() => {
    admin = log_in("admin")
    for count in 0..=7 {
      expect upload(admin, counted(rows, "{count}")).status()
        == if count == shapes.size { 201 } else { 400 }
    }

    whole = counted(rows, "{shapes.size}")
    for size in 0..whole.orders.size {
      expect upload(admin, Sent { ..whole, orders: whole.orders[..size] }).status() == 400
    }

    expect admin.get("/tables").int_at("tables.size") == 1
  })
}

test "a fault in any file is reported ahead of the count" with scenarios {
  with_server(() => {
    admin = log_in("admin")
    expect refusal(upload(admin, counted(acme_orders.replace("10.02", "x"), "9")))
      == "orders.price: must be a number with at most 8 decimal places, on line 4"

    sent = each(counted(acme_orders, "9"), counted("", none))
    expect refusal(upload(admin, Sent { ..sent, table: "from,to,tick" })) == "table: has no bands"
    expect refusal(upload(admin, Sent { ..sent, best_prices: "" }))
      == "best_prices.instrument: is a required column"
  })
}

// Sends these parts, and a file input for each of `names` as a browser sends one that was left
// empty. The library won't encode an empty file name, so that's put in afterward.
fn post_with_empty_inputs(client: TestClient, parts: [multipart.Part], names: [Str]) -> Reply {
  inputs: List<multipart.Part> = names.map(name => :file(name, "left-empty", "", ""))
  form = multipart.encode(parts + inputs) catch _ { panic("the test's form is valid") }
  body = form.body.replace(`filename="left-empty"`, `filename=""`)
  client.with_header("content-type", form.content_type).call_with_bytes("POST", "/tables", body)
}

test "a file input that was left empty counts as not sent, whatever its name" with scenarios {
  with_server(() => {
    (admin, parts) = (log_in("admin"), parts_of(one_buy))
    expect post_with_empty_inputs(admin, parts, ["instruments", "notes"]).status() == 201

    others = parts.filter(part => part is not :file("best_prices", _, _, _))
    expect refusal(post_with_empty_inputs(admin, others, ["best_prices"]))
      == "best_prices: is required, as a file"
  })
}

test "an unknown part is reported ahead of the date, and a date that's over ahead of the count"
    with scenarios {
  with_server(() => {
    admin = log_in("admin")
    expect refusal(post_form(admin, [:field("effective_date", "x"), :field("note", "hello")]))
      == "note: isn't a part of an upload"

    late = upload(admin, Sent { ..one_buy, effective_date: "2020-01-02", order_count: "2" })
    expect late.status() == 400 and late.text_at("error") == "date_passed"
  })
}
