// A table's bands: the grid that they make, and those that are malformed or out of place.
import server/scenarios { start }
import ./helpers {
  Sent, firm_system, grouped, grouped_table, log_in, orders_file, post_form, refusal, sheet, upload,
  with_server,
}

test "a malformed table is refused, with where and why" with scenarios {
  with_server(() => {
    admin = log_in("admin")
    for (text, message) in [
      ("", "table.from: is a required column"),
      ("from,tick\n", "table.to: is a required column"),
      (
        "from,to,tick\n0,1,0\n",
        "table.tick: must be more than 0 and at most 10000000000, on line 2",
      ),
      (
        "from,to,tick\n0,1,0.000000001\n",
        "table.tick: must be a number with at most 8 decimal places, on line 2",
      ),
      ("from,to,tick\n-1,1,1\n", "table.from: must be 0 to 10000000000, on line 2"),
      (
        "from,to,tick\n0,1\n",
        "table: a row has a different number of cells than the header, on line 2",
      ),
      ("from,to,tick\n" + "0,1,1\n".repeat(1_001), "table: has over 1000 rows"),
    ] {
      expect refusal(upload(admin, Sent { table: text })) == message
    }

    expect refusal(post_form(admin, [:field("effective_date", "2027-04-01")]))
      == "table: is required, as a file"
  })
}

test "a table that isn't contiguous and ascending is refused, and isn't stored" with scenarios {
  with_server(() => {
    admin = log_in("admin")
    for (rows, code, message) in [
      (
        "0,1,1\n\n1.5,3,1\n2,4,1",
        "gap",
        "gap from 1.00000000 to 1.50000000, between lines 2 and 4",
      ),
      (
        "0,1,1\n1,3,1\n2,4,1\n5,6,1",
        "overlap",
        "overlap from 2.00000000 to 3.00000000, between lines 3 and 4",
      ),
      ("0,,1\n5,,1", "overlap", "overlap from 5.00000000 up, between lines 2 and 3"),
      ("5,9,1\n0,5,1", "not_ascending", "the band on line 3 is below the one on line 2"),
      ("5,1,1", "not_ascending", "the band on line 2 must end above its start"),
      ("", "no_bands", "has no bands"),
    ] {
      reply = upload(admin, Sent { table: "from,to,tick\n{rows}" })
      expect refusal(reply) == "table: {message}" and reply.text_at("error") == code
    }

    expect upload(admin).int_at("revision") == 1
  })
}

test "a band that doesn't end above its start is named as that, wherever it starts" with scenarios {
  with_server(() => {
    admin = log_in("admin")
    message = "table: the band on line 3 must end above its start"
    for band in ["20,10,0.05", "20,20,0.05", "10,10,0.05"] {
      for (table, ending) in [
        ("from,to,tick\n0,10,0.01\n{band}\n", ""),
        ("group,from,to,tick\nG,0,10,0.01\nG,{band}\n", ", in group G"),
      ] {
        reply = upload(admin, Sent { table })
        expect refusal(reply) == "{message}{ending}" and reply.text_at("error") == "not_ascending"
      }
    }

    gap = upload(admin, Sent { table: "from,to,tick\n0,10,0.01\n20,30,0.05\n" })
    expect refusal(gap) == "table: gap from 10.00000000 to 20.00000000, between lines 2 and 3"
    expect gap.text_at("error") == "gap"
  })
}

test "an overlap is named even if the two bands aren't neighbors" with scenarios {
  with_server(() => {
    admin = log_in("admin")
    for (rows, message) in [
      ("0,10,1\n10,,5\n0,10,1\n10,,5", "from 0.00000000 to 10.00000000, between lines 2 and 4"),
      ("0,5,1\n5,9,1\n2,7,1", "from 2.00000000 to 5.00000000, between lines 2 and 4"),
    ] {
      reply = upload(admin, Sent { table: "from,to,tick\n{rows}" })
      expect refusal(reply) == "table: overlap {message}" and reply.text_at("error") == "overlap"
    }
  })
}

test "a group's band that's out of place is refused, on the earliest line" with scenarios {
  with_server(() => {
    admin = log_in("admin")
    upper = "LIQ,10,,0.02\nILL,10,,0.25"
    for (was, now, code, message) in [
      (
        upper,
        "LIQ,11,,0.02\nILL,9,,0.25",
        "gap",
        "gap from 10.00000000 to 11.00000000, between lines 2 and 4, in group LIQ",
      ),
      (
        upper,
        "ILL,9,,0.25\nLIQ,11,,0.02",
        "overlap",
        "overlap from 9.00000000 to 10.00000000, between lines 3 and 4, in group ILL",
      ),
      (
        "SPARE,0,,1",
        "SPARE,5,5,1",
        "not_ascending",
        "the band on line 6 must end above its start, in group SPARE",
      ),
      (
        "SPARE,0,,1",
        "0-_,5,6,1\n\nSPARE,0,,1\n0-_,1,2,1",
        "not_ascending",
        "the band on line 9 is below the one on line 6, in group 0-_",
      ),
    ] {
      reply = upload(admin, Sent { ..grouped, table: grouped_table.replace(was, now) })
      expect refusal(reply) == "table: {message}"
      expect reply.text_at("error") == code and reply.text_at("field") == "table"
    }

    expect admin.get("/tables").int_at("tables.size") == 0
  })
}

test "ticks are counted from a band's start, and not from zero" with scenarios {
  with_server(() => {
    admin = log_in("admin")
    sent = Sent {
      effective_date: "2035-04-02",
      table: "from,to,tick\n0.015,,0.01\n",
      best_prices: "instrument,best_bid,best_ask\nABC,,\n",
      orders: orders_file("""
        A1,ACME,ABC,buy,0.02
        A2,ACME,ABC,sell,0.02
        A3,ACME,ABC,buy,0.025
        A4,ACME,ABC,buy,0.01
        """),
      order_count: "4",
    }

    expect upload(admin, sent).status() == 201
    expect firm_system(admin, "ACME").get("/reports/2035-04-02").body == sheet([
      "ACME,A1,ABC,buy,0.02,move,0.015,",
      "ACME,A2,ABC,sell,0.02,move,0.025,",
      "ACME,A4,ABC,buy,0.01,cancel,,no_price_within_tick",
    ])
  })
}
