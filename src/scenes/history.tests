// The history of uploads, with its pages and its totals.
import server/scenarios { Reply, anonymous, start, wait }
import ./helpers {
  Sent, add_staff, csv_file, firm_system, grouped, listing, listing_only, log_in, one_band, one_buy,
  one_table, refused_field, totals_at, upload, usual_totals, with_server, without_orders,
}

test "the history has every upload, latest date first, and marks the superseded" with scenarios {
  with_server(() => {
    admin = log_in("admin")
    expect upload(admin, Sent { effective_date: "2027-05-01" }).status() == 201
    expect upload(admin).status() == 201
    expect upload(admin, Sent { table: "from,to,tick\n0,100,0.00000001\n100,,10\n" }).status()
      == 201
    wait(24h * 400)

    first = log_in("admin").get("/tables?limit=2")
    expect first.text_at("tables.0.effective_date") == "2027-05-01"
    expect first.int_at("tables.1.revision") == 2
    expect first.json_at("tables.1.is_superseded") == "false"
    expect first.json_at("tables.1.bands")
      == `[{"from":"0","to":"100","tick":"0.00000001"},{"from":"100","to":null,"tick":"10"}]`

    rest = log_in("admin").get("/tables?from={first.text_at("next")}")
    expect rest.int_at("tables.size") == 1 and rest.json_at("next") == "null"
    expect rest.json_at("tables.0.is_superseded") == "true"
      and rest.int_at("tables.0.bands.size") == 3
  })
}

test "a firm reads the history, but not who uploaded it" with scenarios {
  with_server(() => {
    admin = log_in("admin")
    expect upload(admin).status() == 201
    expect admin.get("/tables").text_at("tables.0.uploaded_by") == "admin"

    seen = firm_system(admin, "ann").get("/tables")
    expect seen.text_at("tables.0.effective_date") == "2027-04-01" and not seen.contains("admin")
    expect anonymous().get("/tables").status() == 401
  })
}

test "the history has an upload's totals, and they outlast a restart" with scenarios {
  with_server(() => {
    admin = log_in("admin")
    expect upload(admin, grouped).status() == 201
    history = admin.get("/tables")
    expect totals_at(history, 0) == usual_totals and not history.contains("firms_without_keys")
    start([])
    expect admin.get("/tables").body == history.body
  })
}

test "a superseded revision keeps its own totals, on whichever page it is" with scenarios {
  with_server(() => {
    admin = log_in("admin")
    expect upload(admin, grouped).status() == 201
    expect upload(admin, listing_only(listing.replace("ABC,LIQ", "ABC,ILL"))).status() == 201
    revised = "5 4 1, LIQ 1 0 0 0, ILL 2 5 4 1, SPARE 0 0 0 0"
    history = admin.get("/tables")
    expect totals_at(history, 0) == revised and totals_at(history, 1) == usual_totals
    expect history.json_at("tables.1.is_superseded") == "true"

    first = admin.get("/tables?limit=1")
    expect totals_at(first, 0) == revised
    expect totals_at(admin.get("/tables?limit=1&from={first.text_at("next")}"), 0) == usual_totals
  })
}

test "an upload without groups has just its own totals" with scenarios {
  with_server(() => {
    admin = log_in("admin")
    expect upload(admin, one_table).status() == 201
    history = admin.get("/tables")
    expect totals_at(history, 0) == "5 4 0" and history.json_at("tables.0.bands") == one_band
    expect not history.contains("groups") and not history.contains("instruments")
  })
}

test "totals of 0 are written, and a refused upload changes none" with scenarios {
  with_server(() => {
    admin = log_in("admin")
    expect upload(admin, without_orders("2035-04-02", grouped)).status() == 201
    history = admin.get("/tables")
    expect totals_at(history, 0) == "0 0 0, LIQ 2 0 0 0, ILL 1 0 0 0, SPARE 0 0 0 0"

    refused = upload(admin, Sent { ..grouped, order_count: "4" })
    expect refused.status() == 400 and refused.text_at("error") == "wrong_count"
    expect admin.get("/tables").body == history.body
  })
}

test "all staff see the counts of orders, and a firm sees only those of instruments"
    with scenarios {
  with_server(() => {
    admin = log_in("admin")
    expect add_staff(admin, "olga").status() == 201
    expect upload(admin, grouped).status() == 201
    expect upload(admin, one_table).status() == 201
    expect totals_at(log_in("olga").get("/tables"), 1) == usual_totals

    seen = firm_system(admin, "ACME").get("/tables")
    expect totals_at(seen, 0) == "- - -"
    expect totals_at(seen, 1) == "- - -, LIQ 2 - - -, ILL 1 - - -, SPARE 0 - - -"
  })
}

// An upload with this many groups, of which the last has `padding` more bytes in its name.
fn with_groups(count: Int, padding: Int = 0) -> Sent {
  var names = List.filled_by(count, group => "G{group}")
  names[count - 1].add("x".repeat(padding))
  Sent {
    ..listing_only("ABC,G0\nXYZ,G1"),
    table: csv_file("group,from,to,tick", names.map(name => "{name},0,,1").join("\n")),
  }
}

test "totals don't shorten a page, which had six of the largest tables before them" with scenarios {
  with_server(() => {
    admin = log_in("admin")
    for _ in 0..7 { expect upload(admin, with_groups(1_000)).status() == 201 }
    for client in [admin, firm_system(admin, "ACME")] {
      expect client.get("/tables").int_at("tables.size") == 6
    }
  })
}

// These sizes were found by trying them. They put a firm's page one byte either side of being full,
// so this fails if the type that's paged changes its size. Staff are also sent uploaders' names.
test "a page of large tables ends where it always has, to the byte" with scenarios {
  (padding, firms_page) = each((44, 8), (45, 7))
  with_server(() => {
    admin = log_in("admin")
    for _ in 0..2 { expect upload(admin, one_buy).status() == 201 }
    for _ in 0..5 { expect upload(admin, with_groups(1_000)).status() == 201 }
    expect upload(admin, with_groups(910, padding)).status() == 201

    expect firm_system(admin, "ACME").get("/tables").int_at("tables.size") == firms_page
    expect admin.get("/tables").int_at("tables.size") == 7
  })
}

fn revisions_in(page: Reply) -> List<Int> {
  List.filled_by(page.int_at("tables.size"), at => page.int_at("tables.{at}.revision"))
}

test "a page has 20 uploads unless it asks for 1 to 100, and a stray `from` gives the first"
    with scenarios {
  with_server(() => {
    admin = log_in("admin")
    for _ in 0..21 { expect upload(admin, one_buy).status() == 201 }
    newest_first = List.filled_by(21, at => 21 - at)

    first = admin.get("/tables")
    expect revisions_in(first) == newest_first[..20]
    last = admin.get("/tables?from={first.text_at("next")}")
    expect revisions_in(last) == [1] and last.json_at("next") == "null"

    expect revisions_in(admin.get("/tables?limit=100")) == newest_first
    for limit in [0, 101] {
      expect refused_field(admin.get("/tables?limit={limit}")) == "limit"
    }

    expect admin.get("/tables?from=x").body == first.body
  })
}
