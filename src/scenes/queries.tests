// The names and values that each route takes in its query.
import server/scenarios { Reply, TestClient, anonymous }
import ./helpers {
  encoded, firm_system, log_in, one_buy_in_group, refusal, refused_field, send_form, upload,
  with_server,
}

test "a misspelled query, or a blank revision, doesn't get another question's answer"
    with scenarios {
  with_server(() => {
    admin = log_in("admin")
    acme = firm_system(admin, "ACME")
    for _ in 0..2 { expect upload(admin, one_buy_in_group).status() == 201 }
    for (target, field) in [
      ("/in-force?instrument=ABC&date=2035-04-02", "date"),
      ("/in-force?instrument=ABC&ON=2035-04-02", "ON"),
      ("/in-force?instrumnet=ABC", "instrumnet"),
      ("/tables/2035-04-02/report?rev=1", "rev"),
      ("/tables/2035-04-02/report?revision=", "revision"),
      ("/tables/2035-04-02/report?revision", "revision"),
      ("/tables/2035-04-02/instruments?revision=", "revision"),
      ("/tables?form=x", "form"),
      ("/keys?firm=BOLT", "firm"),
    ] {
      expect refused_field(admin.get(target)) == field
    }

    expect refused_field(acme.get("/reports/2035-04-02?revision=1")) == "revision"
    expect refused_field(send_form(admin, encoded(one_buy_in_group), "/tables?order_count=7"))
      == "order_count"
    expect admin.get("/tables").int_at("tables.size") == 2

    for target in [
      "/tables?from=&limit=1",
      "/tables?&%6Cimit=1&",
      "/tables/2035-04-02/report?revision=1&format=plain",
      "/keys?",

      // The other routes still ignore their queries.
      "/staff?form=x",
      "/firms/ACME/keys?form=x",
    ] {
      expect admin.get(target).status() == 200
    }

    expect anonymous().get("/tables?form=x").status() == 401
  })
}

// `takes` has each name that the route takes, with a good value.
data QueryRoute {
  path: Str,
  takes: List<(Str, Str)> = [],
  is_upload: Bool = false,
  for_staff: Bool = true,
  for_firms: Bool = false,
}

const query_routes: [QueryRoute] = [
  QueryRoute { path: "/tables", is_upload: true },
  QueryRoute { path: "/tables", takes: [("from", ""), ("limit", "1")], for_firms: true },
  QueryRoute { path: "/tables/2035-04-02/report", takes: [("revision", "1"), ("format", "plain")] },
  QueryRoute {
    path: "/tables/2035-04-02/instruments",
    takes: [("revision", "1")],
    for_firms: true,
  },
  QueryRoute { path: "/reports/2035-04-02", for_staff: false, for_firms: true },
  QueryRoute {
    path: "/in-force",
    takes: [("instrument", "ABC"), ("on", "2035-04-02")],
    for_firms: true,
  },
  QueryRoute { path: "/keys" },
]

// Sends a good query, except that it has this name with this value.
fn QueryRoute.call(self, client: TestClient, name: Str, value: Str) -> Reply {
  others = @takes.filter(pair => pair.0 != name).map(pair => "{pair.0}={pair.1}&")
  target = "{@path}?{others.join("")}{name.percent_encode()}={value}"
  if @is_upload { send_form(client, encoded(one_buy_in_group), target) } else { client.get(target) }
}

type QueryName = Text where it.size <= 40

test "each route refuses any name but its own, and a blank that would pass for none" (
  drawn: QueryName,
) with scenarios {
  set_time_limit(5m)
  known = query_routes.flat_map(route => route.takes.map(pair => pair.0)) + ["date", "order_count"]
  names = [drawn] + known.flat_map(name => ["{name}", name.upper_ascii(), "{name} ", "{name}[]"])
  with_server(() => {
    admin = log_in("admin")
    acme = firm_system(admin, "ACME")
    expect upload(admin, one_buy_in_group).status() == 201
    for route in query_routes {
      caller = if route.for_staff { admin } else { acme }
      for name in names {
        if route.takes.any(pair => pair.0 == name) { continue }
        reply = route.call(caller, name, "1")

        // The library writes an empty field by leaving it out.
        expect if name.is_empty() {
          refusal(reply) == "isn't a name that this route takes"
        } else {
          refused_field(reply) == name
        }
      }

      for (name, value) in route.takes {
        expect route.call(caller, name, value).status() == 200
        if name != "from" { expect refused_field(route.call(caller, name, "")) == name }
      }

      expect route.call(admin, "x", "").status() == if route.for_staff { 400 } else { 401 }
      expect route.call(acme, "x", "").status() == if route.for_firms { 400 } else { 401 }
      expect route.call(anonymous(), "x", "").status() == 401
    }

    expect admin.get("/tables").int_at("tables.size") == 1
  })
}

test "of several unknown names, the first is reported" with scenarios {
  with_server(() => {
    expect refused_field(log_in("admin").get("/tables?b=1&a=1")) == "b"
  })
}
