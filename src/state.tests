// These tests break each rule in `State.rules` on purpose. The routes never do, so nothing else
// would notice if a rule were weakened or removed.
import ./grid { Band }
import ./totals { Counts }

const date = Date { year: 2027, month: 4, day: 1 }

fn add_upload(edit state: State, revision: Int, tick: grid.Price = 1) {
  table = TickTable([Band { from: 0, to: none, tick }]) catch _ { panic("that's a valid table") }
  state.uploads.put((date, revision), Upload {
    tables: :single(table),
    uploaded_at: Moment.epoch(),
    uploaded_by: "op",
  })
}

fn add_report(edit state: State, revision: Int, firm: Str, owner: Str) {
  state.reports.put((date, revision, firm, 0), Private(owner, ReportPart { lines: [] }))
}

fn list_abc(edit state: State, revision: Int, group: Text) {
  state.instruments.put((date, revision, 0), InstrumentBucket {
    group_of: Map.of_pairs([("ABC", group)]),
  })
}

fn count_orders(edit state: State, revision: Int, orders: Int) {
  totals = Totals { whole: Counts { orders }, by_group: Map(), instruments: Map() }
  state.totals.put((date, revision), totals)
}

// Whether the rules allow this edit to a State that has an admin, and revision 1 with its totals,
// its idempotency key, an instrument and a report for Ann, who has a key.
fn is_allowed(
  make_edit: fn(edit State),
  role: Int = staff_role,
  now: Moment = Moment.epoch(),
) -> Bool {
  var before = State { added_admins: ["op"] }
  before.keyed_firms.put("ann", ())
  add_upload(edit before, 1)
  add_report(edit before, 1, "ann", "ann")
  list_abc(edit before, 1, "LIQ")
  count_orders(edit before, 1, 5)
  _ = before.spend_key("nightly-1")
  var after = copy before, tx = saved_state.fake_tx("op", now, role)
  make_edit(edit after)
  saved_state.run_rules(before, after, edit tx)
  tx.broken_rule is none
}

test "an upload is never changed or removed" {
  expect is_allowed(state => add_upload(edit state, 2))
  expect not is_allowed(state => add_upload(edit state, 1, tick: 2))
  expect not is_allowed(state => state.uploads.remove((date, 1)))
}

test "only staff upload a table" {
  role = each(0, 1, 2)
  expect is_allowed(state => add_upload(edit state, 2), role) == (role > 0)
}

test "a date that's over gets no upload" {
  midnight = time.parse("2027-04-02T00:00:00Z") else panic("that's a valid time")
  expect is_allowed(state => add_upload(edit state, 2), now: midnight - 1ms)
  expect not is_allowed(state => add_upload(edit state, 2), now: midnight)
}

test "a report is only written along with its upload" {
  expect not is_allowed(state => add_report(edit state, each(1, 2), "bo", "bo"))
  expect not is_allowed(state => state.reports.remove((date, 1, "ann", 0)))
}

test "instruments are only written with their upload" {
  expect is_allowed(state => {
    add_upload(edit state, 2)
    list_abc(edit state, 2, "ILL")
  })

  expect not is_allowed(state => list_abc(edit state, each(1, 2), "ILL"))
  expect not is_allowed(state => state.instruments.remove((date, 1, 0)))
}

test "totals are only written with their upload" {
  expect is_allowed(state => {
    add_upload(edit state, 2)
    count_orders(edit state, 2, 6)
  })

  expect not is_allowed(state => count_orders(edit state, each(1, 2), 6))
  expect not is_allowed(state => state.totals.remove((date, 1)))
}

test "an instrument is looked for in the bucket where earlier builds saved it" {
  expect ["ABC", "EUR/USD", "é"].map(instrument => bucket_number(instrument)) == [72, 98, 62]
}

test "a report belongs to the firm in its key" {
  owner = each("ann", "bo")
  allowed = is_allowed(state => {
    add_upload(edit state, 2)
    add_report(edit state, 2, "ann", owner)
  })

  expect allowed == (owner == "ann")
}

test "admins keep the order that they were added in" {
  expect is_allowed(state => state.added_admins.push("new"))
  expect not is_allowed(state => state.added_admins.insert(0, "new"))
  expect not is_allowed(state => state.added_admins.clear())
}

test "a firm that was issued a key stays listed" {
  expect is_allowed(state => state.keyed_firms.put(each("ann", "bo"), ()))
  expect not is_allowed(state => state.keyed_firms.remove("ann"))
}

test "an idempotency key stays used up" {
  expect is_allowed(state => { _ = state.spend_key(each("nightly-1", "nightly-2")) })
  expect not is_allowed(state => state.spent_keys.remove(sha256.sha256("nightly-1")))
}
