// Uploads that are sent again under an idempotency key.
import tasks
import server/scenarios { TestClient, power_loss, start, wait }
import ./helpers {
  Pick, Sent, add_staff, expect_already_done, firm_system, issue_key, log_in, one_buy, sheet,
  under_key, upload, with_server,
}

test "a retry doesn't replace a correction, whoever sends it and however late" with scenarios {
  set_time_limit(5m)
  with_server(() => {
    admin = log_in("admin")
    acme = firm_system(admin, "ACME")
    expect add_staff(admin, "bob").status() == 201
    expect upload(under_key(admin, "nightly-1"), one_buy).int_at("revision") == 1
    expect upload(admin, Sent { ..one_buy, table: "from,to,tick\n0,,1\n" }).int_at("revision") == 2

    expect_already_done(upload(under_key(log_in("bob"), "nightly-1"), one_buy))
    wait(25h)
    expect_already_done(upload(under_key(admin, "nightly-1"), one_buy))
    wait(24h * 400)
    start([])
    later = log_in("admin")
    expect_already_done(upload(under_key(later, "nightly-1"), one_buy))

    expect later.get("/tables").int_at("tables.size") == 2
    expect acme.get("/reports/2035-04-02").body == sheet(["ACME,A1,ABC,buy,10.27,move,10,"])
    expect upload(under_key(later, "nightly-2"), one_buy).int_at("revision") == 3
  })
}

test "only a saved upload uses up its key, which outlasts its sender and its date" with scenarios {
  with_server(() => {
    admin = log_in("admin")
    bob_id = add_staff(admin, "bob").text_at("id")
    (bob, sent) = (under_key(log_in("bob"), "k"), Sent { ..one_buy, effective_date: "2027-03-02" })
    expect upload(bob, Sent { ..sent, order_count: "2" }).text_at("error") == "wrong_count"
    expect upload(bob, sent).status() == 201
    expect admin.delete("/staff/{bob_id}").status() == 204

    wait(24h * 3)
    expect_already_done(upload(under_key(admin, "k"), sent))
  })
}

test "when two of the staff send one new key at once, one upload is saved" with scenarios {
  with_server(() => {
    admin = log_in("admin")
    expect add_staff(admin, "bob").status() == 201
    staff = [admin, log_in("bob")].map(client => under_key(client, "k"))
    replies = simulate(only: [], () => tasks.map_index(2, i => upload(staff[i], one_buy)))
    expect replies.map(reply => reply.status()).sorted() == [201, 409]
    expect admin.get("/tables").int_at("tables.size") == 1
  })
}

test "an empty key is refused, and another route's key lasts a day, for its own sender"
    with scenarios {
  with_server(() => {
    admin = log_in("admin")
    expect upload(under_key(admin, `""`), one_buy).text_at("error") == "odd_key"
    expect add_staff(under_key(admin, "k"), "bob").status() == 201
    expect_already_done(add_staff(under_key(admin, "k"), "cy"))
    expect issue_key(under_key(log_in("bob"), "k"), "ACME").status() == 201

    wait(25h)
    expect upload(under_key(admin, "k"), one_buy).status() == 201
    wait(25h)
    expect add_staff(under_key(admin, "k"), "cy").status() == 201
  })
}

type Sender = admin | bob
type KeyName = short | upper | long | longer
type Flaw = wrong_count | cut | past_date

type RetryStep =
  | send(by: Sender, key: KeyName?, flaw: Flaw?)
  | wait_days(Pick)
  | replace_bob
  | lose_power

type RetrySteps = List<RetryStep> where it.size <= 12

// The long ones are too long to be a table's key, and only differ at the end.
fn key_text(key: KeyName) -> Text { ["k", "K", "k".repeat(9_000), "k".repeat(9_001)][Int(key)] }

// `used` has the keys that have saved an upload. Returns whether this one was saved.
fn try_upload(client: TestClient, key: KeyName?, flaw: Flaw?, edit used: Set<Text>) -> Bool {
  text = key.map(name => key_text(name))
  reply = upload(if text is some(sent) { under_key(client, sent) } else { client }, match flaw {
    none => one_buy
    some(:wrong_count) => Sent { ..one_buy, order_count: "2" }
    some(:cut) => Sent { ..one_buy, table: one_buy.table.trim_end() }
    some(:past_date) => Sent { ..one_buy, effective_date: "2027-02-28" }
  })

  if flaw is not some(:cut) and text is some(sent) and used.has(sent) {
    expect_already_done(reply)
    return false
  }

  expect reply.status() == if flaw is none { 201 } else { 400 }
  if flaw is none and text is some(sent) { used.add(sent) }
  flaw is none
}

test "a key saves the first good upload that has it, and no other" (steps: RetrySteps)
    with scenarios {
  set_time_limit(5m)
  with_server(() => {
    var admin = log_in("admin"), used = Set<Text>(), saved = 0
    var bob_id = add_staff(admin, "bob").text_at("id"), bob = log_in("bob")
    for step in steps {
      match step {
        :send(by, key, flaw) => if try_upload(
          if by is :bob { bob } else { admin },
          key,
          flaw,
          edit used,
        ) {
          saved += 1
        }
        :wait_days(days) => {
          wait(24h * days)
          admin = log_in("admin")
          bob = log_in("bob")
        }
        :replace_bob => {
          expect admin.delete("/staff/{bob_id}").status() == 204
          bob_id = add_staff(admin, "bob").text_at("id")
          bob = log_in("bob")
        }
        :lose_power => {
          power_loss()
          start([])
        }
      }
    }

    // Drawn steps seldom repeat a key that was saved, so both try every key too.
    for client in [admin, bob] {
      for key in KeyName.all {
        if try_upload(client, key, none, edit used) { saved += 1 }
      }
    }

    expect admin.get("/tables").int_at("tables.size") == saved
  })
}
