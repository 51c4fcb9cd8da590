// Issuing, listing and revoking firms' keys.
import tasks
import server/scenarios { TestClient, anonymous, power_loss, start, wait }
import ./helpers {
  Person, Pick, Sent, add_staff, issue_key, log_in, one_buy, orders_file, try_removal, upload,
  with_key, with_server,
}

test "staff issue, list and revoke a firm's keys, each of which is shown once" with scenarios {
  with_server(() => {
    admin = log_in("admin")
    issued = issue_key(admin, "ann")
    id = issued.text_at("id")
    listed = admin.get("/firms/ann/keys")
    expect listed.text_at("keys.0.id") == id and not listed.contains(issued.text_at("key"))
    expect admin.get("/firms/bo/keys").int_at("keys.size") == 0

    expect admin.delete("/firms/bo/keys/{id}").status() == 404
    expect admin.delete("/firms/ann/keys/{id}").status() == 204
    expect admin.get("/firms/ann/keys").int_at("keys.size") == 0
  })
}

test "an old session needs its password to issue a key" with scenarios {
  with_server(() => {
    admin = log_in("admin")
    wait(1h)
    expect issue_key(admin, "ann").status() == 403
    expect admin.post("/firms/ann/keys", `{"label":"a","password":"admin long password"}`).status()
      == 201
  })
}

// A key as `GET /keys` should show it, which is as its firm's list does, with two more fields.
fn listed_key(staff: TestClient, firm: Str, at: Int, creator_removed: Bool) -> Text {
  fields = staff.get("/firms/{firm}/keys").json_at("keys.{at}").trim_suffix("}")
  "{fields},\"firm\":\"{firm}\",\"creator_removed\":{creator_removed}}"
}

fn key_list(keys: [Text]) -> Text { "\{\"keys\":[{keys.join(",")}]}" }

test "staff find the keys that a removed person issued, even if their name is reused"
    with scenarios {
  with_server(() => {
    admin = log_in("admin")
    expect admin.get("/keys").body == key_list([])
    bob_id = add_staff(admin, "bob").text_at("id")
    bob = log_in("bob")
    issued = [issue_key(bob, "BOLT"), issue_key(admin, "ACME"), issue_key(bob, "ACME")]
    expect admin.delete("/staff/{bob_id}").status() == 204
    expect add_staff(admin, "bob").status() == 201
    if each(false, true) { start([]) }

    acme_keys = [listed_key(admin, "ACME", 0, false), listed_key(admin, "ACME", 1, true)]
    listed = log_in("bob").get("/keys")
    expect listed.body == key_list(acme_keys + [listed_key(admin, "BOLT", 0, true)])
    expect listed.text_at("keys.0.id") == issued[1].text_at("id")
    expect not issued.any(key => listed.contains(key.text_at("key")))

    bolt = with_key("BOLT", issued[0])
    expect bolt.get("/tables").status() == 200
    expect bolt.get("/keys").status() == 401 and anonymous().get("/keys").status() == 401
    expect admin.delete("/firms/BOLT/keys/{issued[0].text_at("id")}").status() == 204
    expect admin.get("/keys").body == key_list(acme_keys)
  })
}

type KeyStep = issue(by: Pick, firm: Pick) | revoke(Pick) | replace_staff | lose_power
type KeySteps = List<KeyStep> where it.size <= 12

// `creator` is a position among everyone who has been added.
data IssuedKey { firm: Text, id: Text, client: TestClient, creator: Int }

test "the staff's list has just the keys that work, in order" (steps: KeySteps) with scenarios {
  set_time_limit(5m)
  with_server(() => {
    admin = Person("admin", is_admin: true)
    expect add_staff(admin.client, "bob").status() == 201
    var people: List<Person> = [admin, Person("bob")], working = List<IssuedKey>()
    for step in steps {
      match step {
        :issue(by, pick) => {
          (creator, firm) = ([0, people.size - 1][by % 2], ["b", "A1", "a", "A"][pick % 4])
          issued = issue_key(people[creator].client, firm)
          client = with_key(firm, issued)
          working.push(IssuedKey { firm, id: issued.text_at("id"), client, creator })
        }
        :revoke(pick) => if not working.is_empty() {
          key = working.remove(pick % working.size)
          expect admin.client.delete("/firms/{key.firm}/keys/{key.id}").status() == 204
          expect key.client.get("/tables").status() == 401
        }
        :replace_staff => {
          try_removal(edit people, 0, people.size - 1)
          expect add_staff(admin.client, "bob").status() == 201
          people.push(Person("bob"))
        }
        :lose_power => {
          power_loss()
          start([])
        }
      }

      listed = admin.client.get("/keys")
      expect listed.int_at("keys.size") == working.size
      for at, key in working.sorted_by(key => key.firm[..]) {
        expect key.client.get("/tables").status() == 200
        expect listed.text_at("keys.{at}.id") == key.id
        expect listed.text_at("keys.{at}.firm") == key.firm
        expect listed.json_at("keys.{at}.creator_removed") == "{people[key.creator].is_removed}"
      }
    }
  })
}

test "whatever fails while keys are issued at once, each that's saved is in the staff's list"
    with scenarios {
  set_time_limit(5m)
  with_server(() => {
    admin = log_in("admin")
    firms = ["ACME", "BOLT"]
    _ = simulate(() => tasks.map_index(2, i => issue_key(admin, firms[i])))
    expect admin.get("/keys").body == key_list(firms.flat_map(firm => {
      count = admin.get("/firms/{firm}/keys").int_at("keys.size")
      List.filled_by(count, at => listed_key(admin, firm, at, false))
    }))
  })
}

test "a receipt lists the affected firms that have no working key, in the snapshot's order"
    with scenarios {
  with_server(() => {
    admin = log_in("admin")
    id = issue_key(admin, "ACME").text_at("id")
    orders = orders_file("B1,BOLT,ABC,buy,10.12\nC1,CORE,ABC,buy,10.1\nA1,ACME,ABC,buy,10.27")
    sent = Sent { ..one_buy, orders, order_count: "3" }
    expect upload(admin, sent).json_at("firms_without_keys") == `["BOLT"]`

    expect admin.delete("/firms/ACME/keys/{id}").status() == 204
    expect upload(admin, sent).json_at("firms_without_keys") == `["BOLT","ACME"]`
  })
}

test "a firm can have 100 working keys" with scenarios {
  with_server(() => {
    admin = log_in("admin")
    issued = List.filled_by(100, _ => issue_key(admin, "ACME"))
    expect issued.all(reply => reply.status() == 201)
    refused = issue_key(admin, "ACME")
    expect refused.status() == 409 and refused.text_at("error") == "too_many_keys"
    expect issue_key(admin, "BOLT").status() == 201

    expect admin.delete("/firms/ACME/keys/{issued[0].text_at("id")}").status() == 204
    expect issue_key(admin, "ACME").status() == 201
  })
}
