// Staff and admins: adding and removing them, their passwords and their sessions.
import tasks
import server/members
import server/saved_state
import server/saved_state_disk
import server/scenarios { TestClient, anonymous, move_clock, power_loss, start, wait }
import ../accounts
import ../main
import ../state { database }
import ./helpers {
  Person, Pick, add_staff, ann_rows, firm_system, issue_key, log_in, sheet, try_log_in, try_removal,
  upload, with_server,
}

test "an admin adds and removes staff, whose uploads and keys outlast them" with scenarios {
  with_server(() => {
    admin = log_in("admin")
    id = add_staff(admin, "olga").text_at("id")
    olga = log_in("olga")
    ann = firm_system(olga, "ann")
    expect upload(olga).status() == 201
    expect olga.get("/staff").int_at("staff.size") == 2
    expect add_staff(olga, "pat").status() == 403
    expect olga.delete("/staff/{id}").status() == 403

    expect admin.delete("/staff/{id}").status() == 204
    expect upload(olga).status() == 401
    expect admin.get("/tables").text_at("tables.0.uploaded_by") == "olga"
    expect ann.get("/reports/2027-04-01").body == sheet(ann_rows)

    // The last admin can't lock everyone out.
    expect admin.delete("/staff/{admin.get("/staff").text_at("staff.0.id")}").status() == 403
  })
}

fn restart_with_admin(name: Str) {
  start(["ADMIN_NAME={name}", "ADMIN_PASSWORD={name} long password"])
}

test "a later admin removes an earlier one, whom a restart doesn't bring back" with scenarios {
  with_server(() => {
    admin = log_in("admin")
    expect upload(admin).status() == 201
    restart_with_admin("ann")
    ann = log_in("ann")
    staff = admin.get("/staff")
    (admin_id, ann_id) = (staff.text_at("staff.0.id"), staff.text_at("staff.1.id"))

    expect admin.delete("/staff/{ann_id}").status() == 403
    expect ann.delete("/staff/{ann_id}").status() == 403
    expect ann.delete("/staff/{admin_id}").status() == 204
    expect admin.get("/tables/2027-04-01/report").status() == 401
    expect try_log_in("admin").status() == 401
    expect ann.get("/tables").text_at("tables.0.uploaded_by") == "admin"

    name = each("admin", "ADMIN")
    restart_with_admin(name)
    expect try_log_in(name).status() == 401 and ann.get("/staff").int_at("staff.size") == 1
    expect add_staff(ann, "olga").status() == 201
  })
}

// Each name is followed by its role, which is 1 for staff and 2 for an admin.
fn staff_list(client: TestClient) -> List<Text> {
  listed = client.get("/staff")
  List.filled_by(listed.int_at("staff.size"), at => {
    "{listed.text_at("staff.{at}.name")} {listed.int_at("staff.{at}.role")}"
  })
}

test "a restart adds no admin with a weak password, or with a name that it found on the staff"
    with scenarios {
  with_server(() => {
    admin = log_in("admin")
    start(["ADMIN_NAME=ann", "ADMIN_PASSWORD=short"])
    expect anonymous().post("/login", "name=ann&password=short", :form).status() == 401
    expect staff_list(admin) == ["admin 2"]
    restart_with_admin("ann")
    expect staff_list(log_in("ann")) == ["admin 2", "ann 2"]

    bob_id = add_staff(admin, "bob").text_at("id")
    restart_with_admin("bob")
    expect staff_list(admin) == ["admin 2", "ann 2", "bob 1"]
    expect admin.delete("/staff/{bob_id}").status() == 204
    restart_with_admin("bob")
    expect staff_list(admin) == ["admin 2", "ann 2"]
  })
}

// `admins` is in the order that they were added.
fn expect_only_later_removes_earlier(admins: [Person]) {
  for at in 1..admins.size {
    expect admins[at - 1].client.delete("/staff/{admins[at].id}").status() == 403
    expect admins[at].client.delete("/staff/{admins[at - 1].id}").status() == 204
  }
}

test "an admin is still the later one if the clock was set back first" with scenarios {
  with_server(() => {
    admin = Person("admin", is_admin: true)
    move_clock(-24h)
    restart_with_admin("ann")
    expect_only_later_removes_earlier([admin, Person("ann", is_admin: true)])
  })
}

// Adds an admin as builds did before they recorded the order, and then runs the server.
fn main_with_old_admin() -> u8 {
  {
    with saved_state.Store = saved_state_disk.open(database) {
      members.add_admin_from_env("OLD_NAME", "OLD_PASSWORD", database, accounts.admin_role)
    }
  } catch _ {
    return 1
  }

  main.main()
}

test "admins in older data can remove each other in order, and be removed by a new one"
    with scenarios {
  scenarios.run(main_with_old_admin, autostart: false, () => {
    for name in ["cy", "bo"] {
      start(["OLD_NAME={name}", "OLD_PASSWORD={name} long password"])
    }

    move_clock(-24h)
    restart_with_admin("ann")
    expect_only_later_removes_earlier(["cy", "bo", "ann"].map(name => Person(name, is_admin: true)))
  })
}

type StaffStep =
  | new_admin(sets_clock_back: Bool)
  | restart_as(Pick)
  | add(by: Pick)
  | remove(by: Pick, whom: Pick)

type StaffSteps = List<StaffStep> where it.size <= 12

test "people have access from when they're added until an admin with the right removes them" (
  steps: StaffSteps,
) with scenarios {
  set_time_limit(5m)
  with_server(() => {
    var people: List<Person> = [Person("admin", is_admin: true)]
    for step in [:new_admin(false)] + steps {
      name = "p{99 - people.size}"  // so that the names aren't in the order of joining
      match step {
        :new_admin(sets_clock_back) => {
          if sets_clock_back { move_clock(-24h) }
          restart_with_admin(name)
          people.push(Person(name, is_admin: true))
        }
        :restart_as(pick) => {
          admins = people.filter(person => person.is_admin)
          restart_with_admin(admins[pick % admins.size].name)
        }
        :add(by) => {
          caller = people[by % people.size]
          status = add_staff(caller.client, name).status()
          expect status == if caller.is_removed { 401 } else if caller.is_admin { 201 } else { 403 }
          if status == 201 { people.push(Person(name)) }
        }
        :remove(by, whom) => try_removal(edit people, by % people.size, whom % people.size)
      }

      for person in people {
        expect person.client.get("/staff").status() == if person.is_removed { 401 } else { 200 }
      }
    }

    // Drawn removals are seldom allowed, so every pair is tried too.
    for by in 0..people.size {
      for whom in reverse 0..people.size { try_removal(edit people, by, whom) }
    }

    for person in people {
      expect try_log_in(person.name).status() == if person.is_removed { 401 } else { 200 }
    }
  })
}

test "when every admin removes every admin at once, the latest is left" with scenarios {
  set_time_limit(5m)
  with_server(() => {
    admins = ["admin", "ann", "bo"].map(name => {
      restart_with_admin(name)
      Person(name, is_admin: true)
    })

    _ = simulate(only: [], () => tasks.map_index(9, i => {
      admins[i / 3].client.delete("/staff/{admins[i % 3].id}")
    }))

    expect admins.map(admin => admin.client.get("/staff").status()) == [401, 401, 200]
  })
}

test "a new password ends the old one and its sessions" with scenarios {
  with_server(() => {
    admin = log_in("admin")
    expect admin.put("/password", `{"password":"wrong","new_password":"another phrase"}`).status()
      == 403
    expect admin.put(
      "/password",
      `{"password":"admin long password","new_password":"another phrase"}`,
    ).status() == 200
    expect admin.get("/tables").status() == 401
    expect anonymous().post("/login", "name=admin&password=admin+long+password", :form).status()
      == 401
    expect anonymous().post("/login", "name=admin&password=another+phrase", :form).status() == 200
  })
}

test "logging out ends that session for good, and no other, nor a key that it issued"
    with scenarios {
  with_server(() => {
    (leaving, staying) = (log_in("admin"), log_in("admin"))
    ann = firm_system(leaving, "ann")
    expect upload(leaving).status() == 201
    expect leaving.post("/logout", "").status() == 204
    if each(false, true) {
      power_loss()
      start([])
    }

    for path in ["/tables", "/tables/2027-04-01/report", "/keys", "/firms/ann/keys", "/staff"] {
      expect leaving.get(path).status() == 401 and staying.get(path).status() == 200
    }

    expect upload(leaving).status() == 401 and issue_key(leaving, "bo").status() == 401
    expect ann.get("/reports/2027-04-01").body == sheet(ann_rows)
  })
}

test "an upload isn't saved if its session ends while it's arriving" with scenarios {
  with_server(() => {
    admin = log_in("admin")
    replies = tasks.map_index(2, i => {
      if i == 0 { return upload(admin.with_slow_body(10s)) }
      wait(5s)
      admin.post("/logout", "")
    })

    expect replies.map(reply => reply.status()) == [401, 204]
    expect log_in("admin").get("/tables").int_at("tables.size") == 0
  })
}

test "a session lasts 30 days, even if it's in use" with scenarios {
  with_server(() => {
    admin = log_in("admin")
    wait(24h * 29)
    expect admin.get("/tables").status() == 200
    wait(25h)
    expect admin.get("/tables").status() == 401
  })
}
