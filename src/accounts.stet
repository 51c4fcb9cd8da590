// The accounts of operations staff. Nobody can sign up: an admin adds and removes the others.
import error
import json { Json }
import server/account
import server/http { Anyone, NoLimit, Request, Response, SignedIn, Staff }
import server/members
import server/verbs { Verbs }
import ./state { database }

pub const staff_role = 1
pub const admin_role = 2

pub fn add_routes(edit router: http.Router<Text>) {
  router.write("POST /logout", log_out)
  router.read("GET /staff", list_staff)
  router.write("DELETE /staff/:id", remove_staff)

  // These hash a password, so they get a longer time limit.
  router.with(members.slow, group => {
    group.write("POST /login", log_in)
    group.write("PUT /password", change_password)
    group.with(http.Options { sensitive: true }, secret => secret.write("POST /staff", add_staff))
  })
}

pub fn add_admin_from_settings() {
  members.add_admin_from_env_with(
    "ADMIN_NAME",
    "ADMIN_PASSWORD",
    database,
    admin_role,
    (draft, admin) => { draft.state.added_admins.push(admin.id) },
  )
}

// server/members limits the rate of logins itself.
fn log_in(_: Anyone<NoLimit>, request: Request) -> Response {
  members.log_in_by_name(request, database)
}

fn log_out(caller: SignedIn<Text>, request: Request) -> Response {
  members.log_out(request, caller, database)
}

fn change_password(caller: SignedIn<Text>, request: Request) -> Response {
  (current, chosen) = (account.password_in(request), account.password_in(request, "new_password"))
  members.new_password(
    request,
    caller,
    current,
    chosen,
    database,
    (_, member) => member.to_response(),
  )
}

fn require_admin(caller: Staff<Text>) {
  if caller.role < admin_role { fail error.forbidden("only an admin manages staff") }
}

data StaffList is Json { staff: List<members.Member> }

fn list_staff(_: Staff<Text>) -> StaffList { StaffList { staff: database.members().list().items } }

data NewStaff is Json { name: Text, password: Text }

fn add_staff(caller: Staff<Text>, request: Request, new: NewStaff) -> Response {
  require_admin(caller)
  password = members.hash_password(new.password, database)
  database.write(request, caller, (_, tx) => {
    added = members.add_account(edit tx, new.name, password, database)
    members.set_role(edit tx, added.id, staff_role, members.as_staff(caller), database)
    members.Member { ..added.to_member(), role: staff_role }.to_response(201)
  })
}

fn remove_staff(caller: Staff<Text>, request: Request, id: Str) -> Response {
  require_admin(caller)
  database.write(request, caller, (state, tx) => {
    admins = admins_in_order(tx.members.list().items, state.added_admins)

    // `as_staff` only covers lower roles, so it refuses any other admin with 403.
    permission = if comes_before(admins, id, tx.user_id) {
      members.allowed_by_app()
    } else {
      members.as_staff(caller)
    }

    members.remove_account(edit tx, id, permission, database)
    http.empty(204)
  })
}

// The admins' ids, earliest first. Any that aren't in `added` are from before it was kept.
fn admins_in_order(staff: [members.Member], added: [Text]) -> List<Text> {
  unrecorded = staff.filter(member => member.role >= admin_role and not added.has(member.id))
  unrecorded.map(member => member.id) + added
}

fn comes_before(admins: [Text], id: Str, other: Str) -> Bool {
  // Whoever removes an admin is another admin, and the two can't remove each other.
  claim if result {
    id != other and admins.has(other) and not comes_before(admins, other, id)
  }

  admins[..admins.find(other) else return false].has(id)
}
