// The routes by which staff manage member firms' keys. To server/api_keys, a firm is a team.
import format
import json { Json }
import server/account
import server/api_keys
import server/http { Request, Response, Staff }
import server/members
import server/verbs { HasRole, Verbs }
import ./accounts { staff_role }
import ./query
import ./report { Firm }
import ./state { database }

pub fn add_routes(edit router: http.Router<Text>) {
  router.read("GET /keys", list_all)
  router.read("GET /firms/:firm/keys", list)
  router.write("DELETE /firms/:firm/keys/:id", revoke)
  router.with(members.slow, group => group.write("POST /firms/:firm/keys", create))
}

// A key outlasts the session that creates it, so an older session has to send its password.
fn create(staff: HasRole<Text, staff_role>, request: Request, firm: Firm) -> Response {
  api_keys.create(
    request,
    staff.caller,
    account.password_if_sent(request),
    account.text_in(request, "label"),
    database,
    password_grace: 10m,
    (state, _, key) => {
      state.keyed_firms.put(firm, ())
      http.json_of(201, key)
    },
    rights: :team(firm),
  )
}

data Keys is Json { keys: List<api_keys.Key> }

fn list(_: Staff<Text>, firm: Firm) -> Keys {
  Keys { keys: api_keys.list(database.members(), :team(firm)) }
}

data FirmKey { key: format.Flat<api_keys.Key>, firm: Text, creator_removed: Bool }
data FirmKeys is Json { keys: List<FirmKey> }

fn list_all(_: Staff<Text>, request: Request) -> Response {
  query.refuse_any(request)
  all = database.members()
  database.read(request, state => {
    var keys = List<FirmKey>()
    for firm in state.keyed_firms.all().keys() {
      for key in api_keys.list(all, :team(firm)) {
        creator = key.creator else panic("a team's key has a creator")
        keys.push(FirmKey {
          key: format.Flat(key),
          firm,
          creator_removed: all.get(creator) is none,
        })
      }
    }

    http.json_of(200, FirmKeys { keys })
  })
}

fn revoke(caller: Staff<Text>, request: Request, firm: Firm, id: Str) -> Response {
  database.write(request, caller, (_, tx) => {
    api_keys.revoke(edit tx, :team(firm), id)
    http.empty(204)
  })
}

pub fn has_key(all: members.Members, firm: Str) -> Bool {
  not api_keys.list(all, :team(firm)).is_empty()
}
