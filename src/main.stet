// A service that stores a venue's tick tables, and reports the resting orders that a new one puts
// off the grid. NOTES.md lists the rules that must always hold, and README.md says what checks
// each.

import cores
import settings
import system
import server/api_keys
import server/auth
import server/config
import server/http
import server/members
import server/private_rows
import server/saved_state
import server/saved_state_disk
import ./access
import ./accounts
import ./downloads
import ./firm_keys
import ./guarantees
import ./history
import ./instruments
import ./privacy
import ./state { database, State }
import ./tables
import ./upload_form

// Only access.stet can open a stored report.
claim never uses private_rows.read_as except [access.read_as_staff, access.firm_viewer]

// An upload is only saved with as many orders as its form says, or with some if it doesn't say.
claim before State.add_upload(_, _, assessment, _, _) inside tables.upload {
  any upload_form.order_count(_) returned stated {
    found = assessment.totals.whole.orders
    if stated is some(count) { found == count } else { found > 0 }
  }
}

// An upload that has an idempotency key is only saved if it was the one to use that key up.
claim before State.add_upload(_, _, _, _, _) inside tables.upload {
  any tables.idempotency_key(_) returned sent {
    if sent is some(key) { State.spend_key(_, key) returned true }
  }
}

// Keys only come from the route that records their firm, so that `GET /keys` finds them.
claim never uses api_keys.create except [firm_keys.create]
claim never uses api_keys.add except [firm_keys.create]

// Nothing else can override the rule that staff only act on lower roles.
claim never uses members.allowed_by_app except [accounts.remove_staff]

fn add_routes(edit router: http.Router<Text>) {
  // A route is for staff alone unless it's listed here. privacy.stet covers those that firms call.
  claim before http.Router.adds(_, route, _) {
    match route.text {
      "POST /login" | "GET /healthz" => true
      "GET /tables" | "GET /tables/:date/instruments" | "GET /in-force" =>
        route.entry is :maybe_staff
      "GET /reports/:date" | "POST /logout" | "PUT /password" => route.entry is :credential
      // Its `HasRole` asks for staff, which `entry` doesn't show.
      "POST /firms/:firm/keys" => route.entry is :credential
      else => route.entry is :staff
    }
  }

  accounts.add_routes(edit router)
  tables.add_routes(edit router)
  history.add_routes(edit router)
  instruments.add_routes(edit router)
  downloads.add_routes(edit router)
  firm_keys.add_routes(edit router)
  router.health("/healthz", () => true)
}

fn sign_in(request: http.SignInRequest) -> auth.SignIn<Text> {
  members.identify_caller(request, database.members())
}

fn main() {
  system.private_file_modes()  // so that this machine's other users can't read what it saves
  host = settings.host("HOST") else "127.0.0.1"
  port = settings.port("PORT") else 8080
  http_config = http.Config { max_body: 65_536, staff_role: accounts.staff_role }

  // Check the settings first, since opening the data may upgrade it, and that can't be undone.
  http_config.validate(host)
  with saved_state.Store = saved_state_disk.open(database) {
    accounts.add_admin_from_settings()
    cores.each(config.core_count(port), _ => {
      http.serve(
        host,
        port,
        http_config,
        sign_in,
        http.coded_errors,
        add_routes,
        store: database.upkeep(),
      )
    })
  }
}
