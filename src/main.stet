// A service where brokers share one chart of insurers' shares across the layers of a risk.
// NOTES.md lists the rules that must always hold, and README.md says how each is checked.

import cores
import settings
import system
import server/auth
import server/config
import server/http
import server/members
import server/private_rows
import server/saved_state
import ./access
import ./account_routes
import ./added_layer_proof
import ./chart_routes
import ./join_code
import ./layer_routes
import ./offer_routes
import ./people_routes
import ./price_routes
import ./privacy
import ./report_routes
import ./state { database }

// A chart's rows can only be read for a member who has a seat on it. `State.seat` looks that up.
claim never uses private_rows.read_as except [access.viewer_of, state.State.seat]

// A write to a chart goes through `access.write`, so that its repeats are checked too.
claim never uses saved_state.Database.write except [
  access.write,
  chart_routes.create,
  chart_routes.delete,
]

// An account is only made by `account_routes.join`, once the join code has admitted its request.
// package.stet rules out the library's other ways to make one.
claim before members.sign_up_by_name(_, _) inside account_routes.join {
  join_code.JoinCode.admit returned _
}

fn add_routes(edit router: http.Router<Text>) {
  account_routes.add_routes(edit router)
  chart_routes.add_routes(edit router)
  people_routes.add_routes(edit router)
  layer_routes.add_routes(edit router)
  price_routes.add_routes(edit router)
  offer_routes.add_routes(edit router)
  report_routes.add_routes(edit router)
  router.health("/healthz", () => true)
}

fn sign_in(request: http.SignInRequest) -> auth.SignIn<Text> {
  members.identify_caller(request, database.members())
}

// HOSTS lists the names that the server answers to, DATA is the folder for its data, and JOIN_CODE
// is what's needed to sign up.
fn main() {
  system.private_file_modes()  // so that this machine's other users can't read what it saves
  host = settings.host("HOST") else "127.0.0.1"
  port = settings.port("PORT") else 8080
  http_config = http.Config { max_body: 65_536, logged_params: ["id"] }

  // Check the settings first, since opening the data may upgrade it, and that can't be undone.
  http_config.validate(host)
  code = join_code.from_settings()
  with settings.Given = settings.give(code), saved_state.Store = database.open() {
    cores.each(config.core_count(port), _ => {
      http.serve(
        host,
        port,
        http_config,
        sign_in,
        http.coded_errors,
        add_routes,
        store: database.upkeep(),
      )
    })
  }
}
