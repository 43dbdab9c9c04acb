// A service that compiles hotels' returns into tables that are safe to publish. NOTES.md lists the
// rules that must always hold, and README.md says what checks each of them.
import cores
import settings
import system
import server/auth
import server/config
import server/http
import server/members
import server/private_rows
import server/saved_state
import ./access { Role }
import ./accounts
import ./hotels
import ./public
import ./refusals
import ./releases
import ./returns
import ./sensitivity { Policy }
import ./state { database, State }

// Only the rules, and two functions whose claims say for whom, can look inside a confidential row.
claim never uses private_rows.read_as except [access.read_filing, access.read_release, State.rules]

fn add_routes(edit router: http.Router<Text>) {
  accounts.add_routes(edit router)
  hotels.add_routes(edit router)
  returns.add_routes(edit router)
  releases.add_routes(edit router)
  public.add_routes(edit router)
  router.health("/healthz", () => true)
}

fn sign_in(request: http.SignInRequest) -> auth.SignIn<Text> {
  members.identify_caller(request, database.members())
}

fn read_policy() -> Policy {
  usual = Policy {}
  Policy {
    min_contributors: settings.int("MIN_CONTRIBUTORS", 3, 1_000) else usual.min_contributors,
    max_share_percent: settings.int("MAX_SHARE_PERCENT", 1, 99) else usual.max_share_percent,
  }
}

fn main() {
  system.private_file_modes()  // so that this machine's other users can't read the returns
  host = settings.host("HOST") else "127.0.0.1"
  port = settings.port("PORT") else 8080
  http_config = http.Config { max_body: 65_536, logged_params: ["id"], staff_role: Role.head.rank }

  // Check the settings first, since opening the data may upgrade it, and that can't be undone.
  http_config.validate(host)
  with settings.Given = settings.give(read_policy()), saved_state.Store = database.open() {
    members.add_admin_from_env("HEAD_NAME", "HEAD_PASSWORD", database, role: Role.head.rank)
    cores.each(config.core_count(port), _ => {
      http.serve(
        host,
        port,
        http_config,
        sign_in,
        refusals.respond,
        add_routes,
        store: database.upkeep(),
      )
    })
  }
}
