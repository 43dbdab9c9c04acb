// Starts the real server on a simulated network, disk and clock, for the tests in scenes/.
import server/private_rows { Private }
import server/scenarios
import server/verbs { Verbs }
import ./compile { Cell }

const head_settings: List<Str> = ["HEAD_NAME=head", "HEAD_PASSWORD=head password"]

pub fn with_settings(given: [Str], scene: fn()) {
  scenarios.run(main, settings: head_settings + given, scene)
}

pub fn with_server(scene: fn()) { with_settings([], scene) }

pub fn with_minimum(fewest: Int, scene: fn()) {
  with_settings(["MIN_CONTRIBUTORS={fewest}"], scene)
}

pub fn settings_for(policy: Policy) -> List<Text> {
  ["MIN_CONTRIBUTORS={policy.min_contributors}", "MAX_SHARE_PERCENT={policy.max_share_percent}"]
}

// Stages a copy of a release as an earlier build might have, without some of its blanks. Its cells
// are numbered from 0, through all of its tables.
fn stage_copy(
  caller: http.SignedIn<Text>,
  request: http.Request,
  id: Str,
  is_shown: fn(Int, Cell) -> Bool,
) -> http.Response {
  database.write(request, caller, (state, tx) => {
    var former = access.release(state, access.writer_for(state, tx), id, :stage), number = 0
    for edit table in former.tables {
      for edit row in table.cells {
        for edit cell in row {
          if is_shown(number, cell) { cell.blank = none }
          number += 1
        }
      }
    }

    new_id = tx.new_id()
    state.releases.insert(new_id, Private(access.unit, former))
    http.text(201, new_id)
  })
}

// The copy has no blank for a sum over months.
fn backdate(caller: http.SignedIn<Text>, request: http.Request, id: Str) -> http.Response {
  stage_copy(caller, request, id, (_, cell) => cell.blank is some(:protects(:series(_, _, _))))
}

fn uncover(
  caller: http.SignedIn<Text>,
  request: http.Request,
  id: Str,
  cell: Int,
) -> http.Response {
  stage_copy(caller, request, id, (number, _) => number == cell)
}

// The most that a request may use, from the setting MEMORY.
data Budget { memory: Int }

fn add_rigged_routes(edit router: http.Router<Text>) {
  accounts.add_routes(edit router)
  hotels.add_routes(edit router)
  returns.add_routes(edit router)
  releases.add_routes(edit router, settings.Given<Budget>.get().value.memory)
  public.add_routes(edit router)
  router.write("POST /releases/:id/backdate", backdate)
  router.write("POST /releases/:id/uncover/:cell", uncover)
}

fn serve_rigged() {
  budget = Budget { memory: settings.int("MEMORY", 1, 1 << 30) else (1 << 30) }
  with settings.Given = settings.give(Policy {}),
      settings.Given = settings.give(budget),
      saved_state.Store = database.open() {
    members.add_admin_from_env("HEAD_NAME", "HEAD_PASSWORD", database, role: Role.head.rank)
    http.serve(
      "127.0.0.1",
      scenarios.port,
      http.Config { staff_role: Role.head.rank },
      sign_in,
      refusals.respond,
      add_rigged_routes,
      store: database.upkeep(),
    )
  }
}

fn rigged_main() -> u8 {
  serve_rigged() catch _ { return 1 }
  0
}

// This server can also be short of memory, and stage releases that lack some of their blanks.
pub fn with_rigged_server(scene: fn()) {
  scenarios.run(rigged_main, settings: head_settings, scene)
}
