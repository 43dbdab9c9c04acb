// These tests run the real server on a simulated network, disk and clock.
import json
import random { Rng }
import sim
import server/access_test { Customer }
import server/private_rows { Private }
import server/request_search
import server/scenarios { TestClient, anonymous, as_user, kill, start }
import server/two_worlds
import server/verbs { Verbs }
import ./compile { Cell, Table }
import ./islands
import ./layout { Layout }
import ./reader
import ./scenes/calls {
  Hotelier, PublicFigures, PublicTables, approve, file_all, invite_hotelier, invite_statistician,
  join, log_in, open_hotel, sheet_of_changes, stage,
}
import ./scenes/forms {
  form_for, group_form, hotel_form, january, table_form, two_months, with_change, with_groups,
}
import ./scenes/places { Island, island_of, island_with, publish, seven_resorts, trend }
import ./survey { Return }
import ./year_reader

with scenarios

const head_settings: List<Str> = ["HEAD_NAME=head", "HEAD_PASSWORD=head password"]

pub fn with_server(scene: fn()) { with_settings([], scene) }

pub fn settings_for(policy: Policy) -> List<Text> {
  ["MIN_CONTRIBUTORS={policy.min_contributors}", "MAX_SHARE_PERCENT={policy.max_share_percent}"]
}

pub fn with_settings(given: [Str], scene: fn()) {
  scenarios.run(main, settings: head_settings + given, scene)
}

pub fn with_minimum(fewest: Int, scene: fn()) {
  with_settings(["MIN_CONTRIBUTORS={fewest}"], scene)
}

// A release that's waiting for the head, and what it was compiled from.
data Staged { id: Text, layouts: List<Layout>, policy: Policy }

// What a random run's tables ask for.
type Asking = plain | groups | changes

// What a random run has done to the server so far. `known` has the implied tables too, and
// `policies` the thresholds of each.
data History {
  filed: List<Return>,
  asking: Asking,
  policy: Policy = Policy {},
  waiting: List<Staged> = [],
  published: List<Table> = [],
  known: List<Table> = [],
  policies: List<Policy> = [],
}

fn History.is_closed(self, each: Return) -> Bool {
  @known.any(table => table.frame.period.has(each.block.month))
}

fn History.correct(edit self, edit rng: Rng, hotels: Map<Text, Hotelier>) {
  at = rng.below(@filed.size)
  corrected = Return { ..@filed[at], nights: islands.pick(edit rng, [0, 20, 200]) }
  reply = hotels[corrected.hotel].file("{corrected.block.month}", corrected.nights)
  expect reply.status() == if @is_closed(corrected) { 409 } else { 200 }
  if reply.status() == 200 { @filed[at] = corrected }
}

fn History.restart(edit self, edit rng: Rng) {
  @policy = islands.random_policy(edit rng)
  kill()
  start(settings_for(@policy))
}

// The server has to refuse just what the compiler would if it had every return and publication.
fn History.stage(edit self, edit rng: Rng, sam: TestClient) -> Staged? {
  var layouts = if @asking is :changes {
    islands.yearly_layouts(edit rng, @filed)
  } else {
    islands.seasonal_layouts(edit rng, @filed)
  }

  if @asking is :groups {
    layouts = layouts.map(each => islands.with_groups(edit rng, each, @filed))
  }

  reply = stage(sam, layouts.map(each => form_for(each)))

  months = (layouts + layouts.filter_map(each => each.compared_with())).flat_map(
    each => each.period.months()
  )
  if months.any(month => not @filed.any(each => each.block.month == month)) {
    expect reply.text_at("error") == "no_returns"
    return none
  }

  if @compiled(layouts, @policy) is none {
    expect reply.text_at("error") == "already_known"
    return none
  }

  id = reply.text_at("id")
  if layouts.any(each => each.year_on_year) {
    plain = stage(sam, layouts.map(each => form_for(Layout { ..each, year_on_year: false })))
    (with_it, without) = (sam.get("/releases/{id}"), sam.get("/releases/{plain.text_at("id")}"))
    for at in 0..layouts.size {
      expect with_it.json_at("tables.{at}.cells") == without.json_at("tables.{at}.cells")
    }
  }

  Staged { id, layouts, policy: @policy }
}

fn History.compiled(self, layouts: [Layout], policy: Policy) -> List<Table>? {
  islands.release(layouts, @filed, policy, @published, @policies) catch _ { return none }
}

// Returns false if it's outdated. Otherwise the public has to get what compiling it now would give.
fn History.approve(edit self, head: TestClient, staged: Staged) -> Bool {
  reply = approve(head, staged.id)
  if reply.status() != 200 {
    expect reply.text_at("error") == "outdated"
    return false
  }

  tables = @compiled(staged.layouts, staged.policy) else panic("a sensitive cell is already known")
  public = json.decode<PublicTables>(anonymous().get("/publications/{staged.id}").body)
  expect public.tables == tables.map(table => PublicFigures {
    rows: table.frame.rows.map(row => row.label()),
    columns: table.frame.columns.map(column => column.label()),
    guest_nights: table.cells.map(row => row.map(cell => cell.shown())),
    change_percent: table.comparison?.changes,
  })

  reader.check_release(tables, @known, @filed, staged.policy)
  for cell in reader.cells_of(tables, @filed) {
    expect cell.figure is none or not reader.says_too_much(cell.counts, @filed, @policy)
  }

  implied =
    year_reader.check_changes(staged.layouts, tables, @known, @filed, staged.policy, @policies)
  @policies.grow_by(implied.size, staged.policy)
  @known += tables + implied
  @published += tables
  true
}

type Move = correct | restart | stage | approve | stage_and_approve

fn play_history(seed: u64, asking: Asking) {
  var rng = random.new(seed)
  filed = if asking is :changes {
    islands.two_seasons(edit rng)
  } else {
    islands.seasonal_island(edit rng)
  }

  var history = History { filed, asking }
  if history.filed.is_empty() { return }

  with_server(() => {
    head = log_in("head")
    sam = join("sam", invite_statistician(head, "sam"))
    if asking is not :plain {
      _ = head.post("/hotels", hotel_form("Unopened", "Cays", "Cays"))
    }

    hotels = file_all(head, history.filed)
    for _ in 0..10 {
      match islands.pick(edit rng, Move.all) {
        :correct => history.correct(edit rng, hotels)
        :restart => history.restart(edit rng)
        :stage => if history.stage(edit rng, sam) is some(staged) { history.waiting.push(staged) }
        :approve => if history.waiting.pop() is some(staged) { _ = history.approve(head, staged) }
        :stage_and_approve => if history.stage(edit rng, sam) is some(staged) {
          expect history.approve(head, staged)
        }
      }
    }
  })
}

test "whatever is filed, staged and approved, a reader of the server finds nothing" (seed: u64) {
  set_time_limit(2m)
  play_history(seed, :plain)
}

test "a reader of the server finds nothing when tables have groups" (seed: u64) {
  set_time_limit(2m)
  play_history(seed, :groups)
}

test "a reader of the server finds nothing in changes, which alter no figure, blank or reason" (
  seed: u64,
) {
  set_time_limit(2m)
  play_history(seed, :changes)
}

test "a reader of the server finds nothing of regraded hotels, whichever months they filed" (
  seed: u64,
) {
  set_time_limit(2m)
  var rng = random.new(seed)
  policy = Policy { min_contributors: islands.pick(edit rng, [4, 4, 5]) }
  var history = History { filed: islands.regraded_island(edit rng, policy), asking: :plain, policy }
  releases = islands.releases_to_february(edit rng)
  with_minimum(policy.min_contributors, () => {
    head = log_in("head")
    sam = join("sam", invite_statistician(head, "sam"))
    _ = file_all(head, history.filed)
    for asked in releases {
      id = stage(sam, asked.map(each => form_for(each))).text_at("id")
      expect history.approve(head, Staged { id, layouts: asked, policy })
    }
  })
}

// Stages a copy of a release as an earlier build might have, without some of its blanks. Its cells
// are numbered from 0, through all of its tables.
fn stage_copy(
  caller: http.SignedIn<Text>,
  request: http.Request,
  id: Str,
  is_shown: fn(Int, Cell) -> Bool,
) -> http.Response {
  database.write(request, caller, (state, tx) => {
    var former = access.release(state, access.writer_for(state, tx), id, :stage), number = 0
    for edit table in former.tables {
      for edit row in table.cells {
        for edit cell in row {
          if is_shown(number, cell) { cell.blank = none }
          number += 1
        }
      }
    }

    new_id = tx.new_id()
    state.releases.insert(new_id, Private(access.unit, former))
    http.text(201, new_id)
  })
}

// The copy has no blank for a sum over months.
fn backdate(caller: http.SignedIn<Text>, request: http.Request, id: Str) -> http.Response {
  stage_copy(caller, request, id, (_, cell) => cell.blank is some(:protects(:series(_, _, _))))
}

fn uncover(
  caller: http.SignedIn<Text>,
  request: http.Request,
  id: Str,
  cell: Int,
) -> http.Response {
  stage_copy(caller, request, id, (number, _) => number == cell)
}

// The most that a request may use, from the setting MEMORY.
data Budget { memory: Int }

fn add_rigged_routes(edit router: http.Router<Text>) {
  accounts.add_routes(edit router)
  hotels.add_routes(edit router)
  returns.add_routes(edit router)
  releases.add_routes(edit router, settings.Given<Budget>.get().value.memory)
  public.add_routes(edit router)
  router.write("POST /releases/:id/backdate", backdate)
  router.write("POST /releases/:id/uncover/:cell", uncover)
}

fn serve_rigged() {
  budget = Budget { memory: settings.int("MEMORY", 1, 1 << 30) else (1 << 30) }
  with settings.Given = settings.give(Policy {}),
      settings.Given = settings.give(budget),
      saved_state.Store = database.open() {
    members.add_admin_from_env("HEAD_NAME", "HEAD_PASSWORD", database, role: Role.head.rank)
    http.serve(
      "127.0.0.1",
      scenarios.port,
      http.Config { staff_role: Role.head.rank },
      sign_in,
      refusals.respond,
      add_rigged_routes,
      store: database.upkeep(),
    )
  }
}

fn rigged_main() -> u8 {
  serve_rigged() catch _ { return 1 }
  0
}

// This server can also be short of memory, and stage releases that lack some of their blanks.
fn with_rigged_server(scene: fn()) { scenarios.run(rigged_main, settings: head_settings, scene) }

fn stage_backdated(island: Island, tables: [Text]) -> Text {
  island.sam.post("/releases/{stage(island.sam, tables).text_at("id")}/backdate", "").body
}

test "a release that an earlier build staged is approved only if it's safe" {
  with_rigged_server(() => {
    island = island_with([[40, 47]])
    (districts, classes) = (two_months("district", "month"), two_months("class", "month"))
    expect approve(island.head, stage_backdated(island, [districts, classes])).status() == 409
    expect approve(island.head, stage_backdated(island, [districts])).status() == 200

    // Now it's the publication that this would be subtracted from.
    expect approve(island.head, stage_backdated(island, [classes])).text_at("error") == "outdated"
    expect anonymous().get("/publications").int_at("publications.size") == 1
  })
}

test "a stored release that lacks any one of its blanks isn't published" {
  with_rigged_server(() => {
    island = island_with([[40, 47]])
    staged = stage(island.sam, [two_months("district", "class"), two_months("class", "month")])
    id = staged.text_at("id")

    var refused = 0
    for cell in 0..18 {
      former = island.sam.post("/releases/{id}/uncover/{cell}", "").body
      blanks = island.head.get("/releases/{former}").int_at("release.blanks")
      if blanks == staged.int_at("blanks") { continue }
      expect approve(island.head, former).status() == 409
      refused += 1
    }

    expect refused > 0 and refused == staged.int_at("blanks")
    expect approve(island.head, id).status() == 200
  })
}

fn restart_with(memory: Int) {
  kill()
  start(["MEMORY={memory}"])
}

test "with the least memory that stages a release, the head can inspect and approve it" (
  seed: u64,
) {
  set_time_limit(2m)
  var rng = random.new(seed)
  (filed, releases) = islands.withholding_island(edit rng, Policy {})
  tables = releases.flat_map(layouts => layouts).map(each => form_for(each))
  with_rigged_server(() => {
    head = log_in("head")
    sam = join("sam", invite_statistician(head, "sam"))
    _ = file_all(head, filed)
    _ = head.post("/hotels", hotel_form("Unopened", "Cays", "Cays"))
    if stage(sam, tables).status() != 201 { return }

    sim.allow_panics(20)  // since a request that's stopped at its limit counts as one
    var too_little = 1 << 16, enough = 1 << 25
    while enough - too_little > enough / 100 {
      memory = (too_little * enough).isqrt()
      restart_with(memory)
      if stage(sam, tables).status() == 201 { enough = memory } else { too_little = memory }
    }

    restart_with(enough)
    id = head.get("/releases").text_at("releases.0.id")
    for path in ["/releases/{id}", "/releases/{id}/preview"] {
      expect head.get(path).status() == 200
    }

    expect approve(head, id).status() == 200
  })
}

// A month is published once, so that's done here and not for each customer.
fn with_publication(scene: fn()) {
  with_server(() => {
    head = log_in("head")
    first = open_hotel(head, "first", "North", "Resort")
    for month in ["2025-12", "2026-01", "2026-12"] { _ = first.file(month, 100) }

    _ = head.post("/hotels", hotel_form("second", "South", "Inn"))
    sam = join("sam", invite_statistician(head, "sam"))
    december = [with_change(table_form("district", "class", "2026-12", "2026-12"))]
    expect approve(head, stage(sam, december).text_at("id")).status() == 200
    scene()
  })
}

// A customer is a hotel. Its set-up leaves a rejected release and a staged one.
fn set_up_customer(name: Str) -> Customer {
  head = log_in("head")
  hotelier = open_hotel(head, name, "North", "Resort")
  statistician = join("{name}-sam", invite_statistician(head, "{name}-sam"))
  invited = invite_hotelier(head, "{name}-spare", hotelier.hotel)
  change = json.object()
    .put("old_password", "{name}-spare password")
    .put("new_password", "{name}-spare new password")
  spare = as_user("{name}-spare")
    .with_login(join("{name}-spare", invited).post("/password", change.finish()))

  for month in ["2027-01", "2027-02"] { _ = hotelier.file(month, 100) }

  _ = hotelier.client.delete("/returns/2027-02")
  open_month = table_form("district", "class", "2027-01", "2027-01")
  by_row = with_groups(open_month, "row_groups", [group_form("All", ["North", "South"])])
  grouped = with_groups(by_row, "column_groups", [group_form("All", ["Inn", "Resort"], true)])
  rejected = stage(statistician, [with_change(grouped)]).text_at("id")
  _ = head.post("/releases/{rejected}/reject", `{"note":"Not yet"}`)
  _ = stage(statistician, [open_month])

  Customer {
    people: [hotelier.client],
    staff: [head, statistician],
    staff_only: ["/accounts/*", "/hotels/*", "/releases/*"],
    refused: [(statistician, "/accounts/*")],
    leavers: [(spare, head.new_request("DELETE", "/accounts/{invited.text_at("id")}", ""))],
  }
}

test "each route keeps hotels apart" {
  set_time_limit(5m)

  // An invitation's code works for whoever is handed it. Another test has that it ends with its
  // account.
  access_test.run(with_publication, set_up_customer, [
    :shared("/publications/*"),
    :shared_input("POST /join", "code"),
    :outlives_removal("POST /join"),
  ])
}

test "no sequence of requests breaks a rule, panics or gets a 500" (seed: request_search.Seed) {
  set_time_limit(5m)
  request_search.run(with_publication, seed, set_up_customer)
}

test "other hotels and the public can't tell how two blanks divide their sum" {
  set_time_limit(5m)
  two_worlds.run(with_server, worlds => {
    island = seven_resorts()
    (north, south) = (island.hotels[0], island.hotels[4])
    _ = worlds.secretly_either(
      owner: north.client,
      outsiders: [island.hotels[1].client, anonymous()],
      () => {
        _ = south.file("2026-01", 290)
        north.file("2026-01", 787)
      },
      () => {
        _ = south.file("2026-01", 330)
        north.file("2026-01", 747)
      },
    )
    _ = publish(island, [january()])
  })
}

test "other hotels and the public can't tell from the changes how two withheld figures divide" {
  set_time_limit(5m)
  two_worlds.run(with_server, worlds => {
    island = island_of([
      trend("North", before: 100, now: 100, count: 1),
      trend("North", before: none, now: 100, count: 2),
      trend("South", before: 200, now: 200),
      trend("West", before: 300, now: 330),
    ])

    (north, south) = (island.hotels[0], island.hotels[3])
    _ = worlds.secretly_either(
      owner: north.client,
      outsiders: [island.hotels[6].client, anonymous()],
      () => {
        _ = south.file("2025-01", 190)
        north.file("2025-01", 110)
      },
      () => {
        _ = south.file("2025-01", 230)
        north.file("2025-01", 70)
      },
    )
    id = publish(island, [with_change(january())])
    expect sheet_of_changes(id)[1..]
      == ["North,x,x", "South,x,x", "West,10.0,10.0", "Total,18.1,18.1"]

    account = island.head.get("/accounts").text_at("accounts.0.id")
    for outsider in [island.hotels[6].client, anonymous()] {
      _ = outsider.delete("/returns/2025-01")
      _ = outsider.delete("/accounts/{account}")
    }
  })
}

test "other hotels and the public can't tell whether a hotel has filed" {
  two_worlds.run(with_server, worlds => {
    head = log_in("head")
    palms = open_hotel(head, "palms", "North", "Resort")
    reef = open_hotel(head, "reef", "North", "Resort")
    _ = worlds.secretly(
      owner: palms.client,
      outsiders: [reef.client, anonymous()],
      () => palms.file("2027-01", 100),
    )

    account = head.get("/accounts").text_at("accounts.0.id")
    for outsider in [reef.client, anonymous()] {
      _ = outsider.delete("/returns/2027-01")
      _ = outsider.delete("/accounts/{account}")
    }
  })
}
