// Random runs of filing, staging and approving, which reader.tests then tries to see through.
import json
import random { Rng }
import server/scenarios { TestClient, anonymous, kill, start }
import ../archive { Archive }
import ../compile { Table }
import ../islands
import ../layout { Layout }
import ../main { settings_for, with_minimum, with_server }
import ../reader
import ../sensitivity { Policy }
import ../survey { Return }
import ../year_reader
import ./calls {
  Hotelier, PublicFigures, PublicTables, approve, file_all, invite_statistician, join, log_in,
  stage,
}
import ./forms { form_for, hotel_form }

with scenarios

// A release that's waiting for the head, and what it was compiled from.
data Staged { id: Text, layouts: List<Layout>, policy: Policy }

// What a random run's tables ask for.
type Asking = plain | groups | changes

// What a random run has done to the server so far.
data History {
  filed: List<Return>,
  asking: Asking,
  policy: Policy = Policy {},
  waiting: List<Staged> = [],
  archive: Archive = Archive(),
}

fn History.is_closed(self, each: Return) -> Bool {
  @archive.tables().any(table => table.frame.period.has(each.block.month))
}

fn History.correct(edit self, edit rng: Rng, hotels: Map<Text, Hotelier>) {
  at = rng.below(@filed.size)
  corrected = Return { ..@filed[at], nights: islands.pick(edit rng, [0, 20, 200]) }
  reply = hotels[corrected.hotel].file("{corrected.block.month}", corrected.nights)
  expect reply.status() == if @is_closed(corrected) { 409 } else { 200 }
  if reply.status() == 200 { @filed[at] = corrected }
}

fn History.restart(edit self, edit rng: Rng) {
  @policy = islands.random_policy(edit rng)
  kill()
  start(settings_for(@policy))
}

// The server has to refuse just what the compiler would if it had every return and publication.
fn History.stage(edit self, edit rng: Rng, sam: TestClient) -> Staged? {
  var layouts = if @asking is :changes {
    islands.yearly_layouts(edit rng, @filed)
  } else {
    islands.seasonal_layouts(edit rng, @filed)
  }

  if @asking is :groups {
    layouts = layouts.map(each => islands.with_groups(edit rng, each, @filed))
  }

  reply = stage(sam, layouts.map(each => form_for(each)))

  months = (layouts + layouts.filter_map(each => each.compared_with())).flat_map(
    each => each.period.months()
  )
  if months.any(month => not @filed.any(each => each.block.month == month)) {
    expect reply.text_at("error") == "no_returns"
    return none
  }

  if @compiled(layouts, @policy) is none {
    expect reply.text_at("error") == "already_known"
    return none
  }

  id = reply.text_at("id")
  if layouts.any(each => each.year_on_year) {
    plain = stage(sam, layouts.map(each => form_for(Layout { ..each, year_on_year: false })))
    (with_it, without) = (sam.get("/releases/{id}"), sam.get("/releases/{plain.text_at("id")}"))
    for at in 0..layouts.size {
      expect with_it.json_at("tables.{at}.cells") == without.json_at("tables.{at}.cells")
    }
  }

  Staged { id, layouts, policy: @policy }
}

fn History.compiled(self, layouts: [Layout], policy: Policy) -> List<Table>? {
  @archive.release(layouts, @filed, policy) catch _ { return none }
}

// Returns false if it's outdated. Otherwise the public has to get what compiling it now would give.
fn History.approve(edit self, head: TestClient, staged: Staged) -> Bool {
  reply = approve(head, staged.id)
  if reply.status() != 200 {
    expect reply.text_at("error") == "outdated"
    return false
  }

  tables = @compiled(staged.layouts, staged.policy) else panic("a sensitive cell is already known")
  public = json.decode<PublicTables>(anonymous().get("/publications/{staged.id}").body)
  expect public.tables == tables.map(table => PublicFigures {
    rows: table.frame.rows.map(row => row.label()),
    columns: table.frame.columns.map(column => column.label()),
    guest_nights: table.cells.map(row => row.map(cell => cell.shown())),
    change_percent: table.comparison?.changes,
  })

  reader.check_release(tables, @archive.tables(), @filed, staged.policy)
  for cell in reader.cells_of(tables, @filed) {
    expect cell.figure is none or not reader.says_too_much(cell.counts, @filed, @policy)
  }

  implied = year_reader.check_changes(staged.layouts, tables, @archive, @filed, staged.policy)
  @archive.add(tables + implied, staged.policy)
  true
}

type Move = correct | restart | stage | approve | stage_and_approve

fn play_history(seed: u64, asking: Asking) {
  var rng = random.new(seed)
  filed = if asking is :changes {
    islands.two_seasons(edit rng)
  } else {
    islands.seasonal_island(edit rng)
  }

  var history = History { filed, asking }
  if history.filed.is_empty() { return }

  with_server(() => {
    head = log_in("head")
    sam = join("sam", invite_statistician(head, "sam"))
    if asking is not :plain {
      _ = head.post("/hotels", hotel_form("Unopened", "Cays", "Cays"))
    }

    hotels = file_all(head, history.filed)
    for _ in 0..10 {
      match islands.pick(edit rng, Move.all) {
        :correct => history.correct(edit rng, hotels)
        :restart => history.restart(edit rng)
        :stage => if history.stage(edit rng, sam) is some(staged) { history.waiting.push(staged) }
        :approve => if history.waiting.pop() is some(staged) { _ = history.approve(head, staged) }
        :stage_and_approve => if history.stage(edit rng, sam) is some(staged) {
          expect history.approve(head, staged)
        }
      }
    }
  })
}

test "whatever is filed, staged and approved, a reader of the server finds nothing" (seed: u64) {
  set_time_limit(2m)
  play_history(seed, :plain)
}

test "a reader of the server finds nothing when tables have groups" (seed: u64) {
  set_time_limit(2m)
  play_history(seed, :groups)
}

test "a reader of the server finds nothing in changes, which alter no figure, blank or reason" (
  seed: u64,
) {
  set_time_limit(2m)
  play_history(seed, :changes)
}

test "a reader of the server finds nothing of regraded hotels, whichever months they filed" (
  seed: u64,
) {
  set_time_limit(2m)
  var rng = random.new(seed)
  policy = Policy { min_contributors: islands.pick(edit rng, [4, 4, 5]) }
  var history = History { filed: islands.regraded_island(edit rng, policy), asking: :plain, policy }
  releases = islands.releases_to_february(edit rng)
  with_minimum(policy.min_contributors, () => {
    head = log_in("head")
    sam = join("sam", invite_statistician(head, "sam"))
    _ = file_all(head, history.filed)
    for asked in releases {
      id = stage(sam, asked.map(each => form_for(each))).text_at("id")
      expect history.approve(head, Staged { id, layouts: asked, policy })
    }
  })
}
