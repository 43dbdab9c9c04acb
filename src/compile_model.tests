// Plays reader.tests against the releases of small, random islands.
import random { Rng }
import ./archive { Archive, context_of }
import ./compile { Table }
import ./islands {
  pick, random_frames, random_island, random_policy, frames_for, seasonal_layouts, seasonal_island,
}
import ./layout { Layout }
import ./plain_planner
import ./reader { check_reader, check_refusal, check_release, check_table }
import ./reasons { Case }
import ./sensitivity { Policy }
import ./survey { Return }

test "no reader can find a blank or a return, and every figure is exact" (seed: u64) {
  var rng = random.new(seed)
  filed = random_island(edit rng)
  policy = random_policy(edit rng)
  tables = compile.compile(random_frames(edit rng, filed), context_of(filed, policy))

  for table in tables { check_table(table, filed, policy) }

  check_reader(tables, filed, policy)
}

test "no reader can find a blank or a return from several releases" (seed: u64) {
  var rng = random.new(seed), published = List<Table>()
  filed = random_island(edit rng)
  policy = random_policy(edit rng)
  for _ in 0..3 {
    frames = random_frames(edit rng, filed)
    tables = compile.compile(frames, context_of(filed, policy, published)) catch refusal {
      check_refusal(frames[refusal.spot.table], refusal.spot, published, filed, policy)
      continue
    }

    check_release(tables, published, filed, policy)
    published += tables
    check_reader(published, filed, policy)
  }
}

// Makes three equal hotels of each one, all with guests.
fn tripled(filed: [Return]) -> List<Return> {
  filed.flat_map(each => {
    ["a", "b", "c"].map(twin => Return {
      ..each,
      hotel: "{each.hotel}{twin}",
      nights: each.nights + 1,
    })
  })
}

test "nothing is hidden if every block is fit to publish" (seed: u64) {
  var rng = random.new(seed)
  filed = tripled(random_island(edit rng))
  for table in compile.compile(random_frames(edit rng, filed), context_of(filed)) {
    expect table.cells.all(row => row.all(cell => cell.blank is none))
  }
}

// Tables with a blank for each sensitive cell and no other, which often give a sum away.
fn careless_release(edit rng: Rng, filed: [Return]) -> List<Table> {
  var tables =
    compile.compile(frames_for(seasonal_layouts(edit rng, filed), filed), context_of(filed))
  for edit table in tables {
    for edit row in table.cells {
      for edit cell in row {
        if cell.blank is some(:protects(_) | :once_protected(_)) { cell.blank = none }
      }
    }
  }

  tables
}

test "no release gives away a district and class's sum that says too much" (seed: u64) {
  var rng = random.new(seed)
  filed = seasonal_island(edit rng)
  policy = random_policy(edit rng)

  var published = if rng.below(4) == 0 { careless_release(edit rng, filed) } else { [] }
  for _ in 0..4 {
    frames = frames_for(seasonal_layouts(edit rng, filed), filed)
    tables = compile.compile(frames, context_of(filed, policy, published)) catch refusal {
      check_refusal(frames[refusal.spot.table], refusal.spot, published, filed, policy)
      continue
    }

    check_release(tables, published, filed, policy)
    reasons.check_reasons(Case { tables, earlier: published, filed, policy })
    published += tables
  }
}

fn check_in_turn(releases: [List<Layout>], filed: [Return], policy: Policy) {
  var published = List<Table>()
  for layouts in releases {
    frames = frames_for(layouts, filed)
    tables = compile.compile(frames, context_of(filed, policy, published)) catch refusal {
      check_refusal(frames[refusal.spot.table], refusal.spot, published, filed, policy)
      continue
    }

    check_release(tables, published, filed, policy)
    published += tables
  }
}

// Few of the islands above have tables that differ by a dominated sum. About a third of these do.
test "no two tables differ by a sum that one hotel dominates" (seed: u64) {
  var rng = random.new(seed)
  policy = random_policy(edit rng)
  filed = islands.chained_island(edit rng, policy)
  check_in_turn(islands.crossing_releases(edit rng), filed, policy)
}

test "no release gives away hotels that have changed their district or class" (seed: u64) {
  var rng = random.new(seed)
  policy = random_policy(edit rng)
  filed = islands.moving_island(edit rng, policy)
  check_in_turn(islands.growing_releases(edit rng), filed, policy)
}

test "no release gives away one hotel or two, wherever they are" (seed: u64) {
  var rng = random.new(seed)
  policy = random_policy(edit rng)
  filed = islands.thin_island(edit rng, policy)
  check_in_turn(islands.growing_releases(edit rng), filed, policy)
}

test "the reason for each further blank is true" (seed: u64) {
  var rng = random.new(seed), earlier = List<Table>()
  policy = random_policy(edit rng)
  (filed, releases) = islands.any_island(edit rng, policy)
  for frames in releases {
    tables = compile.compile(frames, context_of(filed, policy, earlier)) catch _ { continue }
    reasons.check_reasons(Case { tables, earlier, filed, policy })
    earlier += tables
  }
}

fn check_blanks(tables: [Table], earlier: [Table], filed: [Return], policy: Policy) {
  frames = tables.map(table => table.frame)
  blanks = reader.cells_of(tables, filed).filter(cell => cell.figure is none)
  expect Set.of(blanks.map(cell => cell.counts))
    == Set.of(plain_planner.blanks_for(frames, Archive(earlier, policy), filed, policy).keys())
}

test "a release has just the blanks that a plain planner chooses" (seed: u64) {
  var rng = random.new(seed), earlier = List<Table>()
  policy = random_policy(edit rng)
  (filed, releases) = islands.any_island(edit rng, policy)
  for frames in releases {
    tables = compile.compile(frames, context_of(filed, policy, earlier)) catch _ { continue }
    check_blanks(tables, earlier, filed, policy)
    earlier += tables
  }
}

// The thresholds may change between releases, so that a member is already known when it turns out
// to be sensitive.
test "grouped tables give nothing away, and have a plain planner's blanks and true reasons" (
  seed: u64,
) {
  var rng = random.new(seed), earlier = List<Table>()
  var policy = random_policy(edit rng)
  (filed, releases) = islands.grouped_island(edit rng, policy)
  for frames in releases {
    if rng.below(6) == 0 { policy = random_policy(edit rng) }
    tables = compile.compile(frames, context_of(filed, policy, earlier)) catch refusal {
      check_refusal(frames[refusal.spot.table], refusal.spot, earlier, filed, policy)
      continue
    }

    if earlier.is_empty() {
      for table in tables { check_table(table, filed, policy) }
    }

    check_release(tables, earlier, filed, policy)
    reasons.check_reasons(Case { tables, earlier, filed, policy })
    check_blanks(tables, earlier, filed, policy)
    earlier += tables
  }
}

test "nothing is hidden in grouped tables if every block is fit to publish" (seed: u64) {
  var rng = random.new(seed), earlier = List<Table>()
  (sparse, releases) = islands.grouped_island(edit rng, Policy {})
  for frames in releases {
    earlier += compile.compile(frames, context_of(tripled(sparse), Policy {}, earlier))
  }

  expect earlier.all(table => table.blank_count() == 0)
}

test "a release keeps an implied table's secrets, and hides no more than a plain planner" (
  seed: u64,
) {
  var rng = random.new(seed)
  policy = random_policy(edit rng)
  (filed, releases) = islands.grouped_or_not(edit rng, policy)
  var earlier =
    islands.implied_by_chance(edit rng, compile.compile(releases[0], context_of(filed, policy)))
  for frames in releases[1..] {
    tables = compile.compile(frames, context_of(filed, policy, earlier)) catch refusal {
      check_refusal(frames[refusal.spot.table], refusal.spot, earlier, filed, policy)
      continue
    }

    check_release(tables, earlier, filed, policy)
    reasons.check_reasons(Case { tables, earlier, filed, policy })
    check_blanks(tables, earlier, filed, policy)
    earlier += tables
  }
}
