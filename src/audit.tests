import random { Rng }
import ./algebra
import ./archive { context_of }
import ./compile { Table }
import ./islands
import ./layout { Layout }
import ./reader
import ./samples { month }
import ./survey { Stint }

fn audited(tables: [Table], earlier: [Table], filed: [Return], policy: Policy) -> Bool {
  passes(public_forms(tables), context_of(filed, policy, earlier))
}

fn public_forms(tables: [Table]) -> List<PublicTable> {
  tables.map(table => publication.public_table(table))
}

// Shows some of the further blanks, in every table that has them, as a faulty planner might.
fn with_slips(edit rng: Rng, take tables: List<Table>, filed: [Return]) -> List<Table> {
  odds = islands.pick(edit rng, [1, 1, 2, 6])
  var is_shown = Map<List<Int>, Bool>()
  for edit table in tables {
    for i, row in reader.rows_of(table, filed) {
      for j, seen in row {
        if table.cells[i][j].blank is none | some(:sensitive(_)) { continue }
        if is_shown.get_or_insert(seen.counts, rng.below(odds) == 0) {
          table.cells[i][j].blank = none
        }
      }
    }
  }

  tables
}

// What the audit is meant to decide, worked out by the reader.
fn is_safe(tables: [Table], earlier: [Table], filed: [Return], policy: Policy) -> Bool {
  before = reader.known_from(reader.cells_of(earlier, filed))
  after = reader.known_from(reader.cells_of(earlier + tables, filed))
  shut = reader.shut_sums(filed)
  frames = (earlier + tables).map(table => table.frame)
  others = reader.blanks_of(earlier, filed)
    + reader.sensitive_sums(frames.map(frame => frame.period), filed, policy)
    + reader.sensitive_cells(frames, filed, policy, members_only: true)
    + reader.sensitive_cells(frames.filter(frame => frame.is_implied), filed, policy)
  sparse = reader.sparse_groups(filed, policy.min_contributors)
  readers = [(before, after), (algebra.echelon(before + shut), algebra.echelon(after + shut))]

  not reader.blanks_of(tables, filed).any(sum => algebra.follows_from(after, sum))
    and readers.all(((was, now)) => {
      others.all(sum => algebra.follows_from(now, sum) == algebra.follows_from(was, sum))
        and sparse.all(sums => algebra.unknown_count(now, sums) == algebra.unknown_count(was, sums))
    })
}

// Some releases are published with their slips, so later ones meet sums that are known.
fn check_audit(
  edit rng: Rng,
  releases: [List<Frame>],
  filed: [Return],
  policy: Policy,
  take earlier: List<Table> = [],
) {
  for frames in releases {
    planned = compile.compile(frames, context_of(filed, policy, earlier)) catch _ { continue }

    tables = with_slips(edit rng, planned, filed)
    expect audited(tables, earlier, filed, policy) == is_safe(tables, earlier, filed, policy)
    earlier += if rng.below(3) == 0 { tables } else { planned }
  }
}

test "the audit passes just the releases that the reader finds nothing in" (seed: u64) {
  var rng = random.new(seed)
  policy = islands.random_policy(edit rng)
  (filed, releases) = islands.any_island(edit rng, policy)
  check_audit(edit rng, releases, filed, policy)
}

test "the audit passes just the grouped releases that the reader finds nothing in" (seed: u64) {
  var rng = random.new(seed)
  policy = islands.random_policy(edit rng)
  (filed, releases) = islands.grouped_island(edit rng, policy)
  check_audit(edit rng, releases, filed, policy)
}

test "the audit agrees with the reader when an earlier table was only implied" (seed: u64) {
  var rng = random.new(seed)
  policy = islands.random_policy(edit rng)
  (filed, releases) = islands.grouped_or_not(edit rng, policy)
  implied =
    islands.implied_by_chance(edit rng, compile.compile(releases[0], context_of(filed, policy)))
  check_audit(edit rng, releases[1..], filed, policy, implied)
}

test "the audit passes just the implied tables that the reader finds nothing in" (seed: u64) {
  var rng = random.new(seed)
  policy = islands.random_policy(edit rng)
  (filed, releases) = islands.grouped_or_not(edit rng, policy)
  earlier = if releases.size > 1 {
    compile.compile(releases[0], context_of(filed, policy))
  } else {
    []
  }

  frames = releases[releases.size - 1]
  planned = compile.compile(frames, context_of(filed, policy, earlier)) catch _ { return }

  implied = islands.implied_by_chance(edit rng, with_slips(edit rng, planned, filed))
  expect audited(implied, earlier, filed, policy) == is_safe(implied, earlier, filed, policy)
}

test "the audit knows of the stints in months that it isn't given" (seed: u64) {
  var rng = random.new(seed)
  policy = Policy { min_contributors: islands.pick(edit rng, [4, 5]) }
  stored = islands.regraded_island(edit rng, policy)
  filed = stored.filter(each => each.block.month <= month(2))
  stints = Set.of(stored.filter(each => each.nights > 0).map(each => {
    Stint { hotel: each.hotel, district: each.block.district, class: each.block.class }
  }))

  layouts = [1, 2].map(last => {
    period = Period { from: month(1), through: month(last) }
    Layout { title: "Nights", rows: :district, columns: :class, period }
  })

  careless = compile.compile(islands.frames_for(layouts, filed), context_of(filed, policy))
  expect passes(public_forms(careless), Context { ..context_of(filed, policy), stints })
    == is_safe(careless, [], stored, policy)
}
