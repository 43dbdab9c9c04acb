// The reader of reader.tests, who also works the year before's figures out from a table's changes.
import random { Rng }
import time { YearMonth }
import ./algebra
import ./archive { Archive }
import ./compile { Cell, Table }
import ./islands
import ./layout { Frame, Heading, Layout, Period }
import ./percent { Change }
import ./plain_planner { Remainder }
import ./reader { Seen, counts_in, nights }
import ./samples
import ./sensitivity { Policy }
import ./survey { Block, Nights, Return }
import ./publication

fn month_before(month: YearMonth) -> YearMonth { month.plus_months(-12) else panic("it's recent") }

fn heading_before(heading: Heading) -> Heading {
  if heading is :month(month) { :month(month_before(month)) } else { heading }
}

fn period_before(period: Period) -> Period {
  Period { from: month_before(period.from), through: month_before(period.through) }
}

// The `counts` of what this cell is compared with.
fn counts_before(frame: Frame, i: Int, j: Int, filed: [Return]) -> List<Int> {
  (row, column) = (heading_before(frame.rows[i]), heading_before(frame.columns[j]))
  counts_in(period_before(frame.period), row, column, filed)
}

// The table that this layout would have had a year earlier.
fn frame_before(asked: Layout, filed: [Return]) -> Frame {
  earlier = Layout { ..asked, period: period_before(asked.period) }
  Frame { ..earlier.frame(filed.map(each => each.block)), is_implied: true }
}

// That table, with each figure that the changes give.
fn worked_out(asked: Layout, table: Table, filed: [Return]) -> Table {
  changes = table.comparison?.changes else panic("it asked for them")
  var given = Set<(Heading, Heading)>()
  for i, row in table.frame.rows {
    for j, column in table.frame.columns {
      if changes[i][j] is not none { given.add((heading_before(row), heading_before(column))) }
    }
  }

  frame = frame_before(asked, filed)
  cells = frame.rows.map(row => frame.columns.map(column => {
    figure = nights(counts_in(frame.period, row, column, filed), filed)
    Cell { nights: figure, contributors: 0, blank: none }
  }))

  islands.implied_by(Table { frame, cells }, (i, j) => given.has((frame.rows[i], frame.columns[j])))
}

// By long division, as it was done by hand.
fn plain_change(now: Int, before: Int) -> Change {
  gap = (now - before).abs() * 1_000
  tenths = gap / before + if gap % before * 2 >= before { 1 } else { 0 }
  Change.units(if now < before { -tenths } else { tenths })
}

// The tables that a release's changes imply, which have to be the ones that it records.
pub fn implied_by(layouts: [Layout], tables: [Table], filed: [Return]) -> List<Table> {
  var implied = List<Table>()
  for at, table in tables {
    expect (table.comparison is not none) == layouts[at].year_on_year
    if layouts[at].year_on_year { implied.push(worked_out(layouts[at], table, filed)) }
  }

  expect publication.implied_by(tables) == implied.map(table => publication.public_table(table))
  implied
}

// For each of those, the `counts` of its cells that are visible a year later.
fn changing_in(tables: [Table], filed: [Return]) -> List<Set<List<Int>>> {
  tables.filter(table => table.comparison is not none).map(table => {
    var visible = Set<List<Int>>()
    for i, row in table.cells {
      for j, cell in row {
        if cell.blank is none { visible.add(counts_before(table.frame, i, j, filed)) }
      }
    }

    visible
  })
}

// Checks a release's changes, and returns the tables that they imply. The archive has all that
// readers had before it.
pub fn check_changes(
  layouts: [Layout],
  tables: [Table],
  archive: Archive,
  filed: [Return],
  policy: Policy,
) -> List<Table> {
  implied = implied_by(layouts, tables, filed)
  if implied.is_empty() { return [] }
  known = archive.with_added(tables, policy)
  reader.check_release(implied, known.tables(), filed, policy)

  frames = implied.map(table => table.frame)
  hidden = plain_planner.blanks_for(frames, known, filed, policy, changing_in(tables, filed))
  for table in tables {
    changes = table.comparison?.changes else continue
    expect changes == List.filled_by(table.cells.size, i => {
      List.filled_by(table.cells[i].size, j => {
        counts = counts_before(table.frame, i, j, filed)
        if hidden.has(counts) or nights(counts, filed) == 0 { return none }
        plain_change(try table.cells[i][j].shown(), nights(counts, filed))
      })
    })
  }

  implied
}

// Releases these in turn, sometimes under new thresholds.
fn check_in_turn(edit rng: Rng, releases: [List<Layout>], filed: [Return], take policy: Policy) {
  var archive = Archive()
  for layouts in releases {
    if rng.below(6) == 0 { policy = islands.random_policy(edit rng) }
    (frames, known) = (islands.frames_for(layouts, filed), archive.tables())
    tables = archive.release(layouts, filed, policy) catch refusal {
      reader.check_refusal(frames[refusal.spot.table], refusal.spot, known, filed, policy)
      continue
    }

    reader.check_release(tables, known, filed, policy)
    expect Set.of(reader.blanks_of(tables, filed))
      == Set.of(plain_planner.blanks_for(frames, archive, filed, policy).keys())
    implied = check_changes(layouts, tables, archive, filed, policy)
    archive.add(tables + implied, policy)
  }
}

test "changes are exact, give nothing away, and are withheld just where a plain planner's are" (
  seed: u64,
) {
  var rng = random.new(seed)
  policy = islands.random_policy(edit rng)
  filed = islands.two_years(edit rng, policy)
  releases = List.filled_by(3, _ => islands.yearly_layouts(edit rng, filed))
  check_in_turn(edit rng, releases, filed, policy)
}

test "the releases that follow withheld changes hide just what a plain planner does" (seed: u64) {
  set_time_limit(2m)
  var rng = random.new(seed)
  policy = islands.random_policy(edit rng)
  (filed, releases) = islands.withholding_island(edit rng, policy)
  check_in_turn(edit rng, releases, filed, policy)
}

test "changes give nothing away when the groups before them had looser thresholds" (seed: u64) {
  var rng = random.new(seed)
  (others, releases) = islands.withholding_island(edit rng, Policy {})

  // One hotel has half of the island's guests.
  block = Block { month: samples.month(1), district: "East", class: "Budget" }
  half = others.filter(each => each.block.month.year == 2026).sum(each => each.nights)
  filed = others + [Return { hotel: "large", block, nights: Nights(half) }]
  asked = releases[0].map(layout => Layout { ..layout, row_groups: [], column_groups: [] })
  grouped = asked.map(layout => {
    before = Layout { ..layout, period: period_before(layout.period), year_on_year: false }
    islands.with_groups(edit rng, before, filed)
  })

  loose = Policy { max_share_percent: 99 }
  archive = Archive(Archive().release(grouped, filed, loose), loose)
  policy = Policy { max_share_percent: 34 }
  _ = check_changes(asked, archive.release(asked, filed, policy), archive, filed, policy)
}

// What the plain planner hid these implied tables' figures for: each sensitive one, each sum that
// it kept a line from leaving, and each that one withheld change would leave of a group.
fn protected_by(
  implied: [Table],
  changing: [Set<List<Int>>],
  known: Archive,
  filed: [Return],
  policy: Policy,
) -> List<List<Int>> {
  frames = implied.map(table => table.frame)
  public = reader.known_from(reader.cells_of(known.tables() + implied, filed))
  var sums = List<List<Int>>()
  for cell, hiding in plain_planner.blanks_for(frames, known, filed, policy, changing) {
    if reader.says_too_much(cell, filed, policy) { sums.push(cell) }
    for Remainder { counts, is_of_group, .. } in hiding.remainders {
      if not is_of_group
          or (changing.any(visible => visible.has(cell)) and algebra.adds(public, cell, counts)) {
        sums.push(counts)
      }
    }
  }

  sums
}

fn check_withholding(seed: u64) {
  var rng = random.new(seed), archive = Archive(), protected = List<List<Int>>()
  var policy = islands.random_policy(edit rng)
  (filed, releases) = islands.withholding_island(edit rng, policy)
  for layouts in releases {
    if rng.below(6) == 0 { policy = islands.random_policy(edit rng) }
    tables = archive.release(layouts, filed, policy) catch _ { continue }
    implied = implied_by(layouts, tables, filed)
    known = reader.known_from(reader.cells_of(archive.tables(), filed))

    for zeros in [List<List<Int>>(), reader.shut_sums(filed)] {
      before = algebra.echelon(known + zeros)
      after = algebra.echelon(before + reader.known_from(reader.cells_of(tables + implied, filed)))
      for sum in protected {
        expect algebra.follows_from(after, sum) == algebra.follows_from(before, sum)
      }
    }

    archive.add(tables, policy)
    protected += protected_by(implied, changing_in(tables, filed), archive, filed, policy)
    archive.add(implied, policy)
  }
}

test "whatever a figure was withheld to protect, no later figure or change gives it" (seed: u64) {
  set_time_limit(2m)
  check_withholding(seed)
}
