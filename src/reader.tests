// A reader who tries to work out what releases hide. It's written from the rules in NOTES.md, with
// each return as an unknown of its own, and shares no logic with the compiler.
import time { YearMonth }
import ./algebra
import ./archive { Archive }
import ./compile { Table }
import ./layout { Frame, Heading, Period }
import ./secret { Secret, Spot }
import ./sensitivity { Policy }
import ./survey { Block, Name, Return }

// A cell as the public sees it. `counts` has a 1 for each return that's in it, and a 0 for the
// rest.
pub data Seen { counts: List<Int>, figure: Int? }

fn is_under(heading: Heading, block: Block) -> Bool {
  heading is :total
    or heading == :district(block.district)
    or heading == :class(block.class)
    or heading == :month(block.month)
    or members_of(heading).any(member => is_under(member, block))
}

fn members_of(heading: Heading) -> List<Heading> {
  if heading is :districts(group) { return group.members.map(name => Heading.district(name)) }
  if heading is :classes(group) { return group.members.map(name => Heading.class(name)) }
  []
}

pub fn counts_in(period: Period, row: Heading, column: Heading, filed: [Return]) -> List<Int> {
  filed.map(each => {
    is_in_period = period.from <= each.block.month and each.block.month <= period.through
    if is_in_period and is_under(row, each.block) and is_under(column, each.block) { 1 } else { 0 }
  })
}

pub fn rows_of(table: Table, filed: [Return]) -> List<List<Seen>> {
  Frame { period, rows, columns, .. } = table.frame
  List.filled_by(rows.size, i => List.filled_by(columns.size, j => {
    Seen {
      counts: counts_in(period, rows[i], columns[j], filed),
      figure: table.cells[i][j].shown(),
    }
  }))
}

pub fn cells_of(tables: [Table], filed: [Return]) -> List<Seen> {
  tables.flat_map(table => rows_of(table, filed).flat_map(row => row))
}

// The `counts` of each blank. An implied table has none, whatever figures it lacks.
pub fn blanks_of(tables: [Table], filed: [Return]) -> List<List<Int>> {
  cells_of(tables.filter(table => not table.frame.is_implied), filed)
    .filter(cell => cell.figure is none)
    .map(cell => cell.counts)
}

pub fn known_from(cells: [Seen]) -> List<List<Int>> {
  algebra.echelon(cells.filter(cell => cell.figure is not none).map(cell => cell.counts))
}

// Each district and class's sum over a month in which it had no guests. Adding one of these to a
// secret leaves the same number, so a reader who has that has the secret.
pub fn shut_sums(filed: [Return]) -> List<List<Int>> {
  monthly_sums(filed).filter(counts => nights(counts, filed) == 0)
}

fn monthly_sums(filed: [Return]) -> List<List<Int>> {
  Set.of(filed.map(each => each.block))
    .map(block => sum_over(block.district, block.class, [block.month], filed))
}

fn lines_of(rows: [List<Seen>]) -> List<List<Seen>> {
  copy rows + List.filled_by(rows[0].size, j => rows.map(row => row[j]))
}

// Cells that add up to the last of them. `name` is none unless it's a plain row or column. `split`
// has the subtotals whose members it has in their place.
pub data Line { name: Secret?, cells: List<List<Int>>, split: List<List<Int>> = [] }

// Each row and column, and each subtotal with its members. In a row or a column, a subtotal stands
// for its members unless it `is_split`.
pub fn lines_in(frames: [Frame], filed: [Return], is_split: fn(List<Int>) -> Bool) -> List<Line> {
  var lines = List<Line>()
  for table, Frame { period, rows, columns, .. } in frames {
    for row in rows {
      cells = Map.of(columns, column => (column, counts_in(period, row, column, filed)))
      lines += lines_among(cells, :blanks_in_row(table, row), is_split)
    }

    for column in columns {
      cells = Map.of(rows, row => (row, counts_in(period, row, column, filed)))
      lines += lines_among(cells, :blanks_in_column(table, column), is_split)
    }
  }

  lines
}

fn lines_among(
  cells: Map<Heading, List<Int>>,
  name: Secret,
  is_split: fn(List<Int>) -> Bool,
) -> List<Line> {
  var lines = List<Line>(), whole = copy cells, split = List<List<Int>>()
  for heading, counts in cells {
    members = members_of(heading).filter(member => cells.has(member))
    if members.is_empty() { continue }
    lines.push(Line { name: none, cells: members.map(member => cells[member]) + [counts] })
    left_out: List<Heading> = if is_split(counts) { [heading] } else { members }
    if is_split(counts) { split.push(counts) }
    whole.retain((other, _) => not left_out.has(other))
  }

  lines + [Line { name: if lines.is_empty() { name } else { none }, cells: whole.values(), split }]
}

// The same, as the public sees them.
fn seen_lines(tables: [Table], filed: [Return], is_split: fn(Seen) -> Bool) -> List<List<Seen>> {
  tables.flat_map(table => {
    seen = Map.of(cells_of([table], filed), cell => (cell.counts, cell))
    lines_in([table.frame], filed, counts => is_split(seen[counts]))
      .map(line => line.cells.map(counts => seen[counts]))
  })
}

pub fn added(cells: [Seen], filed: [Return]) -> List<Int> {
  List.filled_by(filed.size, at => cells.sum(cell => cell.counts[at]))
}

pub fn nights(counts: [Int], filed: [Return]) -> Int {
  var total = 0
  for at, each in filed { total += counts[at] * each.nights }

  total
}

fn shares_of(counts: [Int], filed: [Return]) -> List<Int> {
  var by_hotel = Map<Text, Int>()
  for at, each in filed {
    by_hotel.get_or_insert(each.hotel, 0) += counts[at] * each.nights
  }

  by_hotel.values()
}

fn has_too_few(counts: [Int], filed: [Return], fewest: Int) -> Bool {
  counts.has(1) and shares_of(counts, filed).count(share => share > 0) < fewest
}

fn is_dominated(counts: [Int], filed: [Return], percent: Int) -> Bool {
  total = nights(counts, filed)
  shares_of(counts, filed).any(share => share * 100 > total * percent)
}

pub fn says_too_much(counts: [Int], filed: [Return], policy: Policy) -> Bool {
  has_too_few(counts, filed, policy.min_contributors)
    or is_dominated(counts, filed, policy.max_share_percent)
}

// Whether these blanks' sum says too much, to anyone or to a hotel that's alone in some of them.
pub fn is_telling(blanks: [Seen], filed: [Return], policy: Policy) -> Bool {
  says_too_much(added(blanks, filed), filed, policy)
    or Set.of(filed.map(each => each.hotel)).any(hotel => {
      others = blanks.filter(blank => hotels_in(blank.counts, filed) != Set.of([hotel]))
      says_too_much(added(others, filed), filed, policy)
    })
}

fn hotels_in(counts: [Int], filed: [Return]) -> Set<Text> {
  var hotels = Set<Text>()
  for at, each in filed {
    if counts[at] * each.nights > 0 { hotels.add(each.hotel) }
  }

  hotels
}

pub fn check_table(table: Table, filed: [Return], policy: Policy) {
  lines = if table.frame.has_groups() {
    seen_lines([table], filed, _ => true)
      + seen_lines([table], filed, _ => false)
      + seen_lines([table], filed, subtotal => subtotal.figure is none)
  } else {
    lines_of(rows_of(table, filed))
  }

  for line in lines {
    (parts, total) = (line[..line.size - 1], line[line.size - 1])
    expect added(parts, filed) == total.counts
    expect line.count(cell => cell.figure is none) != 1

    blanks = parts.filter(cell => cell.figure is none)
    if total.figure is not none {
      expect not says_too_much(added(blanks, filed), filed, policy)
    }
  }
}

pub fn check_reader(tables: [Table], filed: [Return], policy: Policy) {
  cells = cells_of(tables, filed)
  known = known_from(cells)
  for cell in cells {
    if cell.figure is some(figure) {
      expect figure == nights(cell.counts, filed) and not says_too_much(cell.counts, filed, policy)
    } else {
      // That includes finding it printed in another table.
      expect not algebra.can_derive(known, cell.counts)
    }
  }

  for at in 0..filed.size {
    alone = List.filled_by(filed.size, other => if other == at { 1 } else { 0 })
    expect not algebra.can_derive(known, alone)
  }
}

// A release is only refused for a cell that's sensitive, and that a reader really can find.
pub fn check_refusal(
  frame: Frame,
  spot: Spot,
  published: [Table],
  filed: [Return],
  policy: Policy,
) {
  counts = counts_in(frame.period, spot.row, spot.column, filed)
  expect says_too_much(counts, filed, policy)
  expect algebra.can_derive(known_from(cells_of(published, filed)), counts)
}

pub fn sum_over(district: Name, class: Name, months: [YearMonth], filed: [Return]) -> List<Int> {
  filed.map(each => {
    block = each.block
    if block.district == district and block.class == class and months.has(block.month) {
      1
    } else {
      0
    }
  })
}

// Each district and class's sum over these months.
fn sums_over(months: [YearMonth], filed: [Return]) -> List<List<Int>> {
  places_of(filed).map(((district, class)) => sum_over(district, class, months, filed))
}

fn places_of(filed: [Return]) -> List<(Name, Name)> {
  Set.of(filed.map(each => (each.block.district, each.block.class))).keys()
}

// Each choice of months in which a district and class has too few hotels, as its sum in each.
fn months_with_too_few(filed: [Return], fewest: Int) -> List<List<List<Int>>> {
  var choices: List<List<YearMonth>> = [[]]
  for month in every_month(filed) { choices += choices.map(months => months + [month]) }

  var found = List<List<List<Int>>>()
  for (district, class) in places_of(filed) {
    for months in choices {
      if has_too_few(sum_over(district, class, months, filed), filed, fewest) {
        found.push(months.map(month => sum_over(district, class, [month], filed)))
      }
    }
  }

  found
}

// Each choice of too few of a district and class's hotels, as the monthly sums that have no other
// hotel, wherever those are.
fn sums_of_too_few_hotels(filed: [Return], fewest: Int) -> List<List<List<Int>>> {
  sums = monthly_sums(filed)
    .filter(counts => nights(counts, filed) > 0)
    .map(counts => (counts, hotels_in(counts, filed)))
  var found = List<List<List<Int>>>()
  for (district, class) in places_of(filed) {
    local = hotels_in(sum_over(district, class, every_month(filed), filed), filed)
    var choices: List<Set<Text>> = [Set()]
    for (_, hotels) in sums {
      if not local.has_all(hotels) { continue }
      for choice in choices.map(others => others.union(hotels)) {
        if choice.size < fewest { choices.push_unique(choice) }
      }
    }

    for choice in choices {
      found.push(sums.filter(((_, hotels)) => choice.has_all(hotels)).map(((counts, _)) => counts))
    }
  }

  found
}

// Each choice of one hotel or two, from anywhere, as the monthly sums that have no other hotel.
pub fn sums_of_two_hotels(filed: [Return]) -> List<List<List<Int>>> {
  sums = monthly_sums(filed)
    .map(counts => (counts, hotels_in(counts, filed)))
    .filter(((_, hotels)) => 1 <= hotels.size <= 2)
  hotels = Set.of(sums.flat_map(((_, there)) => there.keys())).keys()
  var found = Set<List<List<Int>>>()
  for at, first in hotels {
    for second in hotels[at..] {
      pair = Set.of([first, second])
      found.add(sums.filter(((_, there)) => pair.has_all(there)).map(((counts, _)) => counts))
    }
  }

  found.keys()
}

// Lists of monthly sums, of which a reader may have no combination.
pub fn sparse_groups(filed: [Return], fewest: Int) -> List<List<List<Int>>> {
  months_with_too_few(filed, fewest)
    + sums_of_too_few_hotels(filed, fewest)
    + sums_of_two_hotels(filed)
}

// Each district and class's sum that says too much, over one month or one of these periods.
pub fn sensitive_sums(periods: [Period], filed: [Return], policy: Policy) -> List<List<Int>> {
  single_months = every_month(filed).map(month => Period { from: month, through: month })
  (single_months + periods)
    .flat_map(period => sums_over(period.from.through(period.through), filed))
    .filter(counts => says_too_much(counts, filed, policy))
}

// Each sensitive cell that these tables would have if all their groups were subtotals.
pub fn sensitive_cells(
  frames: [Frame],
  filed: [Return],
  policy: Policy,
  members_only: Bool = false,
) -> List<List<Int>> {
  var cells = List<List<Int>>()
  for Frame { period, rows, columns, .. } in frames {
    members = (rows + columns).flat_map(each => members_of(each))
    for row in rows + rows.flat_map(each => members_of(each)) {
      for column in columns + columns.flat_map(each => members_of(each)) {
        if members_only and not members.has(row) and not members.has(column) { continue }
        cells.push(counts_in(period, row, column, filed))
      }
    }
  }

  cells.filter(counts => says_too_much(counts, filed, policy))
}

// What's left of each group's visible cell, after subtracting what one other table of the same
// period shows within it, if that says too much. Places that had no guests are left out.
pub fn sensitive_leftovers(
  frames: [Frame],
  is_shown: fn(Int, List<Int>) -> Bool,
  filed: [Return],
  policy: Policy,
) -> List<List<Int>> {
  shown = cells_where(frames, is_shown, filed)
  var found = List<Set<Int>>()
  for whole in shown.filter(cell => cell.is_grouped) {
    for table, frame in frames {
      if table == whole.table or frame.period != frames[whole.table].period { continue }
      found += leftovers_of(whole, shown.filter(cell => cell.table == table))
    }
  }

  found.map(left => counts_of(left, filed)).filter(counts => says_too_much(counts, filed, policy))
}

// The same, if one implied table showed any one of its withheld figures that's fit to publish, or
// all of them. Those that the reader can work out count as shown.
fn withheld_leftovers(archive: Archive, filed: [Return]) -> List<List<Int>> {
  tables = archive.tables()
  (frames, given) = (tables.map(table => table.frame), shown_in(tables, filed))
  implied = List.filled_by(tables.size, at => at).filter(at => frames[at].is_implied)
  known = algebra.echelon(known_from(cells_of(tables, filed)) + shut_sums(filed))
  fit = cells_where(frames, (table, counts) => {
    given[table].has(counts)
      or (implied.has(table) and not says_too_much(counts, filed, archive.policy_of(table)))
  }, filed)

  shown = fit.filter(cell => algebra.follows_from(known, counts_of(cell.held, filed)))
  var sums = List<List<Int>>()
  for table in implied {
    withheld = fit.filter(cell => cell.table == table and not shown.has(cell))
    var found = List<Set<Int>>()
    for other, frame in frames {
      if other == table or frame.period != frames[table].period { continue }
      theirs = shown.filter(cell => cell.table == other)
      for whole in withheld.filter(cell => cell.is_grouped) { found += leftovers_of(whole, theirs) }

      for whole in theirs.filter(cell => cell.is_grouped) {
        within = withheld.filter(cell => not cell.held.is_empty() and whole.held.has_all(cell.held))
        if within.is_empty() { continue }
        for more in within.map(cell => List.filled(1, cell)) + [within] {
          found += leftovers_of(whole, shown.filter(cell => cell.table == table) + more)
        }
      }
    }

    sums += found
      .map(left => counts_of(left, filed))
      .filter(counts => says_too_much(counts, filed, archive.policy_of(table)))
  }

  sums
}

fn cells_where(
  frames: [Frame],
  is_kept: fn(Int, List<Int>) -> Bool,
  filed: [Return],
) -> List<Shown> {
  shut = shut_sums(filed)
  is_open = List.filled_by(filed.size, at => not shut.any(sum => sum[at] == 1))
  var shown = List<Shown>()
  for table, Frame { period, rows, columns, .. } in frames {
    for i, row in rows {
      for j, column in columns {
        counts = counts_in(period, row, column, filed)
        if not is_kept(table, counts) { continue }
        is_grouped = not (members_of(row) + members_of(column)).is_empty()
        held =
          Set.of(List.filled_by(filed.size, at => at).filter(at => counts[at] == 1 and is_open[at]))
        shown.push(Shown { table, i, j, is_grouped, held })
      }
    }
  }

  shown
}

fn leftovers_of(whole: Shown, cells: [Shown]) -> List<Set<Int>> {
  within = cells.filter(cell => whole.held.has_all(cell.held))
  [
    whole.held.difference(Set.of(within.flat_map(cell => cell.held.keys()))),
    less_each(whole.held, within.sorted_by(cell => (cell.i, cell.j)).reversed()),
    less_each(whole.held, within.sorted_by(cell => (cell.j, cell.i)).reversed()),
  ]
}

fn counts_of(held: Set<Int>, filed: [Return]) -> List<Int> {
  List.filled_by(filed.size, at => if held.has(at) { 1 } else { 0 })
}

// A visible cell, and the positions of the returns that it holds.
data Shown { table: Int, i: Int, j: Int, is_grouped: Bool, held: Set<Int> }

// Subtracts each cell in turn, unless some of it has gone already.
fn less_each(take left: Set<Int>, cells: [Shown]) -> Set<Int> {
  for cell in cells {
    if left.has_all(cell.held) { left = left.difference(cell.held) }
  }

  left
}

// Cells of an implied table, whose sum says too much. A reader mustn't gain any combination of
// the `others` and the `core`'s sum that has the core.
pub data Guarded { core: List<List<Int>>, others: List<List<Int>> }

pub fn total_of(cells: [List<Int>], filed: [Return]) -> List<Int> {
  List.filled_by(filed.size, at => cells.sum(counts => counts[at]))
}

// What the withheld figures of the archive's implied tables protect.
pub fn guarded_in(archive: Archive, filed: [Return]) -> List<Guarded> {
  leftovers = withheld_leftovers(archive, filed)
  var found = Set.of(leftovers.map(left => Guarded { core: [left], others: [] }))
  for at, table in archive.tables() {
    if not table.frame.is_implied { continue }
    (policy, given) = (archive.policy_of(at), shown_in([table], filed)[0])
    withheld = Set.of(cells_of([table], filed).map(cell => cell.counts))
      .filter(counts => counts.has(1) and not given.has(counts))
    sensitive = withheld.filter(counts => says_too_much(counts, filed, policy))
    for counts in sensitive { found.add(Guarded { core: [counts], others: [] }) }

    for line in lines_in([table.frame], filed, subtotal => withheld.has(subtotal)) {
      cells = line.cells[..line.cells.size - 1].filter(counts => withheld.has(counts))

      // A subtotal that's fit to publish may be subtracted, and its sensitive members with it.
      optional = line.split
        .filter(subtotal => not sensitive.has(subtotal))
        .map(subtotal => cells.filter(cell => sensitive.has(cell) and is_within(cell, subtotal)))
        .filter(members => not members.is_empty())
      needed =
        cells.filter(cell => sensitive.has(cell) and not optional.any(members => members.has(cell)))
      fit = cells.filter(cell => not sensitive.has(cell)).map(cell => List.filled(1, cell))
      for chosen in choices_of(optional) {
        core = needed + chosen.flat_map(members => members)
        for pieces in choices_of(optional.filter(members => not chosen.has(members)) + fit) {
          if choices_of(pieces).all(part => {
            blanks =
              (core + part.flat_map(piece => piece)).map(counts => Seen { counts, figure: none })
            is_telling(blanks, filed, policy)
          }) {
            found.add(Guarded { core, others: pieces.map(piece => total_of(piece, filed)) })
          }
        }
      }
    }
  }

  found.keys()
}

fn is_within(part: [Int], whole: [Int]) -> Bool {
  List.filled_by(part.size, at => at).all(at => part[at] <= whole[at])
}

fn choices_of<T: Copy>(items: [T]) -> List<List<T>> {
  var choices: List<List<T>> = [[]]
  for item in items { choices += choices.map(chosen => chosen + [item]) }

  choices
}

// The `counts` of each table's visible cells.
pub fn shown_in(tables: [Table], filed: [Return]) -> List<Set<List<Int>>> {
  tables.map(table => {
    Set.of(
      cells_of([table], filed).filter(cell => cell.figure is not none).map(cell => cell.counts)
    )
  })
}

// Checks every rule of a release that follows these others. They may have had other thresholds, or
// none at all, so what they've already given away isn't held against it.
pub fn check_release(tables: [Table], earlier: [Table], filed: [Return], policy: Policy) {
  (earlier_cells, cells) = (cells_of(earlier, filed), cells_of(tables, filed))
  before = known_from(earlier_cells)
  after = known_from(earlier_cells + cells)
  for cell in cells {
    some(figure) = cell.figure else continue
    expect figure == nights(cell.counts, filed) and not says_too_much(cell.counts, filed, policy)
  }

  for blank in blanks_of(tables, filed) { expect not algebra.follows_from(after, blank) }

  lines = tables
    .filter(table => not table.frame.is_implied)
    .flat_map(table => lines_of(rows_of(table, filed)))
  expect lines.all(line => line.count(cell => cell.figure is none) != 1)

  remainders = seen_lines(tables, filed, subtotal => subtotal.figure is none)
    .filter(line => line[line.size - 1].figure is not none)
    .map(line => line.filter(cell => cell.figure is none))
    .filter(blanks => is_telling(blanks, filed, policy))
    .map(blanks => added(blanks, filed))
  frames = (earlier + tables).map(table => table.frame)
  shown = shown_in(earlier + tables, filed)
  secrets = blanks_of(earlier, filed)
    + sensitive_cells(frames, filed, policy)
    + sensitive_leftovers(frames, (table, counts) => shown[table].has(counts), filed, policy)
    + remainders
    + sensitive_sums(frames.map(frame => frame.period), filed, policy)
    + months_with_too_few(filed, policy.min_contributors)
      .map(months => List.filled_by(filed.size, at => months.sum(sum => sum[at])))
  shut = shut_sums(filed)
  (shut_before, shut_after) = (algebra.echelon(before + shut), algebra.echelon(after + shut))
  for sum in secrets {
    expect algebra.follows_from(after, sum) == algebra.follows_from(before, sum)
    expect algebra.follows_from(shut_after, sum) == algebra.follows_from(shut_before, sum)
  }

  for sums in sums_of_too_few_hotels(filed, policy.min_contributors) + sums_of_two_hotels(filed) {
    expect algebra.unknown_count(shut_after, sums) == algebra.unknown_count(shut_before, sums)
  }

  // Nor does a reader learn anything of who was shut.
  expect algebra.unknown_count(after, shut) == algebra.unknown_count(before, shut)
}

fn every_month(filed: [Return]) -> List<YearMonth> {
  Set.of(filed.map(each => each.block.month)).keys().sorted()
}
