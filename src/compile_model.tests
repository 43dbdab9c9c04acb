// Plays a reader against the releases of small, random islands. It's written from the rules in
// NOTES.md, with each return as an unknown of its own, and shares no logic with the compiler.
import random { Rng }
import time { YearMonth }
import ./algebra
import ./compile { Table }
import ./layout { Dimension, Frame, Heading, Layout, Period }
import ./sensitivity { Policy }
import ./suppression { EarlierTable, Spot }
import ./survey { Block, Name, Nights, Return }

const districts: List<Name> = ["East", "North", "South", "West"]
const classes: List<Name> = ["Budget", "Luxury", "Villa"]

// These make ties, hotels that are shut and dominant ones common.
const figures: List<Nights> = [0, 10, 10, 10, 12, 15, 20, 20, 30, 200]

fn pick<T: Copy>(edit rng: Rng, choices: [T]) -> T { choices[rng.below(choices.size)] }

fn month(number: Int) -> YearMonth { YearMonth { year: 2026, month: time.Month(number) } }

fn random_island(edit rng: Rng) -> List<Return> {
  (district_count, class_count) = (2 + rng.below(3), 1 + rng.below(3))
  var filed = List<Return>()
  for hotel in 0..rng.below(36) {
    district = pick(edit rng, districts[..district_count])
    for number in 1..=3 {
      if rng.below(8) == 0 { continue }
      class = classes[(hotel + if rng.below(20) == 0 { 1 } else { 0 }) % class_count]
      block = Block { month: month(number), district, class }
      filed.push(Return { hotel: "{hotel}", block, nights: pick(edit rng, figures) })
    }
  }

  rng.shuffle(edit filed)
  filed
}

fn random_period(edit rng: Rng, months: Int) -> Period {
  first = 1 + rng.below(months)
  Period { from: month(first), through: month(first + rng.below(months + 1 - first)) }
}

fn random_frame(edit rng: Rng, filed: [Return], period: Period) -> Frame {
  rows = pick(edit rng, Dimension.all)
  columns = pick(edit rng, Dimension.all.filter(other => other != rows))
  Layout { title: "Nights", rows, columns, period }.frame(filed.map(each => each.block))
}

fn random_frames(edit rng: Rng, filed: [Return]) -> List<Frame> {
  List.filled_by(1 + rng.below(4), _ => random_frame(edit rng, filed, random_period(edit rng, 3)))
}

// A cell as the public sees it. `counts` has a 1 for each return that's in it, and a 0 for the
// rest.
data Seen { counts: List<Int>, figure: Int? }

fn is_under(heading: Heading, block: Block) -> Bool {
  heading is :total
    or heading == :district(block.district)
    or heading == :class(block.class)
    or heading == :month(block.month)
}

fn counts_in(period: Period, row: Heading, column: Heading, filed: [Return]) -> List<Int> {
  filed.map(each => {
    is_in_period = period.from <= each.block.month and each.block.month <= period.through
    if is_in_period and is_under(row, each.block) and is_under(column, each.block) { 1 } else { 0 }
  })
}

fn rows_of(table: Table, filed: [Return]) -> List<List<Seen>> {
  Frame { period, rows, columns, .. } = table.frame
  List.filled_by(rows.size, i => List.filled_by(columns.size, j => {
    Seen {
      counts: counts_in(period, rows[i], columns[j], filed),
      figure: table.cells[i][j].shown(),
    }
  }))
}

fn cells_of(tables: [Table], filed: [Return]) -> List<Seen> {
  tables.flat_map(table => rows_of(table, filed).flat_map(row => row))
}

fn known_from(cells: [Seen]) -> List<List<Int>> {
  algebra.echelon(cells.filter(cell => cell.figure is not none).map(cell => cell.counts))
}

fn lines_of(rows: [List<Seen>]) -> List<List<Seen>> {
  copy rows + List.filled_by(rows[0].size, j => rows.map(row => row[j]))
}

fn added(cells: [Seen], filed: [Return]) -> List<Int> {
  List.filled_by(filed.size, at => cells.sum(cell => cell.counts[at]))
}

fn nights(counts: [Int], filed: [Return]) -> Int {
  var total = 0
  for at, each in filed { total += counts[at] * each.nights }

  total
}

fn shares_of(counts: [Int], filed: [Return]) -> List<Int> {
  var by_hotel = Map<Text, Int>()
  for at, each in filed {
    by_hotel.get_or_insert(each.hotel, 0) += counts[at] * each.nights
  }

  by_hotel.values()
}

fn has_too_few(counts: [Int], filed: [Return], fewest: Int) -> Bool {
  counts.has(1) and shares_of(counts, filed).count(share => share > 0) < fewest
}

fn is_dominated(counts: [Int], filed: [Return]) -> Bool {
  total = nights(counts, filed)
  shares_of(counts, filed).any(share => share * 10 > total * 7)
}

fn says_too_much(counts: [Int], filed: [Return], fewest: Int = 3) -> Bool {
  has_too_few(counts, filed, fewest) or is_dominated(counts, filed)
}

fn check_table(table: Table, filed: [Return]) {
  for line in lines_of(rows_of(table, filed)) {
    (parts, total) = (line[..line.size - 1], line[line.size - 1])
    expect added(parts, filed) == total.counts
    expect line.count(cell => cell.figure is none) != 1

    blanks = parts.filter(cell => cell.figure is none)
    if total.figure is not none { expect not says_too_much(added(blanks, filed), filed) }
  }
}

fn check_reader(tables: [Table], filed: [Return]) {
  cells = cells_of(tables, filed)
  known = known_from(cells)
  for cell in cells {
    if cell.figure is some(figure) {
      expect figure == nights(cell.counts, filed) and not says_too_much(cell.counts, filed)
    } else {
      // That includes finding it printed in another table.
      expect not algebra.can_derive(known, cell.counts)
    }
  }

  for at in 0..filed.size {
    alone = List.filled_by(filed.size, other => if other == at { 1 } else { 0 })
    expect not algebra.can_derive(known, alone)
  }
}

test "no reader can find a blank or a return, and every figure is exact" (seed: u64) {
  var rng = random.new(seed)
  filed = random_island(edit rng)
  tables = compile.compile(random_frames(edit rng, filed), filed, Policy {})

  for table in tables { check_table(table, filed) }

  check_reader(tables, filed)
}

fn as_earlier(published: [Table]) -> List<EarlierTable> {
  published.map(table => EarlierTable {
    publication: "Earlier",
    table: 0,
    frame: table.frame,
    figures: table.cells.map(row => row.map(cell => cell.shown())),
  })
}

test "a reader who has several releases finds no more" (seed: u64) {
  var rng = random.new(seed), published = List<Table>()
  filed = random_island(edit rng)
  for _ in 0..3 {
    frames = random_frames(edit rng, filed)
    tables = compile.compile(frames, filed, Policy {}, as_earlier(published)) catch refusal {
      check_refusal(frames[refusal.spot.table], refusal.spot, published, filed)
      continue
    }

    published += tables
    check_reader(published, filed)
  }
}

// A release is only refused for a cell that's sensitive, and that a reader really can find.
fn check_refusal(frame: Frame, spot: Spot, published: [Table], filed: [Return], fewest: Int = 3) {
  counts = counts_in(frame.period, spot.row, spot.column, filed)
  expect says_too_much(counts, filed, fewest)
  expect algebra.can_derive(known_from(cells_of(published, filed)), counts)
}

test "nothing is hidden if every block is fit to publish" (seed: u64) {
  var rng = random.new(seed)
  filed = random_island(edit rng).flat_map(each => {
    ["a", "b", "c"].map(twin => Return {
      ..each,
      hotel: "{each.hotel}{twin}",
      nights: each.nights + 1,
    })
  })

  for table in compile.compile(random_frames(edit rng, filed), filed, Policy {}) {
    expect table.cells.all(row => row.all(cell => cell.blank is none))
  }
}

const season = 5  // months

// How a district and class's hotels fare. Many are steady, so that the totals can be published.
type Trade = steady | seasonal | patchy | lopsided

fn random_nights(edit rng: Rng, trade: Trade, hotel: Int, number: Int) -> Nights {
  match trade {
    :steady => pick(edit rng, [20, 20, 25, 30])
    :seasonal => if hotel >= 2 and number % 2 == 0 { 0 } else { pick(edit rng, [20, 25]) }
    :patchy => if rng.below(2) == 0 { 0 } else { pick(edit rng, figures) }
    :lopsided => if hotel == 0 { pick(edit rng, [2, 20, 30]) } else { 1 }
  }
}

fn seasonal_island(edit rng: Rng) -> List<Return> {
  common = pick(edit rng, [Trade.seasonal, :patchy, :lopsided, :lopsided, :lopsided])
  var filed = List<Return>()
  for district in districts[..pick(edit rng, [2, 2, 3])] {
    for class in classes[..2] {
      if rng.below(3) == 0 { continue }
      trade = if rng.below(2) == 0 { Trade.steady } else { common }
      for hotel in 0..pick(edit rng, [1, 3, 4, 4, 5, 5]) {
        for number in 1..=season {
          if rng.below(30) == 0 { continue }
          filed.push(Return {
            hotel: "{district} {class} {hotel}",
            block: Block { month: month(number), district, class },
            nights: random_nights(edit rng, trade, hotel, number),
          })
        }
      }
    }
  }

  rng.shuffle(edit filed)
  filed
}

// Tables often share the whole season, so that their totals can be subtracted. Where hotels shut,
// there may be a table for each month instead, which can be subtracted from a longer one.
fn seasonal_frames(edit rng: Rng, filed: [Return]) -> List<Frame> {
  if filed.any(each => each.nights == 0) and rng.below(4) == 0 {
    return List.filled_by(season, at => {
      period = Period { from: month(at + 1), through: month(at + 1) }
      layout = Layout { title: "Nights", rows: :district, columns: :class, period }
      layout.frame(filed.map(each => each.block))
    })
  }

  whole = Period { from: month(1), through: month(season) }
  List.filled_by(1 + rng.below(2), _ => {
    period = if rng.below(2) == 0 { whole } else { random_period(edit rng, season) }
    random_frame(edit rng, filed, period)
  })
}

fn sum_over(district: Name, class: Name, months: [YearMonth], filed: [Return]) -> List<Int> {
  filed.map(each => {
    block = each.block
    if block.district == district and block.class == class and months.has(block.month) {
      1
    } else {
      0
    }
  })
}

// Each district and class's sum over these months.
fn sums_over(months: [YearMonth], filed: [Return]) -> List<List<Int>> {
  places = Set.of(filed.map(each => (each.block.district, each.block.class))).keys()
  places.map(((district, class)) => sum_over(district, class, months, filed))
}

fn sums_of_too_few(filed: [Return], fewest: Int) -> List<List<Int>> {
  var choices: List<List<YearMonth>> = [[]]
  for number in 1..=season { choices += choices.map(months => months + [month(number)]) }

  choices
    .flat_map(months => sums_over(months, filed))
    .filter(counts => has_too_few(counts, filed, fewest))
}

fn dominated_sums(tables: [Table], filed: [Return]) -> List<List<Int>> {
  tables
    .flat_map(
      table => sums_over(table.frame.period.from.through(table.frame.period.through), filed)
    )
    .filter(counts => is_dominated(counts, filed))
}

// Tables with a blank for each sensitive cell and no other, which often give a sum away.
fn careless_release(edit rng: Rng, filed: [Return]) -> List<Table> {
  var tables = compile.compile(seasonal_frames(edit rng, filed), filed, Policy {})
  for edit table in tables {
    for edit row in table.cells {
      for edit cell in row {
        if cell.blank is some(:protects(_)) { cell.blank = none }
      }
    }
  }

  tables
}

test "no release gives away a district and class's sum that says too much" (seed: u64) {
  var rng = random.new(seed)
  filed = seasonal_island(edit rng)
  fewest = pick(edit rng, [3, 3, 4])
  policy = Policy { min_contributors: fewest }
  too_few = sums_of_too_few(filed, fewest)

  var published = if rng.below(4) == 0 { careless_release(edit rng, filed) } else { [] }
  for _ in 0..4 {
    frames = seasonal_frames(edit rng, filed)
    tables = compile.compile(frames, filed, policy, as_earlier(published)) catch refusal {
      check_refusal(frames[refusal.spot.table], refusal.spot, published, filed, fewest)
      continue
    }

    before = known_from(cells_of(published, filed))
    published += tables
    after = known_from(cells_of(published, filed))
    for sum in too_few + dominated_sums(published, filed) {
      expect algebra.follows_from(after, sum) == algebra.follows_from(before, sum)
    }

    for table in tables { check_named_sums(table, filed, fewest) }
  }
}

// A blank that names a district, a class and some months names a sum that does say too much.
fn check_named_sums(table: Table, filed: [Return], fewest: Int) {
  for cell in table.cells.flat_map(row => row) {
    if cell.blank is some(:protects(:series(district, class, months))) {
      expect says_too_much(sum_over(district, class, months, filed), filed, fewest)
    }
  }
}
