import random { Rng }
import time { YearMonth }
import ./archive { context_of }
import ./islands
import ./layout { Dimension, Group, Layout, Period }
import ./reader
import ./samples { group, hotels, month }
import ./secret { Spot }
import ./survey { Block, Name, Nights }

fn by(
  rows: Dimension,
  columns: Dimension,
  from: time.Month = 1,
  through: time.Month = 1,
) -> Layout {
  period = Period { from: month(from), through: month(through) }
  Layout { title: "Guest nights", rows, columns, period }
}

fn release(layouts: [Layout], filed: [Return]) -> List<Table> {
  frames = layouts.map(layout => layout.frame(filed.map(each => each.block)))
  compile(frames, context_of(filed))
}

// The rows as the public sees them, with an x for each blank.
fn picture(table: Table) -> List<Text> {
  table.cells.map(row => row.map(cell => cell.shown().map(nights => "{nights}") else "x").join(" "))
}

test "a table has sorted headings and totals, and leaves out other months" {
  filed = hotels("South", "Luxury", [1, 2, 3])
    + hotels("North", "Luxury", [10, 20, 30])
    + hotels("North", "Budget", [100, 200, 300])
    + hotels("North", "Budget", [7, 7, 7], in_month: 2)
    + hotels("West", "Budget", [9, 9, 9], in_month: 3)
  tables = release([by(:district, :class), by(:month, :district, through: 2)], filed)

  expect tables[0].frame.rows.map(row => row.label()) == ["North", "South", "Total"]
  expect tables[0].frame.columns.map(column => column.label()) == ["Budget", "Luxury", "Total"]
  expect picture(tables[0]) == ["600 60 660", "0 6 6", "600 66 666"]
  expect picture(tables[1]) == ["660 6 666", "21 0 21", "681 6 687"]
}

test "a total is hidden too if it's sensitive" {
  filed = hotels("North", "Luxury", [900, 20, 30]) + hotels("South", "Luxury", [10])
  [table] = release([by(:district, :class)], filed) else panic("there's one table")

  expect picture(table) == ["x x", "x x", "x x"]
  expect table.cells[1][0].blank == :sensitive(:too_few_contributors)
  expect table.cells[2][1]
    == Cell { nights: 960, contributors: 4, blank: :sensitive(:dominant_contributor) }
}

fn island() -> List<Return> {
  hotels("East", "Budget", [100, 100, 100])
    + hotels("East", "Luxury", [200, 200, 200])
    + hotels("North", "Budget", [90, 90, 90])
    + hotels("North", "Luxury", [50])
    + hotels("South", "Budget", [60, 60, 60])
    + hotels("South", "Luxury", [70, 70, 70])
}

test "the smallest cells that will do are hidden to protect a sensitive one" {
  [table] = release([by(:district, :class)], island()) else panic("there's one table")

  expect picture(table) == ["300 600 900", "x x 320", "x x 390", "750 860 1610"]
  lone_hotel = Spot { table: 0, row: :district("North"), column: :class("Luxury") }
  expect table.cells[2][0].blank == :protects(:cell(lone_hotel))
}

test "a total that's hidden in one table is hidden where another has it as a cell" {
  filed = hotels("East", "Budget", [100, 100, 100])
    + hotels("North", "Luxury", [50])
    + hotels("South", "Budget", [60, 60, 60])
    + hotels("East", "Budget", [100, 100, 100], in_month: 2)
    + hotels("North", "Luxury", [50, 50, 50], in_month: 2)
    + hotels("South", "Budget", [60, 60, 60], in_month: 2)
  tables = release([by(:district, :class), by(:district, :month, through: 2)], filed)

  expect tables[0].cells[2][2].blank is some(:protects(_))
  expect tables[1].cells[2][0] == tables[0].cells[2][2]
}

test "two tables that are each safe alone don't differ by one hotel" {
  // North is the luxury class and one more hotel.
  filed = hotels("North", "Luxury", [100, 100, 100])
    + hotels("North", "Budget", [40])
    + hotels("South", "Budget", [60, 60, 60])
  (districts, classes) = (by(:district, :month), by(:class, :month))
  expect picture(release([districts], filed)[0]) == ["340 340", "180 180", "520 520"]
  expect picture(release([classes], filed)[0]) == ["220 220", "300 300", "520 520"]

  together = release([districts, classes], filed)
  expect picture(together[1]) == ["x x", "x x", "520 520"]
  expect together[1].cells[1][0].blank is some(:protects(:block(_)))
}

test "a dominated sum is protected over an earlier table's period, though the new one is longer" {
  var filed = hotels("North", "Budget", [90, 5, 6])
    + hotels("North", "Budget", [95, 5, 6], in_month: 2)
    + hotels("North", "Budget", [90, 90, 90], in_month: 3)
  for number in 1..=3 {
    filed += hotels("North", "Luxury", [100, 100, 100], in_month: number)
    filed += hotels("South", "Budget", [60, 60, 60], in_month: number)
  }

  [first] = release([by(:district, :month, through: 2)], filed) else panic("there's one table")
  expect picture(first) == ["401 406 807", "180 180 360", "581 586 1167"]

  // With March, the classes' totals would give their sums for January and February.
  frame = by(:class, :month, through: 3).frame(filed.map(each => each.block))
  [second] = compile([frame], context_of(filed, Policy {}, [first])) else panic("there's one table")
  expect picture(second) == ["x x x 1017", "x x x 900", "581 586 750 1917"]
  expect second.cells[0][2].blank == :protects(:series("North", "Budget", [month(1), month(2)]))
}

test "the last check finds a lone blank in a row or in a column" {
  [safe] = release([by(:district, :class)], island()) else panic("there's one table")
  expect not has_lone_blank(safe)

  var lone_in_row = copy safe, lone_in_column = copy safe
  lone_in_row.cells[0][0].blank = :sensitive(:dominant_contributor)
  lone_in_column.cells[1][2].blank = :sensitive(:dominant_contributor)
  expect has_lone_blank(lone_in_row) and has_lone_blank(lone_in_column)
}

// A table of January's returns from four districts, all in one class, as a single column.
fn one_column(first: [Nights], second: [Nights]) -> List<Text> {
  filed = hotels("A", "Budget", first)
    + hotels("B", "Budget", second)
    + hotels("C", "Budget", [300, 300, 300])
    + hotels("D", "Budget", [400, 400, 400])
  picture(release([by(:district, :class)], filed)[0]).map(row => row.cut(' ').0)
}

test "two blanks are enough if their sum is fit to publish" {
  expect one_column([50, 50], [60, 60]) == ["x", "x", "900", "1200", "2320"]
}

test "another cell is hidden if the blanks' sum would say too much" {
  // Each of two hotels could find the other.
  expect one_column([50], [60]) == ["x", "x", "x", "1200", "2210"]

  // Everyone would know that the large hotel had nearly 830.
  expect one_column([800], [10, 10, 10]) == ["x", "x", "x", "1200", "2930"]

  // Blanks that add up to 0 are each 0.
  expect one_column([0], [0, 0]) == ["x", "x", "x", "1200", "2100"]

  // The hotel that's alone could find the cell of the other two.
  expect one_column([50], [60, 60]) == ["x", "x", "x", "1200", "2270"]
}

// A table of East, North and South, each of which has budget hotels and luxury ones.
fn three_by_two(figures: [List<Nights>]) -> Table {
  districts: List<Name> = ["East", "North", "South"]
  var filed = List<Return>()
  for at, district in districts {
    filed += hotels(district, "Budget", figures[2 * at])
      + hotels(district, "Luxury", figures[2 * at + 1])
  }

  release([by(:district, :class)], filed)[0]
}

test "a blank's reason is one that still holds once all the others are hidden" {
  table = three_by_two([[90, 90, 90], [20], [40], [80], [80, 80, 80], [70]])
  expect picture(table) == ["x x x", "x x x", "x x 310", "x x 720"]

  lone_hotel = Spot { table: 0, row: :district("South"), column: :class("Luxury") }
  expect table.cells[2][0].blank == :protects(:cell(lone_hotel))

  // This one's first reason went with a figure that was hidden later.
  other = three_by_two([[30, 30, 30], [90, 90, 90], [20, 20, 20], [40], [10, 10, 10], [80, 80]])
  expect picture(other) == ["x x 360", "x x 100", "x x 190", "180 470 650"]
  expect other.cells[2][0].blank == :protects(:cell(lone_hotel))
}

test "a blank that no longer gives a secret away by itself doesn't say that it would" {
  table = three_by_two([[60, 60, 60], [10, 10, 10], [70, 70, 70], [10, 10, 10], [30], [90]])
  expect picture(table) == ["x x x", "x x 240", "x x x", "420 150 570"]
  expect table.cells[0][0].blank is some(:once_protected(:cell(_)))
}

test "a figure is shown if what it would be subtracted from is hidden to protect two hotels" {
  table = three_by_two([[90], [10], [10], [20, 20, 20], [60, 60, 60], [90, 90, 90]])
  expect picture(table) == ["x x x", "x 60 x", "x x 450", "280 340 620"]
}

fn check_with_few_tries(edit rng: Rng, releases: [List<Frame>], filed: [Return], policy: Policy) {
  var earlier = List<Table>()
  for frames in releases {
    tries = Size(islands.pick(edit rng, [0, 1, 5, 20]))
    context = context_of(filed, policy, earlier)
    plan = suppression.plan(frames, context, tries) catch _ { continue }

    tables = frames.map(frame => fill(frame, filed, policy, plan))
    reader.check_release(tables, earlier, filed, policy)
    expect audit.passes(public_forms(tables), context)
    earlier += tables
  }
}

test "a release is safe however soon the search for two hotels runs out of tries" (seed: u64) {
  var rng = random.new(seed)
  policy = islands.random_policy(edit rng)
  (filed, releases) = islands.any_island(edit rng, policy)
  check_with_few_tries(edit rng, releases, filed, policy)
}

test "a grouped release is safe however soon the search for two hotels runs out of tries" (
  seed: u64,
) {
  var rng = random.new(seed)
  policy = islands.random_policy(edit rng)
  (filed, releases) = islands.grouped_island(edit rng, policy)
  check_with_few_tries(edit rng, releases, filed, policy)
}

test "two hotels' sum that an earlier build published refuses nothing, and excuses no other" {
  var filed = List<Return>()
  for number in 1..=3 {
    open: List<Nights> = if number == 1 { [100, 110, 120] } else { [80, 0, 0] }
    for class in [Name("Inn"), Name("Villa")] {
      filed += hotels("East", class, open, in_month: number)
      filed += hotels("West", class, [200, 200, 200], in_month: number)
    }
  }

  frames = islands.frames_for([1, 2, 3].map(last => by(:district, :class, through: last)), filed)
  var published = compile(frames[..1], context_of(filed))
  published += compile(frames[1..2], context_of(filed, Policy {}, published))

  // That build showed the districts' totals, which give the sum of East's two hotels in February.
  for edit row in published[1].cells { row[2].blank = none }

  tables = compile(frames[1..], context_of(filed, Policy {}, published))
  expect picture(tables[0]) == ["x x 820", "x x 2400", "1610 1610 3220"]
  expect picture(tables[1]) == ["x x x", "x x x", "2290 2290 4580"]
}

fn by_district_in(row_groups: List<Group>) -> Layout {
  Layout { ..by(:district, :class), row_groups }
}

// Each row's label, and then its figures.
fn labelled(table: Table) -> List<Text> {
  rows = picture(table)
  List.filled_by(rows.size, at => "{table.frame.rows[at].label()} {rows[at]}")
}

fn steady_island() -> List<Return> {
  hotels("East", "Inn", [1, 1, 1])
    + hotels("North", "Inn", [10, 10, 10])
    + hotels("South", "Inn", [100, 100, 100])
    + hotels("West", "Villa", [1000, 1000, 1000])
    + hotels("Hills", "Inn", [5, 5, 5], in_month: 2)
    + hotels("Cays", "Inn", [5, 5, 5], in_month: 2)
}

test "a group replaces its members, and is sorted by its own name" {
  layout = by_district_in([group("Rest", ["East", "West"])])
  expect labelled(release([layout], steady_island())[0])
    == ["North 30 0 30", "Rest 3 3000 3003", "South 300 0 300", "Total 333 3000 3333"]
}

test "a subtotal comes just after its members, and the total counts each return once" {
  layout = by_district_in([group("Rest", ["East", "West"], subtotal: true)])
  expect labelled(release([layout], steady_island())[0]) == [
    "North 30 0 30",
    "East 3 0 3",
    "West 0 3000 3000",
    "Rest 3 3000 3003",
    "South 300 0 300",
    "Total 333 3000 3333",
  ]
}

test "a group or a member with no returns in the period has no heading" {
  filed = steady_island()
  unused = by_district_in([group("Away", ["Cays", "Hills"], subtotal: each(false, true))])
  expect release([unused], filed) == release([by(:district, :class)], filed)

  [table] = release([by_district_in([group("Up", ["East", "Hills"], subtotal: true)])], filed)
    else panic("there's one table")
  expect table.frame.rows.map(row => row.label())
    == ["North", "South", "East", "Up", "West", "Total"]
}

// Compiles each release with those before it published, and returns all their tables.
fn in_turn(releases: [List<Layout>], filed: [Return]) -> List<Table> {
  var published = List<Table>()
  for layouts in releases {
    frames = islands.frames_for(layouts, filed)
    published += compile(frames, context_of(filed, Policy {}, published))
  }

  published
}

test "three groupings don't add up to a member's sensitive total, in one release or in several" {
  filed = hotels("East", "Inn", [10, 10, 10])
    + hotels("East", "Resort", [900])
    + hotels("North", "Inn", [1000, 1000, 1000])
    + hotels("South", "Inn", [800, 800, 800])
    + hotels("West", "Inn", [600, 600, 600])
  pairings: List<List<Group>> = [
    [group("ES", ["East", "South"]), group("NW", ["North", "West"])],
    [group("EW", ["East", "West"]), group("NS", ["North", "South"])],
    [group("EN", ["East", "North"]), group("SW", ["South", "West"])],
  ]

  layouts = pairings.map(row_groups => Layout { ..by(:district, :month), row_groups })
  tables = in_turn(if each(true, false) { [layouts] } else { layouts.map(one => [one]) }, filed)
  expect tables.map(table => labelled(table)) == [
    ["ES 3330 3330", "NW 4800 4800", "Total 8130 8130"],
    ["EW 2730 2730", "NS 5400 5400", "Total 8130 8130"],
    ["EN x x", "SW x x", "Total 8130 8130"],
  ]

  expect tables[2].cells[1][0].blank is some(:protects(:member(_, :district("East"), _)))

  // The audit wouldn't let the last table through without its blanks.
  careless = public_forms(release(layouts[2..], filed))
  expect audit.passes(careless, context_of(filed))
  expect not audit.passes(careless, context_of(filed, Policy {}, tables[..2]))
}

// The first column of a table of districts A to E, in which Rest is a subtotal of A, B and C.
fn with_subtotal(figures: [List<Nights>]) -> List<Cell> {
  districts: List<Name> = ["A", "B", "C", "D", "E"]
  var filed = hotels("Z", "Inn", [900, 900, 900])
  for at, district in districts { filed += hotels(district, "Inn", figures[at]) }

  layout = by_district_in([group("Rest", districts[..3].sorted(), subtotal: true)])
  release([layout], filed)[0].cells.map(row => row[0])
}

// The rows come in the order D, E, A, B, C, Rest, Z and Total.
fn shown_with_subtotal(figures: [List<Nights>]) -> Text {
  with_subtotal(figures).map(cell => cell.shown().map(nights => "{nights}") else "x").join(" ")
}

test "what a subtotal's blanks add up to is protected, as a column's is" {
  expect shown_with_subtotal([[50, 50], [60, 60], [100; 3], [200; 3], [300; 3]])
    == "600 900 x x 300 520 2700 4720"

  // Everyone would know that the large hotel had nearly 830.
  lopsided: List<List<Nights>> = [[800], [10, 10, 10], [200; 3], [300; 3], [400; 3]]
  expect shown_with_subtotal(lopsided) == "900 1200 x x x 1430 2700 6230"
  expect with_subtotal(lopsided)[4].blank
    is some(:protects(:blanks_under(_, [:district("A"), :district("B")])))

  // The hotel that's alone could find the cell of the other two.
  expect shown_with_subtotal([[50], [60, 60], [100; 3], [200; 3], [300; 3]])
    == "600 900 x x x 470 2700 4670"
}

test "the blanks outside a visible subtotal aren't covered by those inside it" {
  expect shown_with_subtotal([[500, 500], [600, 600], [700; 3], [800], [10, 10, 10]])
    == "x x x x 2100 4300 x 7830"
}

// Coast less West is East and South, nearly all of which is East's one hotel.
fn coast_island() -> List<Return> {
  hotels("East", "Inn", [900])
    + hotels("South", "Inn", [20, 20])
    + hotels("West", "Inn", [200, 200, 200])
    + hotels("Capital", "Inn", [500, 500, 500])
    + hotels("Hills", "Inn", [250, 250])
    + hotels("North", "Inn", [300, 300])
}

fn coast_and_inland() -> Layout {
  by_district_in([
    group("Coast", ["East", "South", "West"]),
    group("Inland", ["Capital", "Hills", "North"]),
  ])
}

// The label and the total of each row whose total is visible.
fn visible_totals(table: Table) -> List<Text> {
  labelled(table)
    .filter(row => not row.ends_with("x"))
    .map(row => "{row.cut(' ').0} {row.cut_last(' ').1 else ""}")
}

test "what's left of a group is protected, whichever table comes first" {
  (grouped, plain) = (coast_and_inland(), by(:district, :class))
  releases: List<List<Layout>> = if each(true, false) {
    [[grouped], [plain]]
  } else {
    [[grouped, plain]]
  }

  expect in_turn(releases, coast_island()).map(table => visible_totals(table))
    == [["Coast 1540", "Inland 2600", "Total 4140"], ["Capital 1500", "Total 4140"]]
  expect in_turn([[plain], [grouped]], coast_island()).map(table => visible_totals(table))
    == [["Capital 1500", "West 600", "Total 4140"], ["Total 4140"]]
}

test "a figure is within a group if all that it adds to it is a place that had no guests" {
  filed = coast_island() + hotels("Cays", "Inn", [0])
  [inland] = coast_and_inland().row_groups[1..] else panic("there are two groups")
  first = by_district_in([
    group("Coast", ["East", "South", "West"]),
    Group { ..inland, members: inland.members + [Name("Cays")] },
  ])

  second = by_district_in([group("Leeward", ["Cays", "West"])])
  expect visible_totals(in_turn([[first], [second]], filed)[1]) == ["Capital 1500", "Total 4140"]
}

test "a member's total stays protected in later releases, though they have no groups" {
  var filed = hotels("East", "Inn", [10, 10, 10])
    + hotels("East", "Resort", [900])
    + hotels("East", "Inn", [2000, 2000, 2000], in_month: 2)
  for number in 1..=2 {
    filed += hotels("North", "Inn", [3000, 3000, 3000], in_month: number)
    filed += hotels("South", "Inn", [4000, 4000, 4000], in_month: number)
    filed += hotels("North", "Resort", [500, 500, 500], in_month: number)
  }

  // East's two months, less its February, would be January's 930.
  later = [by(:district, :class, through: 2), by(:district, :class, from: 2, through: 2)]
  expect visible_totals(release(later, filed)[1]).has("East 6000")

  first = Layout {
    ..by(:district, :month),
    row_groups: [group("Rest", ["East", "North", "South"])],
  }

  february = in_turn([[first], later], filed)[2]
  expect february.cells[0][2].blank is some(:protects(:member(_, :district("East"), _)))
}
