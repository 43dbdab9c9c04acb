// Small, random islands, and tables to ask of them.
import random { Rng }
import time { YearMonth }
import ./census { Census }
import ./compile { Table }
import ./layout { Dimension, Frame, Group, Layout, Period }
import ./samples { month }
import ./sensitivity { Policy }
import ./survey { Block, Name, Nights, Return }

const districts: List<Name> = ["East", "North", "South", "West"]
const classes: List<Name> = ["Budget", "Luxury", "Villa"]

// These make ties, hotels that are shut and dominant ones common.
const figures: List<Nights> = [0, 10, 10, 10, 12, 15, 20, 20, 30, 200]

pub fn pick<T: Copy>(edit rng: Rng, choices: [T]) -> T { choices[rng.below(choices.size)] }

// Half are the usual thresholds. The other shares go from one that few cells meet to one that few
// break, and some of them are met exactly.
pub fn random_policy(edit rng: Rng) -> Policy {
  if rng.below(2) == 0 { return Policy {} }
  Policy {
    min_contributors: pick(edit rng, [3, 3, 4, 4, 5]),
    max_share_percent: pick(edit rng, [25, 40, 50, 60, 70, 80, 90, 99]),
  }
}

pub fn random_island(edit rng: Rng) -> List<Return> {
  (district_count, class_count) = (2 + rng.below(3), 1 + rng.below(3))
  var filed = List<Return>()
  for hotel in 0..rng.below(36) {
    district = pick(edit rng, districts[..district_count])
    for number in 1..=3 {
      if rng.below(8) == 0 { continue }
      class = classes[(hotel + if rng.below(20) == 0 { 1 } else { 0 }) % class_count]
      block = Block { month: month(number), district, class }
      filed.push(Return { hotel: "{hotel}", block, nights: pick(edit rng, figures) })
    }
  }

  rng.shuffle(edit filed)
  filed
}

fn random_period(edit rng: Rng, months: Int) -> Period {
  first = 1 + rng.below(months)
  Period { from: month(first), through: month(first + rng.below(months + 1 - first)) }
}

fn random_layout(edit rng: Rng, period: Period) -> Layout {
  rows = pick(edit rng, Dimension.all)
  columns = pick(edit rng, Dimension.all.filter(other => other != rows))
  Layout { title: "Nights", rows, columns, period }
}

pub fn frames_for(layouts: [Layout], filed: [Return]) -> List<Frame> {
  layouts.map(layout => layout.frame(filed.map(each => each.block)))
}

pub fn random_frames(edit rng: Rng, filed: [Return]) -> List<Frame> {
  layouts =
    List.filled_by(1 + rng.below(4), _ => random_layout(edit rng, random_period(edit rng, 3)))
  frames_for(layouts, filed)
}

pub const season = 5  // months

// How a district and class's hotels fare. Many are steady, so that the totals can be published.
type Trade = steady | seasonal | closing | patchy | lopsided

fn random_nights(edit rng: Rng, trade: Trade, hotel: Int, number: Int) -> Nights {
  match trade {
    :steady => pick(edit rng, [20, 20, 25, 30])
    :seasonal => if hotel >= 2 and number % 2 == 0 { 0 } else { pick(edit rng, [20, 25]) }
    :closing => if number % 2 == 0 { 0 } else { pick(edit rng, [20, 25]) }
    :patchy => if rng.below(2) == 0 { 0 } else { pick(edit rng, figures) }
    :lopsided => if hotel == 0 { pick(edit rng, [2, 20, 30]) } else { 1 }
  }
}

pub fn seasonal_island(edit rng: Rng) -> List<Return> {
  common = pick(edit rng, [Trade.seasonal, :patchy, :lopsided, :lopsided, :lopsided])
  var filed = List<Return>()
  for district in districts[..pick(edit rng, [2, 2, 3])] {
    for class in classes[..2] {
      if rng.below(3) == 0 { continue }
      trade = pick(edit rng, [Trade.steady, :steady, common, common, :closing])
      for hotel in 0..pick(edit rng, [1, 3, 4, 4, 5, 5]) {
        for number in 1..=season {
          if rng.below(30) == 0 { continue }
          filed.push(Return {
            hotel: "{district} {class} {hotel}",
            block: Block { month: month(number), district, class },
            nights: random_nights(edit rng, trade, hotel, number),
          })
        }
      }
    }
  }

  rng.shuffle(edit filed)
  filed
}

// Tables often share the whole season, so that their totals can be subtracted. Where hotels shut,
// there may be a table for each month instead, which can be subtracted from a longer one.
pub fn seasonal_layouts(edit rng: Rng, filed: [Return]) -> List<Layout> {
  if filed.any(each => each.nights == 0) and rng.below(4) == 0 {
    return List.filled_by(season, at => {
      period = Period { from: month(at + 1), through: month(at + 1) }
      Layout { title: "Nights", rows: :district, columns: :class, period }
    })
  }

  whole = Period { from: month(1), through: month(season) }
  List.filled_by(1 + rng.below(2), _ => {
    period = if rng.below(2) == 0 { whole } else { random_period(edit rng, season) }
    random_layout(edit rng, period)
  })
}

// Each district has one class or two, in a chain: East has Budget, North has Budget and Luxury, and
// so on. A table of districts and one of classes then differ by each district and class's own sum.
// One of those is lopsided, and its large hotel has just over or well over the largest share.
pub fn chained_island(edit rng: Rng, policy: Policy) -> List<Return> {
  link_count = 3 + rng.below(3)
  lopsided = 1 + rng.below(link_count - 2)
  var filed = List<Return>()
  for link in 0..link_count {
    (district, class) = (districts[(link + 1) / 2], classes[link / 2])
    for number in 1..=season {
      block = Block { month: month(number), district, class }
      small = List.filled_by(policy.min_contributors, _ => Nights(1 + rng.below(2)))
      share = policy.max_share_percent
      large = small.sum() * share / (100 - share) + pick(edit rng, [0, 1, 1, 5])
      nights = if link == lopsided { small + [Nights(large)] } else { List.filled(6, Nights(300)) }
      for hotel, each in nights {
        filed.push(Return { hotel: "{link} {hotel}", block, nights: each })
      }
    }
  }

  if rng.below(2) == 0 { filed += shut_hotel(edit rng, filed) }
  rng.shuffle(edit filed)
  filed
}

// A hotel that has no guests all season, in any of these returns' districts and classes.
fn shut_hotel(edit rng: Rng, filed: [Return]) -> List<Return> {
  (district, class) = (pick(edit rng, filed).block.district, pick(edit rng, filed).block.class)
  List.filled_by(season, at => {
    Return { hotel: "shut", block: Block { month: month(at + 1), district, class }, nights: 0 }
  })
}

// A table of districts and a table of classes, both by month, in one release or in two.
pub fn crossing_releases(edit rng: Rng) -> List<List<Layout>> {
  shared = random_period(edit rng, season)
  var layouts = [Dimension.district, :class].map(rows => {
    period = if rng.below(4) == 0 { random_period(edit rng, season) } else { shared }
    Layout { title: "Nights", rows, columns: :month, period }
  })

  rng.shuffle(edit layouts)
  if rng.below(2) == 0 { [layouts] } else { layouts.map(layout => [layout]) }
}

// North is steady. East's hotels are all open in the first month, and then some stop filing. The
// rest may be regraded, or their district renamed, in any month.
pub fn moving_island(edit rng: Rng, policy: Policy) -> List<Return> {
  staying = 1 + rng.below(policy.min_contributors)
  var filed = List<Return>()
  for number in 1..=season {
    district: Name = if number > 1 and rng.below(6) == 0 { "West" } else { "East" }
    for hotel in 0..=policy.min_contributors {
      for class in classes[..2] {
        block = Block { month: month(number), district: "North", class }
        filed.push(Return { hotel: "{class} {hotel}", block, nights: 100 })
      }

      if number > 1 and hotel >= staying { continue }
      class = if number == 1 { classes[0] } else { pick(edit rng, classes[..2]) }
      block = Block { month: month(number), district, class }
      filed.push(Return { hotel: "{hotel}", block, nights: if number == 1 { 50 } else { 10 } })
    }
  }

  rng.shuffle(edit filed)
  filed
}

// Each class has enough steady hotels, which shut in February 2026. A few more are spread over the
// classes and stay open. In April or May, most of those file under one district and class.
pub fn regraded_island(edit rng: Rng, policy: Policy) -> List<Return> {
  months = [month(1), month(2), a_year_on(month(1)), a_year_on(month(2))]
  steady = 3 * policy.min_contributors
  (home, home_class) = (pick(edit rng, districts[..2]), pick(edit rng, classes))
  var filed = List<Return>()
  for hotel in 0..steady + policy.min_contributors - pick(edit rng, [0, 1, 1, 1, 2]) {
    for each in months {
      block = Block { month: each, district: "East", class: classes[hotel % 3] }
      nights: Nights = if hotel < steady and each == month(2) { 0 } else { 100 }
      filed.push(Return { hotel: "{hotel}", block, nights })
    }

    if hotel < steady { continue }
    class = if rng.below(12) == 0 { pick(edit rng, classes) } else { home_class }
    block = Block { month: month(4 + rng.below(2)), district: home, class }
    filed.push(Return { hotel: "{hotel}", block, nights: pick(edit rng, figures) })
  }

  rng.shuffle(edit filed)
  filed
}

// A table of January and one of January through February, in one release or in two. Each is of
// 2026, or has its changes on that.
pub fn releases_to_february(edit rng: Rng) -> List<List<Layout>> {
  layouts = [1, 2].map(last => {
    year_on_year = rng.below(3) == 0
    (from, through) = (month(1), month(last))
    period = if year_on_year {
      Period { from: a_year_on(from), through: a_year_on(through) }
    } else {
      Period { from, through }
    }

    Layout { title: "Nights", rows: :district, columns: :class, period, year_on_year }
  })

  if rng.below(3) == 0 { [layouts] } else { layouts.map(layout => [layout]) }
}

// Three releases, each of one table for the season so far.
pub fn growing_releases(edit rng: Rng) -> List<List<Layout>> {
  [1, 3, season].map(last => {
    period = Period { from: month(1), through: month(last) }
    usual = Layout { title: "Nights", rows: :district, columns: :class, period }
    List.filled(1, if rng.below(4) == 0 { random_layout(edit rng, period) } else { usual })
  })
}

// Every district has every class, and a few of those have one hotel or two. In others, all but one
// or two shut after the first month.
pub fn thin_island(edit rng: Rng, policy: Policy) -> List<Return> {
  class_count = 2 + rng.below(2)
  var filed = List<Return>()
  for district in districts[..3] {
    for class in classes[..class_count] {
      few = pick(edit rng, [1, 1, 1, 2])
      enough = policy.min_contributors
      (at_first, later) = pick(edit rng, [(enough, enough), (enough, few), (few, few)])
      size = 1 + rng.below(20)
      for hotel in 0..at_first {
        for number in 1..=3 {
          filed.push(Return {
            hotel: "{district} {class} {hotel}",
            block: Block { month: month(number), district, class },
            nights: if number == 1 or hotel < later { Nights(10 * size + rng.below(3)) } else { 0 },
          })
        }
      }
    }
  }

  rng.shuffle(edit filed)
  filed
}

// An island of any of those kinds, and some releases to ask of it.
pub fn any_island(edit rng: Rng, policy: Policy) -> (List<Return>, List<List<Frame>>) {
  match rng.below(7) {
    0 => {
      filed = chained_island(edit rng, policy)
      (filed, crossing_releases(edit rng).map(layouts => frames_for(layouts, filed)))
    }
    1 | 2 => {
      filed = seasonal_island(edit rng)
      (filed, List.filled_by(3, _ => frames_for(seasonal_layouts(edit rng, filed), filed)))
    }
    3 => {
      filed = moving_island(edit rng, policy)
      (filed, growing_releases(edit rng).map(layouts => frames_for(layouts, filed)))
    }
    4 => {
      filed = thin_island(edit rng, policy)
      (filed, growing_releases(edit rng).map(layouts => frames_for(layouts, filed)))
    }
    else => {
      filed = random_island(edit rng)
      (filed, List.filled_by(3, _ => random_frames(edit rng, filed)))
    }
  }
}

// Six districts, most of which are too small or too lopsided to publish in some class.
fn scattered_island(edit rng: Rng, policy: Policy) -> List<Return> {
  (class_count, month_count) = (1 + rng.below(3), 1 + rng.below(2))
  enough = Int(policy.min_contributors)
  var filed = List<Return>()
  for district in districts + [Name("Capital"), Name("Hills")] {
    for class in classes[..class_count] {
      size = pick(edit rng, [0, 10, 10, 20, 20, 50, 50, 100])
      for hotel in 0..pick(edit rng, [0, 0, 1, 2, 2, enough, enough, enough]) {
        times = if rng.below(8) == 0 { 12 } else { 1 }
        for number in 1..=month_count {
          filed.push(Return {
            hotel: "{district} {class} {hotel}",
            block: Block { month: month(number), district, class },
            nights: if rng.below(15) == 0 { 0 } else { Nights(size * times) },
          })
        }
      }
    }
  }

  rng.shuffle(edit filed)
  filed
}

// Up to two groups. A member may have no returns, as Cays never does.
fn random_groups(edit rng: Rng, side: Dimension, filed: [Return]) -> List<Group> {
  if side is :month or rng.below(3) == 0 { return [] }
  names = filed.map(each => if side is :district { each.block.district } else { each.block.class })
  var left = Set.of(names + [Name("Cays")]).keys(), groups = List<Group>()
  rng.shuffle(edit left)
  for name in [Name("Coast"), Name("Rest")][..1 + rng.below(2)] {
    if left.size < 2 { break }
    members = left.split_off(left.size - 2 - rng.below(min(left.size - 1, 3))).sorted()
    groups.push(Group { name, members, subtotal: rng.below(2) == 0 })
  }

  groups
}

pub fn with_groups(edit rng: Rng, layout: Layout, filed: [Return]) -> Layout {
  row_groups = random_groups(edit rng, layout.rows, filed)
  Layout { ..layout, row_groups, column_groups: random_groups(edit rng, layout.columns, filed) }
}

// An island, and three releases whose tables are grouped in different ways, or not at all. Most of
// them share a period.
pub fn grouped_island(edit rng: Rng, policy: Policy) -> (List<Return>, List<List<Frame>>) {
  filed = match rng.below(6) {
    0 => random_island(edit rng)
    1 => thin_island(edit rng, policy)
    else => scattered_island(edit rng, policy)
  }

  shared = Period { from: month(1), through: month(1 + rng.below(2)) }
  releases = List.filled_by(3, _ => List.filled_by(1 + rng.below(2), _ => {
    period = if rng.below(5) == 0 { random_period(edit rng, 3) } else { shared }
    layout = random_layout(edit rng, period)
    with_groups(edit rng, layout, filed).frame(filed.map(each => each.block))
  }))

  (filed, releases)
}

pub fn grouped_or_not(edit rng: Rng, policy: Policy) -> (List<Return>, List<List<Frame>>) {
  if rng.below(2) == 0 { grouped_island(edit rng, policy) } else { any_island(edit rng, policy) }
}

pub fn a_year_on(month: YearMonth) -> YearMonth { YearMonth { ..month, year: month.year + 1 } }

// January and February of 2026 and of 2027. No hotel is regraded.
pub fn two_seasons(edit rng: Rng) -> List<Return> {
  months = [month(1), month(2), a_year_on(month(1)), a_year_on(month(2))]
  seasonal_island(edit rng).filter_map(each => {
    Return {
      ..each,
      block: Block { ..each.block, month: try months.get(each.block.month.month - 1) },
    }
  })
}

// The same months, on an island of any kind.
pub fn two_years(edit rng: Rng, policy: Policy) -> List<Return> {
  if rng.below(5) == 0 { return two_seasons(edit rng) }
  (island, _) = grouped_or_not(edit rng, policy)
  with_next_year(edit rng, island, policy)
}

// Most places are fit to publish in 2027, whatever they were before, and some districts or classes
// have gone or have new names.
fn with_next_year(edit rng: Rng, island: [Return], policy: Policy) -> List<Return> {
  var filed = island.filter(each => each.block.month <= month(2))
  if filed.is_empty() { return [] }

  (gone, renamed) = (pick(edit rng, districts + classes), pick(edit rng, districts + classes))
  enough = Int(policy.min_contributors)
  for Block { month: before, district, class } in Set.of(filed.map(each => each.block)) {
    if district == gone or class == gone { continue }
    block = Block {
      month: a_year_on(before),
      district: if district == renamed { "Bay" } else { district },
      class: if class == renamed { "Lodge" } else { class },
    }

    nights = Nights(1 + rng.below(40))
    for hotel in 0..if rng.below(6) == 0 { rng.below(3) } else { enough } {
      filed.push(Return { hotel: "{district} {class} {hotel}", block, nights })
    }
  }

  rng.shuffle(edit filed)
  filed
}

// Tables of either year, or of both. Most of those that reach 2027 ask for their changes.
pub fn yearly_layouts(edit rng: Rng, filed: [Return]) -> List<Layout> {
  List.filled_by(1 + rng.below(2), _ => {
    var period = random_period(edit rng, 2)
    kind = rng.below(9)
    if kind >= 3 { period.through = a_year_on(period.through) }
    if kind >= 4 { period.from = a_year_on(period.from) }

    plain = Layout {
      ..random_layout(edit rng, period),
      year_on_year: kind >= 3 and rng.below(6) > 0,
    }

    if rng.below(3) == 0 { with_groups(edit rng, plain, filed) } else { plain }
  })
}

// An island with many small districts, a release of its changes, and three more releases of the
// same months, in either year. Their tables are grouped in different ways.
pub fn withholding_island(edit rng: Rng, policy: Policy) -> (List<Return>, List<List<Layout>>) {
  island = scattered_island(edit rng, policy)
  filed = with_next_year(edit rng, island, policy)
  (from, through) = (month(1), month(1 + rng.below(2)))
  releases = List.filled_by(4, number => List.filled_by(1 + rng.below(2), _ => {
    year_on_year = number == 0 or rng.below(3) == 0
    period = if year_on_year {
      Period { from: a_year_on(from), through: a_year_on(through) }
    } else {
      Period { from, through }
    }

    with_groups(edit rng, Layout { ..random_layout(edit rng, period), year_on_year }, filed)
  }))

  (filed, releases)
}

// An implied table that gives just some of this one's visible figures.
pub fn implied_by(take table: Table, is_given: fn(Size, Size) -> Bool) -> Table {
  table.frame.is_implied = true
  for i, edit row in table.cells {
    for j, edit cell in row {
      if not is_given(i, j) { cell.blank = :sensitive(:too_few_contributors) }  // Nobody reads why.
    }
  }

  table
}

pub fn implied_by_chance(edit rng: Rng, tables: [Table]) -> List<Table> {
  tables.map(table => implied_by(table, (_, _) => rng.below(4) > 0))
}

// One district and class, with these hotels open in each month. A month's block has its position.
pub fn census_of(open: [List<Int>]) -> Census {
  var filed = List<Return>()
  for at, hotels in open {
    month = YearMonth { year: time.Year(2020 + at / 12), month: time.Month(1 + at % 12) }
    block = Block { month, district: "East", class: "Guesthouse" }
    filed.push(Return { hotel: "shut", block, nights: 0 })
    for hotel in hotels { filed.push(Return { hotel: "{hotel}", block, nights: 10 }) }
  }

  Census(filed)
}
