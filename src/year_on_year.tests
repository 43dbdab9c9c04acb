import time { YearMonth }
import ./archive { Archive }
import ./layout { Group, Layout, Period }
import ./samples { group, hotels, month }
import ./survey { Block, Name, Nights }
import ./year_reader

fn january(year: time.Year, row_groups: List<Group> = []) -> Layout {
  period = Period { from: month(1, year), through: month(1, year) }
  Layout { title: "Nights", rows: :district, columns: :month, period, row_groups }
}

fn asking(layout: Layout) -> Layout { Layout { ..layout, year_on_year: true } }

// Each row's label and last change, with an x for a null.
fn picture(table: Table) -> List<Text> {
  changes = table.comparison?.changes else panic("it has changes")
  List.filled_by(changes.size, i => {
    last = changes[i][changes[i].size - 1].map(change => "{change}") else "x"
    "{table.frame.rows[i].label()} {last}"
  })
}

// What readers have once this table is published too.
fn published(
  layout: Layout,
  filed: [Return],
  policy: Policy = Policy {},
  earlier: Archive = Archive(),
) -> Archive {
  tables = earlier.release([layout], filed, policy)
  earlier.with_added(tables + year_reader.implied_by([layout], tables, filed), policy)
}

fn changes_in_2027(filed: [Return], earlier: Archive = Archive()) -> List<Text> {
  picture(earlier.release([asking(january(2027))], filed)[0])
}

fn steady(year: time.Year) -> List<Return> {
  hotels("East", "Inn", [100; 3], year: year)
    + hotels("South", "Inn", [200; 3], year: year)
    + hotels("West", "Inn", [300; 3], year: year)
}

test "a blank has no change, even if the year before is public" {
  filed = steady(2026)
    + steady(2027)
    + hotels("North", "Inn", [50; 3])
    + hotels("North", "Inn", [75], year: 2027)
  earlier = if each(false, true) { published(january(2026), filed) } else { Archive() }
  expect changes_in_2027(filed, earlier)
    == ["East x", "North x", "South 0.0", "West 0.0", "Total -3.8"]
}

test "a change gives neither a sensitive figure of the year before, nor what would give that away" {
  north: List<Nights> = each([75], [25, 50], [65, 5, 5])
  filed = steady(2026)
    + steady(2027)
    + hotels("North", "Inn", north)
    + hotels("North", "Inn", [50; 3], year: 2027)
  earlier = if each(false, true) { published(january(2026), filed) } else { Archive() }
  expect changes_in_2027(filed, earlier)
    == ["East x", "North x", "South 0.0", "West 0.0", "Total 4.0"]
}

test "the total's change doesn't give away a district that has no heading now" {
  filed = steady(2026) + steady(2027) + hotels("North", "Inn", [200])
  expect changes_in_2027(filed) == ["East x", "South 0.0", "West 0.0", "Total -10.0"]
}

test "the total's change doesn't give away a dominated district that has no heading now" {
  north = hotels("North", "Inn", [180]) + hotels("North", "Villa", [10, 10])
  expect changes_in_2027(steady(2026) + steady(2027) + north)
    == ["East x", "South 0.0", "West 0.0", "Total -10.0"]
}

test "a group's change doesn't give away a member of the year before" {
  filed = steady(2026)
    + steady(2027)
    + hotels("North", "Inn", [75])
    + hotels("North", "Inn", [50; 3], year: 2027)
  rest = Group { name: "Rest", members: ["North", "South"], subtotal: false }
  tables = Archive().release([asking(january(2027, [rest])), asking(january(2027))], filed)
  expect picture(tables[0]) == ["East 0.0", "Rest 11.1", "West 0.0", "Total 4.0"]
  expect picture(tables[1]) == ["East 0.0", "North x", "South x", "West 0.0", "Total 4.0"]
}

test "a change doesn't give away a blank of its own release" {
  filed = steady(2026)
    + steady(2027)
    + hotels("North", "Inn", [75])
    + hotels("North", "Inn", [50; 3], year: 2027)
  tables = Archive().release([january(2026), asking(january(2027))], filed)
  expect tables[0].comparison is none
  expect picture(tables[1]) == ["East x", "North x", "South 0.0", "West 0.0", "Total 4.0"]
}

test "an earlier figure that would give no change is the first to be hidden" {
  now = hotels("East", "Inn", [400; 3], year: 2027)
    + hotels("South", "Inn", [200; 3], year: 2027)
    + hotels("West", "Inn", [10; 3], year: 2027)
    + hotels("North", "Inn", [45], year: 2027)
  expect changes_in_2027(steady(2026) + hotels("North", "Inn", [75]) + now)
    == ["East 300.0", "North x", "South 0.0", "West x", "Total 0.0"]
}

test "an earlier figure that gave no change isn't a blank, and a later table may show it" {
  filed = steady(2026)
    + steady(2027)
    + hotels("North", "Inn", [50; 3])
    + hotels("North", "Inn", [75], year: 2027)
  earlier = published(asking(january(2027)), filed)
  expect earlier.release([january(2026)], filed)[0].blank_count() == 0
}

test "a published figure that stricter thresholds make sensitive has no change" {
  filed = [time.Year(2026), 2027].flat_map(year => hotels("West", "Inn", [200; 4], year: year))
    + hotels("East", "Inn", [100; 3])
    + hotels("East", "Inn", [100; 4], year: 2027)
  earlier = published(january(2026), filed)
  tables = earlier.release([asking(january(2027))], filed, Policy { min_contributors: 4 })
  expect picture(tables[0]) == ["East x", "West 0.0", "Total 9.1"]
}

// The rows of a table for 2026 that are blank, once 2027's changes are published.
fn blank_after_changes(filed: [Return], first: Layout, later: Layout) -> List<Text> {
  earlier = published(asking(first), filed)
  table = earlier.release([later], filed)[0]
  List
    .filled_by(table.cells.size, i => i)
    .filter(i => table.cells[i][0].blank is not none)
    .map(i => table.frame.rows[i].label())
}

// Only West is still there in 2027, so no other district has a change.
fn with_west(filed: [Return]) -> List<Return> {
  filed + hotels("West", "Inn", [900; 3]) + hotels("West", "Inn", [900; 3], year: 2027)
}

test "a sum of some withheld figures is protected just if it says too much" {
  filed = with_west(
    hotels("A", "Inn", [1000])
      + hotels("B", "Inn", [10; 3])
      + hotels("C", "Inn", [200; 3])
      + hotels("D", "Inn", [300; 3])
  )

  // C and D together would leave A and B, and B and D would leave A and C.
  telling = january(2026, [group("One", ["A", "B", "West"]), group("Two", ["C", "D"])])
  expect blank_after_changes(filed, january(2027), telling) == ["One", "Two"]
  harmless = january(2026, [group("One", ["A", "C", "West"]), group("Two", ["B", "D"])])
  expect blank_after_changes(filed, january(2027), harmless).is_empty()
}

test "a row's withheld figures are protected whether or not a subtotal's go with them" {
  filed = with_west(
    hotels("A", "Inn", [1000])
      + hotels("B", "Inn", [10, 10])
      + hotels("C", "Inn", [300, 300])
      + hotels("D", "Inn", [300, 300])
      + hotels("E", "Inn", [400; 3])
  )

  first = january(2027, [group("Sub", ["C", "D"], subtotal: true)])
  later = january(2026, [group("One", ["A", "B", "West"]), group("Two", ["C", "D", "E"])])
  expect blank_after_changes(filed, first, later) == ["One", "Two"]
}

test "what's left of a published group is protected, though stricter thresholds would hide that" {
  filed = hotels("East", "Inn", [500])
    + hotels("South", "Inn", [100, 100])
    + [time.Year(2026), 2027].flat_map(year => hotels("North", "Inn", [100; 3], year: year))
  coast = january(2026, [group("Coast", ["East", "North", "South"])])
  earlier = published(coast, filed)
  tables = earlier.release([asking(january(2027))], filed, Policy { max_share_percent: 40 })
  expect picture(tables[0]) == ["North x", "Total x"]
}

test "a sum of withheld figures that's already out excuses no larger one" {
  filed = with_west(
    hotels("A", "Inn", [1000])
      + hotels("B", "Inn", [10, 10])
      + hotels("C", "Inn", [10; 3])
      + hotels("D", "Villa", [300; 3])
  )

  // This gave A and B's sum, as looser thresholds or an earlier build might have.
  loose = Policy { max_share_percent: 99 }
  first = january(2026, [group("One", ["A", "B"]), group("Two", ["C", "D", "West"])])
  earlier = published(asking(january(2027)), filed, earlier: published(first, filed, loose))

  later = Layout { ..january(2026), rows: :class }
  expect earlier.release([later], filed)[0].cells[0][0].blank is some(:protects(:withheld(_, _)))
}

test "what the changes leave of a group is protected, though other figures would leave less" {
  filed = hotels("East", "Inn", [1500, 50, 50])
    + hotels("South", "Inn", [30])
    + hotels("East", "Inn", [20; 3], in_month: 2)
    + hotels("South", "Inn", [10; 3], in_month: 2)
    + hotels("West", "Inn", [10; 3], in_month: 2)
    + [1, 2].flat_map(number => hotels("South", "Inn", [10; 3], number, year: 2027))

  // That gives Rest's January, which is all that East's February and South's would leave of it.
  period = Period { from: month(1), through: month(2) }
  rest = Layout { ..january(2026, [group("Rest", ["East", "South"])]), period }
  earlier = published(rest, filed, Policy { max_share_percent: 99 })

  now = Period { from: month(1, 2027), through: month(2, 2027) }
  table = earlier.release([asking(Layout { ..january(2027), period: now })], filed)[0]
  changes = table.comparison?.changes else panic("it has changes")
  expect changes[0][1] is none
}

test "what the changes leave of a line's total is protected, though other figures would leave less" {
  filed = with_west(
    hotels("A", "Villa", [1000]) + hotels("B", "Villa", [10, 10]) + hotels("C", "Inn", [10; 3])
  )

  // That gives A and B's sum. West's change would give theirs with C, which has no heading now.
  classes = Layout { ..january(2026), rows: :class }
  earlier = published(classes, filed, Policy { max_share_percent: 99 })
  expect changes_in_2027(filed, earlier) == ["West x", "Total -28.0"]
}
