// The shape of a table, and which returns belong in each of its cells.
import time { YearMonth }
import ./promises
import ./survey { Block, Name }

pub type Dimension = district | class | month

pub data Period { from: YearMonth, through: YearMonth }

pub fn Period.has(self, month: YearMonth) -> Bool { @from <= month <= @through }

pub fn Period.months(self) -> List<YearMonth> {
  claim every month: YearMonth { result.has(month) == (@from <= month <= @through) }

  months = @from.through(@through)
  prove every month: YearMonth {
    if @from <= month <= @through { months[position(month) - position(@from)] == month }
  }

  months
}

spec fn position(month: YearMonth) -> Int { month.year * 12 + month.month }

// The months that any of these periods has, in order.
pub fn months_in(periods: [Period]) -> List<YearMonth> {
  claim every month: YearMonth {
    result.has(month) == any period in periods { period.from <= month <= period.through }
  }

  Set.of(periods.flat_map(period => period.months())).keys().sorted()
}

// Districts or classes that share a heading. Those of a `subtotal` keep their own as well.
pub data Group { name: Name, members: List<Name>, subtotal: Bool }

// A table as a statistician asks for it. No two groups of one side share a member.
pub data Layout {
  title: Name,
  rows: Dimension,
  columns: Dimension,
  period: Period,
  row_groups: List<Group> = [],
  column_groups: List<Group> = [],
  year_on_year: Bool = false,
}

// The same table for the year before, if this one asks for its changes. The year 0 has none.
pub fn Layout.compared_with(self) -> Layout? {
  claim (result is not none)
    == (@year_on_year and @period.from.year > 0 and @period.through.year > 0)
  claim if result is some(earlier) { promises.is_period_before(earlier.period, @period) }

  if not @year_on_year { return none }
  period = Period { from: try year_before(@period.from), through: try year_before(@period.through) }
  Layout { ..self, period }
}

fn year_before(month: YearMonth) -> YearMonth? {
  YearMonth { ..month, year: try time.Year.of(month.year - 1) }
}

pub type Heading =
  | district(Name)
  | class(Name)
  | month(YearMonth)
  | total
  | districts(Group)
  | classes(Group)

pub fn Heading.covers(self, block: Block) -> Bool {
  match self {
    :district(name) => block.district == name
    :class(name) => block.class == name
    :month(month) => block.month == month
    :total => true
    :districts(group) => group.members.has(block.district)
    :classes(group) => group.members.has(block.class)
  }
}

// Whether this is what the other would be in the same table for the year before.
pub fn Heading.is_year_before(self, other: Heading) -> Bool {
  claim if result {
    every block: Block {
      promises.is_under(self, block) == promises.was_under(other, block)
    }
  }

  (:month(earlier), :month(later)) = (self, other) else return self == other
  year_before(later) == some(earlier)
}

pub fn Heading.label(self) -> Text {
  match self {
    :district(name) | :class(name) => name
    :month(month) => "{month}"
    :total => "Total"
    :districts(group) | :classes(group) => group.name
  }
}

// A group's label with its members, as in "Rest (East + South)".
pub fn Heading.full_label(self) -> Text {
  match self {
    :districts(group) | :classes(group) => "{group.name} ({group.members.join(" + ")})"
    :district(_) | :class(_) | :month(_) | :total => @label()
  }
}

pub fn Heading.group(self) -> Group? {
  match self {
    :districts(group) | :classes(group) => group
    :district(_) | :class(_) | :month(_) | :total => none
  }
}

pub fn Heading.is_group(self) -> Bool { self is :districts(_) | :classes(_) }

// The headings that a group's members would have. Any other heading has none.
pub fn Heading.members(self) -> List<Heading> {
  match self {
    :districts(group) => group.members.map(name => Heading.district(name))
    :classes(group) => group.members.map(name => Heading.class(name))
    :district(_) | :class(_) | :month(_) | :total => []
  }
}

// The groups that have these headings, in order, or none if there aren't any.
pub fn groups_among(headings: [Heading]) -> List<Group>? {
  groups = headings.filter_map(heading => heading.group())
  if groups.is_empty() { none } else { groups }
}

// A table without its figures. Its last row and its last column are the totals.
//
// Nobody is shown a table that `is_implied`, but readers can work out some of its figures from
// another table's changes on the year before. Its other cells aren't blanks.
pub data Frame {
  title: Name,
  period: Period,
  rows: List<Heading>,
  columns: List<Heading>,
  is_implied: Bool = false,
}

pub fn Frame.cell_count(self) -> Int { @rows.size * @columns.size }

pub fn Frame.has_groups(self) -> Bool { (@rows + @columns).any(heading => heading.is_group()) }

// It has the headings that this one would have if all its groups were subtotals.
pub fn Frame.with_members(self, blocks: [Block]) -> Frame {
  in_period = blocks.filter(block => @period.has(block.month))
  Frame { ..self, rows: with_members(@rows, in_period), columns: with_members(@columns, in_period) }
}

fn with_members(headings: [Heading], blocks: [Block]) -> List<Heading> {
  headings.flat_map(heading => {
    if heading.group()?.subtotal != some(false) { return [heading] }
    heading.members().filter(member => blocks.any(block => member.covers(block))) + [heading]
  })
}

// Has a heading for each district, class, month or group that has returns in the period, unless a
// group replaces it.
pub fn Layout.frame(self, blocks: [Block]) -> Frame {
  claim promises.is_frame_for(result, self, blocks)

  in_period = blocks.filter(block => @period.has(block.month))
  Frame {
    title: @title,
    period: @period,
    rows: headings(@rows, @row_groups, in_period),
    columns: headings(@columns, @column_groups, in_period),
  }
}

// Its headings are the earlier year's own, so that the total leaves nothing that has none.
pub fn Layout.implied_frame(self, blocks: [Block]) -> Frame? {
  Frame { ..(try @compared_with()).frame(blocks), is_implied: true }
}

fn headings(dimension: Dimension, groups: [Group], blocks: [Block]) -> List<Heading> {
  claim promises.divides(result, dimension, groups, blocks)

  distinct =
    Set.of(own_headings(dimension, groups, blocks) + group_headings(dimension, groups, blocks))
  sorted = distinct.keys().sorted_by(heading => position_of(heading, groups))
  prove every heading: Heading {
    sorted.has(heading) == promises.is_needed(heading, dimension, groups, blocks)
  }

  prove every block in blocks {
    any heading in sorted { promises.is_under(heading, block) }
  } by {
    has_a_heading(block, dimension, groups, blocks)
  }

  sorted + [Heading.total]
}

proof fn has_a_heading(block: Block, dimension: Dimension, groups: [Group], blocks: [Block]) {
  require blocks.has(block)
  claim any heading: Heading {
    promises.is_needed(heading, dimension, groups, blocks) and promises.is_under(heading, block)
  }

  own = heading_of(dimension, block)
  heading = groups.first_where(group => group.has(own))?.heading(dimension) else own
  prove promises.is_needed(heading, dimension, groups, blocks) and promises.is_under(heading, block)
}

// Those of districts, classes or months that no group replaces.
fn own_headings(dimension: Dimension, groups: [Group], blocks: [Block]) -> List<Heading> {
  claim every heading: Heading {
    result.has(heading)
      == (not heading.is_group() and promises.is_needed(heading, dimension, groups, blocks))
  }

  distinct = Set.of(blocks.map(block => heading_of(dimension, block))).keys()
  distinct.filter(heading => groups.all(group => group.subtotal or not group.has(heading)))
}

fn group_headings(dimension: Dimension, groups: [Group], blocks: [Block]) -> List<Heading> {
  claim every heading: Heading {
    result.has(heading)
      == (heading.is_group() and promises.is_needed(heading, dimension, groups, blocks))
  }

  groups
    .filter_map(group => group.heading(dimension))
    .filter(heading => blocks.any(block => heading.covers(block)))
}

fn Group.has(self, heading: Heading) -> Bool {
  match heading {
    :district(name) | :class(name) => @members.has(name)
    :month(_) | :total | :districts(_) | :classes(_) => false
  }
}

fn Group.heading(self, dimension: Dimension) -> Heading? {
  match dimension {
    :district => :districts(self)
    :class => :classes(self)
    :month => none
  }
}

// Headings are sorted by their labels, except that a subtotal's members come just before it.
fn position_of(heading: Heading, groups: [Group]) -> (Text, Int, Text) {
  group = groups.first_where(group => group.has(heading)) else return (heading.label(), 1, "")
  (Text(group.name), 0, heading.label())
}

fn heading_of(dimension: Dimension, block: Block) -> Heading {
  match dimension {
    :district => :district(block.district)
    :class => :class(block.class)
    :month => :month(block.month)
  }
}
