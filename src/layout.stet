// The shape of a table, and which returns belong in each of its cells.
import time { YearMonth }
import ./promises
import ./survey { Block, Name }

pub type Dimension = district | class | month

pub data Period { from: YearMonth, through: YearMonth }

pub fn Period.has(self, month: YearMonth) -> Bool { @from <= month <= @through }

pub fn Period.months(self) -> List<YearMonth> {
  claim every month: YearMonth { result.has(month) == (@from <= month <= @through) }

  months = @from.through(@through)
  prove every month: YearMonth {
    if @from <= month <= @through { months[position(month) - position(@from)] == month }
  }

  months
}

spec fn position(month: YearMonth) -> Int { month.year * 12 + month.month }

// The months that any of these periods has, in order.
pub fn months_in(periods: [Period]) -> List<YearMonth> {
  claim every month: YearMonth {
    result.has(month) == any period in periods { period.from <= month <= period.through }
  }

  Set.of(periods.flat_map(period => period.months())).keys().sorted()
}

// A table as a statistician asks for it.
pub data Layout { title: Name, rows: Dimension, columns: Dimension, period: Period }

pub type Heading = district(Name) | class(Name) | month(YearMonth) | total

pub fn Heading.covers(self, block: Block) -> Bool {
  match self {
    :district(name) => block.district == name
    :class(name) => block.class == name
    :month(month) => block.month == month
    :total => true
  }
}

pub fn Heading.label(self) -> Text {
  match self {
    :district(name) | :class(name) => name
    :month(month) => "{month}"
    :total => "Total"
  }
}

// A table without its figures. Its last row and its last column are the totals.
pub data Frame { title: Name, period: Period, rows: List<Heading>, columns: List<Heading> }

// Has a heading for each district, class or month that has returns in the period.
pub fn Layout.frame(self, blocks: [Block]) -> Frame {
  claim promises.is_frame_for(result, self, blocks)

  in_period = blocks.filter(block => @period.has(block.month))
  Frame {
    title: @title,
    period: @period,
    rows: headings(@rows, in_period),
    columns: headings(@columns, in_period),
  }
}

fn headings(dimension: Dimension, blocks: [Block]) -> List<Heading> {
  claim promises.divides(result, dimension, blocks)

  distinct = Set.of(blocks.map(block => heading_of(dimension, block))).keys()
  distinct.sorted_by(heading => heading.label()) + [Heading.total]
}

fn heading_of(dimension: Dimension, block: Block) -> Heading {
  match dimension {
    :district => :district(block.district)
    :class => :class(block.class)
    :month => :month(block.month)
  }
}
