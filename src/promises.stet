// What a release promises, in the specification's words. compile.stet's claims use these terms.
// They repeat a little of the code on purpose, so that one slip can't change both.
import time { YearMonth }
import ./compile { Cell, Table }
import ./layout { Dimension, Frame, Group, Heading, Layout, Period }
import ./percent
import ./sensitivity { Policy }
import ./survey { Block, Name, Return }

pub spec fn is_under(heading: Heading, block: Block) -> Bool {
  match heading {
    :district(name) => name == block.district
    :class(name) => name == block.class
    :month(month) => month == block.month
    :total => true
    :districts(group) => group.members.has(block.district)
    :classes(group) => group.members.has(block.class)
  }
}

// It's of this dimension, and is either one of these groups or isn't replaced by one.
spec fn is_of(heading: Heading, dimension: Dimension, groups: [Group]) -> Bool {
  match heading {
    :district(name) => dimension is :district and not is_replaced(name, groups)
    :class(name) => dimension is :class and not is_replaced(name, groups)
    :month(_) => dimension is :month
    :total => false
    :districts(group) => dimension is :district and groups.has(group)
    :classes(group) => dimension is :class and groups.has(group)
  }
}

spec fn is_replaced(name: Name, groups: [Group]) -> Bool {
  any group in groups { not group.subtotal and group.members.has(name) }
}

pub spec fn is_needed(
  heading: Heading,
  dimension: Dimension,
  groups: [Group],
  blocks: [Block],
) -> Bool {
  is_of(heading, dimension, groups) and any block in blocks { is_under(heading, block) }
}

// The total comes last. The others are just those of this dimension and these groups that have some
// block under them. Each comes once, and no block is left without one.
pub spec fn divides(
  headings: [Heading],
  dimension: Dimension,
  groups: [Group],
  blocks: [Block],
) -> Bool {
  if headings.last() is not some(:total) { return false }
  parts = headings[..headings.size - 1]
  parts.all_distinct(heading => heading)
    and (every heading: Heading {
      parts.has(heading) == is_needed(heading, dimension, groups, blocks)
    })
    and every block in blocks {
      any heading in parts { is_under(heading, block) }
    }
}

// It's the table that was asked for.
pub spec fn is_frame_for(frame: Frame, layout: Layout, blocks: [Block]) -> Bool {
  in_period = blocks.filter(block => layout.period.from <= block.month <= layout.period.through)
  frame.title == layout.title
    and frame.period == layout.period
    and not frame.is_implied
    and divides(frame.rows, layout.rows, layout.row_groups, in_period)
    and divides(frame.columns, layout.columns, layout.column_groups, in_period)
}

// The returns that a reader takes the cell in row `i` and column `j` to be about.
pub spec fn returns_at(table: Table, i: Int, j: Int, filed: [Return]) -> [Return] {
  require 0 <= i < table.frame.rows.size and 0 <= j < table.frame.columns.size

  frame = table.frame
  filed
    .filter(each => {
      frame.period.from <= each.block.month <= frame.period.through
        and is_under(frame.rows[i], each.block)
    })
    .filter(each => is_under(frame.columns[j], each.block))
}

pub spec fn has_every_cell(table: Table) -> Bool {
  table.cells.size == table.frame.rows.size
    and every row in table.cells { row.size == table.frame.columns.size }
}

pub spec fn is_exact(table: Table, filed: [Return]) -> Bool {
  has_every_cell(table) and every i, row in table.cells {
    every j, cell in row {
      cell.nights == returns_at(table, i, j, filed).sum(each => each.nights)
    }
  }
}

pub spec fn hides_what_is_sensitive(table: Table, filed: [Return], policy: Policy) -> Bool {
  has_every_cell(table) and every i, row in table.cells {
    every j, cell in row {
      if cell.blank is none {
        sensitivity.is_fit_to_publish(returns_at(table, i, j, filed), policy)
      }
    }
  }
}

// A cell says how many hotels had guests. If it's unfit to publish it says which way, and no other
// cell is called sensitive.
pub spec fn gives_true_risks(table: Table, filed: [Return], policy: Policy) -> Bool {
  has_every_cell(table) and every i, row in table.cells {
    every j, cell in row {
      gives_true_risk(cell, returns_at(table, i, j, filed), policy)
    }
  }
}

pub spec fn gives_true_risk(cell: Cell, filed: [Return], policy: Policy) -> Bool {
  hotels = sensitivity.hotels_with_guests(filed).size()
  cell.contributors == hotels and match cell.blank {
    some(:sensitive(risk)) => not sensitivity.is_fit_to_publish(filed, policy)
      and (risk is :too_few_contributors) == (hotels < policy.min_contributors)
    else => sensitivity.is_fit_to_publish(filed, policy)
  }
}

// Cells that hold the same returns are both hidden or both visible.
pub spec fn hide_alike(a: Table, b: Table, filed: [Return]) -> Bool {
  has_every_cell(a) and has_every_cell(b) and every i, row in a.cells {
    every j, cell in row {
      every k, other_row in b.cells {
        every l, other in other_row {
          if returns_at(a, i, j, filed) == returns_at(b, k, l, filed) {
            (cell.blank is none) == (other.blank is none)
          }
        }
      }
    }
  }
}

// No row or column, with its total, has exactly one blank.
pub spec fn has_no_lone_blank(table: Table) -> Bool {
  has_every_cell(table)
    and (every row in table.cells { row.count(cell => cell.blank is not none) != 1 })
    and every j in 0..table.frame.columns.size {
      table.cells.count(row => row[j].blank is not none) != 1
    }
}

// All that's promised of the cells of a release.
pub spec fn are_kept(tables: [Table], filed: [Return], policy: Policy) -> Bool {
  every table in tables {
    is_exact(table, filed)
      and hides_what_is_sensitive(table, filed, policy)
      and gives_true_risks(table, filed, policy)
      and has_no_lone_blank(table)
      and every other in tables { hide_alike(table, other, filed) }
  }
}

pub spec fn is_year_before(earlier: YearMonth, later: YearMonth) -> Bool {
  earlier.year + 1 == later.year and earlier.month == later.month
}

pub spec fn is_period_before(earlier: Period, later: Period) -> Bool {
  is_year_before(earlier.from, later.from) and is_year_before(earlier.through, later.through)
}

// The period has this month of the next year.
pub spec fn was_in(period: Period, month: YearMonth) -> Bool {
  (from, through) = (period.from, period.through)
  from.year * 12 + from.month
    <= (month.year + 1) * 12 + month.month
    <= through.year * 12 + through.month
}

pub spec fn was_under(heading: Heading, block: Block) -> Bool {
  if heading is :month(month) {
    is_year_before(block.month, month)
  } else {
    is_under(heading, block)
  }
}

// The returns of the same row and column, in the same months a year earlier.
pub spec fn returns_before(frame: Frame, i: Int, j: Int, filed: [Return]) -> [Return] {
  require 0 <= i < frame.rows.size and 0 <= j < frame.columns.size

  filed
    .filter(each => was_in(frame.period, each.block.month) and was_under(frame.rows[i], each.block))
    .filter(each => was_under(frame.columns[j], each.block))
}

// There's an entry for each cell. One that isn't null is of a visible cell, and compares it with
// the exact sum of the year before, which is fit to publish too.
pub spec fn has_true_changes(table: Table, filed: [Return], policy: Policy) -> Bool {
  changes = table.comparison?.changes else return true
  has_every_cell(table) and changes.size == table.cells.size and every i, row in table.cells {
    changes[i].size == row.size and every j, cell in row {
      if changes[i][j] is some(change) {
        is_true_change(change, cell, returns_before(table.frame, i, j, filed), policy)
      }
    }
  }
}

pub spec fn is_true_change(
  change: percent.Change,
  cell: Cell,
  before: [Return],
  policy: Policy,
) -> Bool {
  cell.blank is none
    and percent.is_change(change, cell.nights, before.sum(each => each.nights))
    and sensitivity.is_fit_to_publish(before, policy)
}

// They're the same tables, but for their changes.
pub spec fn have_same_cells(tables: [Table], others: [Table]) -> Bool {
  tables.size == others.size and every at, table in tables {
    table.frame == others[at].frame and table.cells == others[at].cells
  }
}
