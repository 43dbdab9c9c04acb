// What a release promises, in the specification's words. compile.stet's claims use these terms.
// They repeat a little of the code on purpose, so that one slip can't change both.
import ./compile { Table }
import ./layout { Heading }
import ./sensitivity { Policy }
import ./survey { Block, Return }

spec fn is_under(heading: Heading, block: Block) -> Bool {
  match heading {
    :district(name) => name == block.district
    :class(name) => name == block.class
    :month(month) => month == block.month
    :total => true
  }
}

// The returns that a reader takes the cell in row `i` and column `j` to be about.
pub spec fn returns_at(table: Table, i: Int, j: Int, filed: [Return]) -> [Return] {
  require 0 <= i < table.frame.rows.size and 0 <= j < table.frame.columns.size

  frame = table.frame
  filed
    .filter(each => {
      frame.period.from <= each.block.month <= frame.period.through
        and is_under(frame.rows[i], each.block)
    })
    .filter(each => is_under(frame.columns[j], each.block))
}

pub spec fn has_every_cell(table: Table) -> Bool {
  table.cells.size == table.frame.rows.size
    and every row in table.cells { row.size == table.frame.columns.size }
}

pub spec fn is_exact(table: Table, filed: [Return]) -> Bool {
  has_every_cell(table) and every i, row in table.cells {
    every j, cell in row {
      cell.nights == returns_at(table, i, j, filed).sum(each => each.nights)
    }
  }
}

pub spec fn hides_what_is_sensitive(table: Table, filed: [Return], policy: Policy) -> Bool {
  has_every_cell(table) and every i, row in table.cells {
    every j, cell in row {
      if cell.blank is none {
        sensitivity.is_fit_to_publish(returns_at(table, i, j, filed), policy)
      }
    }
  }
}

// Cells that hold the same returns are both hidden or both visible.
pub spec fn hide_alike(a: Table, b: Table, filed: [Return]) -> Bool {
  has_every_cell(a) and has_every_cell(b) and every i, row in a.cells {
    every j, cell in row {
      every k, other_row in b.cells {
        every l, other in other_row {
          if returns_at(a, i, j, filed) == returns_at(b, k, l, filed) {
            (cell.blank is none) == (other.blank is none)
          }
        }
      }
    }
  }
}

// No row or column, with its total, has exactly one blank.
pub spec fn has_no_lone_blank(table: Table) -> Bool {
  has_every_cell(table)
    and (every row in table.cells { row.count(cell => cell.blank is not none) != 1 })
    and every j in 0..table.frame.columns.size {
      table.cells.count(row => row[j].blank is not none) != 1
    }
}
