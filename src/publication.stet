// The public version of a release. It's stored apart from the release, and has no hidden figure,
// count or reason in it, so a public route has nothing to leak.
import time { YearMonth }
import ./compile { Table }
import ./layout { Frame }
import ./survey { Name }

// `figures` is a list of rows, with none for each blank.
pub data PublicTable { frame: Frame, figures: List<List<Int?>> }

pub data Publication { title: Name, tables: List<PublicTable> }

pub fn Publication.months(self) -> List<YearMonth> {
  claim every month: YearMonth {
    result.has(month) == any table in @tables {
      table.frame.period.from <= month <= table.frame.period.through
    }
  }

  layout.months_in(@tables.map(table => table.frame.period))
}

pub fn public_version(title: Name, tables: [Table]) -> Publication {
  claim result.tables.size == tables.size
  claim every at, table in tables { is_public_form(result.tables[at], table) }

  Publication { title, tables: tables.map(table => public_table(table)) }
}

// It has the same headings and cells, with each blank's figure left out and every other as it was.
spec fn is_public_form(public: PublicTable, table: Table) -> Bool {
  public.frame == table.frame
    and public.figures.size == table.cells.size
    and every i, row in table.cells {
      public.figures[i].size == row.size and every j, cell in row {
        match public.figures[i][j] {
          some(figure) => cell.blank is none and figure == cell.nights
          none => cell.blank is not none
        }
      }
    }
}

pub fn public_table(table: Table) -> PublicTable {
  PublicTable { frame: table.frame, figures: table.cells.map(row => row.map(cell => cell.shown())) }
}

// The tables for the year before that these ones' changes imply.
pub fn implied_by(tables: [Table]) -> List<PublicTable> {
  tables.filter_map(table => table.comparison?.implied)
}
