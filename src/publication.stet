// The public version of a release. It's stored apart from the release, and has no hidden figure,
// count or reason in it, so a public route has nothing to leak.
import time { YearMonth }
import ./compile { Table }
import ./layout { Frame, Period }
import ./percent { Changes }
import ./sensitivity { Policy }
import ./survey { Name }

// `figures` is a list of rows, with none for each blank.
pub data PublicTable { frame: Frame, figures: List<List<Int?>>, changes: Changes? = none }

// No route shows the `implied` tables. They're kept for later releases to reckon with.
pub data Publication { title: Name, tables: List<PublicTable>, implied: List<PublicTable> = [] }

// Each table whose figures its readers have.
pub spec fn Publication.known_tables(self) -> [PublicTable] { @tables + @implied }

// A table that readers already have, with its publication's title, its position among the
// `known_tables`, and the thresholds that it was released under.
pub data EarlierTable { publication: Name, number: Size, policy: Policy, table: PublicTable }

// Its tables as a later release has to reckon with them. `policy` is its own release's.
pub fn Publication.as_earlier(self, policy: Policy) -> List<EarlierTable> {
  claim result.size == @known_tables().size and every number, table in @known_tables() {
    result[number] == EarlierTable { publication: @title, number, policy, table }
  }

  List.filled_by(@tables.size + @implied.size, number => {
    table = if number < @tables.size { @tables[number] } else { @implied[number - @tables.size] }
    EarlierTable { publication: @title, number, policy, table }
  })
}

pub fn Publication.periods(self) -> List<Period> {
  @tables.map(table => table.frame.period) + @implied.map(table => table.frame.period)
}

pub fn Publication.months(self) -> List<YearMonth> {
  claim every month: YearMonth {
    result.has(month) == any table in @known_tables() {
      table.frame.period.from <= month <= table.frame.period.through
    }
  }

  layout.months_in(@periods())
}

pub fn public_version(title: Name, tables: [Table]) -> Publication {
  claim result.tables.size == tables.size
  claim every at, table in tables { is_public_form(result.tables[at], table) }
  claim every table in tables {
    if table.comparison is some(comparison) { result.implied.has(comparison.implied) }
  }

  Publication {
    title,
    tables: tables.map(table => public_table(table)),
    implied: implied_by(tables),
  }
}

// It has the same headings and cells, with each blank's figure left out and every other as it was.
spec fn is_public_form(public: PublicTable, table: Table) -> Bool {
  public.frame == table.frame
    and public.changes == table.comparison?.changes
    and public.figures.size == table.cells.size
    and every i, row in table.cells {
      public.figures[i].size == row.size and every j, cell in row {
        match public.figures[i][j] {
          some(figure) => cell.blank is none and figure == cell.nights
          none => cell.blank is not none
        }
      }
    }
}

pub fn public_table(table: Table) -> PublicTable {
  PublicTable {
    frame: table.frame,
    figures: table.cells.map(row => row.map(cell => cell.shown())),
    changes: table.comparison?.changes,
  }
}

// The tables for the year before that these ones' changes imply.
pub fn implied_by(tables: [Table]) -> List<PublicTable> {
  tables.filter_map(table => table.comparison?.implied)
}
