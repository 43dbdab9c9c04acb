// The public version of a release. It's stored apart from the release, and has no hidden figure,
// count or reason in it, so a public route has nothing to leak.
import time { YearMonth }
import ./compile { Table }
import ./layout { Frame }
import ./survey { Name }

// `figures` is a list of rows, with none for each blank.
pub data PublicTable { frame: Frame, figures: List<List<Int?>> }

pub data Publication { title: Name, tables: List<PublicTable> }

pub fn Publication.months(self) -> List<YearMonth> {
  layout.months_in(@tables.map(table => table.frame.period))
}

pub fn public_version(title: Name, tables: [Table]) -> Publication {
  Publication { title, tables: tables.map(table => public_table(table)) }
}

fn public_table(table: Table) -> PublicTable {
  PublicTable { frame: table.frame, figures: table.cells.map(row => row.map(cell => cell.shown())) }
}
