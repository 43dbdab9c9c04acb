// The tables that readers have so far, for tests that publish one release after another.
import ./compile { Table }
import ./islands
import ./layout { Layout }
import ./publication { EarlierTable }
import ./sensitivity { Policy }
import ./survey { Return }
import ./year_on_year

// It has the implied tables too, and the thresholds of each table's release.
pub type Archive { entries: List<(Table, Policy)> = [] }

pub fn Archive.new(tables: [Table] = [], policy: Policy = Policy {}) -> Archive {
  var archive = Archive {}
  archive.add(tables, policy)
  archive
}

pub fn Archive.add(edit self, tables: [Table], policy: Policy) {
  for table in tables { @entries.push((table, policy)) }
}

pub fn Archive.with_added(take self, tables: [Table], policy: Policy) -> Archive {
  @add(tables, policy)
  self
}

pub fn Archive.tables(self) -> List<Table> { @entries.map(((table, _)) => table) }

pub fn Archive.policy_of(self, table: Int) -> Policy { @entries[table].1 }

pub fn Archive.earlier(self) -> List<EarlierTable> {
  List.filled_by(@entries.size, number => {
    (table, policy) = @entries[number]
    EarlierTable { publication: "Earlier", number, policy, table: publication.public_table(table) }
  })
}

// What staging would make of these layouts next, if it had every return and publication.
pub fn Archive.release(
  self,
  layouts: [Layout],
  filed: [Return],
  policy: Policy = Policy {},
) -> List<Table> {
  earlier = @earlier()
  tables = compile.compile(islands.frames_for(layouts, filed), filed, policy, earlier)
  frames = layouts.map(layout => layout.implied_frame(filed.map(each => each.block)))
  year_on_year.with_changes(tables, frames, filed, policy, earlier)
}
