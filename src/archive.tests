// The tables that readers have so far, for tests that publish one release after another.
import ./compile { Table }
import ./context { Context }
import ./islands
import ./layout { Layout }
import ./publication { EarlierTable }
import ./sensitivity { Policy }
import ./survey { Return }
import ./year_on_year

// It has the implied tables too, and the thresholds of each table's release.
pub type Archive { entries: List<(Table, Policy)> = [] }

pub fn Archive.new(tables: [Table] = [], policy: Policy = Policy {}) -> Archive {
  var archive = Archive {}
  archive.add(tables, policy)
  archive
}

pub fn Archive.add(edit self, tables: [Table], policy: Policy) {
  for table in tables { @entries.push((table, policy)) }
}

pub fn Archive.with_added(take self, tables: [Table], policy: Policy) -> Archive {
  @add(tables, policy)
  self
}

pub fn Archive.tables(self) -> List<Table> { @entries.map(((table, _)) => table) }

pub fn Archive.policy_of(self, table: Int) -> Policy { @entries[table].1 }

// `filed` has to have every return there is, so that no other month has a stint to add.
pub fn Archive.context(self, filed: [Return], policy: Policy) -> Context {
  earlier = List.filled_by(@entries.size, number => {
    table = publication.public_table(@entries[number].0)
    EarlierTable { publication: "Earlier", number, policy: @policy_of(number), table }
  })

  Context { filed, policy, earlier, stints: Set() }
}

// The same, if these tables were all published under the same thresholds.
pub fn context_of(filed: [Return], policy: Policy = Policy {}, published: [Table] = []) -> Context {
  Archive(published, policy).context(filed, policy)
}

// What staging would make of these layouts next, if it had every return and publication.
pub fn Archive.release(
  self,
  layouts: [Layout],
  filed: [Return],
  policy: Policy = Policy {},
) -> List<Table> {
  context = @context(filed, policy)
  tables = compile.compile(islands.frames_for(layouts, filed), context)
  frames = layouts.map(layout => layout.implied_frame(filed.map(each => each.block)))
  year_on_year.with_changes(tables, frames, context)
}
