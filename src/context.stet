// All that a release's tables are made from and judged against. No part has a default, since
// leaving one out would silently protect less.
import ./publication { EarlierTable, PublicTable }
import ./sensitivity { Policy }
import ./survey { Return, Stint }

pub data Context {
  filed: List<Return>,  // those behind the new tables and behind the earlier ones
  policy: Policy,
  earlier: List<EarlierTable>,  // every table that a reader could subtract from the new ones
  stints: Set<Stint>,           // where the hotels have been, in any month at all
}

// What readers had before the new tables.
pub fn Context.earlier_tables(self) -> List<PublicTable> { @earlier.map(each => each.table) }
