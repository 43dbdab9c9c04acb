// Makes a release from the returns that are stored.
import error
import time { YearMonth }
import ./access { Viewer }
import ./compile { Table }
import ./layout { Layout, Period }
import ./publication { PublicTable }
import ./sensitivity { Policy }
import ./state { Basis, Release, State }
import ./suppression { EarlierTable }
import ./survey { Block, Return }

// These keep a release to what one request can compile.
const max_months = 36
const max_cells = 20_000

pub data Compiled { tables: List<Table>, basis: Basis }

pub fn compile_from(state: State, viewer: Viewer, layouts: [Layout], policy: Policy) -> Compiled {
  months = with_linked_months(state, months_of(layouts))
  filed = returns_for(state, viewer, months)
  blocks = Set.of(filed.map(each => each.block)).keys()

  // Publishing such a month would close it before anyone had filed.
  if Set.of(blocks.map(block => block.month)).size < months.size {
    fail error.conflict("A month in these tables has no returns.", code: "no_returns")
  }

  frames = layouts.map(layout => layout.frame(blocks))
  cell_count = frames.sum(frame => frame.rows.size * frame.columns.size)
  error.check(cell_count <= max_cells, "A release may have 20,000 cells.", code: "too_many_cells")

  tables = compile.compile(frames, filed, policy, published_tables(state, months)) catch known {
    refusal = error.conflict(
      "A sensitive cell of this table can be worked out from earlier publications.",
      code: "already_known",
    )
    fail error.with_field(refusal, "tables[{known.spot.table}]")
  }

  Compiled { tables, basis: months.keys().map(month => (month, state.month(month).revision)) }
}

// Whether compiling its tables now would give the same public version. Its basis has to be current.
pub fn compiles_alike(state: State, viewer: Viewer, release: Release) -> Bool {
  months = Set.of(release.basis.map(((month, _)) => month))
  frames = release.tables.map(table => table.frame)
  filed = returns_for(state, viewer, months)
  tables = compile.compile(frames, filed, release.policy, published_tables(state, months)) catch _ {
    return false
  }

  publication.public_version(release.title, tables) == release.public_version()
}

fn months_of(layouts: [Layout]) -> Set<YearMonth> {
  var months = Set<YearMonth>()
  for layout in layouts {
    months.extend(layout.period.months())
    error.check(
      months.size <= max_months,
      "A release may cover 36 months.",
      code: "too_many_months",
    )
  }

  months
}

// Adds the months of each published table that shares a month with these, and so on. Any other
// table has no return in common with them, so it's no help to a reader.
fn with_linked_months(state: State, take months: Set<YearMonth>) -> Set<YearMonth> {
  var periods = Set<Period>()
  for row in state.publications.all() {
    for table in row.value().tables { periods.add(table.frame.period) }
  }

  loop {
    linked = periods.filter(period => months.any(month => period.has(month)))
    if linked.is_empty() { return months }
    months.extend(layout.months_in(linked.keys()))
    periods = periods.difference(linked)
  }
}

fn published_tables(state: State, months: Set<YearMonth>) -> List<EarlierTable> {
  var found = List<EarlierTable>()
  for row in state.publications.all() {
    publication = row.value()
    for table, PublicTable { frame, figures } in publication.tables {
      if not months.has(frame.period.from) { continue }
      found.push(EarlierTable { publication: publication.title, table, frame, figures })
    }
  }

  found
}

fn returns_for(state: State, viewer: Viewer, months: Set<YearMonth>) -> List<Return> {
  var filed = List<Return>()
  for row in state.filings.all() {
    (hotel, month) = row.key()
    if not months.has(month) { continue }
    filing = access.read_filing(viewer, row.value())
    block = Block { month, district: filing.district, class: filing.class }
    filed.push(Return { hotel, block, nights: filing.guest_nights })
  }

  filed
}
