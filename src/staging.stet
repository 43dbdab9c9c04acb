// Makes a release from the returns that are stored. Staging frames the tables that were asked for,
// and approval takes the frames of the stored release. Both then go through `compile_tables`.
part staging_proofs

import error
import time { YearMonth }
import ./access { Viewer }
import ./compile { Table }
import ./context { Context }
import ./layout { Frame, Layout }
import ./promises
import ./publication
import ./refusals
import ./secret { Spot }
import ./sensitivity { Policy }
import ./sources { Sources }
import ./state { Basis, Release, State }
import ./survey { Block, Return }
import ./year_on_year

// These keep a release to what one request can compile.
const max_months = 36
const max_cells = 20_000

pub data Compiled { tables: List<Table>, basis: Basis }

// What a release needs for its changes: an implied frame for each table that asks for them, and the
// sources of both years.
data YearBefore { frames: List<Frame?>, sources: Sources }

pub fn compile_release(
  state: State,
  viewer: Viewer,
  layouts: [Layout],
  policy: Policy,
) -> Compiled {
  // Each table is the one that was asked for, and keeps its promises about all the stored returns.
  spec stored = sources.stored_returns(state)
  claim if succeeds {
    result.tables.size == layouts.size and every at, table in result.tables {
      promises.is_frame_for(table.frame, layouts[at], stored.map(each => each.block))
    }
  }

  claim if succeeds { promises.are_kept(result.tables, stored, policy) }
  claim if succeeds {
    every table in result.tables { promises.has_true_changes(table, stored, policy) }
  }

  // The changes alter no heading, figure or blank.
  claim if succeeds {
    any compile.compile(_, _) returned plain { promises.have_same_cells(result.tables, plain) }
  }

  // The blanks and the changes are chosen with every linked month, published table and stint in
  // view.
  claim before compile.compile(_, given) {
    any sources.fetch(_, _, _, _) returned fetched {
      has_own_months(fetched.months, layouts) and given == fetched.context
    }
  }

  claim before year_on_year.with_changes(_, _, given) {
    any sources.fetch(_, _, _, _) returned fetched {
      has_both_years(fetched.months, layouts) and given == fetched.context
    }
  }

  // A revision of any of those months outdates it, and it isn't outdated to begin with.
  claim if succeeds {
    state.is_current(result.basis) and any sources.fetch(_, _, _, _) returned fetched {
      has_both_years(fetched.months, layouts)
        and every month in fetched.months { result.basis.has((month, state.month(month).revision)) }
    }
  }

  year_before = asked_year_before(state, viewer, layouts, policy)
  Sources { months, context } = sources.fetch(state, viewer, months_of(layouts), policy)
  frames = frames_for(layouts, months, context.filed)
  prove every at, frame in frames {
    promises.is_frame_for(frame, layouts[at], stored.map(each => each.block))
  } by {
    other_months_add_no_heading(frame, layouts[at], blocks_of(context.filed), stored, months)
  }

  all_months = copy (year_before?.sources.months else months)
  basis = basis_for(state, all_months)
  tables = compile_tables(frames, context, year_before) catch known {
    fail already_known(known.spot)
  }

  proof other_months_break_no_promise(tables, stored, months, policy)
  prove every table in tables { promises.has_true_changes(table, stored, policy) } by {
    other_months_alter_no_change(table, stored, all_months, policy)
  }

  Compiled { tables, basis }
}

// Whether compiling its tables now would give the same public version. Its basis has to be current.
pub fn compiles_alike(state: State, viewer: Viewer, release: Release) -> Bool {
  frames = release.tables.map(table => table.frame)
  months = Set.of(layout.months_in(frames.map(frame => frame.period)))
  own = sources.fetch(state, viewer, months, release.policy)
  year_before = stored_year_before(state, viewer, release)
  tables = compile_tables(frames, own.context, year_before) catch _ { return false }
  publication.public_version(release.title, tables) == release.public_version()
}

// The figures and blanks are compiled first, with no thought for the year before.
fn compile_tables(
  frames: [Frame],
  take context: Context,
  take year_before: YearBefore?,
) -> List<Table> {
  spec own = old context
  spec both = old year_before
  claim if succeeds {
    result.size == frames.size and every at, table in result { table.frame == frames[at] }
  }

  claim if succeeds { promises.are_kept(result, own.filed, own.policy) }

  // Only a table with an implied frame has changes, and they're true if that's its year before.
  claim if succeeds {
    every at, table in result { table.comparison is none or has_changes_on(both, at, table) }
  }

  plain = compile.compile(frames, context)
  before = take year_before else return plain
  _ = take context  // which would only hold memory from here on
  tables = year_on_year.with_changes(plain, before.frames, before.sources.context)
  proof changes_break_no_promise(tables, plain, own.filed, own.policy)
  tables
}

spec fn has_changes_on(year_before: YearBefore?, at: Int, table: Table) -> Bool {
  YearBefore { frames, sources: both } = year_before else return false
  frame = frames.get(at) else return false
  frame is not none
    and if year_on_year.is_year_before(frame, table.frame) {
      promises.has_true_changes(table, both.context.filed, both.context.policy)
    }
}

// Returns none if no table asks for its changes.
fn asked_year_before(
  state: State,
  viewer: Viewer,
  layouts: [Layout],
  policy: Policy,
) -> YearBefore? {
  periods = layouts.filter_map(layout => layout.compared_with()?.period)
  if periods.is_empty() { return none }

  var both_years = months_of(layouts)
  compared = layout.months_in(periods)
  both_years.extend(compared)
  both = sources.fetch(state, viewer, both_years, policy)
  blocks = blocks_of(both.context.filed)
  check_returns(compared, blocks)
  prove has_both_years(both.months, layouts)
  YearBefore { frames: layouts.map(layout => layout.implied_frame(blocks)), sources: both }
}

// The same, for a release that's stored.
fn stored_year_before(state: State, viewer: Viewer, release: Release) -> YearBefore? {
  frames = release.tables.map(table => table.comparison?.implied.frame)
  if frames.all(frame => frame is none) { return none }
  both_years = Set.of(release.basis.map(((month, _)) => month))
  YearBefore { frames, sources: sources.fetch(state, viewer, both_years, release.policy) }
}

spec fn has_own_months(months: Set<YearMonth>, layouts: [Layout]) -> Bool {
  every layout in layouts { sources.has_all_of(months, layout.period) }
}

// It has each table's months, and those that it's compared with.
spec fn has_both_years(months: Set<YearMonth>, layouts: [Layout]) -> Bool {
  every layout in layouts {
    sources.has_all_of(months, layout.period)
      and if layout.compared_with() is some(earlier) { sources.has_all_of(months, earlier.period) }
  }
}

fn blocks_of(filed: [Return]) -> List<Block> { Set.of(filed.map(each => each.block)).keys() }

fn check_returns(compared: [YearMonth], blocks: [Block]) {
  filed_for = Set.of(blocks.map(block => block.month))
  month = compared.first_where(month => not filed_for.has(month)) else return
  fail refusals.explained(
    error.conflict(code: "no_returns"),
    "tables",
    "There are no returns for {month} to compare with.",
  )
}

// Refuses tables that have a month with no returns, or too many cells between them.
fn frames_for(layouts: [Layout], months: Set<YearMonth>, filed: [Return]) -> List<Frame> {
  claim if succeeds {
    result.size == layouts.size
      and every at, frame in result { promises.is_frame_for(frame, layouts[at], blocks_of(filed)) }
  }

  blocks = blocks_of(filed)

  // Publishing such a month would close it before anyone had filed.
  if Set.of(blocks.map(block => block.month)).size < months.size {
    fail error.conflict("A month in these tables has no returns.", code: "no_returns")
  }

  // Protecting a member's cell is as much work as if the table showed it, so those count too.
  frames = layouts.map(layout => layout.frame(blocks))
  cell_count = frames.sum(frame => frame.with_members(blocks).cell_count())
  error.check(cell_count <= max_cells, "A release may have 20,000 cells.", code: "too_many_cells")
  frames
}

fn basis_for(state: State, months: Set<YearMonth>) -> Basis {
  claim state.is_current(result)
  claim every month in months { result.has((month, state.month(month).revision)) }

  months.keys().map(month => (month, state.month(month).revision))
}

fn already_known(spot: Spot) -> error.Error {
  refusals.explained(
    error.conflict(code: "already_known"),
    "tables[{spot.table}]",
    "The sensitive cell {spot.label()} can be worked out from earlier publications.",
  )
}

fn months_of(layouts: [Layout]) -> Set<YearMonth> {
  claim if succeeds { has_own_months(result, layouts) }

  var months = Set<YearMonth>()
  for layout in layouts {
    months.extend(layout.period.months())
    error.check(
      months.size <= max_months,
      "A release may cover 36 months.",
      code: "too_many_months",
    )
  }

  months
}
