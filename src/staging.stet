// Makes a release from the returns that are stored.
part staging_proofs

import error
import time { YearMonth }
import ./access { Viewer }
import ./compile { Table }
import ./layout { Frame, Layout }
import ./promises
import ./refusals
import ./secret { Spot }
import ./sensitivity { Policy }
import ./sources { Sources }
import ./state { Basis, Release, State }
import ./survey { Block, Return }
import ./publication
import ./year_on_year

// These keep a release to what one request can compile.
const max_months = 36
const max_cells = 20_000

pub data Compiled { tables: List<Table>, basis: Basis }

// The figures and blanks are compiled first, with no thought for the year before.
pub fn compile_with_changes(
  state: State,
  viewer: Viewer,
  layouts: [Layout],
  policy: Policy,
) -> Compiled {
  // Each table is the one that was asked for, and keeps its promises about all the stored returns.
  spec stored = sources.stored_returns(state)
  claim if succeeds {
    any compile_from(_, _, _, _) returned plain {
      promises.have_same_cells(result.tables, plain.tables)
    }
  }

  claim if succeeds {
    result.tables.size == layouts.size and every at, table in result.tables {
      promises.is_frame_for(table.frame, layouts[at], stored.map(each => each.block))
    }
  }

  claim if succeeds { promises.are_kept(result.tables, stored, policy) }
  claim if succeeds {
    every table in result.tables { promises.has_true_changes(table, stored, policy) }
  }

  // The changes are chosen with every linked month, published table and stint in view.
  claim before year_on_year.with_changes(_, _, given) {
    any sources.fetch(_, _, _, _) returned fetched {
      has_both_years(fetched.months, layouts) and given == fetched.context
    }
  }

  // A revision of any of those months outdates it, and it isn't outdated to begin with.
  claim if succeeds {
    state.is_current(result.basis) and any sources.fetch(_, _, _, _) returned fetched {
      has_both_years(fetched.months, layouts)
        and every month in fetched.months { result.basis.has((month, state.month(month).revision)) }
    }
  }

  periods = layouts.filter_map(layout => layout.compared_with()?.period)
  if periods.is_empty() { return compile_from(state, viewer, layouts, policy) }

  var both_years = months_of(layouts)
  compared = layout.months_in(periods)
  both_years.extend(compared)
  Sources { months, context } = sources.fetch(state, viewer, both_years, policy)
  blocks = Set.of(context.filed.map(each => each.block)).keys()
  check_returns(compared, blocks)
  prove has_both_years(months, layouts)

  plain = compile_from(state, viewer, layouts, policy).tables
  frames = layouts.map(layout => layout.implied_frame(blocks))
  tables = year_on_year.with_changes(plain, frames, context)
  prove every table in tables { promises.has_true_changes(table, stored, policy) } by {
    other_months_alter_no_change(table, stored, months, policy)
  }

  Compiled { tables, basis: basis_for(state, months) }
}

// It has each table's months, and those that it's compared with.
spec fn has_both_years(months: Set<YearMonth>, layouts: [Layout]) -> Bool {
  every layout in layouts {
    sources.has_all_of(months, layout.period)
      and if layout.compared_with() is some(earlier) { sources.has_all_of(months, earlier.period) }
  }
}

fn check_returns(compared: [YearMonth], blocks: [Block]) {
  filed_for = Set.of(blocks.map(block => block.month))
  month = compared.first_where(month => not filed_for.has(month)) else return
  fail refusals.explained(
    error.conflict(code: "no_returns"),
    "tables",
    "There are no returns for {month} to compare with.",
  )
}

fn basis_for(state: State, months: Set<YearMonth>) -> Basis {
  claim state.is_current(result)
  claim every month in months { result.has((month, state.month(month).revision)) }

  months.keys().map(month => (month, state.month(month).revision))
}

fn compile_from(state: State, viewer: Viewer, layouts: [Layout], policy: Policy) -> Compiled {
  // Each table is the one that was asked for, and keeps its promises about all the stored returns.
  spec stored = sources.stored_returns(state)
  claim if succeeds {
    result.tables.size == layouts.size and every at, table in result.tables {
      promises.is_frame_for(table.frame, layouts[at], stored.map(each => each.block))
    }
  }

  claim if succeeds { promises.are_kept(result.tables, stored, policy) }
  claim if succeeds {
    every table in result.tables { table.comparison is none }
  }

  // The blanks are chosen with every linked month, published table and stint in view.
  claim before compile.compile(_, given) {
    any sources.fetch(_, _, _, _) returned fetched { given == fetched.context }
  }

  // A revision of any of those months outdates it, and it isn't outdated to begin with.
  claim if succeeds {
    state.is_current(result.basis) and any sources.fetch(_, _, _, _) returned fetched {
      (every layout in layouts { sources.has_all_of(fetched.months, layout.period) })
        and every month in fetched.months { result.basis.has((month, state.month(month).revision)) }
    }
  }

  Sources { months, context } = sources.fetch(state, viewer, months_of(layouts), policy)
  blocks = Set.of(context.filed.map(each => each.block)).keys()

  // Publishing such a month would close it before anyone had filed.
  if Set.of(blocks.map(block => block.month)).size < months.size {
    fail error.conflict("A month in these tables has no returns.", code: "no_returns")
  }

  frames = layouts.map(layout => layout.frame(blocks))

  // `blocks` are those of the stored returns in `months`, which has all of each table's.
  prove (every block in blocks {
    any each in stored { each.block == block }
  })
    and (every each in stored {
      if months.has(each.block.month) { blocks.has(each.block) }
    })
    and every layout in layouts { sources.has_all_of(months, layout.period) }
  prove every at, frame in frames {
    promises.is_frame_for(frame, layouts[at], stored.map(each => each.block))
  } by {
    other_months_add_no_heading(frame, layouts[at], blocks, stored, months)
  }

  // Protecting a member's cell is as much work as if the table showed it, so those count too.
  cell_count = frames.sum(frame => frame.with_members(blocks).cell_count())
  error.check(cell_count <= max_cells, "A release may have 20,000 cells.", code: "too_many_cells")

  tables = compile.compile(frames, context) catch known { fail already_known(known.spot) }

  proof other_months_break_no_promise(tables, stored, months, policy)
  Compiled { tables, basis: basis_for(state, months) }
}

fn already_known(spot: Spot) -> error.Error {
  refusals.explained(
    error.conflict(code: "already_known"),
    "tables[{spot.table}]",
    "The sensitive cell {spot.label()} can be worked out from earlier publications.",
  )
}

// Whether compiling its tables now would give the same public version. Its basis has to be current.
pub fn compiles_alike(state: State, viewer: Viewer, release: Release) -> Bool {
  frames = release.tables.map(table => table.frame)
  months = Set.of(layout.months_in(frames.map(frame => frame.period)))
  own = sources.fetch(state, viewer, months, release.policy)
  var tables = compile.compile(frames, own.context) catch _ { return false }

  implied = release.tables.map(table => table.comparison?.implied.frame)
  if implied.any(frame => frame is not none) {
    both_years = Set.of(release.basis.map(((month, _)) => month))
    both = sources.fetch(state, viewer, both_years, release.policy)
    tables = year_on_year.with_changes(tables, implied, both.context)
  }

  publication.public_version(release.title, tables) == release.public_version()
}

fn months_of(layouts: [Layout]) -> Set<YearMonth> {
  claim if succeeds {
    every layout in layouts { sources.has_all_of(result, layout.period) }
  }

  var months = Set<YearMonth>()
  for layout in layouts {
    months.extend(layout.period.months())
    error.check(
      months.size <= max_months,
      "A release may cover 36 months.",
      code: "too_many_months",
    )
  }

  months
}
