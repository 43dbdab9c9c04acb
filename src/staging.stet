// Makes a release from the returns that are stored.
part staging_proofs

import error
import time { YearMonth }
import ./access { Viewer }
import ./compile { Table }
import ./layout { Frame, Layout }
import ./promises
import ./refusals
import ./sensitivity { Policy }
import ./sources { Sources }
import ./state { Basis, Release, State }
import ./suppression { Spot }
import ./survey { Block, Return }
import ./publication

// These keep a release to what one request can compile.
const max_months = 36
const max_cells = 20_000

pub data Compiled { tables: List<Table>, basis: Basis }

pub fn compile_from(state: State, viewer: Viewer, layouts: [Layout], policy: Policy) -> Compiled {
  // Each table is the one that was asked for, and keeps its promises about all the stored returns.
  spec stored = sources.stored_returns(state)
  claim if succeeds {
    result.tables.size == layouts.size and every at, table in result.tables {
      promises.is_frame_for(table.frame, layouts[at], stored.map(each => each.block))
    }
  }

  claim if succeeds { promises.are_kept(result.tables, stored, policy) }

  // The blanks are chosen with every linked month and published table in view.
  claim before compile.compile(_, given, _, published) {
    any sources.fetch(_, _, _) returned fetched {
      given == fetched.filed and published == fetched.earlier
    }
  }

  // A revision of any of those months outdates it, and it isn't outdated to begin with.
  claim if succeeds {
    state.is_current(result.basis) and any sources.fetch(_, _, _) returned fetched {
      every month in fetched.months { result.basis.has((month, state.month(month).revision)) }
    }
  }

  Sources { months, filed, earlier } = sources.fetch(state, viewer, months_of(layouts))
  blocks = Set.of(filed.map(each => each.block)).keys()

  // Publishing such a month would close it before anyone had filed.
  if Set.of(blocks.map(block => block.month)).size < months.size {
    fail error.conflict("A month in these tables has no returns.", code: "no_returns")
  }

  frames = layouts.map(layout => layout.frame(blocks))

  // `blocks` are those of the stored returns in `months`, which has all of each table's.
  prove (every block in blocks {
    any each in stored { each.block == block }
  })
    and (every each in stored {
      if months.has(each.block.month) { blocks.has(each.block) }
    })
    and every layout in layouts { sources.has_all_of(months, layout.period) }
  prove every at, frame in frames {
    promises.is_frame_for(frame, layouts[at], stored.map(each => each.block))
  } by {
    other_months_add_no_heading(frame, layouts[at], blocks, stored, months)
  }

  // The cells of a group's members are protected, and so are work, even if no table has them.
  cell_count = frames.sum(frame => frame.with_members(blocks).cell_count())
  error.check(cell_count <= max_cells, "A release may have 20,000 cells.", code: "too_many_cells")

  tables = compile.compile(frames, filed, policy, earlier) catch known {
    fail already_known(known.spot)
  }

  proof other_months_break_no_promise(tables, stored, months, policy)
  Compiled { tables, basis: months.keys().map(month => (month, state.month(month).revision)) }
}

fn already_known(spot: Spot) -> error.Error {
  refusals.explained(
    error.conflict(code: "already_known"),
    "tables[{spot.table}]",
    "The sensitive cell {spot.label()} can be worked out from earlier publications.",
  )
}

// Whether compiling its tables now would give the same public version. Its basis has to be current.
pub fn compiles_alike(state: State, viewer: Viewer, release: Release) -> Bool {
  months = Set.of(release.basis.map(((month, _)) => month))
  Sources { filed, earlier, .. } = sources.fetch(state, viewer, months)
  frames = release.tables.map(table => table.frame)
  tables = compile.compile(frames, filed, release.policy, earlier) catch _ { return false }

  publication.public_version(release.title, tables) == release.public_version()
}

fn months_of(layouts: [Layout]) -> Set<YearMonth> {
  claim if succeeds {
    every layout in layouts { sources.has_all_of(result, layout.period) }
  }

  var months = Set<YearMonth>()
  for layout in layouts {
    months.extend(layout.period.months())
    error.check(
      months.size <= max_months,
      "A release may cover 36 months.",
      code: "too_many_months",
    )
  }

  months
}
