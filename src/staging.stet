// Makes a release from the returns that are stored.
import error
import time { YearMonth }
import ./access { Viewer }
import ./compile { Table }
import ./layout { Layout }
import ./sensitivity { Policy }
import ./state { Basis, State }
import ./survey { Block, Return }

// These keep a release to what one request can compile.
const max_months = 36
const max_cells = 20_000

pub data Compiled { tables: List<Table>, basis: Basis }

pub fn compile_from(state: State, viewer: Viewer, layouts: [Layout], policy: Policy) -> Compiled {
  months = months_of(layouts)
  filed = returns_for(state, viewer, months)
  blocks = Set.of(filed.map(each => each.block)).keys()

  // Publishing such a month would close it before anyone had filed.
  if Set.of(blocks.map(block => block.month)).size < months.size {
    fail error.conflict("A month in these tables has no returns.", code: "no_returns")
  }

  frames = layouts.map(layout => layout.frame(blocks))
  cell_count = frames.sum(frame => frame.rows.size * frame.columns.size)
  error.check(cell_count <= max_cells, "A release may have 20,000 cells.", code: "too_many_cells")
  Compiled {
    tables: compile.compile(frames, filed, policy),
    basis: months.keys().map(month => (month, state.month(month).revision)),
  }
}

fn months_of(layouts: [Layout]) -> Set<YearMonth> {
  var months = Set<YearMonth>()
  for layout in layouts {
    months.extend(layout.period.months())
    error.check(
      months.size <= max_months,
      "A release may cover 36 months.",
      code: "too_many_months",
    )
  }

  months
}

fn returns_for(state: State, viewer: Viewer, months: Set<YearMonth>) -> List<Return> {
  var filed = List<Return>()
  for row in state.filings.all() {
    (hotel, month) = row.key()
    if not months.has(month) { continue }
    filing = access.read_filing(viewer, row.value())
    block = Block { month, district: filing.district, class: filing.class }
    filed.push(Return { hotel, block, nights: filing.guest_nights })
  }

  filed
}
