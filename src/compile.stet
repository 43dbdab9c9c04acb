// Turns returns into a release's tables.
import ./layout { Frame, Heading, Period }
import ./sensitivity { Policy, Risk }
import ./survey { Return }

pub type Reason = sensitive(Risk)

// A cell as the unit's staff see it. The public doesn't see `nights` if there's a `blank`.
pub data Cell { nights: Int, contributors: Size, blank: Reason? }

pub fn Cell.shown(self) -> Int? {
  if @blank is none { @nights } else { none }
}

// `cells` is a list of rows.
pub data Table { frame: Frame, cells: List<List<Cell>> }

pub fn compile(frames: [Frame], filed: [Return], policy: Policy) -> List<Table> {
  frames.map(frame => fill(frame, filed, policy))
}

fn fill(frame: Frame, filed: [Return], policy: Policy) -> Table {
  cells = frame.rows.map(row => {
    in_row = filed.filter(each => frame.period.has(each.block.month) and row.covers(each.block))
    frame.columns.map(column => cell_of(in_row.filter(each => column.covers(each.block)), policy))
  })

  Table { frame, cells }
}

fn cell_of(filed: [Return], policy: Policy) -> Cell {
  Cell {
    nights: filed.sum(each => each.nights),
    contributors: sensitivity.contributors(filed).size,
    blank: sensitivity.risk_of(filed, policy).map(risk => :sensitive(risk)),
  }
}
