// Turns returns into a release's tables, and holds the claims about them. suppression.stet proposes
// the further blanks, and nothing here takes its word that they're enough: audit.stet checks them.
import ./audit
import ./context { Context }
import ./layout { Frame }
import ./promises
import ./publication { PublicTable }
import ./secret { Secret }
import ./sensitivity { Policy, Risk }
import ./suppression { Plan }
import ./survey { Return }
import ./year_on_year { Comparison }

// A cell `once_protected` a secret if it would have given it away before further cells were hidden.
pub type Reason = sensitive(Risk) | protects(Secret) | once_protected(Secret)

// A cell as the unit's staff see it. The public doesn't see `nights` if there's a `blank`.
pub data Cell { nights: Int, contributors: Size, blank: Reason? }

pub fn Cell.shown(self) -> Int? {
  if @blank is none { @nights } else { none }
}

// `cells` is a list of rows. It has a `comparison` if it asked for its changes on the year before.
pub data Table { frame: Frame, cells: List<List<Cell>>, comparison: Comparison? = none }

pub fn Table.blank_count(self) -> Int {
  @cells.sum(row => row.count(cell => cell.blank is not none))
}

pub fn compile(frames: [Frame], context: Context) -> List<Table> {
  claim if succeeds {
    result.size == frames.size
      and every at, table in result { table.frame == frames[at] and table.comparison is none }
  }

  claim if succeeds {
    every table in result { promises.is_exact(table, context.filed) }
  }

  claim if succeeds {
    every table in result {
      promises.hides_what_is_sensitive(table, context.filed, context.policy)
    }
  }

  claim if succeeds {
    every table in result {
      promises.gives_true_risks(table, context.filed, context.policy)
    }
  }

  claim if succeeds {
    every a in result {
      every b in result { promises.hide_alike(a, b, context.filed) }
    }
  }

  claim if succeeds {
    every table in result { promises.has_no_lone_blank(table) }
  }

  // audit.stet says what that rules out.
  claim if succeeds { audit.passes(public_forms(result), context) }

  plan = suppression.plan(frames, context)
  tables = frames.map(frame => fill(frame, context.filed, context.policy, plan))
  if tables.any(table => has_lone_blank(table)) { panic("a blank can be found by subtraction") }
  if not audit.passes(public_forms(tables), context) {
    panic("a secret can be worked out from the tables")
  }

  tables
}

fn public_forms(tables: [Table]) -> List<PublicTable> {
  tables.map(table => publication.public_table(table))
}

pub fn fill(frame: Frame, filed: [Return], policy: Policy, plan: Plan) -> Table {
  claim result.frame == frame and result.comparison is none and promises.has_every_cell(result)
  claim every i, row in result.cells {
    every j, cell in row {
      cell == cell_of(promises.returns_at(result, i, j, filed), policy, plan)
    }
  }

  claim promises.is_exact(result, filed)
  claim promises.hides_what_is_sensitive(result, filed, policy)
  claim promises.gives_true_risks(result, filed, policy)

  cells = frame.rows.map(row => {
    in_row = filed.filter(each => frame.period.has(each.block.month) and row.covers(each.block))
    frame.columns.map(
      column => cell_of(in_row.filter(each => column.covers(each.block)), policy, plan)
    )
  })

  Table { frame, cells }
}

// A cell depends on its returns and not on where it is, so it's the same in every table.
fn cell_of(filed: [Return], policy: Policy, plan: Plan) -> Cell {
  claim result.nights == filed.sum(each => each.nights)
  claim (result.blank is some(:sensitive(_))) == not sensitivity.is_fit_to_publish(filed, policy)
  claim promises.gives_true_risk(result, filed, policy)

  blank: Reason? = match sensitivity.risk_of(filed, policy) {
    some(risk) => :sensitive(risk)
    none => plan.cover_for(filed).map(cover => {
      if cover.is_stale { :once_protected(cover.secret) } else { :protects(cover.secret) }
    })
  }

  Cell {
    nights: filed.sum(each => each.nights),
    contributors: sensitivity.contributors(filed).size,
    blank,
  }
}

// Whether any row or column, with its total, has exactly one blank.
fn has_lone_blank(table: Table) -> Bool {
  proved require promises.has_every_cell(table)
  claim result == not promises.has_no_lone_blank(table)

  if table.cells.any(row => row.count(cell => cell.blank is not none) == 1) { return true }
  for j in 0..table.frame.columns.size {
    if table.cells.count(row => row[j].blank is not none) == 1 { return true }
  }

  false
}
