// Gives a release's tables their changes on the year before.
//
// A figure and its change give the earlier figure, so showing a change publishes that too. Once the
// release's own blanks are fixed, the same tables for the year before are planned as if they
// followed it, and a change is shown only where both years' cells are visible.
import ./audit
import ./compile { Table }
import ./context { Context }
import ./deduction
import ./layout { Frame, Heading }
import ./percent { Change, Changes }
import ./promises
import ./publication { PublicTable }
import ./sensitivity { Policy }
import ./suppression { Plan }
import ./survey { Return }

// `implied` is the table for the year before, with just the figures that the changes give.
pub data Comparison { changes: Changes, implied: PublicTable }

// `frames` has an implied one for each table that asks for its changes. The context has to cover
// both years.
pub fn with_changes(tables: [Table], frames: [Frame?], take context: Context) -> List<Table> {
  claim promises.have_same_cells(result, tables)
  claim every at, table in result { (table.comparison is none) == (frames[at] is none) }
  claim every at, table in result {
    if promises.has_every_cell(tables[at]) and is_year_before(frames[at], tables[at].frame) {
      promises.has_true_changes(table, (old context).filed, (old context).policy)
    }
  }

  // What the changes imply is audited with the release's own tables in view.
  claim audit.passes(publication.implied_by(result), after_publishing(old context, tables))

  known = after_publishing(context, tables)
  var asked = List<Frame>(), gives_change = List<List<List<Bool>>>()
  for at, frame in frames {
    some(before) = frame else continue
    asked.push(before)
    gives_change.push(visible_later(before, tables[at]))
  }

  plan = suppression.plan_year_before(asked, gives_change, known)
  compared = List.filled_by(tables.size, at => {
    comparison =
      frames[at].map(frame => compare(tables[at], frame, known.filed, known.policy, plan))
    Table { ..tables[at], comparison }
  })

  if not audit.passes(publication.implied_by(compared), known) {
    panic("a secret can be worked out from the changes")
  }

  compared
}

pub spec fn is_year_before(earlier: Frame?, later: Frame) -> Bool {
  if earlier is some(frame) { promises.is_period_before(frame.period, later.period) }
}

// The context as it will be once these tables are published too.
fn after_publishing(take context: Context, tables: [Table]) -> Context {
  context.earlier += publication.public_version("This release", tables).as_earlier(context.policy)
  context
}

// Whether each of this frame's cells has a visible one a year later.
fn visible_later(frame: Frame, now: Table) -> List<List<Bool>> {
  columns = frame.columns.map(column => position_after(column, now.frame.columns))
  frame.rows.map(heading => {
    row = position_after(heading, now.frame.rows)
    columns.map(column => row is some(i) and column is some(j) and now.cells[i][j].blank is none)
  })
}

fn compare(now: Table, frame: Frame, filed: [Return], policy: Policy, plan: Plan) -> Comparison {
  claim result.implied.frame == frame
  claim if promises.has_every_cell(now)
      and promises.is_period_before(frame.period, now.frame.period) {
    promises.has_true_changes(Table { ..now, comparison: result }, filed, policy)
  }

  before = compile.fill(frame, filed, policy, plan)
  is_visible_now = visible_later(frame, now)
  figures = List.filled_by(before.cells.size, i => List.filled_by(before.cells[i].size, j => {
    cell = before.cells[i][j]
    if is_visible_now[i][j] and cell.nights > 0 { cell.shown() } else { none }
  }))

  implied = PublicTable { frame, figures }
  changes = changes_on(implied, now)
  prove every i, row in changes {
    every j, entry in row {
      if promises.has_every_cell(now)
          and promises.is_period_before(frame.period, now.frame.period)
          and entry is some(change) {
        promises.is_true_change(
          change,
          now.cells[i][j],
          promises.returns_before(now.frame, i, j, filed),
          policy,
        )
      }
    }
  } by {
    cells_hold_the_year_before(before, now.frame, filed)
  }

  Comparison { changes, implied }
}

proof fn cells_hold_the_year_before(before: Table, now: Frame, filed: [Return]) {
  claim every k, earlier_row in before.frame.rows {
    every l, earlier_column in before.frame.columns {
      every i, row in now.rows {
        every j, column in now.columns {
          if promises.is_period_before(before.frame.period, now.period)
              and earlier_row.is_year_before(row)
              and earlier_column.is_year_before(column) {
            promises.returns_at(before, k, l, filed) == promises.returns_before(now, i, j, filed)
          }
        }
      }
    }
  }
}

fn changes_on(implied: PublicTable, now: Table) -> Changes {
  // No change gives a figure that the implied table lacks.
  claim result.size == now.frame.rows.size and every i, row in result {
    row.size == now.frame.columns.size and every j, entry in row {
      if entry is some(change) { comes_from(change, implied, now, i, j) }
    }
  }

  rows = now.frame.rows.map(row => position_before(row, implied.frame.rows))
  columns = now.frame.columns.map(column => position_before(column, implied.frame.columns))
  List.filled_by(rows.size, i => List.filled_by(columns.size, j => {
    percent.change(try now.cells[i][j].shown(), try implied.figures[try rows[i]][try columns[j]])
  }))
}

spec fn comes_from(change: Change, implied: PublicTable, now: Table, i: Int, j: Int) -> Bool {
  require 0 <= i < now.frame.rows.size and 0 <= j < now.frame.columns.size

  now.cells.get(i)?.get(j) is some(cell)
    and cell.blank is none
    and any k, row in implied.frame.rows {
      any l, column in implied.frame.columns {
        row.is_year_before(now.frame.rows[i])
          and column.is_year_before(now.frame.columns[j])
          and deduction.has_figure(implied, k, l)
          and implied.figures[k][l] is some(before)
          and percent.is_change(change, cell.nights, before)
      }
    }
}

fn position_before(heading: Heading, earlier: [Heading]) -> Size? {
  earlier.find_where(other => other.is_year_before(heading))
}

fn position_after(heading: Heading, later: [Heading]) -> Size? {
  later.find_where(other => heading.is_year_before(other))
}
