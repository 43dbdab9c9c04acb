// Gives a release's tables their changes on the year before.
//
// A figure and its change give the earlier figure, so showing a change publishes that too. Once the
// release's own blanks are fixed, the same tables for the year before are planned as if they
// followed it, and a change is shown only where both years' cells are visible.
import ./audit
import ./compile { Table }
import ./layout { Frame, Heading }
import ./percent { Changes }
import ./publication { PublicTable }
import ./sensitivity { Policy }
import ./suppression { EarlierTable, Spot }
import ./survey { Return }

// `implied` is the table for the year before, with just the figures that the changes give.
pub data Comparison { changes: Changes, implied: PublicTable }

// `frames` has an implied one for each table that asks for its changes. `filed` and `earlier` have
// to cover both years.
pub fn with_changes(
  tables: [Table],
  frames: [Frame?],
  filed: [Return],
  policy: Policy,
  earlier: [EarlierTable],
) -> List<Table> {
  known = earlier + List.filled_by(tables.size, at => as_published(tables[at], Size(at)))
  var asked = List<Frame>(), wanted = Set<Spot>()
  for at, frame in frames {
    some(before) = frame else continue
    wanted.extend(wanted_in(before, asked.size, tables[at]))
    asked.push(before)
  }

  plan = suppression.plan(asked, filed, policy, known, wanted: wanted) catch _ {
    panic("an implied table is never refused")
  }

  compared = List.filled_by(tables.size, at => {
    before = frames[at].map(frame => compile.fill(frame, filed, policy, plan))
    Table { ..tables[at], comparison: before.map(table => compare(tables[at], table)) }
  })

  implied = publication.implied_by(compared)
  if not audit.passes_implied(implied, compile.published_forms(known), filed, policy) {
    panic("a secret can be worked out from the changes")
  }

  compared
}

fn as_published(table: Table, number: Size) -> EarlierTable {
  PublicTable { frame, figures, .. } = publication.public_table(table)
  EarlierTable { publication: frame.title, table: number, frame, figures }
}

// The cells of the year before that would give a change, if they may be shown.
fn wanted_in(frame: Frame, table: Size, now: Table) -> List<Spot> {
  var spots = List<Spot>()
  for i, are_visible in visible_later(frame, now) {
    for j, is_visible in are_visible {
      if is_visible {
        spots.push(Spot { table, row: frame.rows[i], column: frame.columns[j] })
      }
    }
  }

  spots
}

// Whether each of this frame's cells has a visible one a year later.
fn visible_later(frame: Frame, now: Table) -> List<List<Bool>> {
  columns = frame.columns.map(column => position_after(column, now.frame.columns))
  frame.rows.map(heading => {
    row = position_after(heading, now.frame.rows)
    columns.map(column => row is some(i) and column is some(j) and now.cells[i][j].blank is none)
  })
}

fn compare(now: Table, before: Table) -> Comparison {
  is_wanted = visible_later(before.frame, now)
  figures = List.filled_by(before.cells.size, i => List.filled_by(before.cells[i].size, j => {
    cell = before.cells[i][j]
    if is_wanted[i][j] and cell.nights > 0 { cell.shown() } else { none }
  }))

  implied = PublicTable { frame: before.frame, figures }
  Comparison { changes: changes_on(implied, now), implied }
}

fn changes_on(implied: PublicTable, now: Table) -> Changes {
  rows = now.frame.rows.map(row => position_before(row, implied.frame.rows))
  columns = now.frame.columns.map(column => position_before(column, implied.frame.columns))
  List.filled_by(rows.size, i => List.filled_by(columns.size, j => {
    percent.change(try now.cells[i][j].shown(), try implied.figures[try rows[i]][try columns[j]])
  }))
}

fn position_before(heading: Heading, earlier: [Heading]) -> Size? {
  earlier.find_where(other => other.is_year_before(heading))
}

fn position_after(heading: Heading, later: [Heading]) -> Size? {
  later.find_where(other => heading.is_year_before(other))
}
