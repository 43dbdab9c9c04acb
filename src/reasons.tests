// Checks what the head is told about each further blank, as the reader of reader.tests would.
import ./algebra
import ./archive { Archive }
import ./compile { Table }
import ./plain_planner
import ./reader { Seen, added, counts_in, says_too_much, sum_over }
import ./secret { Secret, Spot }
import ./sensitivity { Policy }
import ./survey { Block, Return }

// `earlier` has to have been given to the compiler by `archive.context_of`, with this `policy`.
pub data Case { tables: List<Table>, earlier: List<Table>, filed: List<Return>, policy: Policy }

// Each names something that has to be kept secret, and that the reader doesn't have. They would
// have it if that one blank were shown, unless the reason says that they once would have.
pub fn check_reasons(case: Case) {
  known = reader.known_from(reader.cells_of(case.earlier + case.tables, case.filed))
  for table in case.tables {
    for i, row in reader.rows_of(table, case.filed) {
      for j, cell in row {
        match table.cells[i][j].blank {
          some(:protects(secret)) =>
            expect case.is_secret(secret, cell) and case.tells(secret, cell, known)
          some(:once_protected(secret)) => case.check_former_reason(secret, cell, known)
          some(:sensitive(_)) | none => {}
        }
      }
    }
  }
}

fn Case.archive(self) -> Archive { Archive(@earlier, @policy) }

// The tables don't show what the reader had at the time, so this asks the plain planner.
fn Case.check_former_reason(self, secret: Secret, cell: Seen, known: List<List<Int>>) {
  frames = @tables.map(table => table.frame)
  hiding = plain_planner.blanks_for(frames, @archive(), @filed, @policy)[cell.counts]
  if secret is :blanks_in_row(_, _) | :blanks_in_column(_, _) {
    expect hiding.remainders.any(left => left.name == some(secret))
  } else {
    expect @is_secret(secret, cell) and @tells(secret, cell, hiding.known)
    expect not @tells(secret, cell, known)
  }
}

fn Case.is_secret(self, secret: Secret, cell: Seen) -> Bool {
  match secret {
    :earlier_blank(_, spot) => seen_at(@earlier, spot, @filed).figure is none
    :blanks_in_row(_, _) | :blanks_in_column(_, _) =>
      reader.is_telling(@parts(secret, cell), @filed, @policy)
    :blanks_under(_, _) => {
      blanks = @parts(secret, cell)
      blanks.all(blank => blank.figure is none) and reader.is_telling(blanks, @filed, @policy)
    }
    :withheld(_, _) => reader.guarded_in(@archive(), @filed).any(each => {
      reader.total_of(each.core + each.others, @filed) == added(@parts(secret, cell), @filed)
    })
    else => says_too_much(added(@parts(secret, cell), @filed), @filed, @policy)
  }
}

// The number is the same if places that had no guests are added to it.
fn Case.tells(self, secret: Secret, cell: Seen, known: List<List<Int>>) -> Bool {
  @tells_exactly(secret, cell, known)
    or @tells_exactly(secret, cell, algebra.echelon(known + reader.shut_sums(@filed)))
}

fn Case.tells_exactly(self, secret: Secret, cell: Seen, known: List<List<Int>>) -> Bool {
  parts = @parts(secret, cell)
  if secret is :combination(_, _, _) | :scattered(_) | :withheld(_, _) {
    return not algebra.follows_from(known, cell.counts)
      and algebra.can_derive(known + parts.map(part => part.counts), cell.counts)
  }

  sum = added(parts, @filed)
  not algebra.follows_from(known, sum) and algebra.can_derive(known + [cell.counts], sum)
}

// What the head would take a secret to be made of, when it's given as the reason for this cell.
fn Case.parts(self, secret: Secret, cell: Seen) -> List<Seen> {
  match secret {
    :cell(spot) => [seen_at(@tables, spot, @filed)]
    :earlier_blank(_, spot) => [seen_at(@earlier, spot, @filed)]
    :block(block) => [@seen_of(block)]
    :member(period, row, column) => [
      Seen { counts: counts_in(period, row, column, @filed), figure: none },
    ]
    :scattered(blocks) | :leftover(blocks) | :withheld(_, blocks) =>
      blocks.map(block => @seen_of(block))
    :suspected(_) | :suspected_few(_) | :suspected_withheld(_, _) =>
      panic("these islands are too small to run out of tries")
    :series(district, class, months) | :combination(district, class, months) => months.map(
      month => {
        Seen { counts: sum_over(district, class, [month], @filed), figure: none }
      }
    )
    :blanks_under(total, parts) => parts.map(part => {
      is_row = @tables[total.table].frame.rows.has(part)
      spot = if is_row { Spot { ..total, row: part } } else { Spot { ..total, column: part } }
      seen_at(@tables, spot, @filed)
    })
    :blanks_in_row(table, row) => {
      @other_blanks(@tables[table].frame.columns.map(column => Spot { table, row, column }), cell)
    }
    :blanks_in_column(table, column) => {
      @other_blanks(@tables[table].frame.rows.map(row => Spot { table, row, column }), cell)
    }
  }
}

fn Case.seen_of(self, block: Block) -> Seen {
  Seen { counts: sum_over(block.district, block.class, [block.month], @filed), figure: none }
}

// The line's total isn't one of them.
fn Case.other_blanks(self, line: [Spot], cell: Seen) -> List<Seen> {
  line[..line.size - 1]
    .map(spot => seen_at(@tables, spot, @filed))
    .filter(other => other.figure is none and other.counts != cell.counts)
}

fn seen_at(tables: [Table], spot: Spot, filed: [Return]) -> Seen {
  Table { frame, cells, .. } = tables[spot.table]
  i = frame.rows.find(spot.row) else panic("the table has no such row")
  j = frame.columns.find(spot.column) else panic("the table has no such column")
  Seen {
    counts: counts_in(frame.period, spot.row, spot.column, filed),
    figure: cells[i][j].shown(),
  }
}
