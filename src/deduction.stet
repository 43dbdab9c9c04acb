// A proved test that no adding and subtracting of published figures gives some sum.
//
// Suppose that each block's guest nights can be shifted so that every published figure moves by a
// multiple of a prime, and the sum doesn't. Whatever a reader makes from the figures then moves by
// a multiple too, so it isn't that sum. Finding such a shift is hard, but checking one is just
// adding.
part deduction_proofs

import ./layout { Frame, Heading, Period }
import ./outsider { Coefficient, prime }
import ./promises
import ./publication { PublicTable }
import ./survey { Block, Return }

// What a cell is about, whether or not any table has it.
pub data Area { period: Period, row: Heading, column: Heading }

pub data Amount { block: Block, nights: Coefficient }

// One step of a reader's working: add a published figure this many times, which may be negative.
pub data Step { area: Area, times: Int }

// Some steps, and then one division, give this area's sum.
pub spec fn can_be_worked_out(area: Area, public: [PublicTable], filed: [Return]) -> Bool {
  any steps: List<Step> {
    (every step in steps { is_shown(step.area, public) })
      and any divisor in 1..prime { gives(steps, divisor, area, filed) }
  }
}

// The working is right whatever the hotels may have filed, and not by luck.
spec fn gives(steps: [Step], divisor: Int, area: Area, filed: [Return]) -> Bool {
  every amounts: List<Amount> {
    if has_filed_blocks(amounts, filed) {
      steps.sum(step => step.times * nights_in(step.area, amounts))
        == divisor * nights_in(area, amounts)
    }
  }
}

pub spec fn area_at(frame: Frame, i: Int, j: Int) -> Area {
  require 0 <= i < frame.rows.size and 0 <= j < frame.columns.size

  Area { period: frame.period, row: frame.rows[i], column: frame.columns[j] }
}

spec fn is_shown(area: Area, public: [PublicTable]) -> Bool {
  any table in public {
    any i in 0..table.frame.rows.size {
      any j in 0..table.frame.columns.size {
        area == area_at(table.frame, i, j) and has_figure(table, i, j)
      }
    }
  }
}

pub spec fn has_figure(table: PublicTable, i: Int, j: Int) -> Bool {
  0 <= i < table.figures.size and 0 <= j < table.figures[i].size and table.figures[i][j] is not none
}

// A reader may know where there are no returns, so nothing is supposed of those places.
spec fn has_filed_blocks(amounts: [Amount], filed: [Return]) -> Bool {
  every amount in amounts {
    any each in filed { each.block == amount.block }
  }
}

spec fn nights_in(area: Area, amounts: [Amount]) -> Int {
  amounts_under(area.row, amounts_in(area.period, amounts))
    .sum(each => if promises.is_under(area.column, each.block) { each.nights } else { 0 })
}

spec fn amounts_in(period: Period, amounts: [Amount]) -> [Amount] {
  amounts.filter(each => period.from <= each.block.month <= period.through)
}

spec fn amounts_under(heading: Heading, amounts: [Amount]) -> [Amount] {
  amounts.filter(each => promises.is_under(heading, each.block))
}

// Returns the secrets that this shift doesn't show to be safe. Any shift may be tried, but a badly
// chosen one shows nothing.
pub fn doubtful(
  secrets: [Area],
  public: [PublicTable],
  filed: [Return],
  shift: List<Amount>,
) -> List<Area> {
  claim every area in secrets {
    result.has(area) or not can_be_worked_out(area, public, filed)
  }

  if not is_modulus_prime() { panic("the proof needs a prime") }
  blocks = Set.of(filed.map(each => each.block))
  if not shift.all(amount => blocks.has(amount.block)) { return copy secrets }
  shown = cells_of(public, are_shown: true)
  if moves(shown, shift).any(move => move % prime != 0) { return copy secrets }

  prove every area: Area {
    if is_shown(area, public) { shown.has(area) }
  }

  prove is_unseen(shift, public, filed)
  var found = List<Area>()
  for at, move in moves(secrets, shift) {
    if move % prime == 0 {
      found.push(secrets[at])
    } else {
      proof moved_is_safe(secrets[at], shift, public, filed)
    }
  }

  found
}

const root = 46_341  // Its square is more than `prime`.

// The prover can't try this many factors, so they're tried as the program runs.
fn is_modulus_prime() -> Bool {
  claim if result { has_no_small_factor() }

  for factor in 2..root {
    if prime % factor == 0 { return false }
  }

  true
}

// Lists the cells that have a figure, or else the blanks.
pub fn cells_of(tables: [PublicTable], are_shown: Bool) -> List<Area> {
  claim every table in tables { lists_rows(result, table, table.frame.rows.size, are_shown) }

  var areas = List<Area>()
  for table in tables { areas += cells_in(table, are_shown) }

  areas
}

fn cells_in(table: PublicTable, are_shown: Bool) -> List<Area> {
  claim lists_rows(result, table, table.frame.rows.size, are_shown)

  frame = table.frame
  var areas = List<Area>()
  for i, row in frame.rows {
    for j, column in frame.columns {
      invariant every k in 0..j {
        if has_figure(table, i, k) == are_shown { areas.has(area_at(frame, i, k)) }
      }

      if (table.figures[i][j] is not none) == are_shown {
        areas.push(Area { period: frame.period, row, column })
      }
    }
  }

  areas
}

spec fn lists_rows(areas: [Area], table: PublicTable, count: Int, are_shown: Bool) -> Bool {
  every i in 0..min(count, table.frame.rows.size) {
    every j in 0..table.frame.columns.size {
      if has_figure(table, i, j) == are_shown { areas.has(area_at(table.frame, i, j)) }
    }
  }
}

// How far the shift moves each area's sum. It's quickest if neighbors share their period and row.
fn moves(areas: [Area], shift: [Amount]) -> List<Int> {
  claim result.size == areas.size
    and every at, area in areas { result[at] == nights_in(area, shift) }

  var sums = List<Int>(), in_period = List<Amount>(), in_row = List<Amount>()
  for at, area in areas {
    invariant sums.size == at and every k in 0..at { sums[k] == nights_in(areas[k], shift) }
    invariant at == 0 or in_period == amounts_in(areas[at - 1].period, shift)
    invariant at == 0 or in_row == amounts_under(areas[at - 1].row, in_period)

    is_new_period = at == 0 or area.period != areas[at - 1].period
    if is_new_period {
      in_period = shift.filter(each => area.period.has(each.block.month))
    }

    if is_new_period or area.row != areas[at - 1].row {
      in_row = in_period.filter(each => area.row.covers(each.block))
    }

    sums.push(in_row.sum(each => if area.column.covers(each.block) { each.nights } else { 0 }))
  }

  sums
}
