// A release is compiled from the returns of some months. These show that the rest don't matter,
// and that adding its changes doesn't either.
part of staging

proof fn other_months_add_no_heading(
  frame: Frame,
  layout: Layout,
  blocks: [Block],
  stored: [Return],
  months: Set<YearMonth>,
) {
  require promises.is_frame_for(frame, layout, blocks), sources.has_all_of(months, layout.period)
  require every block in blocks {
    any each in stored { each.block == block }
  }

  require every each in stored {
    if months.has(each.block.month) { blocks.has(each.block) }
  }

  claim promises.is_frame_for(frame, layout, stored.map(each => each.block))

  period = layout.period
  some_blocks = blocks.filter(block => period.from <= block.month <= period.through)
  all_blocks =
    stored.map(each => each.block).filter(block => period.from <= block.month <= period.through)
  prove every block in some_blocks { all_blocks.has(block) }
}

proof fn other_months_break_no_promise(
  tables: [Table],
  stored: [Return],
  months: Set<YearMonth>,
  policy: Policy,
) {
  require every table in tables { sources.has_all_of(months, table.frame.period) }
  require promises.are_kept(tables, stored.filter(each => months.has(each.block.month)), policy)
  claim promises.are_kept(tables, stored, policy)

  filed = stored.filter(each => months.has(each.block.month))
  prove every table in tables {
    every i in 0..table.frame.rows.size {
      every j in 0..table.frame.columns.size {
        promises.returns_at(table, i, j, filed) == promises.returns_at(table, i, j, stored)
      }
    }
  } by {
    other_months_are_in_no_cell(table, stored, months)
  }
}

proof fn other_months_are_in_no_cell(table: Table, stored: [Return], months: Set<YearMonth>) {
  require sources.has_all_of(months, table.frame.period)
  claim every i in 0..table.frame.rows.size {
    every j in 0..table.frame.columns.size {
      promises.returns_at(table, i, j, stored.filter(each => months.has(each.block.month)))
        == promises.returns_at(table, i, j, stored)
    }
  }
}

proof fn other_months_alter_no_change(
  table: Table,
  stored: [Return],
  months: Set<YearMonth>,
  policy: Policy,
) {
  require table.comparison is none or every month: YearMonth {
    if promises.was_in(table.frame.period, month) { months.has(month) }
  }

  require promises.has_true_changes(
    table,
    stored.filter(each => months.has(each.block.month)),
    policy,
  )
  claim promises.has_true_changes(table, stored, policy)

  if table.comparison is none { return }
  other_months_are_not_compared(table.frame, stored, months)
}

proof fn other_months_are_not_compared(frame: Frame, stored: [Return], months: Set<YearMonth>) {
  require every month: YearMonth {
    if promises.was_in(frame.period, month) { months.has(month) }
  }

  claim every i in 0..frame.rows.size {
    every j in 0..frame.columns.size {
      promises.returns_before(frame, i, j, stored.filter(each => months.has(each.block.month)))
        == promises.returns_before(frame, i, j, stored)
    }
  }
}

proof fn changes_break_no_promise(
  tables: [Table],
  plain: [Table],
  filed: [Return],
  policy: Policy,
) {
  require promises.have_same_cells(tables, plain), promises.are_kept(plain, filed, policy)
  claim promises.are_kept(tables, filed, policy)

  prove every at, table in tables {
    every other_at, other in tables { promises.hide_alike(table, other, filed) }
  } by {
    prove promises.hide_alike(plain[at], plain[other_at], filed)
  }
}
