// Finds what's left of a group's visible cell, after subtracting all that one other table of the
// same period shows within it.
import ./census { Census, Sum }
import ./layout { Frame, Period }

// A visible cell. A place that had no guests changes no figure, so `open` has just its other
// blocks.
data Figure { row: Size, column: Size, is_grouped: Bool, is_offered: Bool, sum: Sum, open: Sum }

// It `is_subtracted` once its figures, as they are now, have been taken from each group's. An
// implied table's `withheld` figures are fit to publish, and so may yet be shown.
data Sheet {
  period: Period,
  figures: List<Figure>,
  withheld: List<Figure>,
  is_subtracted: Bool = false,
}

pub type Leftovers { is_shut: List<Bool>, grouped_periods: Set<Period>, sheets: List<Sheet> = [] }

// `frames` are those of all the tables that will be added.
pub fn Leftovers.new(census: Census, frames: [Frame]) -> Leftovers {
  var is_shut = List.filled(census.blocks.size, false)
  for block in census.shut_blocks() { is_shut[block] = true }

  grouped = frames.filter(frame => frame.has_groups())
  Leftovers { is_shut, grouped_periods: Set.of(grouped.map(frame => frame.period)) }
}

// An `offered` figure may yet be hidden, and a `shown` one never is, even if it's sensitive now.
pub type Standing = offered | shown | withheld | hidden

// Returns the table's number, which counts from 0.
pub fn Leftovers.add_table(
  edit self,
  frame: Frame,
  grid: [List<Sum>],
  standing_of: fn(Size, Size) -> Standing,
) -> Size {
  // With no group in its period, it can leave nothing.
  if not @grouped_periods.has(frame.period) {
    @sheets.push(Sheet { period: frame.period, figures: [], withheld: [], is_subtracted: true })
    return @sheets.size - 1
  }

  var figures = List<Figure>(), withheld = List<Figure>()
  for row, sums in grid {
    for column, sum in sums {
      open = sum.filter(block => not @is_shut[block])
      standing = standing_of(row, column)
      if open.is_empty() or standing is :hidden { continue }
      is_grouped = frame.rows[row].is_group() or frame.columns[column].is_group()
      figure = Figure { row, column, is_grouped, is_offered: standing is :offered, sum, open }
      if standing is :withheld { withheld.push(figure) } else { figures.push(figure) }
    }
  }

  @sheets.push(Sheet { period: frame.period, figures, withheld })
  @sheets.size - 1
}

// The same tables, with just those offered figures whose table, row and column pass this test.
pub fn Leftovers.offering_only(take self, is_kept: fn(Size, Size, Size) -> Bool) -> Leftovers {
  for table, edit sheet in @sheets {
    sheet.figures.retain(
      figure => not figure.is_offered or is_kept(table, figure.row, figure.column)
    )
  }

  self
}

pub fn Leftovers.forget(edit self, is_hidden: fn(Sum) -> Bool) {
  for edit sheet in @sheets {
    count_before = sheet.figures.size
    sheet.figures.retain(figure => not (figure.is_offered and is_hidden(figure.sum)))
    if sheet.figures.size < count_before { sheet.is_subtracted = false }
  }
}

// Returns the leftovers that are sensitive. It may leave out those that an earlier call found.
pub fn Leftovers.find(edit self, is_sensitive: fn(Sum) -> Bool) -> List<Sum> {
  var found = Set<Sum>()
  for at, other in @sheets {
    if other.is_subtracted { continue }
    var subtractor = Subtractor(other.figures, @is_shut.size)
    for whole in @group_figures_beside(at) {
      for left in subtractor.leftovers_of(whole) {
        if is_sensitive(left) { found.add(left) }
      }
    }
  }

  for edit sheet in @sheets { sheet.is_subtracted = true }

  found.keys()
}

// The leftovers that there would be if this table showed any one of its withheld figures, or all.
pub fn Leftovers.behind_withheld(self, table: Size) -> List<Sum> {
  sheet = @sheets[table]
  if sheet.withheld.is_empty() { return [] }
  figures = sheet.figures + sheet.withheld
  var found = Set<Sum>(), own = Subtractor(figures, @is_shut.size)
  for whole in @group_figures_beside(table) {
    within = own.figures_within(whole)
    withheld = within.filter(at => at >= sheet.figures.size)
    if withheld.size > 1 { found.extend(own.leftovers_after(whole, within)) }
    for one in withheld {
      found.extend(
        own.leftovers_after(whole, within.filter(at => at < sheet.figures.size or at == one))
      )
    }
  }

  for at, other in @sheets {
    if at == table or other.period != sheet.period { continue }
    var subtractor = Subtractor(other.figures, @is_shut.size)
    for figure in sheet.withheld {
      if figure.is_grouped { found.extend(subtractor.leftovers_of(figure.open)) }
    }
  }

  found.keys()
}

// The figures of groups in the other tables of this one's period.
fn Leftovers.group_figures_beside(self, table: Size) -> Set<Sum> {
  var wholes = Set<Sum>()
  for at, sheet in @sheets {
    if at == table or sheet.period != @sheets[table].period { continue }
    for figure in sheet.figures {
      if figure.is_grouped { wholes.add(figure.open) }
    }
  }

  wholes
}

// Subtracts one table's figures.
type Subtractor {
  figures: [Figure],
  starting_at: List<List<Size>>,  // for each block, the figures that begin with it
  is_left: List<Bool>,            // for each block, and all false between calls
}

fn Subtractor.new(figures: [Figure], block_count: Size) -> Subtractor {
  var starting_at = List.filled(block_count, List<Size>())
  for at, figure in figures { starting_at[figure.open[0]].push(at) }

  Subtractor { figures, starting_at, is_left: List.filled(block_count, false) }
}

fn Subtractor.leftovers_of(edit self, whole: Sum) -> List<Sum> {
  within = @figures_within(whole)
  @leftovers_after(whole, within)
}

// A row's figure and a column's may overlap, and then a reader can only subtract both if they can
// add their common part back. So this also takes just the rows first, and just the columns first.
fn Subtractor.leftovers_after(edit self, whole: Sum, within: [Size]) -> List<Sum> {
  // A total or a subtotal comes after its parts, so each of these has it before them.
  rows_first = within.sorted_by(at => (-@figures[at].column, -@figures[at].row))
  columns_first = within.sorted_by(at => (-@figures[at].row, -@figures[at].column))

  var found = List<Sum>()
  found.push_unique(@subtract(whole, within, may_overlap: true))
  found.push_unique(@subtract(whole, rows_first, may_overlap: false))
  found.push_unique(@subtract(whole, columns_first, may_overlap: false))
  @mark(whole, false)
  found.filter(left => 0 < left.size < whole.size)
}

fn Subtractor.figures_within(edit self, whole: Sum) -> List<Size> {
  @mark(whole, true)
  within = whole.flat_map(block => @starting_at[block]).filter(at => @has_all_of(at))
  @mark(whole, false)
  within
}

fn Subtractor.subtract(edit self, whole: Sum, order: [Size], may_overlap: Bool) -> Sum {
  @mark(whole, true)
  for at in order {
    if not may_overlap and not @has_all_of(at) { continue }
    for block in @figures[at].open { @is_left[block] = false }
  }

  whole.filter(block => @is_left[block])
}

fn Subtractor.has_all_of(self, figure: Size) -> Bool {
  @figures[figure].open.all(block => @is_left[block])
}

fn Subtractor.mark(edit self, blocks: Sum, is_left: Bool) {
  for block in blocks { @is_left[block] = is_left }
}
