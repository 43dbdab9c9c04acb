// Groups returns into numbered blocks. A cell is then a `Sum` of blocks, and two cells hold the
// same returns exactly when their Sums are equal, whatever their tables call them.
import ./layout { Frame, Heading, Period }
import ./sensitivity { Policy }
import ./survey { Block, Name, Return, Stint }

// Block numbers, in rising order.
pub type Sum = List<Size>

pub type Census {
  pub readonly blocks: List<Block>,
  numbers: Map<Block, Size>,
  filed_by_block: List<List<Return>>,
}

pub fn Census.new(filed: [Return]) -> Census {
  var census = Census { blocks: [], numbers: Map(), filed_by_block: [] }
  for each in filed {
    number = census.numbers.get_or_insert(each.block, census.blocks.size)
    if number == census.blocks.size {
      census.blocks.push(each.block)
      census.filed_by_block.push([])
    }

    census.filed_by_block[number].push(each)
  }

  census
}

// Returns the Sum of each cell, as a list of rows.
pub fn Census.sums_in(self, frame: Frame) -> List<List<Sum>> {
  (rows, columns) = (positions_of(frame.rows), positions_of(frame.columns))
  var sums = List.filled(frame.rows.size, List.filled(frame.columns.size, Sum()))
  for number, block in @blocks {
    if not frame.period.has(block.month) { continue }
    headings: [Heading; 4] = [
      :district(block.district),
      :class(block.class),
      :month(block.month),
      :total,
    ]
    in_columns = headings.flat_map(heading => columns.get(heading) else [])
    for heading in headings {
      for i in rows.get(heading) else continue {
        for j in in_columns { sums[i][j].push(number) }
      }
    }
  }

  sums
}

// The cells that all of these tables' others are made of, shortest first. A reader needs these to
// keep up with tables that are grouped differently, so there are none unless a table has groups.
pub fn Census.finest_cells(self, frames: [Frame]) -> List<Sum> {
  if not frames.any(frame => frame.has_groups()) { return [] }
  var cells = Set<Sum>()
  for frame in frames {
    full = frame.with_members(@blocks)
    finest = Frame { ..full, rows: finest_of(full.rows), columns: finest_of(full.columns) }
    for sums in @sums_in(finest) { cells.extend(sums) }
  }

  cells.keys().sorted_by(sum => sum.size)
}

fn finest_of(headings: [Heading]) -> List<Heading> {
  headings.filter(heading => heading is not :total and not heading.is_group())
}

// Where each heading's returns are counted: under itself, and under its group.
fn positions_of(headings: [Heading]) -> Map<Heading, List<Size>> {
  var positions = Map<Heading, List<Size>>()
  for at, heading in headings {
    for each in heading.members() + [heading] { positions.get_or_insert(each, []).push(at) }
  }

  positions
}

pub fn Census.named(self, sum: [Size]) -> List<Block> { sum.map(number => @blocks[number]) }

pub fn Census.returns_in(self, sum: [Size]) -> List<Return> {
  sum.flat_map(number => @filed_by_block[number])
}

// Whether these sums, added together, are unfit to publish.
pub fn Census.is_sensitive(self, sums: [Sum], policy: Policy) -> Bool {
  sensitivity.risk_of(sums.flat_map(sum => @returns_in(sum)), policy) is not none
}

// The blocks that had no guests.
pub fn Census.shut_blocks(self) -> Sum {
  List
    .filled_by(@blocks.size, number => Size(number))
    .filter(number => @filed_by_block[number].all(each => each.nights == 0))
}

// The Sum of each district and class over this period.
pub fn Census.series_over(self, period: Period) -> List<Sum> {
  List
    .filled_by(@blocks.size, number => Size(number))
    .filter(number => period.has(@blocks[number].month))
    .group_by(number => (@blocks[number].district, @blocks[number].class))
    .values()
}

// Groups these blocks by district and class. A block also goes with any other district and class in
// which all of its hotels have had guests, as when they've been regraded or their district renamed.
// That may have been in these returns, or in any of the `stints`.
pub fn Census.by_place_of_hotels(self, blocks: [Size], stints: Set<Stint>) -> List<Sum> {
  var places_of = Map<Text, Set<(Name, Name)>>()
  for number, Block { district, class, .. } in @blocks {
    for hotel in sensitivity.contributors(@filed_by_block[number]) {
      places_of.get_or_insert(hotel, Set()).add((district, class))
    }
  }

  for Stint { hotel, district, class } in stints {
    places_of.get_or_insert(hotel, Set()).add((district, class))
  }

  var groups = Map<(Name, Name), Sum>()
  for number in blocks {
    var places = Set.of([(@blocks[number].district, @blocks[number].class)])
    for at, hotel in sensitivity.contributors(@filed_by_block[number]).keys() {
      places = if at == 0 { places_of[hotel] } else { places.intersection(places_of[hotel]) }
    }

    for place in places { groups.get_or_insert(place, []).push(number) }
  }

  groups.values()
}

// The Sum of a cell that holds these returns.
pub fn Census.sum_of(self, filed: [Return]) -> Sum {
  Set.of(filed.map(each => @numbers[each.block])).keys().sorted()
}
