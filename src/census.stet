// Groups returns into numbered blocks. A cell is then a `Sum` of blocks, and two cells hold the
// same returns exactly when their Sums are equal, whatever their tables call them.
import ./layout { Frame }
import ./survey { Block, Return }

// Block numbers, in rising order.
pub type Sum = List<Size>

pub type Census {
  pub readonly blocks: List<Block>,
  numbers: Map<Block, Size>,
  filed_by_block: List<List<Return>>,
}

pub fn Census.new(filed: [Return]) -> Census {
  var census = Census { blocks: [], numbers: Map(), filed_by_block: [] }
  for each in filed {
    number = census.numbers.get_or_insert(each.block, census.blocks.size)
    if number == census.blocks.size {
      census.blocks.push(each.block)
      census.filed_by_block.push([])
    }

    census.filed_by_block[number].push(each)
  }

  census
}

// Returns the Sum of each cell, as a list of rows.
pub fn Census.sums_in(self, frame: Frame) -> List<List<Sum>> {
  every_block = List.filled_by(@blocks.size, number => Size(number))
  in_period = every_block.filter(number => frame.period.has(@blocks[number].month))
  frame.rows.map(row => {
    in_row = in_period.filter(number => row.covers(@blocks[number]))
    frame.columns.map(column => in_row.filter(number => column.covers(@blocks[number])))
  })
}

pub fn Census.returns_in(self, sum: [Size]) -> List<Return> {
  sum.flat_map(number => @filed_by_block[number])
}

// The Sum of a cell that holds these returns.
pub fn Census.sum_of(self, filed: [Return]) -> Sum {
  Set.of(filed.map(each => @numbers[each.block])).keys().sorted()
}
