import ./layout { Group, Heading }
import ./samples { month }

const period = Period { from: month(1), through: month(1) }

// East, South and West by Inn and Villa, whose blocks are numbered 0 to 5, a row at a time.
fn plain_grid() -> List<List<Sum>> {
  [
    [[0], [1], [0, 1]],
    [[2], [3], [2, 3]],
    [[4], [5], [4, 5]],
    [[0, 2, 4], [1, 3, 5], [0, 1, 2, 3, 4, 5]],
  ]
}

// What's left of a group of all six blocks, if the other table shows just these cells.
fn left_by(shown: [(Int, Int)], other_period: Period = period) -> List<Sum> {
  coast = Heading.districts(Group { name: "Coast", members: [], subtotal: false })
  grouped = Frame { title: "Nights", period, rows: [coast], columns: [:total] }
  plain = Frame {
    title: "Nights",
    period: other_period,
    rows: [:district("East"), :district("South"), :district("West"), :total],
    columns: [:class("Inn"), :class("Villa"), :total],
  }

  var found = Leftovers {
    is_shut: List.filled(6, false),
    grouped_periods: Set.of([period, other_period]),
  }

  _ = found.add_table(grouped, [[[0, 1, 2, 3, 4, 5]]], (_, _) => :offered)
  _ = found.add_table(plain, plain_grid(), (i, j) => if shown.has((i, j)) {
    :offered
  } else {
    :hidden
  })

  found.find(_ => true).sorted()
}

test "a row's cells are subtracted once, whether or not its total is shown too" {
  expect left_by([(2, 0), (2, 1), (0, 0)]) == [[1, 2, 3]]
  expect left_by([(2, 0), (2, 1), (2, 2), (0, 0)]) == [[1, 2, 3]]
}

test "where a row and a column overlap, either may be subtracted, or both" {
  expect left_by([(2, 2), (3, 1)]) == [[0, 1, 2, 3], [0, 2], [0, 2, 4]]
}

test "there's no leftover if the other table shows all of it or none, or has another period" {
  expect left_by([]) == [] and left_by([(3, 2)]) == []
  expect left_by([(2, 2)], Period { ..period, through: month(2) }) == []
}
