import random
import ./algebra { each_alone, sum_where, vector_of }
import ./islands { census_of }

// What `figure` would give away to a reader who has the `known` sums. `open` has the hotels of each
// block.
fn given_away(open: [List<Int>], known: [Sum], figure: Sum, tries: Size = max_tries) -> Finding? {
  census = census_of(open)
  var reader = Outsider(open.size, census.shut_blocks()), blocks = PairBlocks(census, tries)
  for sum in known { reader.learn(sum) }

  blocks.search(reader.doubt_about(figure), reader)
}

test "two hotels' sum is found, and three hotels' isn't" {
  expect given_away([[1], [2], [1, 2], []], [], [0, 1, 2, 3]) == some(:leak([0, 1, 2]))
  expect given_away([[1], [2], [3]], [], [0, 1, 2]) is none
}

test "two hotels' difference is found, when each is added to the same others" {
  expect given_away([[1], [3, 4, 5], [2]], [[0, 1]], [1, 2]) == some(:leak([0, 2]))
}

test "a sum that was already known excuses only itself" {
  expect given_away([[1], [2], [2], [3, 4]], [[0, 1]], [0, 1]) is none
  expect given_away([[1], [2], [2], [3, 4]], [[0, 1]], [1, 2]) is some(:leak(_))
}

test "once the tries have run out, a figure is suspected unless it needs none" {
  expect given_away([[1], [2], [3]], [], [0, 1, 2], tries: 1) == some(:suspects([0]))
  expect given_away([[1, 2, 3], [4, 5, 6]], [], [0, 1], tries: 0) is none
}

const block_count = 10

test "the search agrees with trying every pair of hotels" (seed: u64) {
  var rng = random.new(seed)
  open = List.filled_by(block_count, _ => {
    List.filled_by(islands.pick(edit rng, [0, 1, 1, 1, 1, 2, 3]), _ => rng.below(7))
  })

  known = List.filled_by(rng.below(9), _ => sum_where(block_count, _ => rng.below(2) == 0))
  figure = sum_where(block_count, _ => rng.below(2) == 0)
  given = known.map(sum => vector_of(block_count, sum))
    + each_alone(block_count, sum_where(block_count, at => open[at].is_empty()))

  // The planner doesn't ask about a figure that adds only zeros to what's known.
  if algebra.can_derive(given, vector_of(block_count, figure)) { return }
  match given_away(open, known, figure) {
    some(:leak(blocks)) => {
      expect Set.of(blocks.flat_map(at => open[at])).size <= 2
      expect algebra.can_derive(
        given + each_alone(block_count, blocks),
        vector_of(block_count, figure),
      )
    }
    some(:suspects(_)) => panic("it has tries to spare")
    none => for first in 0..7 {
      for second in 0..first {
        theirs =
          sum_where(block_count, at => open[at].all(hotel => hotel == first or hotel == second))
        expect not algebra.can_derive(
          given + each_alone(block_count, theirs),
          vector_of(block_count, figure),
        )
      }
    }
  }
}

test "a narrowed search finds a leak just when the full one does" (seed: u64) {
  var rng = random.new(seed)
  open = List.filled_by(block_count, _ => {
    List.filled_by(islands.pick(edit rng, [0, 1, 1, 1, 1, 2, 3]), _ => rng.below(5))
  })

  census = census_of(open)
  figures = List.filled_by(9, _ => sum_where(block_count, _ => rng.below(3) == 0))
  var fullest = Outsider(block_count), reader = Outsider(block_count, census.shut_blocks())
  for sum in census.shut_blocks().map(block => List.filled(1, block)) + figures {
    fullest.learn(sum)
  }

  for sum in figures { reader.bundle(sum) }

  var narrowed = PairBlocks(census, max_tries)
  narrowed.narrow(fullest, edit reader)
  for at, figure in figures {
    doubt = reader.doubt_about(figure)
    if not reader.is_all_shut(doubt) {
      found = narrowed.search(doubt, reader)
      expect (found is none) == (given_away(open, figures[..at], figure) is none)
      if found is some(:leak(blocks)) {
        expect Set.of(blocks.flat_map(block => open[block])).size <= 2
        expect reader.combination_settled_by(doubt, blocks) is not none
      }
    }

    reader.learn(figure)
  }
}
