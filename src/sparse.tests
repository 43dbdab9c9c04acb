import random
import ./algebra { each_alone, sum_of_bits, vector_of }
import ./islands { census_of }

// The months that `figure` would give away to a reader who has the `known` sums.
fn given_away(
  open: [List<Int>],
  known: [Sum],
  figure: Sum,
  policy: Policy = Policy {},
) -> Finding? {
  var reader = Outsider(open.size)
  for sum in known { reader.learn(sum) }

  SparseBlocks(census_of(open), policy, Set()).settled_by(reader.doubt_about(figure), reader)
}

test "months that each have too few hotels may be added up if they have enough between them" {
  expect given_away([[1, 2], [2, 3]], [], [0, 1]) is none
  expect given_away([[1, 2], [2, 1]], [], [0, 1]) == some(:leak([0, 1]))
}

test "a sum with enough hotels can leave a remainder with too few" {
  expect given_away([[1, 2], [3], [3], [3]], [[0, 1, 2, 3]], [0, 1]) == some(:leak([2, 3]))
}

test "one hotel's change between two months is protected" {
  expect given_away([[1], [1, 2, 3], [1]], [[0, 1]], [1, 2]) == some(:leak([0, 2]))
}

fn run_of(from: Size, count: Size) -> Sum { List.filled_by(count, at => Size(from + at)) }

test "a search that would take too long says so" {
  open: List<List<Int>> = List.filled_by(36, at => [at])
  known = List.filled_by(12, at => run_of(at, 13))
  policy = Policy { min_contributors: 10 }
  expect given_away(open, [], run_of(0, 36), policy) is none
  expect given_away(open, known, run_of(0, 36), policy) is some(:suspects(_))
}

test "the search agrees with trying every choice of months" (seed: u64) {
  var rng = random.new(seed)
  open = List.filled_by(6, _ => List.filled_by(rng.below(4), _ => rng.below(6)))
  known = List.filled_by(rng.below(4), _ => sum_of_bits(6, rng.below(64)))
  (figure, fewest) = (sum_of_bits(6, rng.below(64)), 3 + rng.below(2))

  given = known.map(sum => vector_of(6, sum))
  exposed = List.filled_by(64, bits => sum_of_bits(6, bits)).filter(months => {
    Set.of(months.flat_map(at => open[at])).size < fewest
      and not algebra.can_derive(given, vector_of(6, figure))
      and algebra.can_derive(given + each_alone(6, months), vector_of(6, figure))
  })

  match given_away(open, known, figure, Policy { min_contributors: fewest }) {
    some(:leak(months)) => expect exposed.has(months)
    some(:suspects(_)) => panic("it has tries to spare")
    none => expect exposed.is_empty()
  }
}
