import random
import ./algebra { sum_of_bits, vector_of }
import ./census { Sum }
import ./islands { census_of }

fn reader_of(block_count: Size, known: [Sum]) -> Outsider {
  var reader = Outsider(block_count)
  for sum in known { reader.learn(sum) }

  reader
}

// `open` has the hotels that are open in each month, and a sum lists its months.
fn leaks(open: [List<Int>], earlier: List<Sum>, added: List<Sum>, fewest: Int = 3) -> Bool {
  finds_leak(
    census_of(open),
    reader_of(open.size, earlier),
    reader_of(open.size, earlier + added),
    fewest,
    Set(),
  )
}

test "a quarter less January gives away a hotel that was alone in the other two months" {
  expect leaks([[1, 2, 3], [1], [1]], [[0]], [[0, 1, 2]])
  expect not leaks([[1, 2, 3], [1, 2], [3]], [[0]], [[0, 1, 2]])
}

test "a sum that was already known excuses only itself" {
  expect not leaks([[1], [1], [1], [2, 3]], [[0, 1]], [[0, 1, 2, 3]])
  expect leaks([[1], [1], [1], [2, 3]], [[0, 1]], [[0, 1, 2]])
}

// How many independent combinations of these months a reader has.
fn known_count(sums: List<Sum>, months: Sum) -> Int {
  rank(sums) + months.size - rank(sums + months.map(month => List.filled(1, month)))
}

fn rank(sums: [Sum]) -> Int { algebra.echelon(sums.map(sum => vector_of(6, sum))).size }

test "the search agrees with trying every choice of months" (seed: u64) {
  var rng = random.new(seed)
  open = List.filled_by(6, _ => List.filled_by(rng.below(4), _ => rng.below(6)))
  earlier = List.filled_by(rng.below(4), _ => sum_of_bits(6, rng.below(64)))
  added = List.filled_by(1 + rng.below(2), _ => sum_of_bits(6, rng.below(64)))
  fewest = 3 + rng.below(3)

  expect leaks(open, earlier, added, fewest)
    == List.filled_by(64, bits => sum_of_bits(6, bits)).any(months => {
      Set.of(months.flat_map(at => open[at])).size < fewest
        and known_count(earlier + added, months) > known_count(earlier, months)
    })
}

test "the search for two hotels agrees with trying every choice of months" (seed: u64) {
  var rng = random.new(seed)
  open = List.filled_by(6, _ => {
    List.filled_by(islands.pick(edit rng, [1, 1, 1, 2, 3]), _ => rng.below(6))
  })

  earlier = List.filled_by(rng.below(4), _ => sum_of_bits(6, rng.below(64)))
  added = List.filled_by(1 + rng.below(2), _ => sum_of_bits(6, rng.below(64)))

  expect finds_pair_leak(census_of(open), reader_of(6, earlier), reader_of(6, earlier + added))
    == List.filled_by(64, bits => sum_of_bits(6, bits)).any(months => {
      Set.of(months.flat_map(at => open[at])).size <= 2
        and known_count(earlier + added, months) > known_count(earlier, months)
    })
}
