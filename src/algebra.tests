// A plain version of what outsider.stet works out, in whole numbers, for tests to compare it with.

// The unknowns below `count` that pass this test, as a sum lists them.
pub fn sum_where(count: Size, is_in: fn(Size) -> Bool) -> List<Size> {
  List.filled_by(count, at => Size(at)).filter(is_in)
}

// The same for those whose bits are set.
pub fn sum_of_bits(count: Size, bits: Int) -> List<Size> {
  sum_where(count, at => (bits >> at) & 1 == 1)
}

pub fn vector_of(count: Size, sum: [Size]) -> List<Int> {
  List.filled_by(count, at => if sum.has(at) { 1 } else { 0 })
}

// A vector for each of this sum's unknowns.
pub fn each_alone(count: Size, sum: [Size]) -> List<List<Int>> {
  sum.map(unknown => vector_of(count, [unknown]))
}

// Each vector says how many times each unknown is added. Returns whether `target` can be made from
// multiples of those that are `given`.
pub fn can_derive(given: [List<Int>], target: [Int]) -> Bool {
  follows_from(echelon(given), target)
}

// The same, for vectors that came from `echelon`.
pub fn follows_from(basis: [List<Int>], target: [Int]) -> Bool {
  reduced(basis, target).all(count => count == 0)
}

// Whether `target` follows from this basis and one more vector, and not from the basis alone.
pub fn adds(basis: [List<Int>], more: [Int], target: [Int]) -> Bool {
  rest = reduced(basis, target)
  rest.any(count => count != 0) and can_derive([reduced(basis, more)], rest)
}

// How many more vectors this basis would need, for all the `targets` to follow from it.
pub fn unknown_count(basis: [List<Int>], targets: [List<Int>]) -> Int {
  echelon(targets.map(vector => reduced(basis, vector))).size
}

// Returns vectors that say the same, each of which is 0 wherever an earlier one begins.
pub fn echelon(given: [List<Int>]) -> List<List<Int>> {
  var basis = List<List<Int>>()
  for vector in given {
    rest = reduced(basis, vector)
    if rest.any(count => count != 0) { basis.push(rest) }
  }

  basis
}

fn reduced(basis: [List<Int>], vector: [Int]) -> List<Int> {
  var rest = copy vector
  for known in basis {
    lead = known.find_where(count => count != 0) else panic("a basis has no zero vector")
    if rest[lead] == 0 { continue }
    mixed = List.filled_by(rest.size, at => rest[at] * known[lead] - known[at] * rest[lead])
    var divisor = 0
    for count in mixed { divisor = divisor.gcd(count) }

    rest = if divisor == 0 { mixed } else { mixed.map(count => count / divisor) }
  }

  rest
}
