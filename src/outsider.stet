// Follows what a reader can work out by adding and subtracting published figures, in any number of
// steps and from any number of tables.
//
// Each block's guest nights are an unknown, and each figure is the sum of some blocks. Publishing a
// figure gives the reader an equation, which we use to eliminate one unknown (Gaussian
// elimination). A sum is known once no unknown is left in it. Only which blocks are added matters,
// so this never sees a figure itself.
//
// A block is `shut` if it had no guests. It hides nothing that it's added to, so its unknown is
// eliminated last, and counts only in a doubt that has no other.

// Coefficients are kept modulo a prime, so that they can be divided exactly and never overflow.
pub const prime = 2_147_483_647

pub type Coefficient = Int where 0 <= it < prime

// The part of a sum that isn't known: the nonzero coefficient of each unknown that's left in it.
pub type Doubt = Map<Size, Coefficient>

pub type Outsider {
  block_count: Size,
  is_shut: List<Bool>,        // for each block
  doubts: List<Doubt>,        // one for each block, and then one for each secret
  mentions: List<Set<Size>>,  // for each unknown, the doubts that have it
}

// Blocks are numbered from 0, and a `sum` below lists the numbers of its blocks.
pub fn Outsider.new(block_count: Size, shut: [Size] = []) -> Outsider {
  var is_shut = List.filled(block_count, false)
  for block in shut { is_shut[block] = true }

  Outsider {
    block_count,
    is_shut,
    doubts: List.filled_by(block_count, block => Map.of_pairs([(block, Coefficient(1))])),
    mentions: List.filled_by(block_count, block => Set.of([block])),
  }
}

pub fn Outsider.knows(self, sum: [Size]) -> Bool { @doubt_about(sum).is_empty() }

pub fn Outsider.learn(edit self, sum: [Size]) { @eliminate(@whole_doubt_about(sum)) }

// Has `secret_settled_by` watch this sum. Secrets are numbered from 0 as they're added.
pub fn Outsider.add_secret(edit self, sum: [Size]) {
  doubt = @whole_doubt_about(sum)
  for unknown, _ in doubt { @mentions[unknown].add(@doubts.size) }

  @doubts.push(doubt)
}

// Returns the first secret that's still unknown, and that the reader would have without this doubt.
pub fn Outsider.secret_settled_by(self, doubt: Doubt) -> Size? {
  pivot = try @pivot_of(doubt)

  // One more equation settles just those doubts that are multiples of it.
  settled = @mentions[pivot].keys()
    .filter(at => at >= @block_count and @is_multiple(@doubts[at], doubt, pivot))
  (try settled.min()) - @block_count
}

// Whether this sum is still unknown, and the reader would have it without this doubt.
pub fn Outsider.is_settled_by(self, doubt: Doubt, sum: [Size]) -> Bool {
  pivot = doubt.keys().first() else return false
  other = @doubt_about(sum)
  other.has(pivot) and @is_multiple(other, doubt, pivot)
}

// Any combination that this doubt would settle has one of these blocks.
pub fn Outsider.blocks_touched_by(self, doubt: Doubt) -> List<Size> {
  pivot = @pivot_of(doubt) else return []
  @mentions[pivot].keys().filter(at => at < @block_count)
}

// Looks for multiples of some of these blocks whose total is still unknown, and that the reader
// would have without this doubt. Returns the blocks that take part, in rising order.
pub fn Outsider.combination_settled_by(self, doubt: Doubt, blocks: [Size]) -> List<Size>? {
  // Most doubts fail this test, which is much quicker than what follows.
  is_within = doubt.all((unknown, _) => blocks.any(block => @doubts[block].has(unknown)))
  if doubt.is_empty() or not is_within { return none }

  // A marker for each block, numbered after the unknowns, shows where its doubt has been added.
  var basis = List<(Size, Doubt)>()
  for block in blocks {
    var marked = @part_that_counts(@doubts[block])
    marked[@block_count + block] = 1
    row = reduced(marked, basis)
    if row.keys().first_where(unknown => unknown < @block_count) is some(lead) {
      basis.push((lead, row))
    }
  }

  rest = reduced(doubt, basis).keys()
  if rest.any(unknown => unknown < @block_count) { return none }
  rest.map(marker => Size(marker - @block_count)).sorted()
}

// Returns a basis of the combinations of these blocks that the reader has. Each gives the multiple
// of every block that takes part.
pub fn Outsider.known_combinations(self, blocks: [Size]) -> List<Doubt> {
  var basis = List<(Size, Doubt)>(), known = List<Doubt>()
  for block in blocks {
    var marked = copy @doubts[block]
    marked[@block_count + block] = 1
    row = reduced(marked, basis)
    match row.keys().first_where(unknown => unknown < @block_count) {
      some(lead) => basis.push((lead, row))
      none =>
        known.push(Map.of(row.entry_list(), term => (Size(term.key - @block_count), term.value)))
    }
  }

  known
}

// From a basis of combinations, makes one of those among them that have none of these blocks.
pub fn lacking(take combinations: List<Doubt>, blocks: [Size]) -> List<Doubt> {
  for block in blocks {
    at = combinations.find_where(combination => combination.has(block)) else continue
    lead = [(block, combinations.swap_remove(at))]
    for edit combination in combinations { combination = reduced(combination, lead) }
  }

  combinations
}

// Subtracts enough of each row to remove its lead, an unknown that no later row has.
fn reduced(take doubt: Doubt, basis: [(Size, Doubt)]) -> Doubt {
  for (lead, row) in basis {
    amount = doubt.get(lead) else continue
    factor = amount * (prime - inverse(row[lead])) % prime
    for unknown, coefficient in row { add_term(edit doubt, unknown, coefficient * factor % prime) }
  }

  doubt
}

pub fn Outsider.doubt_about(self, sum: [Size]) -> Doubt {
  @part_that_counts(@whole_doubt_about(sum))
}

// Whether all that the reader would gain without this doubt is a combination of shut blocks.
pub fn Outsider.is_all_shut(self, doubt: Doubt) -> Bool {
  not doubt.is_empty() and doubt.all((unknown, _) => @is_shut[unknown])
}

fn Outsider.part_that_counts(self, take doubt: Doubt) -> Doubt {
  if not @is_all_shut(doubt) { doubt.retain((unknown, _) => not @is_shut[unknown]) }
  doubt
}

fn Outsider.whole_doubt_about(self, sum: [Size]) -> Doubt {
  var doubt = Doubt()
  for block in sum {
    for unknown, coefficient in @doubts[block] { add_term(edit doubt, unknown, coefficient) }
  }

  doubt
}

// Eliminating the rarest unknown keeps the other doubts short.
fn Outsider.pivot_of(self, doubt: Doubt) -> Size? {
  doubt.keys().min_by(unknown => (@is_shut[unknown], @mentions[unknown].size))
}

// Takes `equation` as known, and subtracts it from each doubt that has its pivot.
fn Outsider.eliminate(edit self, equation: Doubt) {
  pivot = @pivot_of(equation) else return
  scale = prime - inverse(equation[pivot])
  for at in @mentions[pivot].keys() {
    factor = @doubts[at][pivot] * scale % prime
    for unknown, coefficient in equation {
      add_term(edit @doubts[at], unknown, coefficient * factor % prime)
      if @doubts[at].has(unknown) {
        @mentions[unknown].add(at)
      } else {
        _ = @mentions[unknown].swap_remove(at)
      }
    }
  }
}

fn add_term(edit doubt: Doubt, unknown: Size, amount: Coefficient) {
  total = ((doubt.get(unknown) else 0) + amount) % prime
  if total == 0 { _ = doubt.swap_remove(unknown) } else { doubt[unknown] = total }
}

// Whether the part of `a` that counts is a multiple of `b`. Both have to have `pivot`.
fn Outsider.is_multiple(self, a: Doubt, b: Doubt, pivot: Size) -> Bool {
  a.size >= b.size
    and b.all((unknown, coefficient) => {
      (a.get(unknown) else 0) * b[pivot] % prime == coefficient * a[pivot] % prime
    })
    and a.all((unknown, _) => b.has(unknown) or (@is_shut[unknown] and not @is_shut[pivot]))
}

// By Fermat's little theorem, this is `number` to the power of `prime - 2`.
fn inverse(number: Coefficient) -> Coefficient {
  var product: Coefficient = 1, square = number, exponent = prime - 2
  while exponent > 0 {
    if exponent % 2 == 1 { product = product * square % prime }
    square = square * square % prime
    exponent /= 2
  }

  product
}
