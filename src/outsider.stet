// Follows what a reader can work out by adding and subtracting published figures, in any number of
// steps and from any number of tables.
//
// Each block's guest nights are an unknown, and each figure is the sum of some blocks. Publishing a
// figure gives the reader an equation, which we use to eliminate one unknown (Gaussian
// elimination). A sum is known once no unknown is left in it. Only which blocks are added matters,
// so this never sees a figure itself.
//
// A block is `shut` if it had no guests. It hides nothing that it's added to, so its unknown is
// eliminated last, and counts only in a doubt that has no other.
//
// A `bundle` is a sum that takes over the unknown of one of its blocks. That changes no answer, but
// figures that are made of bundles have much shorter doubts.

// Coefficients are kept modulo a prime, so that they can be divided exactly and never overflow.
pub const prime = 2_147_483_647

pub type Coefficient = Int where 0 <= it < prime

// The part of a sum that isn't known: the nonzero coefficient of each unknown that's left in it.
pub type Doubt = Map<Size, Coefficient>

pub type Outsider {
  block_count: Size,
  is_shut: List<Bool>,                     // for each block
  doubts: List<Doubt>,                     // one for each block, and then one for each secret
  mentions: List<Set<Size>>,               // for each unknown, the doubts that have it
  bundles: Map<Size, List<Size>> = Map(),  // the unknowns that stand for several blocks
}

// Blocks are numbered from 0, and a `sum` below lists the numbers of its blocks.
pub fn Outsider.new(block_count: Size, shut: [Size] = []) -> Outsider {
  var is_shut = List.filled(block_count, false)
  for block in shut { is_shut[block] = true }

  Outsider {
    block_count,
    is_shut,
    doubts: List.filled_by(block_count, block => Map.of_pairs([(block, Coefficient(1))])),
    mentions: List.filled_by(block_count, block => Set.of([block])),
  }
}

// Makes a bundle of this sum's shut blocks, and one of the rest. The reader mustn't have any
// figures yet.
pub fn Outsider.bundle(edit self, sum: [Size]) {
  for is_shut in [false, true] {
    blocks = sum.filter(block => @is_shut[block] == is_shut)
    if blocks.size < 2 { continue }
    var equation = @whole_doubt_about(blocks)
    free = equation.keys().filter(unknown => not @bundles.has(unknown))
    pivot = free.min_by(unknown => @mentions[unknown].size) else continue

    // What's subtracted from each doubt is now the sum less its own unknown, which is 0.
    scale = prime - inverse(equation[pivot])
    add_term(edit equation, pivot, prime - 1)
    @add_to_doubts(pivot, equation, scale)
    @bundles[pivot] = blocks
  }
}

// The blocks that a doubt's unknowns come to, in rising order.
pub fn Outsider.blocks_in(self, doubt: Doubt) -> List<Size> {
  var multiples = Doubt()
  for unknown, coefficient in doubt {
    for block in @bundles.get(unknown) else [unknown] {
      add_term(edit multiples, block, coefficient)
    }
  }

  multiples.keys().sorted()
}

pub fn Outsider.knows(self, sum: [Size]) -> Bool { @doubt_about(sum).is_empty() }

pub fn Outsider.learn(edit self, sum: [Size]) { @eliminate(@whole_doubt_about(sum)) }

// Treats these multiples of blocks as one more block, and returns its number. The reader mustn't
// have any secrets yet.
pub fn Outsider.add_block(edit self, multiples: Doubt) -> Size {
  require @doubts.size == @block_count

  var doubt = Doubt()
  for block, multiple in multiples {
    for unknown, coefficient in @doubts[block] {
      add_term(edit doubt, unknown, multiple * coefficient % prime)
    }
  }

  @add_doubt(doubt)
  @is_shut.push(false)
  @mentions.push(Set())
  @block_count += 1
  @block_count - 1
}

// Has `secret_settled_by` watch this sum. Secrets are numbered from 0 as they're added.
pub fn Outsider.add_secret(edit self, sum: [Size]) { @add_doubt(@whole_doubt_about(sum)) }

fn Outsider.add_doubt(edit self, take doubt: Doubt) {
  doubt.shrink_to_fit()  // since most of its blocks' unknowns may have canceled
  for unknown, _ in doubt { @mentions[unknown].add(@doubts.size) }

  @doubts.push(doubt)
}

// Returns the first secret that's still unknown, and that the reader would have without this doubt.
pub fn Outsider.secret_settled_by(self, doubt: Doubt) -> Size? {
  pivot = try @pivot_of(doubt)

  // One more equation settles just those doubts that are multiples of it.
  settled = @mentions[pivot].keys()
    .filter(at => at >= @block_count and @is_multiple(@doubts[at], doubt, pivot))
  (try settled.min()) - @block_count
}

// Whether this sum is still unknown, and the reader would have it without this doubt.
pub fn Outsider.is_settled_by(self, doubt: Doubt, sum: [Size]) -> Bool {
  pivot = doubt.keys().first() else return false
  other = @doubt_about(sum)
  other.has(pivot) and @is_multiple(other, doubt, pivot)
}

// Any combination that this doubt would settle has one of these blocks.
pub fn Outsider.blocks_touched_by(self, doubt: Doubt) -> List<Size> {
  @blocks_that_mention(@pivot_of(doubt) else return [])
}

fn Outsider.blocks_that_mention(self, unknown: Size) -> List<Size> {
  @mentions[unknown].keys().filter(at => at < @block_count)
}

// Any combination that this doubt would settle has one of these blocks, unless the `given` ones are
// enough for that. None of these is given.
pub fn Outsider.blocks_needed_beside(self, doubt: Doubt, given: [Size]) -> List<Size> {
  weights = @witness(doubt, given) else return []
  Set.of(weights.keys().flat_map(unknown => @blocks_that_mention(unknown)))
    .keys()
    .filter(block => weighted(weights, unknown => @doubts[block].get(unknown)) != 0)
}

// Looks for weights of some unknowns, under which each of these blocks' doubts adds up to 0 and
// this one doesn't. They show that it isn't made of those doubts.
//
// A doubt may have thousands of unknowns, and two or three are usually enough. So this solves for
// multiples of the blocks that match the doubt in one more unknown at a time, until there are none.
fn Outsider.witness(self, doubt: Doubt, blocks: [Size]) -> Doubt? {
  // An unknown's equation has its coefficient in each block, and then in the doubt, under `target`.
  // After that comes a marker, which shows where the equation has been added.
  target = @block_count
  var basis = List<(Size, Doubt)>()
  loop {
    unknown = try @mismatch(doubt, blocks, solution(basis, target))
    var equation = Doubt()
    for block in blocks {
      if @mentions[unknown].has(block) { equation[block] = @doubts[block][unknown] }
    }

    add_term(edit equation, target, doubt.get(unknown) else 0)
    equation[target + 1 + unknown] = 1
    row = reduced(equation, basis)
    lead = row.keys().first_where(key => key < target) else {
      markers = row.entry_list().filter(term => term.key > target)
      return Map.of(markers, term => (Size(term.key - target - 1), term.value))
    }

    basis.push((lead, row))
  }
}

// Returns multiples of the rows' leads, under which each row adds up to its `target` term.
fn solution(basis: [(Size, Doubt)], target: Size) -> Doubt {
  var multiples = Doubt()
  for (lead, row) in reverse basis {
    missing = (row.get(target) else 0) + prime - weighted(multiples, block => row.get(block))
    add_term(edit multiples, lead, missing % prime * inverse(row[lead]) % prime)
  }

  multiples
}

// Finds an unknown that counts, and in which this doubt differs from these multiples of `blocks`.
// It passes over the blocks' own unknowns, since each of those can be matched by itself.
fn Outsider.mismatch(self, doubt: Doubt, blocks: [Size], multiples: Doubt) -> Size? {
  for unknown, coefficient in doubt {
    found = weighted(multiples, block => @doubts[block].get(unknown))
    if found != coefficient and not @is_own(unknown, blocks) { return unknown }
  }

  for used, _ in multiples {
    for unknown, _ in @doubts[used] {
      if @is_shut[unknown] or doubt.has(unknown) { continue }
      found = weighted(multiples, block => @doubts[block].get(unknown))
      if found != 0 and not @is_own(unknown, blocks) { return unknown }
    }
  }

  none
}

fn Outsider.is_own(self, unknown: Size, blocks: [Size]) -> Bool {
  blocks.has(unknown) and not @bundles.has(unknown)
}

fn weighted(weights: Doubt, value_of: fn(Size) -> Coefficient?) -> Coefficient {
  var total: Coefficient = 0
  for key, weight in weights { total = (total + weight * (value_of(key) else 0)) % prime }

  total
}

// Looks for multiples of some of these blocks whose total is still unknown, and that the reader
// would have without this doubt. Returns the blocks that take part, in rising order.
pub fn Outsider.combination_settled_by(self, doubt: Doubt, blocks: [Size]) -> List<Size>? {
  // Most doubts fail this test, which is much quicker than what follows.
  if doubt.is_empty() or @witness(doubt, blocks) is not none { return none }

  // A marker for each block, numbered after the unknowns, shows where its doubt has been added.
  var basis = List<(Size, Doubt)>()
  for block in blocks {
    var marked = @part_that_counts(@doubts[block])
    marked[@block_count + block] = 1
    row = reduced(marked, basis)
    if row.keys().first_where(unknown => unknown < @block_count) is some(lead) {
      basis.push((lead, row))
    }
  }

  rest = reduced(doubt, basis).keys()
  if rest.any(unknown => unknown < @block_count) { return none }
  rest.map(marker => Size(marker - @block_count)).sorted()
}

// Returns a basis of the combinations of these blocks that the reader has. Each gives the multiple
// of every block that takes part.
pub fn Outsider.known_combinations(self, blocks: [Size]) -> List<Doubt> {
  var basis = List<(Size, Doubt)>(), known = List<Doubt>()
  for block in blocks {
    var marked = copy @doubts[block]
    marked[@block_count + block] = 1
    row = reduced(marked, basis)
    match row.keys().first_where(unknown => unknown < @block_count) {
      some(lead) => basis.push((lead, row))
      none =>
        known.push(Map.of(row.entry_list(), term => (Size(term.key - @block_count), term.value)))
    }
  }

  known
}

// Returns the rarest unknown of every combination of these blocks that's still unknown. So if two
// lists of blocks have none of these in common, no such combination of one has the doubt of one of
// the other.
pub fn Outsider.rarest_unknowns(self, blocks: [Size]) -> List<Size> {
  var basis = List<(Size, Doubt)>()
  for block in blocks {
    row = reduced(@doubts[block], basis)
    lead = row.keys().min_by(unknown => (@mentions[unknown].size, unknown)) else continue
    basis.push((lead, row))
  }

  basis.map(((lead, _)) => lead)
}

// From a basis of combinations, makes one of those among them that have none of these blocks.
pub fn lacking(take combinations: List<Doubt>, blocks: [Size]) -> List<Doubt> {
  for block in blocks {
    at = combinations.find_where(combination => combination.has(block)) else continue
    lead = [(block, combinations.swap_remove(at))]
    for edit combination in combinations { combination = reduced(combination, lead) }
  }

  combinations
}

// Subtracts enough of each row to remove its lead, an unknown that no later row has.
fn reduced(take doubt: Doubt, basis: [(Size, Doubt)]) -> Doubt {
  for (lead, row) in basis {
    amount = doubt.get(lead) else continue
    factor = amount * (prime - inverse(row[lead])) % prime
    for unknown, coefficient in row { add_term(edit doubt, unknown, coefficient * factor % prime) }
  }

  doubt
}

pub fn Outsider.doubt_about(self, sum: [Size]) -> Doubt {
  @part_that_counts(@whole_doubt_about(sum))
}

// Whether all that the reader would gain without this doubt is a combination of shut blocks.
pub fn Outsider.is_all_shut(self, doubt: Doubt) -> Bool {
  not doubt.is_empty() and doubt.all((unknown, _) => @is_shut[unknown])
}

fn Outsider.part_that_counts(self, take doubt: Doubt) -> Doubt {
  if not @is_all_shut(doubt) { doubt.retain((unknown, _) => not @is_shut[unknown]) }
  doubt
}

fn Outsider.whole_doubt_about(self, sum: [Size]) -> Doubt {
  var doubt = Doubt()
  for block in sum {
    for unknown, coefficient in @doubts[block] { add_term(edit doubt, unknown, coefficient) }
  }

  doubt
}

// Eliminating the rarest unknown keeps the other doubts short.
fn Outsider.pivot_of(self, doubt: Doubt) -> Size? {
  doubt.keys().min_by(unknown => (@is_shut[unknown], @mentions[unknown].size))
}

// Takes `equation` as known, and subtracts it from each doubt that has its pivot.
fn Outsider.eliminate(edit self, equation: Doubt) {
  pivot = @pivot_of(equation) else return
  @add_to_doubts(pivot, equation, prime - inverse(equation[pivot]))
  @mentions[pivot].shrink_to_fit()
}

// Adds `equation` to each doubt that has `pivot`, `scale` times as often as it has that.
fn Outsider.add_to_doubts(edit self, pivot: Size, equation: Doubt, scale: Int) {
  for at in @mentions[pivot].keys() {
    (factor, size_before) = (@doubts[at][pivot] * scale % prime, @doubts[at].size)
    for unknown, coefficient in equation {
      edit term = @doubts[at].get_or_insert(unknown, 0)
      if term == 0 { @mentions[unknown].add(at) }
      term = (term + coefficient * factor) % prime
      if term == 0 {
        _ = @doubts[at].swap_remove(unknown)
        _ = @mentions[unknown].swap_remove(at)
      }
    }

    if @doubts[at].size < size_before / 2 { @doubts[at].shrink_to_fit() }
  }
}

fn add_term(edit doubt: Doubt, unknown: Size, amount: Coefficient) {
  total = ((doubt.get(unknown) else 0) + amount) % prime
  if total == 0 { _ = doubt.swap_remove(unknown) } else { doubt[unknown] = total }
}

// Whether the part of `a` that counts is a multiple of `b`. Both have to have `pivot`.
fn Outsider.is_multiple(self, a: Doubt, b: Doubt, pivot: Size) -> Bool {
  a.size >= b.size
    and b.all((unknown, coefficient) => {
      (a.get(unknown) else 0) * b[pivot] % prime == coefficient * a[pivot] % prime
    })
    and a.all((unknown, _) => b.has(unknown) or (@is_shut[unknown] and not @is_shut[pivot]))
}

// By Fermat's little theorem, this is `number` to the power of `prime - 2`.
fn inverse(number: Coefficient) -> Coefficient {
  if number == 1 or number == prime - 1 { return number }  // as most are
  var product: Coefficient = 1, square = number, exponent = prime - 2
  while exponent > 0 {
    if exponent % 2 == 1 { product = product * square % prime }
    square = square * square % prime
    exponent /= 2
  }

  product
}
