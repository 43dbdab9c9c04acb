// Follows what a reader can work out by adding and subtracting published figures, in any number of
// steps and from any number of tables.
//
// Each block's guest nights are an unknown, and each figure is the sum of some blocks. Publishing a
// figure gives the reader an equation, which we use to eliminate one unknown (Gaussian
// elimination). A sum is known once no unknown is left in it. Only which blocks are added matters,
// so this never sees a figure itself.

// Coefficients are kept modulo a prime, so that they can be divided exactly and never overflow.
const prime = 2_147_483_647

type Coefficient = Int where 0 <= it < prime

// The part of a sum that isn't known: the nonzero coefficient of each unknown that's left in it.
type Doubt = Map<Size, Coefficient>

pub type Outsider {
  block_count: Size,
  doubts: List<Doubt>,        // one for each block, and then one for each secret
  mentions: List<Set<Size>>,  // for each unknown, the doubts that have it
}

// Blocks are numbered from 0, and a `sum` below lists the numbers of its blocks.
pub fn Outsider.new(block_count: Size) -> Outsider {
  Outsider {
    block_count,
    doubts: List.filled_by(block_count, block => Map.of_pairs([(block, Coefficient(1))])),
    mentions: List.filled_by(block_count, block => Set.of([block])),
  }
}

pub fn Outsider.knows(self, sum: [Size]) -> Bool { @doubt_about(sum).is_empty() }

pub fn Outsider.learn(edit self, sum: [Size]) { @eliminate(@doubt_about(sum)) }

// Has `offer` keep this sum unknown, if it still is. Secrets are numbered from 0 as they're added.
pub fn Outsider.add_secret(edit self, sum: [Size]) {
  doubt = @doubt_about(sum)
  for unknown, _ in doubt { @mentions[unknown].add(@doubts.size) }

  @doubts.push(doubt)
}

// Returns the first secret that this sum would give away. If there's none, the reader learns the
// sum.
pub fn Outsider.offer(edit self, sum: [Size]) -> Size? {
  doubt = @doubt_about(sum)
  pivot = try @pivot_of(doubt)

  // One more equation settles just those doubts that are multiples of it.
  exposed = @mentions[pivot].keys()
    .filter(at => at >= @block_count and is_multiple(@doubts[at], doubt, pivot))
  if exposed.min() is some(first) { return first - @block_count }

  @eliminate(doubt)
  none
}

fn Outsider.doubt_about(self, sum: [Size]) -> Doubt {
  var doubt = Doubt()
  for block in sum {
    for unknown, coefficient in @doubts[block] { add_term(edit doubt, unknown, coefficient) }
  }

  doubt
}

// Eliminating the rarest unknown keeps the other doubts short.
fn Outsider.pivot_of(self, doubt: Doubt) -> Size? {
  doubt.keys().min_by(unknown => @mentions[unknown].size)
}

// Takes `equation` as known, and subtracts it from each doubt that has its pivot.
fn Outsider.eliminate(edit self, equation: Doubt) {
  pivot = @pivot_of(equation) else return
  scale = prime - inverse(equation[pivot])
  for at in @mentions[pivot].keys() {
    factor = @doubts[at][pivot] * scale % prime
    for unknown, coefficient in equation {
      add_term(edit @doubts[at], unknown, coefficient * factor % prime)
      if @doubts[at].has(unknown) {
        @mentions[unknown].add(at)
      } else {
        _ = @mentions[unknown].swap_remove(at)
      }
    }
  }
}

fn add_term(edit doubt: Doubt, unknown: Size, amount: Coefficient) {
  total = ((doubt.get(unknown) else 0) + amount) % prime
  if total == 0 { _ = doubt.swap_remove(unknown) } else { doubt[unknown] = total }
}

// Both have to have `pivot`.
fn is_multiple(a: Doubt, b: Doubt, pivot: Size) -> Bool {
  a.size == b.size and b.all((unknown, coefficient) => {
    (a.get(unknown) else 0) * b[pivot] % prime == coefficient * a[pivot] % prime
  })
}

// By Fermat's little theorem, this is `number` to the power of `prime - 2`.
fn inverse(number: Coefficient) -> Coefficient {
  var product: Coefficient = 1, square = number, exponent = prime - 2
  while exponent > 0 {
    if exponent % 2 == 1 { product = product * square % prime }
    square = square * square % prime
    exponent /= 2
  }

  product
}
