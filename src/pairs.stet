// Finds the combinations that hold the guests of just one hotel or two, whatever their districts,
// classes and months. Either of two hotels could take its own figures out, and have the other's.
import ./census { Census, Sum }
import ./outsider { Doubt, Outsider }
import ./secret { Finding }
import ./sensitivity

// Two hotels' numbers, the lower first. A hotel that's alone is paired with itself.
type Pair = (Size, Size)

// How many pairs one release may try, which takes about 10 s. slow/largest.sh tries some 40,000.
pub const max_tries = 1_000_000

// The blocks that have one hotel or two. Such a combination is made only of these.
pub type PairBlocks {
  pair_of: Map<Size, Pair>,
  blocks_of: Map<Pair, Sum>,
  tries_left: Size,
  real: Set<Size> = Set(),          // the census's blocks among them, before any narrowing
  made_of: Map<Size, Sum> = Map(),  // the blocks that `narrow` added
}

pub fn PairBlocks.new(census: Census, tries: Size) -> PairBlocks {
  var found = PairBlocks { pair_of: Map(), blocks_of: Map(), tries_left: tries }
  var numbers = Map<Text, Size>()
  for block in 0..census.blocks.size {
    hotels = sensitivity.contributors(census.returns_in([block]))
      .map(hotel => Size(numbers.get_or_insert(hotel, numbers.size)))
    pair = pair_from(hotels) else continue
    found.add(block, pair)
    found.real.add(block)
  }

  found
}

fn PairBlocks.add(edit self, block: Size, pair: Pair) {
  @pair_of[block] = pair
  @blocks_of.get_or_insert(pair, []).push(block)
}

// Replaces the blocks with just those combinations of them that `fullest` has, who must know all
// that this reader ever will. Searches then find the same leaks, in far fewer and quicker tries.
pub fn PairBlocks.narrow(edit self, fullest: Outsider, edit reader: Outsider) {
  wide = copy self
  (@pair_of, @blocks_of) = (Map(), Map())
  for pair in wide.linked_pairs(fullest) {
    for multiples in fullest.known_combinations(wide.blocks_within(pair)) {
      hotels = multiples.keys().flat_map(block => [wide.pair_of[block].0, wide.pair_of[block].1])
      if pair_from(hotels) != some(pair) { continue }  // It's one hotel's own.
      block = reader.add_block(multiples)
      @add(block, pair)
      @made_of[block] = multiples.keys()
    }
  }
}

// The pairs of which this reader may have a combination that isn't just one of each hotel. Their
// hotels share a block, or else their doubts cancel, which takes a rarest unknown in common.
fn PairBlocks.linked_pairs(self, reader: Outsider) -> Set<Pair> {
  var linked = Set.of(@blocks_of.keys()), hotels_with = Map<Size, List<Size>>()
  for (hotel, second), blocks in @blocks_of {
    if hotel != second { continue }
    for unknown in reader.rarest_unknowns(blocks) {
      edit others = hotels_with.get_or_insert(unknown, [])
      for other in others { linked.add((min(hotel, other), max(hotel, other))) }

      others.push(hotel)
    }
  }

  linked
}

fn pair_from(hotels: [Size]) -> Pair? {
  (low, high) = (try hotels.min(), try hotels.max())
  if hotels.all(hotel => hotel == low or hotel == high) { (low, high) } else { none }
}

// Looks for a combination of one hotel or two that the reader would have without this doubt.
pub fn PairBlocks.search(edit self, doubt: Doubt, reader: Outsider) -> Finding? {
  touched = reader.blocks_touched_by(doubt)
  var pending = touched.filter_map(block => @pair_of.get(block)), tried = Set<Pair>()
  while pending.pop() is some(pair) {
    if not tried.add(pair) { continue }
    if @tries_left == 0 {
      return :suspects(touched.filter(block => @real.has(block)).sorted())
    }

    @tries_left -= 1

    blocks = @blocks_within(pair)
    if reader.combination_settled_by(doubt, blocks) is some(found) {
      return :leak(
        Set.of(found.flat_map(block => @made_of.get(block) else [block])).keys().sorted()
      )
    }

    if pair.0 != pair.1 { continue }

    // There's room for a second hotel.
    for block in reader.blocks_needed_beside(doubt, blocks) {
      (low, high) = @pair_of.get(block) else continue
      pending.push(pair_from([pair.0, low, high]) else continue)
    }
  }

  none
}

// The blocks that have no other hotel.
fn PairBlocks.blocks_within(self, pair: Pair) -> Sum {
  (low, high) = pair
  Set.of([(low, low), (high, high), pair]).keys().flat_map(each => @blocks_of.get(each) else [])
}
