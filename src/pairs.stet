// Finds the combinations that hold the guests of just one hotel or two, whatever their districts,
// classes and months. Either of two hotels could take its own figures out, and have the other's.
import ./census { Census, Sum }
import ./outsider { Doubt, Outsider }
import ./sensitivity

// Two hotels' numbers, the lower first. A hotel that's alone is paired with itself.
type Pair = (Size, Size)

// How many pairs one release may try, which takes about 10 s. slow/largest.sh tries some 40,000.
pub const max_tries = 1_000_000

// The blocks that have one hotel or two. Such a combination is made only of these.
pub type PairBlocks { pair_of: Map<Size, Pair>, blocks_of: Map<Pair, Sum>, tries_left: Size }

pub fn PairBlocks.new(census: Census, tries: Size) -> PairBlocks {
  var found = PairBlocks { pair_of: Map(), blocks_of: Map(), tries_left: tries }
  var numbers = Map<Text, Size>()
  for block in 0..census.blocks.size {
    hotels = sensitivity.contributors(census.returns_in([block]))
      .map(hotel => Size(numbers.get_or_insert(hotel, numbers.size)))
    pair = pair_from(hotels) else continue
    found.pair_of[block] = pair
    found.blocks_of.get_or_insert(pair, []).push(block)
  }

  found
}

fn pair_from(hotels: [Size]) -> Pair? {
  (low, high) = (try hotels.min(), try hotels.max())
  if hotels.all(hotel => hotel == low or hotel == high) { (low, high) } else { none }
}

pub type Finding =
  | leak(Sum)      // The reader would have a combination of these blocks.
  | suspects(Sum)  // The tries have run out. If there's a leak, it has one of these.

// Looks for a combination of one hotel or two that the reader would have without this doubt.
pub fn PairBlocks.search(edit self, doubt: Doubt, reader: Outsider) -> Finding? {
  suspects = reader.blocks_touched_by(doubt).filter(block => @pair_of.has(block))
  var pending = suspects.map(block => @pair_of[block]), tried = Set<Pair>()
  while pending.pop() is some(pair) {
    if not tried.add(pair) { continue }
    if @tries_left == 0 { return :suspects(suspects.sorted()) }
    @tries_left -= 1

    blocks = @blocks_within(pair)
    if reader.combination_settled_by(doubt, blocks) is some(found) { return :leak(found) }
    if pair.0 != pair.1 { continue }

    // There's room for a second hotel.
    for block in reader.blocks_needed_beside(doubt, blocks) {
      (low, high) = @pair_of.get(block) else continue
      pending.push(pair_from([pair.0, low, high]) else continue)
    }
  }

  none
}

// The blocks that have no other hotel.
fn PairBlocks.blocks_within(self, pair: Pair) -> Sum {
  (low, high) = pair
  Set.of([(low, low), (high, high), pair]).keys().flat_map(each => @blocks_of.get(each) else [])
}
