// The audit's searches for a sum with too few hotels, over any months. sparse.stet and pairs.stet
// ask that of each figure as it's offered, and these ask it once of all the tables.
import ./census { Census, Sum }
import ./outsider { Doubt, Outsider }
import ./sensitivity
import ./survey { Stint }

// The search can take exponential time if `fewest` is high and many hotels take turns to open. One
// that's cut short finds nothing, since refusing would leave no way to stage those tables.
const max_tries = 1_000

// Whether `after` has a combination of blocks that `before` doesn't, and that has fewer than
// `fewest` hotels in it, all from one district and class.
pub fn finds_leak(
  census: Census,
  before: Outsider,
  after: Outsider,
  fewest: Int,
  stints: Set<Stint>,
) -> Bool {
  hotels = List.filled_by(census.blocks.size, block => sensitivity.contributors(census.returns_in([
    Size(block),
  ])))
  sparse =
    List.filled_by(hotels.size, block => Size(block)).filter(block => hotels[block].size < fewest)
  census.by_place_of_hotels(sparse, stints).any(blocks => {
    start = Known {
      before: before.known_combinations(blocks),
      after: after.known_combinations(blocks),
    }

    search(start, hotels, fewest)
  })
}

// Each list is a basis of the combinations that a reader has, among the blocks that are still in
// question. Each of those has too few hotels, even with the `assumed` ones.
data Known { before: List<Doubt>, after: List<Doubt>, assumed: Set<Text> = Set() }

fn search(take start: Known, hotels: [Set<Text>], fewest: Int) -> Bool {
  var pending: List<Known> = [start]
  for _ in 0..max_tries {
    known = pending.pop() else break
    if known.after.size == known.before.size { continue }

    blocks = Set.of(known.after.flat_map(combination => combination.keys())).keys()
    others = Set.of(blocks.flat_map(block => hotels[block].keys())).difference(known.assumed).keys()
    if known.assumed.size + others.size < fewest { return true }

    // A leak's hotels either include this one or don't.
    hotel = others[0]
    pending.push(known.without(blocks.filter(block => hotels[block].has(hotel)), known.assumed))
    assumed = known.assumed.union(Set.of([hotel]))
    pending.push(
      known.without(blocks.filter(block => hotels[block].union(assumed).size >= fewest), assumed)
    )
  }

  false
}

fn Known.without(self, blocks: [Size], take assumed: Set<Text>) -> Known {
  Known {
    before: outsider.lacking(@before, blocks),
    after: outsider.lacking(@after, blocks),
    assumed,
  }
}

// Whether `after` has a combination of blocks that `before` doesn't, and that has one hotel or two
// in it, from anywhere.
pub fn finds_pair_leak(census: Census, before: Outsider, after: Outsider) -> Bool {
  var blocks_of = Map<List<Text>, Sum>()
  for block in 0..census.blocks.size {
    hotels = sensitivity.contributors(census.returns_in([block])).keys().sorted()
    if 1 <= hotels.size <= 2 { blocks_of.get_or_insert(hotels, []).push(block) }
  }

  // If two hotels share no block, a combination of both is only more than one of each if their
  // doubts cancel. That takes a rarest unknown in common, so most pairs needn't be tried.
  var groups = Set.of(blocks_of.keys()), hotels_with = Map<Size, List<Text>>()
  for hotels, blocks in blocks_of {
    [hotel] = hotels else continue
    for unknown in after.rarest_unknowns(blocks) {
      edit others = hotels_with.get_or_insert(unknown, [])
      for other in others { groups.add([hotel, other].sorted()) }

      others.push(hotel)
    }
  }

  groups.any(hotels => {
    parts = Set.of(hotels.map(hotel => List.filled(1, hotel)) + [hotels])
    blocks = parts.keys().flat_map(part => blocks_of.get(part) else [])
    count = after.known_combinations(blocks).size
    count > 0 and count > before.known_combinations(blocks).size
  })
}
