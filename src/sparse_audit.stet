// The audit's search for a district and class's sum with too few hotels, over any months.
// series.stet asks that of each figure as it's offered, and this asks it once of all the tables.
import ./census { Census }
import ./outsider { Doubt, Outsider }
import ./sensitivity

// The search can take exponential time if `fewest` is high and many hotels take turns to open. One
// that's cut short finds nothing, since refusing would leave no way to stage those tables.
const max_tries = 1_000

// Whether `after` has a combination of blocks that `before` doesn't, and that has fewer than
// `fewest` hotels in it, all from one district and class.
pub fn finds_leak(census: Census, before: Outsider, after: Outsider, fewest: Int) -> Bool {
  hotels = List.filled_by(census.blocks.size, block => sensitivity.contributors(census.returns_in([
    Size(block),
  ])))
  sparse =
    List.filled_by(hotels.size, block => Size(block)).filter(block => hotels[block].size < fewest)
  census.by_place_of_hotels(sparse).any(blocks => {
    start = Known {
      before: before.known_combinations(blocks),
      after: after.known_combinations(blocks),
    }

    search(start, hotels, fewest)
  })
}

// Each list is a basis of the combinations that a reader has, among the blocks that are still in
// question. Each of those has too few hotels, even with the `assumed` ones.
data Known { before: List<Doubt>, after: List<Doubt>, assumed: Set<Text> = Set() }

fn search(take start: Known, hotels: [Set<Text>], fewest: Int) -> Bool {
  var pending: List<Known> = [start]
  for _ in 0..max_tries {
    known = pending.pop() else break
    if known.after.size == known.before.size { continue }

    blocks = Set.of(known.after.flat_map(combination => combination.keys())).keys()
    others = Set.of(blocks.flat_map(block => hotels[block].keys())).difference(known.assumed).keys()
    if known.assumed.size + others.size < fewest { return true }

    // A leak's hotels either include this one or don't.
    hotel = others[0]
    pending.push(known.without(blocks.filter(block => hotels[block].has(hotel)), known.assumed))
    assumed = known.assumed.union(Set.of([hotel]))
    pending.push(
      known.without(blocks.filter(block => hotels[block].union(assumed).size >= fewest), assumed)
    )
  }

  false
}

fn Known.without(self, blocks: [Size], take assumed: Set<Text>) -> Known {
  Known {
    before: outsider.lacking(@before, blocks),
    after: outsider.lacking(@after, blocks),
    assumed,
  }
}
