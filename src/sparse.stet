// Finds the sums of too few of one district and class's hotels, over any months. No table has to
// show such a sum for it to be the difference between two that do.
import ./census { Census, Sum }
import ./outsider { Doubt, Outsider }
import ./secret { Finding }
import ./sensitivity { Policy }
import ./survey { Stint }

// The blocks that have too few hotels. A sum with too few is made only of these, but they can be
// chosen in too many ways to list, so each figure is searched for one that it would give away.
pub type SparseBlocks {
  min_contributors: Int,
  hotels: Map<Size, Set<Text>>,  // each one's contributors
  groups: List<Sum>,             // one for each district and class
  groups_of: Map<Size, List<Size>>,
}

pub fn SparseBlocks.new(census: Census, policy: Policy, stints: Set<Stint>) -> SparseBlocks {
  var hotels = Map<Size, Set<Text>>(), groups_of = Map<Size, List<Size>>()
  for block in 0..census.blocks.size {
    contributors = sensitivity.contributors(census.returns_in([block]))
    if contributors.size < policy.min_contributors { hotels[block] = contributors }
  }

  groups = census.by_place_of_hotels(hotels.keys(), stints)
  for at, blocks in groups {
    for block in blocks { groups_of.get_or_insert(block, []).push(at) }
  }

  SparseBlocks { min_contributors: policy.min_contributors, hotels, groups, groups_of }
}

// Looks for blocks that have too few hotels between them, and whose sum the reader would have
// without this doubt. Their difference, or any other combination, counts too. They're of one group,
// unless they have no hotels at all.
pub fn SparseBlocks.settled_by(self, doubt: Doubt, reader: Outsider) -> Finding? {
  if reader.is_all_shut(doubt) { return :leak(reader.blocks_in(doubt)) }

  var touched = Set<Size>()
  for block in reader.blocks_touched_by(doubt) {
    touched.extend(@groups_of.get(block) else continue)
  }

  for at in touched {
    if @search(@groups[at], doubt, reader) is some(finding) { return finding }
  }

  none
}

// A search can take exponential time if `min_contributors` is high and many hotels take turns to
// open. One that's cut short errs toward hiding the figure.
const max_tries = 200

// Looks for a combination of these blocks whose hotels include the `assumed` ones.
data Attempt { blocks: Sum, assumed: Set<Text> }

fn SparseBlocks.search(self, blocks: Sum, doubt: Doubt, reader: Outsider) -> Finding? {
  // The head is told that these blocks are a secret, so they really have too few hotels.
  claim if result is some(:leak(found)) { @hotels_in(found).size < @min_contributors }

  var pending: List<Attempt> = [Attempt { blocks, assumed: Set() }], tries = 0
  while pending.pop() is some(attempt) {
    tries += 1
    if tries > max_tries {
      return :suspects(reader.blocks_touched_by(doubt).filter(block => @hotels.has(block)).sorted())
    }

    found = reader.combination_settled_by(doubt, attempt.blocks) else continue
    hotels = @hotels_in(found)
    if hotels.size < @min_contributors { return :leak(found) }

    // These have enough hotels. But what the reader knows may turn them into other blocks that
    // don't, and those would lack one of these hotels. Try each as the first that they lack.
    var assumed = copy attempt.assumed
    for hotel in hotels.difference(attempt.assumed) {
      if assumed.size >= @min_contributors { break }
      without = attempt.blocks.filter(block => {
        not @hotels[block].has(hotel) and @hotels[block].union(assumed).size < @min_contributors
      })

      pending.push(Attempt { blocks: without, assumed })
      assumed.add(hotel)
    }
  }

  none
}

fn SparseBlocks.hotels_in(self, blocks: Sum) -> Set<Text> {
  Set.of(blocks.flat_map(block => @hotels[block].keys()))
}
