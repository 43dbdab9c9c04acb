// Finds the sums that the figures behind published changes were withheld to protect.
//
// Nothing records which those were, and a figure that gave no change needn't protect anything. But
// each is a line's sensitive figures and some of its other withheld ones, or else what a withheld
// figure would leave of a group. So this guards all such sums that say too much. They can be chosen
// in too many ways to list, and each figure is searched for one that it would give away.
import ./census { Census, Sum }
import ./leftovers { Leftovers }
import ./lines { Line, Part }
import ./outsider { Coefficient, Doubt, Outsider }
import ./publication { EarlierTable }
import ./secret { Cover, Finding }
import ./sensitivity { Policy }
import ./survey { Name }

// Cells that are always added together.
type Piece = List<Sum>

// The `core` says too much under the policy, and still does with any one of the `others`.
data Guarded { policy: Policy, core: Piece, others: List<Piece> }

pub type WithheldSums {
  guarded: List<(Guarded, Name)> = [],        // each with its publication's title
  block_of: Map<Piece, Size> = Map(),         // the block that the reader has for each piece
  guarded_by: Map<Size, List<Size>> = Map(),  // for each of those, the positions that have it
}

// The reader has the earlier tables, and mustn't have any secrets yet.
pub fn WithheldSums.new(
  census: Census,
  earlier: [EarlierTable],
  policy: Policy,
  edit reader: Outsider,
) -> WithheldSums {
  var found = Map<Guarded, Name>()
  for table in earlier {
    for each in guarded_in(table, census, policy) {
      _ = found.get_or_insert(each, table.publication)
    }
  }

  for (each, publication) in guarded_leftovers(census, earlier, reader) {
    _ = found.get_or_insert(each, publication)
  }

  var sums = WithheldSums {}
  for each, publication in found {
    others = each.others.filter(piece => not is_out(blocks_in(piece), reader))
    if others.is_empty() and is_out(blocks_in(each.core), reader) { continue }
    for piece in others + [each.core] {
      block = sums.block_of.get_or_insert_by(piece, () => {
        reader.add_block(Map.of(blocks_in(piece), block => (block, Coefficient(1))))
      })

      sums.guarded_by.get_or_insert(block, []).push(sums.guarded.size)
    }

    sums.guarded.push((Guarded { ..each, others }, publication))
  }

  sums
}

pub fn WithheldSums.is_empty(self) -> Bool { @guarded.is_empty() }

fn blocks_in(piece: Piece) -> Sum { piece.flat_map(sum => sum).sorted() }

// Whether the reader has this sum, counting the places that had no guests as 0.
fn is_out(sum: [Size], reader: Outsider) -> Bool {
  doubt = reader.doubt_about(sum)
  doubt.is_empty() or reader.is_all_shut(doubt)
}

fn guarded_in(earlier: EarlierTable, census: Census, in_force: Policy) -> List<Guarded> {
  EarlierTable { number, policy, table, .. } = earlier
  if not table.frame.is_implied { return [] }
  grid = census.sums_in(table.frame)
  var given = Set.of([Sum()]), sensitive = Set<Sum>()
  for i, sums in grid {
    for j, sum in sums {
      if table.figures[i][j] is not none {
        given.add(sum)
      } else if census.is_sensitive([sum], policy) {
        sensitive.add(sum)
      }
    }
  }

  // The planner already protects those that are still sensitive.
  loosened = sensitive.keys().filter(sum => not census.is_sensitive([sum], in_force))
  loosened.map(sum => Guarded { policy, core: [sum], others: [] })
    + lines.lines_of(number, table.frame, grid).flat_map(line => {
      guarded_among(Withheld(line, given, sensitive), census, policy)
    })
}

fn guarded_leftovers(
  census: Census,
  earlier: [EarlierTable],
  reader: Outsider,
) -> List<(Guarded, Name)> {
  frames = earlier.map(each => each.table.frame)
  periods = Set.of(frames.filter(frame => frame.is_implied).map(frame => frame.period))
  var leftovers = Leftovers(census, frames.filter(frame => periods.has(frame.period)))
  sheets = earlier.map((EarlierTable { policy, table, .. }) => {
    if not periods.has(table.frame.period) { return none }
    grid = census.sums_in(table.frame)
    leftovers.add_table(table.frame, grid, (i, j) => {
      if table.figures[i][j] is not none { return :shown }
      if not table.frame.is_implied or census.is_sensitive([grid[i][j]], policy) { return :hidden }
      if is_out(grid[i][j], reader) { :shown } else { :withheld }
    })
  })

  var found = List<(Guarded, Name)>()
  for at, EarlierTable { publication, policy, .. } in earlier {
    for sum in leftovers.behind_withheld(sheets[at] else continue) {
      if not census.is_sensitive([sum], policy) { continue }
      found.push((Guarded { policy, core: [sum], others: [] }, publication))
    }
  }

  found
}

// A line's withheld figures. A subtotal that's fit to publish may yet be subtracted, and then its
// members' figures go with it. So their sensitive ones are `optional`, and the others `needed`.
data Withheld { needed: Piece = [], optional: List<Piece> = [], fit: List<Piece> = [] }

fn Withheld.new(line: Line, given: Set<Sum>, sensitive: Set<Sum>) -> Withheld {
  var found = Withheld {}
  for Part { sum, members, .. } in line.parts {
    if given.has(sum) { continue }
    cells = if members.is_empty() { [sum] } else { members.map(member => member.sum) }
    unfit = cells.filter(cell => sensitive.has(cell))
    if sensitive.has(sum) {
      found.needed += unfit
    } else if not unfit.is_empty() {
      found.optional.push(unfit)
    }

    for cell in cells {
      if not given.has(cell) and not sensitive.has(cell) { found.fit.push([cell]) }
    }
  }

  found
}

// A sum that says too much still does without the pieces that lack its largest hotel. So a core
// needs only optional pieces that have a hotel in common, and that's usually just one.
fn guarded_among(withheld: Withheld, census: Census, policy: Policy) -> List<Guarded> {
  var choices: List<List<Piece>> = [[]]
  for piece in withheld.optional {
    choices += choices.map(chosen => chosen + [piece]).filter(more => share_a_hotel(more, census))
  }

  pieces = withheld.optional + withheld.fit
  choices.filter_map(chosen => {
    core = withheld.needed + chosen.flat_map(piece => piece)
    if not lines.is_telling(core, census, policy) { return none }
    others = pieces.filter(piece => {
      not chosen.has(piece) and still_tells(core, piece, census, policy)
    })

    Guarded { policy, core, others }
  })
}

fn still_tells(cells: Piece, more: Piece, census: Census, policy: Policy) -> Bool {
  lines.is_telling(cells + more, census, policy)
}

fn share_a_hotel(pieces: [Piece], census: Census) -> Bool {
  hotels = pieces.map(piece => sensitivity.contributors(census.returns_in(blocks_in(piece))))
  pieces.size == 1 or hotels[0].any(hotel => hotels.all(there => there.has(hotel)))
}

// Looks for a guarded sum that the reader would have without this doubt. Any other combination of
// its pieces counts too, if the core takes part.
pub fn WithheldSums.settled_by(self, doubt: Doubt, reader: Outsider, census: Census) -> Cover? {
  var touched = Set<Size>()
  for block in reader.blocks_touched_by(doubt) {
    touched.extend(@guarded_by.get(block) else continue)
  }

  for at in touched {
    (guarded, publication) = @guarded[at]
    match @search(guarded, doubt, reader, census) else continue {
      :leak(blocks) => return Cover { secret: :withheld(publication, census.named(blocks)), blocks }
      :suspects(blocks) => return Cover {
        secret: :suspected_withheld(publication, census.named(blocks)),
        blocks,
      }
    }
  }

  none
}

// A search can take exponential time if a line has many small withheld figures. One that's cut
// short errs toward hiding the figure.
const max_tries = 200

// Looks for a combination of the core and some of these others, which has the `assumed` cells.
data Attempt { others: List<Piece>, assumed: Piece }

fn WithheldSums.search(
  self,
  guarded: Guarded,
  doubt: Doubt,
  reader: Outsider,
  census: Census,
) -> Finding? {
  Guarded { policy, core, others } = guarded
  core_block = @block_of[core]
  var pending: List<Attempt> = [Attempt { others, assumed: core }], tries = 0
  while pending.pop() is some(attempt) {
    tries += 1
    if tries > max_tries { return :suspects(blocks_in(core)) }
    blocks = attempt.others.map(piece => @block_of[piece])
    var found = reader.combination_settled_by(doubt, blocks + [core_block]) else continue

    // A new combination of the others can be added to one that's out, and that has the core.
    if not found.has(core_block) and not is_out([core_block], reader) {
      found += reader.combination_settled_by(reader.doubt_about([core_block]), blocks) else continue
    }

    used = attempt.others.filter(piece => found.has(@block_of[piece]))
    more = used.flat_map(piece => piece)
    if still_tells(core, more, census, policy) { return :leak(blocks_in(core + more)) }

    // What the reader knows may turn these pieces into others that do say too much, and those would
    // lack one of these. Try each as the first that they lack.
    var assumed = copy attempt.assumed
    for piece in used {
      if assumed.has(piece[0]) { continue }
      without = attempt.others.filter(other => {
        other != piece and (assumed.has(other[0]) or still_tells(assumed, other, census, policy))
      })

      pending.push(Attempt { others: without, assumed })
      assumed += piece
      if not lines.is_telling(assumed, census, policy) { break }
    }
  }

  none
}
