// A slow, plain way to choose a release's blanks, on the reader's vectors. It shares no logic with
// suppression.stet, and hides a figure only if that very figure would give a secret away.
import ./algebra
import ./archive { Archive }
import ./layout { Frame }
import ./reader { Guarded, Seen, added, counts_in, says_too_much }
import ./secret { Secret }
import ./sensitivity { Policy }
import ./survey { Return }

// Why a figure was hidden: what the reader had when it was offered, and the lines whose blanks' sum
// it would have given them.
pub data Hiding { known: List<List<Int>> = [], remainders: List<Remainder> = [] }

// What's left of a line's total or of a group's figure. Only a plain row's or column's has a name.
pub data Remainder { name: Secret?, counts: List<Int>, is_of_group: Bool = false }

// Returns the `counts` of each cell that has to be hidden. For each implied frame, `changing` has
// those that would give a change, which are offered first.
pub fn blanks_for(
  frames: [Frame],
  archive: Archive,
  filed: [Return],
  policy: Policy,
  changing: [Set<List<Int>>] = [],
) -> Map<List<Int>, Hiding> {
  cells = Set.of(frames.flat_map(frame => cells_in(frame, filed))).keys()
  var hidden =
    Map.of(cells.filter(cell => says_too_much(cell, filed, policy)), cell => (cell, Hiding {}))

  earlier = archive.tables()
  earlier_cells = reader.cells_of(earlier, filed)
  shown_earlier = reader.shown_in(earlier, filed)
  all_frames = earlier.map(table => table.frame) + frames
  periods = all_frames.map(frame => frame.period)
  secrets = reader.sensitive_cells(all_frames, filed, policy)
    + reader.blanks_of(earlier, filed)
    + reader.sensitive_sums(periods, filed, policy)
  sparse = reader.sparse_groups(filed, policy.min_contributors)
  shut = reader.shut_sums(filed)
  largest_first = cells.sorted_by(cell => {
    (
      not changing.any(chosen => chosen.has(cell)),
      -reader.nights(cell, filed),
      -block_count(cell, filed),
    )
  })

  var remainders = Set<Remainder>(), guarded: List<Guarded>? = none
  loop {
    // The second reader also counts the places that had no guests as 0.
    var known = reader.known_from(earlier_cells), with_shut = algebra.echelon(known + shut)
    for cell in largest_first {
      if hidden.has(cell) or algebra.follows_from(known, cell) { continue }
      told = remainders.keys().filter(left => {
        algebra.adds(known, cell, left.counts) or algebra.adds(with_shut, cell, left.counts)
      })

      if not told.is_empty()
          or algebra.follows_from(with_shut, cell)
          or secrets.any(sum => algebra.adds(with_shut, cell, sum))
          or sparse.any(sums => algebra.can_derive(with_shut + sums, cell))
          or (guarded else []).any(each => gives_away(cell, each, with_shut, filed)) {
        hidden[cell] = Hiding { known, remainders: told }
      } else {
        known = algebra.echelon(known + [cell])
        with_shut = algebra.echelon(with_shut + [cell])
      }
    }

    count_before = remainders.size

    // Readers get only the figures that give a change, and those may leave other sums.
    for only_changing in [false, true] {
      if remainders.size > count_before or (only_changing and changing.is_empty()) { break }
      lacking = Set.of(cells.filter(cell => {
        hidden.has(cell) or (only_changing and not changing.any(chosen => chosen.has(cell)))
      }))

      remainders.extend(telling_remainders(frames, lacking, filed, policy))
      if remainders.size > count_before { break }
      leftovers = reader.sensitive_leftovers(all_frames, (table, cell) => {
        if table < earlier.size { return shown_earlier[table].has(cell) }
        not hidden.has(cell) and (not only_changing or changing[table - earlier.size].has(cell))
      }, filed, policy)

      for counts in leftovers {
        remainders.add(Remainder { name: none, counts, is_of_group: true })
      }
    }

    if remainders.size > count_before { continue }
    if guarded is not none { return hidden }
    guarded = reader.guarded_in(archive, filed)
  }
}

fn telling_remainders(
  frames: [Frame],
  lacking: Set<List<Int>>,
  filed: [Return],
  policy: Policy,
) -> List<Remainder> {
  reader.lines_in(frames, filed, subtotal => lacking.has(subtotal)).filter_map(line => {
    if lacking.has(line.cells[line.cells.size - 1]) { return none }
    blanks =
      line.cells.filter(cell => lacking.has(cell)).map(counts => Seen { counts, figure: none })
    if not reader.is_telling(blanks, filed, policy) { return none }
    Remainder { name: line.name, counts: added(blanks, filed) }
  })
}

fn gives_away(cell: List<Int>, guarded: Guarded, known: List<List<Int>>, filed: [Return]) -> Bool {
  (core, given) = (reader.total_of(guarded.core, filed), known + guarded.others)
  algebra.can_derive(given + [core], cell) and algebra.can_derive(given + [cell], core)
}

fn cells_in(frame: Frame, filed: [Return]) -> List<List<Int>> {
  frame.rows.flat_map(
    row => frame.columns.map(column => counts_in(frame.period, row, column, filed))
  )
}

fn block_count(counts: [Int], filed: [Return]) -> Int {
  Set.of(
    List.filled_by(filed.size, at => at).filter(at => counts[at] == 1).map(at => filed[at].block)
  ).size
}
