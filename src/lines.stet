// A table's lines, each of which adds up to a total, and what the blanks of one would say.
import ./census { Census, Sum }
import ./layout { Frame, Heading }
import ./secret { Secret, Spot }
import ./sensitivity { Policy }

// A row, a column, or a subtotal and its members. `spot` is its total's. `remainder` names what's
// left when its figures are subtracted from that, unless there are subtotals.
pub data Line { parts: List<Part>, total: Sum, spot: Spot, remainder: Secret? }

// Only a subtotal has `members`.
pub data Part { heading: Heading, sum: Sum, members: List<Part> }

// What's left of its parts after subtracting each visible one, and each visible member of the rest.
pub fn Line.blanks(self, is_hidden: fn(Sum) -> Bool) -> List<Part> {
  @parts.filter(part => is_hidden(part.sum)).flat_map(part => {
    if part.members.is_empty() {
      [part]
    } else {
      part.members.filter(member => is_hidden(member.sum))
    }
  })
}

// `grid` has the sum of each of this frame's cells.
pub fn lines_of(table: Size, frame: Frame, grid: [List<Sum>]) -> List<Line> {
  var lines = List<Line>()
  for i, row in frame.rows {
    lines += lines_along(frame.columns, grid[i], :blanks_in_row(table, row), column => {
      Spot { table, row, column }
    })
  }

  for j, column in frame.columns {
    sums = grid.map(in_row => in_row[j])
    lines += lines_along(frame.rows, sums, :blanks_in_column(table, column), row => {
      Spot { table, row, column }
    })
  }

  lines
}

// The lines of one row or column: one for each subtotal, and then one for the whole of it.
fn lines_along(
  headings: [Heading],
  sums: [Sum],
  take remainder: Secret,
  spot_of: fn(Heading) -> Spot,
) -> List<Line> {
  var lines = List<Line>(), parts = List<Part>()
  for at, heading in headings[..headings.size - 1] {
    // A subtotal's members come just before it.
    own = Set.of(heading.members())
    others = parts.find_last_where(part => not own.has(part.heading))
    members = parts.split_off(others.map(last => last + 1) else 0)
    if not members.is_empty() {
      lines.push(Line { parts: members, total: sums[at], spot: spot_of(heading), remainder: none })
    }

    parts.push(Part { heading, sum: sums[at], members })
  }

  lines + [
    Line {
      parts,
      total: sums[sums.size - 1],
      spot: spot_of(:total),
      remainder: if lines.is_empty() { remainder } else { none },
    },
  ]
}

// Whether the sum of these blanks is sensitive itself, or is once a hotel that's alone in some of
// them has subtracted those.
pub fn is_telling(blanks: [Sum], census: Census, policy: Policy) -> Bool {
  if census.is_sensitive(blanks, policy) { return true }
  owned = blanks.map(sum => (sum, sole_contributor(sum, census)))
  Set.of(owned.filter_map(((_, owner)) => owner)).any(insider => {
    others = owned.filter(((_, owner)) => owner != some(insider)).map(((sum, _)) => sum)
    census.is_sensitive(others, policy)
  })
}

fn sole_contributor(sum: Sum, census: Census) -> Text? {
  [hotel] = sensitivity.contributors(census.returns_in(sum)).keys() else return none
  hotel
}
