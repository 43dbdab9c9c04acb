// Chooses the further cells to hide, so that the sensitive ones can't be worked out.
//
// It offers a release's figures to an `Outsider`, largest first, and hides each one that would give
// a secret away. So totals are the last to be lost. A cell that's hidden this way can't be worked
// out either, since whoever had it would have the secret too.
import ./census { Census, Sum }
import ./layout { Frame, Heading }
import ./outsider { Outsider }
import ./sensitivity { Policy }
import ./survey { Block, Return }

// Where a cell is. `table` counts from 0.
pub data Spot { table: Size, row: Heading, column: Heading }

// Something that a reader mustn't be able to work out.
pub type Secret =
  | cell(Spot)
  | block(Block)  // which no table shows, but which may be the difference between two that do

pub type Plan { census: Census, covers: Map<Sum, Secret> }

// If the cell that holds these returns has to be hidden to protect a secret, returns that secret.
pub fn Plan.secret_behind(self, filed: [Return]) -> Secret? { @covers.get(@census.sum_of(filed)) }

// A figure of the release. It may be in several cells, and `spot` is the first.
data Figure { sum: Sum, spot: Spot, nights: Int, is_sensitive: Bool }

pub fn plan(frames: [Frame], filed: [Return], policy: Policy) -> Plan {
  census = Census(filed)
  figures = figures_in(frames.map(frame => census.sums_in(frame)), frames, census, policy)

  var secrets = Map<Sum, Secret>()
  for figure in figures {
    if figure.is_sensitive { secrets[figure.sum] = :cell(figure.spot) }
  }

  for number, block in census.blocks {
    if is_sensitive([number], census, policy) { _ = secrets.get_or_insert([number], :block(block)) }
  }

  // Of two equal figures, one may be a total that adds only zeros to the other.
  candidates = figures
    .filter(figure => not figure.is_sensitive)
    .sorted_by(figure => (-figure.nights, -figure.sum.size))
    .map(figure => figure.sum)
  covers = choose_covers(Outsider(census.blocks.size), secrets, candidates)
  Plan { census, covers }
}

fn is_sensitive(sum: [Size], census: Census, policy: Policy) -> Bool {
  sensitivity.risk_of(census.returns_in(sum), policy) is not none
}

fn figures_in(
  grids: [List<List<Sum>>],
  frames: [Frame],
  census: Census,
  policy: Policy,
) -> List<Figure> {
  var figures = List<Figure>(), seen = Set<Sum>()
  for table, frame in frames {
    for i, row in frame.rows {
      for j, column in frame.columns {
        sum = grids[table][i][j]
        if not seen.add(sum) { continue }
        filed = census.returns_in(sum)
        figures.push(Figure {
          sum,
          spot: Spot { table, row, column },
          nights: filed.sum(each => each.nights),
          is_sensitive: sensitivity.risk_of(filed, policy) is not none,
        })
      }
    }
  }

  figures
}

// Returns the candidates that have to be hidden, each with the secret that it would give away.
fn choose_covers(
  take reader: Outsider,
  secrets: Map<Sum, Secret>,
  candidates: [Sum],
) -> Map<Sum, Secret> {
  for sum, _ in secrets { reader.add_secret(sum) }

  numbered = secrets.values()
  var covers = Map<Sum, Secret>()
  for sum in candidates {
    if reader.offer(sum) is some(number) { covers[sum] = numbered[number] }
  }

  covers
}
