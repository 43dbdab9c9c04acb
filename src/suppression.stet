// Chooses the further cells to hide, so that the sensitive ones can't be worked out.
//
// It offers a release's figures to an `Outsider`, largest first, and hides each one that would give
// a secret away. So totals are the last to be lost. A cell that's hidden this way can't be worked
// out either, since whoever had it would have the secret too.
import ./census { Census, Sum }
import ./context { Context }
import ./layout { Frame }
import ./leftovers { Leftovers, Standing }
import ./lines { Line, Part }
import ./outsider { Doubt, Outsider }
import ./pairs { PairBlocks }
import ./publication { EarlierTable, PublicTable }
import ./secret { Cover, Secret, Spot }
import ./sensitivity { Policy }
import ./sparse as series { SparseBlocks }
import ./survey { Block, Return }
import ./withheld { WithheldSums }

// This cell is sensitive, but can be worked out from earlier tables, so no blank would hide it.
pub data AlreadyKnown { spot: Spot }

pub type Plan { census: Census, covers: Map<Sum, Cover> }

// If the cell that holds these returns is hidden to protect a secret, says which.
pub fn Plan.cover_for(self, filed: [Return]) -> Cover? { @covers.get(@census.sum_of(filed)) }

// The `wanted` cells are offered before all the others.
pub fn plan(
  frames: [Frame],
  context: Context,
  pair_tries: Size = pairs.max_tries,
  wanted: Set<Spot> = Set(),
) -> Plan {
  Context { filed, policy, earlier, stints } = context
  census = Census(filed)
  all_frames = frames + earlier.map(each => each.table.frame)
  var planner = Planner {
    leftovers: Leftovers(census, all_frames),
    wanted_leftovers: Leftovers(census, if wanted.is_empty() { [] } else { all_frames }),
    census,
    policy,
  }

  for table, frame in frames { planner.add_table(table, frame, wanted) }

  var reader = Outsider(planner.census.blocks.size, planner.census.shut_blocks())
  finest = planner.census.finest_cells(all_frames)
  for sum in finest { reader.bundle(sum) }

  for table in earlier { planner.add_earlier_table(table, edit reader) }

  // An implied table has no blank to promise that its cell is unknown.
  for sum, secret in planner.secrets {
    :cell(spot) = secret else continue
    if not frames[spot.table].is_implied and reader.knows(sum) { fail AlreadyKnown { spot } }
  }

  planner.add_sensitive_blocks()
  planner.add_dominated_sums(all_frames)
  planner.add_unseen_cells(all_frames.filter(frame => frame.has_groups() or frame.is_implied))

  var pair_blocks = PairBlocks(planner.census, pair_tries)
  if not finest.is_empty() {
    pair_blocks.narrow(reader_of(finest, planner.census), edit reader)
  }

  // A round only adds blanks, so what one has protected stays safe, and the next needn't watch it.
  // There's no new secret without a new blank, so this ends.
  var search: Search? = :few_hotels(SparseBlocks(planner.census, policy, stints), pair_blocks)
  var has_sought_withheld = false

  loop {
    public = planner.cover_secrets(reader, search.take())
    if planner.add_remainders(:every_figure) { continue }
    if not wanted.is_empty() and planner.add_remainders(:wanted_figures) { continue }

    // This comes last, so that it alters no release that's safe without it.
    if not replace(edit has_sought_withheld, true) {
      sums = WithheldSums(planner.census, earlier, policy, edit reader)
      if not sums.is_empty() {
        search = :withheld(sums)
        continue
      }
    }

    planner.revise_covers(public)
    return Plan { census: planner.census, covers: planner.covers }
  }
}

// A reader who has these sums, and knows which places had no guests.
fn reader_of(sums: [Sum], census: Census) -> Outsider {
  var reader = Outsider(census.blocks.size)
  for block in census.shut_blocks() { reader.learn([block]) }

  for sum in sums { reader.learn(sum) }

  reader
}

// These look for the secrets that can be chosen in too many ways to list.
type Search = few_hotels(SparseBlocks, PairBlocks) | withheld(WithheldSums)

type Planner {
  census: Census,
  policy: Policy,
  leftovers: Leftovers,
  wanted_leftovers: Leftovers,  // without the implied figures that would give no change
  lines: List<Line> = [],
  sensitive: Set<Sum> = Set(),
  candidates: Map<Sum, Int> = Map(),  // the other figures, and their guest nights
  wanted: Set<Sum> = Set(),
  secrets: Map<Sum, Secret> = Map(),
  safe_count: Size = 0,              // how many of the secrets earlier rounds have protected
  covers: Map<Sum, Cover> = Map(),   // the candidates that are hidden, and what each protects
  examined: Set<List<Sum>> = Set(),  // the lists of a line's blanks that needn't be judged again
}

fn Planner.add_table(edit self, table: Size, frame: Frame, wanted: Set<Spot>) {
  grid = @census.sums_in(frame)
  _ = @leftovers.add_table(frame, grid, (_, _) => :offered)
  for i, row in frame.rows {
    for j, column in frame.columns {
      spot = Spot { table, row, column }
      if wanted.has(spot) { @wanted.add(grid[i][j]) }
      @add_figure(grid[i][j], spot)
    }
  }

  _ = @wanted_leftovers.add_table(frame, grid, (i, j) => {
    if wanted.has(Spot { table, row: frame.rows[i], column: frame.columns[j] }) {
      :offered
    } else {
      :hidden
    }
  })

  @lines += lines.lines_of(table, frame, grid)
}

fn Planner.add_figure(edit self, sum: Sum, take spot: Spot) {
  if @sensitive.has(sum) or @candidates.has(sum) { return }
  filed = @census.returns_in(sum)
  if sensitivity.risk_of(filed, @policy) is none {
    @candidates[sum] = filed.sum(each => each.nights)
  } else {
    @sensitive.add(sum)
    @secrets[sum] = :cell(spot)
  }
}

// The reader has its figures, and still mustn't find its blanks.
fn Planner.add_earlier_table(edit self, earlier: EarlierTable, edit reader: Outsider) {
  PublicTable { frame, figures, .. } = earlier.table
  grid = @census.sums_in(frame)
  _ = @leftovers.add_table(frame, grid, (i, j) => standing_of(figures[i][j]))
  _ = @wanted_leftovers.add_table(frame, grid, (i, j) => standing_of(figures[i][j]))
  for i, row in frame.rows {
    for j, column in frame.columns {
      if figures[i][j] is not none {
        reader.learn(grid[i][j])
      } else if not frame.is_implied {
        spot = Spot { table: earlier.number, row, column }
        _ = @secrets.get_or_insert(grid[i][j], :earlier_blank(earlier.publication, spot))
      }
    }
  }
}

fn standing_of(figure: Int?) -> Standing {
  if figure is none { :hidden } else { :shown }
}

fn Planner.add_sensitive_blocks(edit self) {
  for number in 0..@census.blocks.size {
    sum: Sum = [Size(number)]
    if @census.is_sensitive([sum], @policy) {
      _ = @secrets.get_or_insert(sum, :block(@census.blocks[number]))
    }
  }
}

// Protects each district and class's sum over these tables' periods, if it has enough hotels but
// one of them dominates it.
fn Planner.add_dominated_sums(edit self, frames: [Frame]) {
  for period in Set.of(frames.map(frame => frame.period)) {
    for sum in @census.series_over(period) {
      if sensitivity.risk_of(@census.returns_in(sum), @policy) is some(:dominant_contributor) {
        _ = @secrets.get_or_insert(sum, @secret_for(sum))
      }
    }
  }
}

// Protects each sensitive cell that these tables would have if they were shown, and all their
// groups were subtotals.
fn Planner.add_unseen_cells(edit self, frames: [Frame]) {
  for frame in frames {
    full = frame.with_members(@census.blocks)
    for i, sums in @census.sums_in(full) {
      for j, sum in sums {
        if @secrets.has(sum) or @candidates.has(sum) or not @census.is_sensitive([sum], @policy) {
          continue
        }

        @secrets[sum] = :member(full.period, full.rows[i], full.columns[j])
      }
    }
  }
}

fn Planner.secret_for(self, sum: Sum, is_sum: Bool = true) -> Secret {
  blocks = @census.named(sum).sorted_by(block => block.month)
  Block { district, class, .. } = blocks[0]
  if blocks.any(block => block.district != district or block.class != class) {
    return :scattered(blocks)
  }

  months = blocks.map(block => block.month)
  if is_sum { :series(district, class, months) } else { :combination(district, class, months) }
}

fn Planner.is_hidden(self, sum: Sum, reading: Reading) -> Bool {
  @sensitive.has(sum) or @covers.has(sum) or (reading is :wanted_figures and not @wanted.has(sum))
}

// Hides each candidate that would give this reader a new secret, or one that this search finds.
// Returns the reader as they are once they have all the others.
fn Planner.cover_secrets(edit self, take reader: Outsider, take search: Search?) -> Outsider {
  var numbered = @secrets.entry_list()[@safe_count..]
    .map(entry => Cover { secret: entry.value, blocks: entry.key })
  for cover in numbered { reader.add_secret(cover.blocks) }

  @safe_count = @secrets.size

  // Of two equal figures, one may be a total that adds only zeros to the other.
  largest_first = @candidates.entry_list().sorted_by(entry => (-entry.value, -entry.key.size))
  for entry in largest_first.sorted_by(entry => not @wanted.has(entry.key)) {
    if @covers.has(entry.key) { continue }
    doubt = reader.doubt_about(entry.key)
    if reader.secret_settled_by(doubt) is some(number) {
      @covers[entry.key] = numbered[number]
    } else if edit search is some(given) and @search(edit given, doubt, reader) is some(cover) {
      @covers[entry.key] = cover

      // If the search was cut short, nothing else would keep this blank from being worked out.
      reader.add_secret(entry.key)
      numbered.push(cover)
    } else {
      reader.learn(entry.key)
    }
  }

  reader
}

// Looks for a secret that isn't listed, and that the reader would have without this doubt.
fn Planner.search(self, edit search: Search, doubt: Doubt, reader: Outsider) -> Cover? {
  match edit search {
    :few_hotels(sparse, pair_blocks) => {
      finding = sparse.settled_by(doubt, reader)
      if finding is some(:suspects(blocks)) {
        return Cover { secret: :suspected_few(@census.named(blocks)), blocks }
      }

      match try (finding else pair_blocks.search(doubt, reader)) {
        :leak(blocks) => Cover {
          secret: @secret_for(blocks, is_sum: reader.is_settled_by(doubt, blocks)),
          blocks,
        }
        :suspects(blocks) => Cover { secret: :suspected(@census.named(blocks)), blocks }
      }
    }
    :withheld(sums) => sums.settled_by(doubt, reader, @census)
  }
}

// A cell may have been hidden because of a figure that a later round hid too. This gives such a
// cell a reason that holds for `public`, who has just the figures that are left, or marks it as
// stale.
fn Planner.revise_covers(edit self, public: Outsider) {
  // One doubt can only settle another that has the same unknowns.
  var stale = Map<List<Size>, List<Sum>>()
  for sum in @covers.keys() {
    if @holds(@covers[sum], sum, public) { continue }
    @covers[sum].is_stale = true
    stale.get_or_insert(public.doubt_about(sum).keys().sorted(), []).push(sum)
  }

  if stale.is_empty() { return }
  for entry in @secrets.entry_list() {
    cover = Cover { secret: entry.value, blocks: entry.key }
    for sum in stale.get(public.doubt_about(entry.key).keys().sorted()) else continue {
      if @covers[sum].is_stale and @holds(cover, sum, public) { @covers[sum] = cover }
    }
  }
}

// Whether showing this one sum would give the public the cover's secret.
fn Planner.holds(self, cover: Cover, sum: Sum, public: Outsider) -> Bool {
  doubt = public.doubt_about(sum)
  match cover.secret {
    :combination(_, _, _) | :scattered(_) | :withheld(_, _) =>
      public.combination_settled_by(doubt, cover.blocks) is not none
    // It's only said that it might.
    :suspected(_) | :suspected_few(_) | :suspected_withheld(_, _) => true
    // It's named for the line's other blanks, and the line may have gained one since.
    :blanks_in_row(_, _) | :blanks_in_column(_, _) => {
      line =
        @lines.first_where(line => line.remainder == some(cover.secret)) else panic("it's a line's")
      others = @blanks_among(line.parts, :every_figure).filter(part => part.sum != sum)
      others.flat_map(part => part.sum).sorted() == cover.blocks
        and public.is_settled_by(doubt, cover.blocks)
    }
    :cell(_)
      | :earlier_blank(_, _)
      | :block(_)
      | :series(_, _, _)
      | :member(_, _, _)
      | :blanks_under(_, _)
      | :leftover(_) => public.is_settled_by(doubt, cover.blocks)
  }
}

// Which of the figures that aren't hidden a reader gets. An implied table gives just the wanted
// ones. What those leave usually says less than what they'd all leave, but that may be out already.
type Reading = every_figure | wanted_figures

// Returns whether it found a new secret.
fn Planner.add_remainders(edit self, reading: Reading) -> Bool {
  @add_telling_remainders(reading) or @add_sensitive_leftovers(reading)
}

// A line with a visible total tells everyone what its blanks add up to. This makes a secret of each
// such sum that says too much, and returns whether it found a new one.
fn Planner.add_telling_remainders(edit self, reading: Reading) -> Bool {
  count_before = @secrets.size
  for at in 0..@lines.size {
    line = @lines[at]
    parts = @blanks_among(line.parts, reading)
    blanks = parts.map(part => part.sum)
    if @is_hidden(line.total, reading) or not @examined.add(blanks) { continue }
    if lines.is_telling(blanks, @census, @policy) {
      secret = line.remainder else :blanks_under(line.spot, parts.map(part => part.heading))
      _ = @secrets.get_or_insert(blanks.flat_map(sum => sum).sorted(), secret)
    }
  }

  @secrets.size > count_before
}

// Makes a secret of what's left of a group's figure, if that's unfit to publish. Returns whether it
// found a new one.
fn Planner.add_sensitive_leftovers(edit self, reading: Reading) -> Bool {
  count_before = @secrets.size
  edit leftovers = if reading is :wanted_figures { @wanted_leftovers } else { @leftovers }
  leftovers.forget(sum => @sensitive.has(sum) or @covers.has(sum))
  for sum in leftovers.find(sum => @census.is_sensitive([sum], @policy)) {
    _ = @secrets.get_or_insert(sum, :leftover(@census.named(sum)))
  }

  @secrets.size > count_before
}

// What's left of these parts after subtracting each visible one, and each visible member of the
// rest.
fn Planner.blanks_among(self, parts: [Part], reading: Reading) -> List<Part> {
  parts.filter(part => @is_hidden(part.sum, reading)).flat_map(part => {
    if part.members.is_empty() {
      [part]
    } else {
      part.members.filter(member => @is_hidden(member.sum, reading))
    }
  })
}
