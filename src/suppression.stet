// Chooses the further cells to hide, so that the sensitive ones can't be worked out.
//
// It offers a release's figures to an `Outsider`, largest first, and hides each one that would give
// a secret away. So totals are the last to be lost. A cell that's hidden this way can't be worked
// out either, since whoever had it would have the secret too. One pass over all the figures is a
// round, and `Planner.choose_blanks` says which rounds there are.
import ./census { Census, Sum }
import ./context { Context }
import ./layout { Frame }
import ./leftovers { Leftovers }
import ./lines { Line }
import ./outsider { Doubt, Outsider }
import ./pairs { PairBlocks }
import ./publication { EarlierTable, PublicTable }
import ./secret { Cover, Secret, Spot }
import ./sensitivity
import ./sparse { SparseBlocks }
import ./survey { Block, Return }
import ./withheld { WithheldSums }

// This cell is sensitive, but can be worked out from earlier tables, so no blank would hide it.
pub data AlreadyKnown { spot: Spot }

pub type Plan { census: Census, covers: Map<Sum, Cover> }

// If the cell that holds these returns is hidden to protect a secret, says which.
pub fn Plan.cover_for(self, filed: [Return]) -> Cover? { @covers.get(@census.sum_of(filed)) }

pub fn plan(frames: [Frame], context: Context, pair_tries: Size = pairs.max_tries) -> Plan {
  planner = Planner(frames, context)
  if planner.known_cell() is some(spot) { fail AlreadyKnown { spot } }
  planner.choose_blanks(pair_tries)
}

// Plans implied tables. `gives_change` says of each of their cells whether it would give a change,
// if it weren't hidden. They're never refused, since they have no blank to promise that a cell is
// unknown.
pub fn plan_year_before(
  frames: [Frame],
  gives_change: [List<List<Bool>>],
  context: Context,
) -> Plan {
  var planner = Planner(frames, context)
  planner.favor_changes(gives_change)
  planner.choose_blanks(pairs.max_tries)
}

type Planner {
  context: read Context,
  census: Census,
  frames: List<Frame>,                // the new tables', and then the earlier ones'
  finest: List<Sum>,                  // the cells that those are made of, if any has groups
  reader: Outsider,                   // who has just the earlier tables
  grids: List<List<List<Sum>>> = [],  // each new table's cells, until they're made into `lines`
  lines: List<Line> = [],
  outlooks: List<Outlook> = [],
  sensitive: Set<Sum> = Set(),
  candidates: Map<Sum, Int> = Map(),  // the other figures and their nights, in the order of offer
  secrets: Map<Sum, Secret> = Map(),
  safe_count: Size = 0,              // how many of the secrets earlier rounds have protected
  covers: Map<Sum, Cover> = Map(),   // the candidates that are hidden, and what each protects
  examined: Set<List<Sum>> = Set(),  // the lists of a line's blanks that needn't be judged again
}

// What readers may come to have: each figure that isn't hidden, except for those that they're
// `lacking`. What those would leave of a total or a group is judged after every round.
data Outlook { lacking: Set<Sum>, leftovers: Leftovers }

fn Planner.new(frames: [Frame], context: Context) -> Planner {
  census = Census(context.filed)
  all_frames = frames + context.earlier.map(each => each.table.frame)
  finest = census.finest_cells(all_frames)
  var reader = Outsider(census.blocks.size, census.shut_blocks())
  for sum in finest { reader.bundle(sum) }

  var leftovers = Leftovers(census, all_frames)
  var planner = Planner { context, census, frames: all_frames, finest, reader }
  for table, frame in frames { planner.add_table(table, frame, edit leftovers) }

  for table in context.earlier { planner.add_earlier_table(table, edit leftovers) }

  planner.outlooks.push(Outlook { lacking: Set(), leftovers })

  // Of two equal figures, one may be a total that adds only zeros to the other.
  planner.sort_candidates_by((sum, nights) => (-nights, -sum.size))
  planner
}

// Those with equal keys keep their order.
fn Planner.sort_candidates_by<K: Ordered>(edit self, key_of: fn(Sum, Int) -> K) {
  sorted = @candidates.entry_list().sorted_by(each => key_of(each.key, each.value))
  @candidates = Map.of(sorted, each => (each.key, each.value))
}

// Finds a sensitive cell of the new tables that the earlier ones give away.
fn Planner.known_cell(self) -> Spot? {
  for sum, secret in @secrets {
    if secret is :cell(spot) and @reader.knows(sum) { return spot }
  }

  none
}

// Offers first the figures that would give a change, so that the blanks fall on the others. Readers
// never get those others, so this adds an outlook without them. What it leaves usually says less
// than what all the figures would leave, but that may be out already.
fn Planner.favor_changes(edit self, gives_change: [List<List<Bool>>]) {
  var favored = Set<Sum>()
  for table, grid in @grids {
    for i, sums in grid {
      for j, sum in sums {
        if gives_change[table][i][j] { favored.add(sum) }
      }
    }
  }

  if favored.is_empty() { return }
  lacking = Set.of(@candidates.keys().filter(sum => not favored.has(sum)))
  @sort_candidates_by((sum, _) => lacking.has(sum))
  leftovers = @outlooks[0].leftovers.offering_only((table, i, j) => gives_change[table][i][j])
  @outlooks.push(Outlook { lacking, leftovers })
}

fn Planner.choose_blanks(take self, pair_tries: Size) -> Plan {
  for table, grid in replace(edit @grids, []) {
    @lines += lines.lines_of(table, @frames[table], grid)
  }

  @add_sensitive_blocks()
  @add_dominated_sums()
  @add_unseen_cells()

  // The first rounds protect the secrets that are now listed, and the sums of too few hotels.
  few_hotels = @search_for_few_hotels(pair_tries)
  var public = @run_rounds(few_hotels)

  // What earlier changes keep back comes last, so that it alters no release that's safe without it.
  withheld = WithheldSums(@census, @context.earlier, @context.policy, edit @reader)
  if not withheld.is_empty() {
    _ = take public  // since it's as large as the one that replaces it
    public = @run_rounds(:withheld(withheld))
  }

  @revise_covers(public)
  Plan { census: @census, covers: @covers }
}

// Runs a round with this search, and then another for as long as the blanks leave a new secret.
// Returns the reader as they are once they have every figure that's left.
//
// A round only adds blanks, so what one has protected stays safe, and the next needn't watch it.
// There's no new secret without a new blank, so this ends.
fn Planner.run_rounds(edit self, take search: Search) -> Outsider {
  var first_only: Search? = search
  loop {
    public = @cover_secrets(first_only.take())
    if not @add_remainders() { return public }
  }
}

// These look for the secrets that can be chosen in too many ways to list.
type Search = few_hotels(SparseBlocks, PairBlocks) | withheld(WithheldSums)

fn Planner.search_for_few_hotels(edit self, pair_tries: Size) -> Search {
  var pair_blocks = PairBlocks(@census, pair_tries)
  if not @finest.is_empty() {
    pair_blocks.narrow(reader_of(@finest, @census), edit @reader)
  }

  :few_hotels(SparseBlocks(@census, @context.policy, @context.stints), pair_blocks)
}

// A reader who has these sums, and knows which places had no guests.
fn reader_of(sums: [Sum], census: Census) -> Outsider {
  var reader = Outsider(census.blocks.size)
  for block in census.shut_blocks() { reader.learn([block]) }

  for sum in sums { reader.learn(sum) }

  reader
}

fn Planner.add_table(edit self, table: Size, frame: Frame, edit leftovers: Leftovers) {
  grid = @census.sums_in(frame)
  _ = leftovers.add_table(frame, grid, (_, _) => :offered)
  for i, row in frame.rows {
    for j, column in frame.columns { @add_figure(grid[i][j], Spot { table, row, column }) }
  }

  @grids.push(grid)
}

fn Planner.add_figure(edit self, sum: Sum, take spot: Spot) {
  if @sensitive.has(sum) or @candidates.has(sum) { return }
  filed = @census.returns_in(sum)
  if sensitivity.risk_of(filed, @context.policy) is none {
    @candidates[sum] = filed.sum(each => each.nights)
  } else {
    @sensitive.add(sum)
    @secrets[sum] = :cell(spot)
  }
}

// The reader has its figures, and still mustn't find its blanks.
fn Planner.add_earlier_table(edit self, earlier: EarlierTable, edit leftovers: Leftovers) {
  PublicTable { frame, figures, .. } = earlier.table
  grid = @census.sums_in(frame)
  _ = leftovers.add_table(frame, grid, (i, j) => if figures[i][j] is none {
    :hidden
  } else {
    :shown
  })

  for i, row in frame.rows {
    for j, column in frame.columns {
      if figures[i][j] is not none {
        @reader.learn(grid[i][j])
      } else if not frame.is_implied {
        spot = Spot { table: earlier.number, row, column }
        _ = @secrets.get_or_insert(grid[i][j], :earlier_blank(earlier.publication, spot))
      }
    }
  }
}

fn Planner.add_sensitive_blocks(edit self) {
  for number in 0..@census.blocks.size {
    sum: Sum = [Size(number)]
    if @census.is_sensitive([sum], @context.policy) {
      _ = @secrets.get_or_insert(sum, :block(@census.blocks[number]))
    }
  }
}

// Protects each district and class's sum over each table's period, if it has enough hotels but
// one of them dominates it.
fn Planner.add_dominated_sums(edit self) {
  for period in Set.of(@frames.map(frame => frame.period)) {
    for sum in @census.series_over(period) {
      if sensitivity.risk_of(@census.returns_in(sum), @context.policy)
          is some(:dominant_contributor) {
        _ = @secrets.get_or_insert(sum, @secret_for(sum))
      }
    }
  }
}

// Protects each sensitive cell that a table would have if it were shown, and all its groups were
// subtotals.
fn Planner.add_unseen_cells(edit self) {
  for frame in @frames {
    if not frame.has_groups() and not frame.is_implied { continue }
    full = frame.with_members(@census.blocks)
    for i, sums in @census.sums_in(full) {
      for j, sum in sums {
        if @secrets.has(sum)
            or @candidates.has(sum)
            or not @census.is_sensitive([sum], @context.policy) {
          continue
        }

        @secrets[sum] = :member(full.period, full.rows[i], full.columns[j])
      }
    }
  }
}

fn Planner.secret_for(self, sum: Sum, is_sum: Bool = true) -> Secret {
  blocks = @census.named(sum).sorted_by(block => block.month)
  Block { district, class, .. } = blocks[0]
  if blocks.any(block => block.district != district or block.class != class) {
    return :scattered(blocks)
  }

  months = blocks.map(block => block.month)
  if is_sum { :series(district, class, months) } else { :combination(district, class, months) }
}

fn Planner.is_hidden(self, sum: Sum) -> Bool { @sensitive.has(sum) or @covers.has(sum) }

// One round. It hides each candidate that would give the reader a new secret, or one that this
// search finds, and returns the reader as they are once they have all the others.
fn Planner.cover_secrets(edit self, take search: Search?) -> Outsider {
  var reader = copy @reader
  var numbered = @secrets.entry_list()[@safe_count..]
    .map(entry => Cover { secret: entry.value, blocks: entry.key })
  for cover in numbered { reader.add_secret(cover.blocks) }

  @safe_count = @secrets.size
  for sum, _ in @candidates {
    if @covers.has(sum) { continue }
    doubt = reader.doubt_about(sum)
    if reader.secret_settled_by(doubt) is some(number) {
      @covers[sum] = numbered[number]
    } else if edit search is some(given) and @search(edit given, doubt, reader) is some(cover) {
      @covers[sum] = cover

      // If the search was cut short, nothing else would keep this blank from being worked out.
      reader.add_secret(sum)
      numbered.push(cover)
    } else {
      reader.learn(sum)
    }
  }

  reader
}

// Looks for a secret that isn't listed, and that the reader would have without this doubt.
fn Planner.search(self, edit search: Search, doubt: Doubt, reader: Outsider) -> Cover? {
  match edit search {
    :few_hotels(sparse, pair_blocks) => {
      finding = sparse.settled_by(doubt, reader)
      if finding is some(:suspects(blocks)) {
        return Cover { secret: :suspected_few(@census.named(blocks)), blocks }
      }

      match try (finding else pair_blocks.search(doubt, reader)) {
        :leak(blocks) => Cover {
          secret: @secret_for(blocks, is_sum: reader.is_settled_by(doubt, blocks)),
          blocks,
        }
        :suspects(blocks) => Cover { secret: :suspected(@census.named(blocks)), blocks }
      }
    }
    :withheld(sums) => sums.settled_by(doubt, reader, @census)
  }
}

// A cell may have been hidden because of a figure that a later round hid too. This gives such a
// cell a reason that holds for `public`, who has just the figures that are left, or marks it as
// stale.
fn Planner.revise_covers(edit self, public: Outsider) {
  // One doubt can only settle another that has the same unknowns.
  var stale = Map<List<Size>, List<Sum>>()
  for sum in @covers.keys() {
    if @holds(@covers[sum], sum, public) { continue }
    @covers[sum].is_stale = true
    stale.get_or_insert(public.doubt_about(sum).keys().sorted(), []).push(sum)
  }

  if stale.is_empty() { return }
  for entry in @secrets.entry_list() {
    cover = Cover { secret: entry.value, blocks: entry.key }
    for sum in stale.get(public.doubt_about(entry.key).keys().sorted()) else continue {
      if @covers[sum].is_stale and @holds(cover, sum, public) { @covers[sum] = cover }
    }
  }
}

// Whether showing this one sum would give the public the cover's secret.
fn Planner.holds(self, cover: Cover, sum: Sum, public: Outsider) -> Bool {
  doubt = public.doubt_about(sum)
  match cover.secret {
    :combination(_, _, _) | :scattered(_) | :withheld(_, _) =>
      public.combination_settled_by(doubt, cover.blocks) is not none
    // It's only said that it might.
    :suspected(_) | :suspected_few(_) | :suspected_withheld(_, _) => true
    // It's named for the line's other blanks, and the line may have gained one since.
    :blanks_in_row(_, _) | :blanks_in_column(_, _) => {
      line =
        @lines.first_where(line => line.remainder == some(cover.secret)) else panic("it's a line's")
      others = line.blanks(part => @is_hidden(part)).filter(part => part.sum != sum)
      others.flat_map(part => part.sum).sorted() == cover.blocks
        and public.is_settled_by(doubt, cover.blocks)
    }
    :cell(_)
      | :earlier_blank(_, _)
      | :block(_)
      | :series(_, _, _)
      | :member(_, _, _)
      | :blanks_under(_, _)
      | :leftover(_) => public.is_settled_by(doubt, cover.blocks)
  }
}

// Makes secrets of the sums that the blanks so far would leave, and returns whether any is new. It
// stops at the first kind that has one, since the blanks for those change what the others leave.
fn Planner.add_remainders(edit self) -> Bool {
  for outlook in 0..@outlooks.size {
    if @add_telling_remainders(outlook) or @add_sensitive_leftovers(outlook) { return true }
  }

  false
}

// A line with a visible total tells everyone what its blanks add up to. This makes a secret of each
// such sum that says too much, and returns whether it found a new one.
fn Planner.add_telling_remainders(edit self, outlook: Size) -> Bool {
  count_before = @secrets.size
  lacking = @outlooks[outlook].lacking
  for line in @lines {
    parts = line.blanks(sum => @is_hidden(sum) or lacking.has(sum))
    blanks = parts.map(part => part.sum)
    if @is_hidden(line.total) or lacking.has(line.total) or not @examined.add(blanks) { continue }
    if lines.is_telling(blanks, @census, @context.policy) {
      secret = line.remainder else :blanks_under(line.spot, parts.map(part => part.heading))
      _ = @secrets.get_or_insert(blanks.flat_map(sum => sum).sorted(), secret)
    }
  }

  @secrets.size > count_before
}

// Makes a secret of what's left of a group's figure, if that's unfit to publish. Returns whether it
// found a new one.
fn Planner.add_sensitive_leftovers(edit self, outlook: Size) -> Bool {
  count_before = @secrets.size
  edit leftovers = @outlooks[outlook].leftovers
  leftovers.forget(sum => @sensitive.has(sum) or @covers.has(sum))
  for sum in leftovers.find(sum => @census.is_sensitive([sum], @context.policy)) {
    _ = @secrets.get_or_insert(sum, :leftover(@census.named(sum)))
  }

  @secrets.size > count_before
}
