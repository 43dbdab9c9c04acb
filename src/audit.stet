// Checks a release's finished tables for what they'd give away, without asking the planner. A
// publication can't be taken back, so this runs whenever a release is compiled.
import random
import ./census { Census, Sum }
import ./context { Context }
import ./deduction { Amount, Area }
import ./layout { Frame, Period }
import ./outsider { Coefficient, Outsider, prime }
import ./publication { PublicTable }
import ./sensitivity { Policy }
import ./sparse_audit
import ./survey { Block, Name, Return }
import ./unseen_audit

// A random shift misses a safe sum about once in 2^31 times, and a release may have 2^16 of them.
const max_shifts = 3

// Implied tables have no blanks of their own. To check those, the context has to have the tables
// whose changes imply them.
pub fn passes(tables: [PublicTable], context: Context) -> Bool {
  // No blank of these tables can be worked out, from them and the earlier ones.
  claim if result {
    every table in tables {
      table.frame.is_implied
        or hides_blanks(table, context.earlier_tables() + tables, context.filed)
    }
  }

  // Nor can the other secrets, even by counting each place that had no guests as 0.
  claim if result {
    hides_secrets(tables, context) and hides_secrets(tables, without_zeros(context))
  }

  // That reader has some of the blanks, such as those that are 0.
  withstands_reader(blanks_in(tables), tables, context)
    and withstands_reader([], tables, without_zeros(context))
}

fn blanks_in(tables: [PublicTable]) -> List<Area> {
  claim every area: Area {
    if is_blank_in(tables, area) { result.has(area) }
  }

  deduction.cells_of(tables.filter(table => not table.frame.is_implied), are_shown: false)
}

// The context of a reader who knows which places had no guests.
fn without_zeros(context: Context) -> Context {
  claim result == Context { ..context, filed: context.filed.filter(each => each.nights > 0) }

  Context { ..context, filed: context.filed.filter(each => each.nights > 0) }
}

// Checks the tables against a reader who knows that there are no guests outside the context's
// blocks.
fn withstands_reader(blanks: List<Area>, tables: [PublicTable], context: Context) -> Bool {
  claim if result {
    every area in blanks {
      not deduction.can_be_worked_out(area, context.earlier_tables() + tables, context.filed)
    }
  }

  claim if result { hides_secrets(tables, context) }

  Context { filed, policy, stints, .. } = context
  var public = context.earlier_tables()
  before = Knowledge(public, filed)
  public.extend(tables)
  after = Knowledge(public, filed)
  if sparse_audit.finds_leak(
    after.census, before.reader, after.reader, policy.min_contributors, stints,
  ) or sparse_audit.finds_pair_leak(after.census, before.reader, after.reader) {
    return false
  }

  secrets = blanks + other_secrets(tables, context)
  for seed in 0..max_shifts {
    doubtful = deduction.doubtful(secrets, public, filed, after.random_shift(u64(seed)))
    if doubtful.all(area => before.has(area)) and not Set.of(blanks).has_any(Set.of(doubtful)) {
      return true
    }
  }

  false
}

pub spec fn hides_blanks(table: PublicTable, public: [PublicTable], filed: [Return]) -> Bool {
  every i in 0..table.frame.rows.size {
    every j in 0..table.frame.columns.size {
      deduction.has_figure(table, i, j)
        or not deduction.can_be_worked_out(deduction.area_at(table.frame, i, j), public, filed)
    }
  }
}

// No earlier blank can be worked out, nor a district and class's sum that's unfit to publish, over
// one month or a table's period, nor a sensitive figure of a group's member or an implied table.
// The exception is one that `Knowledge` finds in the earlier tables.
spec fn hides_secrets(tables: [PublicTable], context: Context) -> Bool {
  earlier = context.earlier_tables()
  every area: Area {
    if is_secret(area, tables, context) {
      Knowledge(earlier, context.filed).has(area)
        or not deduction.can_be_worked_out(area, earlier + tables, context.filed)
    }
  }
}

spec fn is_secret(area: Area, tables: [PublicTable], context: Context) -> Bool {
  earlier = context.earlier_tables()
  is_blank_in(earlier, area)
    or is_sensitive(area, earlier + tables, context.filed, context.policy)
    or unseen_audit.is_unseen_secret(area, earlier + tables, context.filed, context.policy)
}

fn other_secrets(tables: [PublicTable], context: Context) -> List<Area> {
  claim every area: Area {
    if is_secret(area, tables, context) { result.has(area) }
  }

  earlier = context.earlier_tables()
  public = earlier + tables
  blanks_in(earlier)
    + sensitive_sums(public, context.filed, context.policy)
    + unseen_audit.unseen_secrets(public, context.filed, context.policy)
}

spec fn is_blank_in(tables: [PublicTable], area: Area) -> Bool {
  any table in tables {
    not table.frame.is_implied and any i in 0..table.frame.rows.size {
      any j in 0..table.frame.columns.size {
        area == deduction.area_at(table.frame, i, j) and not deduction.has_figure(table, i, j)
      }
    }
  }
}

spec fn is_sensitive(area: Area, public: [PublicTable], filed: [Return], policy: Policy) -> Bool {
  is_protected(area.period, public) and any each in filed {
    area == sum_area(area.period, each.block)
      and is_sensitive_sum(area.period, each.block, filed, policy)
  }
}

// Each district and class's sum that's unfit to publish, over one month or a table's period.
fn sensitive_sums(public: [PublicTable], filed: [Return], policy: Policy) -> List<Area> {
  claim every period: Period {
    if is_protected(period, public) { lists_sensitive_sums(result, period, filed, policy) }
  }

  months = Set.of(filed.map(each => each.block.month)).keys()
  periods = Set.of(
    public.map(table => table.frame.period)
      + months.map(month => Period { from: month, through: month })
  )
  prove every period: Period {
    every each in filed {
      if is_protected(period, public) and period.from <= each.block.month <= period.through {
        periods.has(period)
      }
    }
  }

  var sums = List<Area>()
  listed = periods.keys()
  for done, period in listed {
    invariant every earlier in listed[..done] { lists_sensitive_sums(sums, earlier, filed, policy) }

    sums += sensitive_sums_over(period, filed, policy)
  }

  sums
}

spec fn is_protected(period: Period, public: [PublicTable]) -> Bool {
  period.from == period.through or any table in public { table.frame.period == period }
}

fn sensitive_sums_over(period: Period, filed: [Return], policy: Policy) -> List<Area> {
  claim lists_sensitive_sums(result, period, filed, policy)

  in_period = filed.filter(each => period.has(each.block.month))
  places = sensitive_places(in_period, policy)
  prove every each in filed {
    if is_sensitive_sum(period, each.block, filed, policy) {
      places.has((each.block.district, each.block.class))
    }
  }

  places.map(((district, class)) => Area {
    period,
    row: :district(district),
    column: :class(class),
  })
}

// They come in order, in which `deduction` adds them up more quickly.
fn sensitive_places(filed: [Return], policy: Policy) -> List<(Name, Name)> {
  claim every each in filed {
    result.has((each.block.district, each.block.class))
      or sensitivity.is_fit_to_publish(series_of(each.block, filed), policy)
  }

  by_place = filed.group_by(each => (each.block.district, each.block.class))

  var places = List<(Name, Name)>()
  for place, summed in by_place {
    invariant every done, returns_there in by_place {
      _rest.has(done) or places.has(done) or sensitivity.is_fit_to_publish(returns_there, policy)
    }

    if sensitivity.risk_of(summed, policy) is not none { places.push(place) }
  }

  places.sorted()
}

spec fn series_of(block: Block, filed: [Return]) -> [Return] {
  filed.filter(each => each.block.district == block.district and each.block.class == block.class)
}

spec fn lists_sensitive_sums(
  areas: [Area],
  period: Period,
  filed: [Return],
  policy: Policy,
) -> Bool {
  every each in filed {
    if is_sensitive_sum(period, each.block, filed, policy) {
      areas.has(sum_area(period, each.block))
    }
  }
}

// This block's district and class, over a period that has its month, is unfit to publish.
spec fn is_sensitive_sum(period: Period, block: Block, filed: [Return], policy: Policy) -> Bool {
  summed = series_of(block, filed.filter(each => period.from <= each.block.month <= period.through))
  period.from <= block.month <= period.through and not sensitivity.is_fit_to_publish(summed, policy)
}

spec fn sum_area(period: Period, block: Block) -> Area {
  Area { period, row: :district(block.district), column: :class(block.class) }
}

// What a reader of some tables has. Nothing about it is proved.
type Knowledge { census: Census, reader: Outsider }

fn Knowledge.new(tables: [PublicTable], filed: [Return]) -> Knowledge {
  census = Census(filed)
  var shown = Set<Sum>()
  for table in tables {
    for i, sums in census.sums_in(table.frame) {
      for j, sum in sums {
        if table.figures[i][j] is not none { shown.add(sum) }
      }
    }
  }

  // Taking the shortest first keeps the reader's doubts short.
  var reader = Outsider(census.blocks.size)
  for sum in census.finest_cells(tables.map(table => table.frame)) { reader.bundle(sum) }

  for sum in shown.keys().sorted_by(sum => sum.size) { reader.learn(sum) }

  Knowledge { census, reader }
}

fn Knowledge.has(self, area: Area) -> Bool {
  var sum = Sum()
  for number, block in @census.blocks {
    if area.period.has(block.month) and area.row.covers(block) and area.column.covers(block) {
      sum.push(number)
    }
  }

  @reader.knows(sum)
}

// Shifts the blocks as freely as it can without moving a figure that the reader has.
fn Knowledge.random_shift(self, seed: u64) -> List<Amount> {
  var rng = random.new(seed)
  unknowns = List.filled_by(@census.blocks.size, _ => Coefficient(rng.below(prime)))
  List.filled_by(@census.blocks.size, at => {
    doubt = @reader.doubt_about([Size(at)]).entry_list()
    nights = doubt.sum(term => term.value * unknowns[term.key] % prime) % prime
    Amount { block: @census.blocks[at], nights }
  })
}
