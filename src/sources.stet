// Fetches what a release is compiled from: its months' returns, and the published tables that a
// reader could subtract from it. Those include the tables that published changes imply. It also
// has each hotel's stints, whatever their months.
import time { YearMonth }
import server/private_rows { Private }
import ./access { Viewer }
import ./context { Context }
import ./layout { Period }
import ./publication { EarlierTable, Publication }
import ./sensitivity { Policy }
import ./state { Filing, State }
import ./survey { Block, Return, Stint }

// `months` has those that were asked for, and those that published tables link to them.
pub data Sources { months: Set<YearMonth>, context: Context }

pub fn fetch(state: State, viewer: Viewer, asked: Set<YearMonth>, policy: Policy) -> Sources {
  claim if succeeds {
    result.context.policy == policy and every month in asked { result.months.has(month) }
  }

  claim if succeeds {
    are_complete(result.months, result.context.filed, result.context.earlier, state)
  }

  claim if succeeds { has_every_stint(result.context.stints, state) }

  months = with_linked_months(state, asked)
  filed = returns_for(state, viewer, months)
  earlier = published_tables(state, viewer, months)
  Sources { months, context: Context { filed, policy, earlier, stints: stints_in(state, viewer) } }
}

// `filed` is just the stored returns of these months. A published table that has any of the months
// has no others, and is in `earlier`.
pub spec fn are_complete(
  months: Set<YearMonth>,
  filed: [Return],
  earlier: [EarlierTable],
  state: State,
) -> Bool {
  filed == stored_returns(state).filter(each => months.has(each.block.month)) and every id: Text {
    if state.publications.row(id) is some(publication) {
      every number, table in publication.known_tables() {
        if has_any_of(months, table.frame.period) {
          has_all_of(months, table.frame.period) and lists(earlier, publication, number)
        }
      }
    }
  }
}

// It has the district and class of every stored return that has guests.
pub spec fn has_every_stint(stints: Set<Stint>, state: State) -> Bool {
  every each in stored_returns(state) { each.nights == 0 or stints.has(stint_of(each)) }
}

spec fn stint_of(each: Return) -> Stint {
  Stint { hotel: each.hotel, district: each.block.district, class: each.block.class }
}

// Every return that any hotel has filed.
pub spec fn stored_returns(state: State) -> [Return] {
  state.filings.entries().map((((hotel, month), stored)) => as_return(hotel, month, stored))
}

spec fn as_return(hotel: Text, month: YearMonth, stored: Private<Filing>) -> Return {
  filing = stored.read(private_rows.read_as(stored.owner)) else never
  block = Block { month, district: filing.district, class: filing.class }
  Return { hotel, block, nights: filing.guest_nights }
}

pub spec fn has_all_of(months: Set<YearMonth>, period: Period) -> Bool {
  every month: YearMonth {
    if period.from <= month <= period.through { months.has(month) }
  }
}

spec fn has_any_of(months: Set<YearMonth>, period: Period) -> Bool {
  any month in months { period.from <= month <= period.through }
}

spec fn lists(earlier: [EarlierTable], publication: Publication, number: Int) -> Bool {
  require 0 <= number < publication.known_tables().size

  any listed in earlier {
    listed.publication == publication.title
      and listed.number == number
      and listed.table == publication.known_tables()[number]
  }
}

// Adds the months of each published table that shares a month with these, and so on. Any other
// table has no return in common with them, so it's no help to a reader.
fn with_linked_months(state: State, take months: Set<YearMonth>) -> Set<YearMonth> {
  claim every month in old months { result.has(month) }
  claim every id: Text {
    if state.publications.row(id) is some(publication) {
      every table in publication.known_tables() {
        if has_any_of(result, table.frame.period) { has_all_of(result, table.frame.period) }
      }
    }
  }

  var periods = published_periods(state)
  spec published = periods
  loop {
    invariant every period in published { periods.has(period) or has_all_of(months, period) }

    linked = periods.filter(period => months.any(month => period.has(month)))
    if linked.is_empty() { return months }
    months.extend(layout.months_in(linked.keys()))
    periods = periods.difference(linked)
  }
}

fn published_periods(state: State) -> Set<Period> {
  claim every id: Text {
    if state.publications.row(id) is some(publication) {
      every table in publication.known_tables() { result.has(table.frame.period) }
    }
  }

  var periods = Set<Period>()
  for row in state.publications.all() {
    invariant every id: Text {
      if state.publications.row(id) is some(publication) and not _rest.rows_left().has(id) {
        every table in publication.known_tables() { periods.has(table.frame.period) }
      }
    }

    periods.extend(row.value().periods())
  }

  periods
}

fn published_tables(state: State, viewer: Viewer, months: Set<YearMonth>) -> List<EarlierTable> {
  claim if succeeds {
    every id: Text {
      if state.publications.row(id) is some(publication) { lists_all(result, publication, months) }
    }
  }

  var found = List<EarlierTable>()
  for row in state.publications.all() {
    invariant every id: Text {
      if state.publications.row(id) is some(publication) and not _rest.rows_left().has(id) {
        lists_all(found, publication, months)
      }
    }

    policy = state.releases.read(
      row.key(),
      stored => copy access.read_release(viewer, stored).policy,
    ) else panic("a publication keeps its release")
    found += tables_within(row.value(), policy, months)
  }

  found
}

fn tables_within(
  publication: Publication,
  policy: Policy,
  months: Set<YearMonth>,
) -> List<EarlierTable> {
  claim lists_all(result, publication, months)

  publication.as_earlier(policy).filter(each => months.has(each.table.frame.period.from))
}

// It has each of the publication's tables that begins in one of these months.
spec fn lists_all(
  earlier: [EarlierTable],
  publication: Publication,
  months: Set<YearMonth>,
) -> Bool {
  every number, table in publication.known_tables() {
    if months.has(table.frame.period.from) { lists(earlier, publication, number) }
  }
}

fn returns_for(state: State, viewer: Viewer, months: Set<YearMonth>) -> List<Return> {
  claim if succeeds {
    result == stored_returns(state).filter(each => months.has(each.block.month))
  }

  var filed = List<Return>()
  for at, ((hotel, month), stored) in state.filings.all().to_list() {
    invariant filed == stored_returns(state)[..at].filter(each => months.has(each.block.month))

    if not months.has(month) { continue }
    filing = access.read_filing(viewer, stored)
    block = Block { month, district: filing.district, class: filing.class }
    filed.push(Return { hotel, block, nights: filing.guest_nights })
  }

  filed
}

pub fn stints_in(state: State, viewer: Viewer) -> Set<Stint> {
  claim if succeeds { has_every_stint(result, state) }

  var stints = Set<Stint>()
  for at, ((hotel, _), stored) in state.filings.all().to_list() {
    invariant every each in stored_returns(state)[..at] {
      each.nights == 0 or stints.has(stint_of(each))
    }

    Filing { district, class, guest_nights } = access.read_filing(viewer, stored)
    if guest_nights > 0 { stints.add(Stint { hotel, district, class }) }
  }

  stints
}
