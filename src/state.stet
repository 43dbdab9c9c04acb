// The stored data, and the rules that every change to it follows.
import settings
import time { YearMonth }
import server/private_rows { Private }
import server/saved_state { Tx }
import server/store
import ./access { Role }
import ./compile { Table }
import ./publication { Publication }
import ./sensitivity { Policy }
import ./survey { Hotel, Name, Nights }

// A return as it's stored, under its hotel and month. It has its own copy of the district and
// class, so that regrading a hotel doesn't change the past.
pub data Filing { district: Name, class: Name, guest_nights: Nights }

// `revision` counts the changes to a month's returns, and the publications that have covered it.
pub data MonthRecord { revision: Int = 0, is_closed: Bool = false }

// The revision of each month that a release was compiled from.
pub type Basis = List<(YearMonth, Int)>

// `staged_by` is an account's id.
pub data Release {
  title: Name,
  staged_by: Text,
  staged_at: Moment,
  policy: Policy,
  basis: Basis,
  tables: List<Table>,
}

pub Release is store.Row { removed = ["protects_series"] }

pub fn Release.public_version(self) -> Publication { publication.public_version(@title, @tables) }

pub type Note = Text where 1 <= it.char_count() <= 2_000
pub type Verdict = approved | rejected(Note)

// `published_before` counts the publications that there were then, and is 0 if an earlier build
// saved it.
pub data Decision { by: Text, at: Moment, verdict: Verdict, published_before: Int = 0 }

// The approvals, in order. The clock may stand still or go back, so it orders only an earlier
// build's.
pub data DecisionIndexes { approvals: store.Index<(Int, Moment)> }

pub DecisionIndexes is store.Indexes<Text, Decision> {
  fn add_keys(edit self, _id: Text, decision: Decision) {
    if decision.verdict is :approved { @approvals.add((decision.published_before, decision.at)) }
  }
}

// A release, its decision and its publication have the same id.
pub type State {
  pub hotels: store.Table<Text, Hotel> = store.Table(),
  pub hotel_of_account: store.Table<Text, Text> = store.Table(),
  pub filings: store.Table<(Text, YearMonth), Private<Filing>> = store.Table(),
  pub months: store.Table<YearMonth, MonthRecord> = store.Table(),
  pub releases: store.Table<Text, Private<Release>> = store.Table(),
  pub decisions: store.Table<Text, Decision, store.InMemory, DecisionIndexes> = store.Table(),
  pub publications: store.Table<Text, Publication> = store.Table(),
}

pub State is store.Tables

pub const database = saved_state.Database<State>.new()

pub fn State.month(self, month: YearMonth) -> MonthRecord { @months.get(month) else MonthRecord {} }

pub fn State.is_current(self, basis: Basis) -> Bool {
  basis.all(((month, revision)) => @month(month).revision == revision)
}

// Outdates each staged release that was compiled from this month.
pub fn State.revise(edit self, month: YearMonth) {
  record = @month(month)
  @months.put(month, MonthRecord { ..record, revision: record.revision + 1 })
}

pub fn State.close(edit self, months: [YearMonth]) {
  claim every month in months {
    @month(month).is_closed and @month(month).revision > (old self).month(month).revision
  }

  for done, month in months {
    invariant every other: YearMonth {
      if months[..done].has(other) {
        @month(other).is_closed and @month(other).revision > (old self).month(other).revision
      } else {
        @months.row(other) == (old @months).row(other)
      }
    }

    @months.put(month, MonthRecord { revision: @month(month).revision + 1, is_closed: true })
  }
}

// The library calls this as the removed account. Their hotel and its returns stay.
pub fn State.remove_account(edit self, edit tx: Tx, _account_id: Str) {
  @hotel_of_account.remove(tx.user_id)
}

pub State is saved_state.Stored {
  keeps_members = true

  // This runs after every change, whichever route made it. If a rule is broken, nothing is saved.
  fn rules(before: State, after: State, edit tx: Tx) {
    // A new table won't compile until it's listed here.
    State { hotels, hotel_of_account, filings, months, releases, decisions, publications } = after

    is_staff = tx.role >= Role.statistician.rank
    staff_keep_register = hotels.all_changes(before.hotels, (_, _, _) => is_staff)
    kept_staff_keep_register =
      tx.keeps_rule("only the unit's staff change the register", staff_keep_register)
    proved require kept_staff_keep_register

    within_quota = hotels.size() <= 1_000
    tx.guard_rule("at most 1,000 hotels", within_quota, message: "The register is full.")

    is_head = tx.role == Role.head.rank
    head_links_accounts = hotel_of_account.all_new_values(
      before.hotel_of_account,
      hotel => hotel,
      hotel => is_head and hotels.has(hotel),
    )
    kept_head_links_accounts =
      tx.keeps_rule("only the head lets an account act for a hotel", head_links_accounts)
    proved require kept_head_links_accounts

    own_hotel = before.hotel_of_account.get(tx.user_id)
    files_for_itself = filings.all_changes(before.filings, ((hotel, _), _, filed) => {
      own_hotel == some(hotel) and (filed is none or filed?.owner == some(hotel))
    })

    kept_files_for_itself = tx.keeps_rule("only a hotel changes its returns", files_for_itself)
    proved require kept_files_for_itself

    is_revised = filings.all_changes(before.filings, ((_, month), _, _) => {
      not before.month(month).is_closed
        and after.month(month).revision > before.month(month).revision
    })

    kept_is_revised =
      tx.keeps_rule("a return changes only in an open month, and revises it", is_revised)
    proved require kept_is_revised

    stays_in_place = filings.all_changes(before.filings, (_, was, now) => {
      (some(first), some(second)) = (was, now) else return true
      first.read(private_rows.read_as(first.owner)) is some(filed)
        and second.read(private_rows.read_as(second.owner)) is some(corrected)
        and corrected.district == filed.district
        and corrected.class == filed.class
    })

    kept_stays_in_place =
      tx.keeps_rule("a correction keeps its return's district and class", stays_in_place)
    proved require kept_stays_in_place

    never_go_back = months.all_changes(before.months, (month, _, _) => {
      (was, now) = (before.month(month), after.month(month))
      now.revision > was.revision and (now.is_closed or not was.is_closed)
    })

    kept_never_go_back =
      tx.keeps_rule("a month is never reopened, and a revision never comes again", never_go_back)
    proved require kept_never_go_back

    // So the head approves just what they inspected, and never their own work.
    is_statistician = tx.role == Role.statistician.rank
    staged_once =
      releases.all_changes(before.releases, (_, was, _) => was is none and is_statistician)
    kept_staged_once =
      tx.keeps_rule("a statistician stages a release, and nobody edits it", staged_once)
    proved require kept_staged_once

    decided_once = decisions.all_changes(before.decisions, (_, was, decision) => {
      was is none and is_head and decision?.by == some(tx.user_id)
    })

    kept_decided_once = tx.keeps_rule("the head decides on a release, once", decided_once)
    proved require kept_decided_once

    as_approved = publications.all_changes(before.publications, (id, was, published) => {
      was is none
        and is_head
        and decisions.get(id)?.verdict == some(:approved)
        and before.releases.get(id) is some(stored)
        and stored.read(private_rows.read_as(stored.owner)) is some(release)
        and published == some(release.public_version())
        and before.is_current(release.basis)
    })

    kept_as_approved =
      tx.keeps_rule("only what the head approved is published, and it never changes", as_approved)
    proved require kept_as_approved

    policy = settings.Given<Policy>.get().value
    strict_enough = publications.all_changes(before.publications, (id, _, _) => {
      before.releases.get(id) is some(stored)
        and stored.read(private_rows.read_as(stored.owner)) is some(release)
        and release.policy.min_contributors >= policy.min_contributors
        and release.policy.max_share_percent <= policy.max_share_percent
    })

    kept_strict_enough =
      tx.keeps_rule("nothing is published under looser thresholds than the server's", strict_enough)
    proved require kept_strict_enough

    closes_months = publications.all_changes(before.publications, (_, _, published) => {
      published is some(publication) and publication.months().all(month => {
        after.month(month).is_closed and after.month(month).revision > before.month(month).revision
      })
    })

    kept_closes_months = tx.keeps_rule("a publication closes and revises its months", closes_months)
    proved require kept_closes_months
  }
}
