// These tests break each rule in `State.rules` on purpose. The routes never do, so nothing else
// would notice if a rule were weakened or removed.

import ./layout { Frame, Period }
import ./publication { PublicTable }

// Returns whether the rules let this account make the edit, on a server with these thresholds.
fn is_allowed(
  before: State,
  user_id: Str,
  role: Role,
  make_edit: fn(edit State),
  policy: Policy = Policy {},
) -> Bool {
  var after = copy before, tx = saved_state.fake_tx(user_id, Moment.epoch(), role: role.rank)
  make_edit(edit after)
  with settings.Given = settings.give(policy) { saved_state.run_rules(before, after, edit tx) }
  tx.broken_rule is none
}

fn add_hotel(edit state: State, id: Str) {
  state.hotels.put(id, Hotel { name: "Palms", district: "North", class: "Luxury" })
}

test "only the unit's staff change the register" {
  expect is_allowed(State {}, "sam", :statistician, state => add_hotel(edit state, "palms"))
  expect not is_allowed(State {}, "pat", :hotel, state => add_hotel(edit state, "palms"))
}

test "the register holds 1,000 hotels" {
  var full = State {}
  for number in 1..1_000 { add_hotel(edit full, "{number}") }
  expect is_allowed(full, "sam", :statistician, state => add_hotel(edit state, "palms"))

  add_hotel(edit full, "palms")
  expect not is_allowed(full, "sam", :statistician, state => add_hotel(edit state, "reef"))
}

test "only the head lets an account act for a hotel" {
  var before = State {}
  add_hotel(edit before, "palms")
  expect is_allowed(before, "hal", :head, state => state.hotel_of_account.put("pat", "palms"))
  expect not is_allowed(before, "hal", :head, state => state.hotel_of_account.put("pat", "reef"))
  expect not is_allowed(before, "pat", :hotel, state => state.hotel_of_account.put("pat", "palms"))
}

const january = YearMonth { year: 2027, month: 1 }

fn add_filing(edit state: State, hotel: Str, owner: Str) {
  filing = Filing { district: "North", class: "Luxury", guest_nights: 100 }
  state.filings.put((hotel, january), Private(owner, filing))
  state.revise(january)
}

test "only a hotel changes its returns" {
  var before = State {}
  before.hotel_of_account.put("pat", "palms")
  add_filing(edit before, "reef", "reef")
  expect is_allowed(before, "pat", :hotel, state => add_filing(edit state, "palms", "palms"))
  expect not is_allowed(before, "pat", :hotel, state => add_filing(edit state, "palms", "reef"))
  expect not is_allowed(before, "pat", :hotel, state => {
    state.filings.remove(("reef", january))
    state.revise(january)
  })

  expect not is_allowed(before, "hal", :head, state => add_filing(edit state, "palms", "palms"))
}

test "a return changes only in an open month, and revises it" {
  var before = State {}
  before.hotel_of_account.put("pat", "palms")
  add_filing(edit before, "palms", "palms")
  expect not is_allowed(before, "pat", :hotel, state => state.filings.remove(("palms", january)))

  before.filings.remove(("palms", january))
  before.close([january])
  expect not is_allowed(before, "pat", :hotel, state => add_filing(edit state, "palms", "palms"))
}

test "a correction keeps its return's district and class" {
  var before = State {}
  before.hotel_of_account.put("pat", "palms")
  add_filing(edit before, "palms", "palms")
  corrected = Filing {
    district: each("North", "South"),
    class: each("Luxury", "Inn"),
    guest_nights: 101,
  }

  expect is_allowed(before, "pat", :hotel, state => {
    state.filings.put(("palms", january), Private("palms", corrected))
    state.revise(january)
  }) == (corrected.district == "North" and corrected.class == "Luxury")
}

test "a month is never reopened, and a revision never comes again" {
  var before = State {}
  before.close([january])
  expect is_allowed(before, "hal", :head, state => state.close([january]))
  expect not is_allowed(before, "hal", :head, state => state.months.remove(january))
  for record in [MonthRecord { revision: 2 }, MonthRecord { revision: 0, is_closed: true }] {
    expect not is_allowed(before, "hal", :head, state => state.months.put(january, record))
  }
}

const frame = Frame {
  title: "Nights",
  period: Period { from: january, through: january },
  rows: [],
  columns: [],
}

fn add_release(edit state: State, title: Name) {
  release = Release {
    title,
    staged_by: "sam",
    staged_at: Moment.epoch(),
    policy: Policy {},
    basis: [(january, 0)],
    tables: [Table { frame, cells: [] }],
  }

  state.releases.put("first", Private(access.unit, release))
}

test "a statistician stages a release, and nobody edits it" {
  expect is_allowed(State {}, "sam", :statistician, state => add_release(edit state, "January"))
  expect not is_allowed(State {}, "hal", :head, state => add_release(edit state, "January"))

  var staged = State {}
  add_release(edit staged, "January")
  expect not is_allowed(staged, "sam", :statistician, state => add_release(edit state, "Other"))
}

fn add_decision(edit state: State, by: Str, verdict: Verdict = :approved) {
  state.decisions.put("first", Decision { by, at: Moment.epoch(), verdict })
}

fn publish(edit state: State, title: Name, verdict: Verdict = :approved) {
  add_decision(edit state, "hal", verdict)
  state.publications.put("first", Publication {
    title,
    tables: [PublicTable { frame, figures: [] }],
  })

  state.close([january])
}

test "the head decides on a release, once" {
  var before = State {}
  add_release(edit before, "January")
  expect is_allowed(before, "hal", :head, state => add_decision(edit state, "hal"))
  expect not is_allowed(before, "hal", :head, state => add_decision(edit state, "sam"))
  expect not is_allowed(before, "sam", :statistician, state => add_decision(edit state, "sam"))

  add_decision(edit before, "hal", :rejected("Not yet"))
  expect not is_allowed(before, "hal", :head, state => add_decision(edit state, "hal"))
}

test "only what the head approved is published, and it never changes" {
  var before = State {}
  expect not is_allowed(before, "hal", :head, state => publish(edit state, "January"))

  add_release(edit before, "January")
  expect is_allowed(before, "hal", :head, state => publish(edit state, "January"))
  expect not is_allowed(before, "hal", :head, state => publish(edit state, "Other"))
  expect not is_allowed(
    before,
    "hal",
    :head,
    state => publish(edit state, "January", :rejected("No")),
  )

  publish(edit before, "January")
  expect not is_allowed(before, "hal", :head, state => state.publications.remove("first"))
}

test "a publication is up to date, and closes its months" {
  var before = State {}
  add_release(edit before, "January")
  expect not is_allowed(before, "hal", :head, state => {
    publish(edit state, "January")
    state.months.put(january, MonthRecord { revision: 1 })
  })

  before.revise(january)
  expect not is_allowed(before, "hal", :head, state => publish(edit state, "January"))
}

test "nothing is published under looser thresholds than the server's" {
  var before = State {}
  add_release(edit before, "January")
  policy = Policy { min_contributors: each(3, 4), max_share_percent: each(69, 70, 71) }
  expect is_allowed(before, "hal", :head, state => publish(edit state, "January"), policy)
    == (policy.min_contributors == 3 and policy.max_share_percent != 69)
}
