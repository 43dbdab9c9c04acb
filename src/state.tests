// These tests break each rule in `State.rules` on purpose. The routes never do, so nothing else
// would notice if a rule were weakened or removed.

// Returns whether the rules let this account make the edit.
fn is_allowed(before: State, user_id: Str, role: Role, make_edit: fn(edit State)) -> Bool {
  var after = copy before, tx = saved_state.fake_tx(user_id, Moment.epoch(), role: role.rank)
  make_edit(edit after)
  saved_state.run_rules(before, after, edit tx)
  tx.broken_rule is none
}

fn add_hotel(edit state: State, id: Str) {
  state.hotels.put(id, Hotel { name: "Palms", district: "North", class: "Luxury" })
}

test "only the unit's staff change the register" {
  expect is_allowed(State {}, "sam", :statistician, state => add_hotel(edit state, "palms"))
  expect not is_allowed(State {}, "pat", :hotel, state => add_hotel(edit state, "palms"))
}

test "the register holds 1,000 hotels" {
  var full = State {}
  for number in 1..1_000 { add_hotel(edit full, "{number}") }
  expect is_allowed(full, "sam", :statistician, state => add_hotel(edit state, "palms"))

  add_hotel(edit full, "palms")
  expect not is_allowed(full, "sam", :statistician, state => add_hotel(edit state, "reef"))
}

test "only the head lets an account act for a hotel" {
  var before = State {}
  add_hotel(edit before, "palms")
  expect is_allowed(before, "hal", :head, state => state.hotel_of_account.put("pat", "palms"))
  expect not is_allowed(before, "hal", :head, state => state.hotel_of_account.put("pat", "reef"))
  expect not is_allowed(before, "pat", :hotel, state => state.hotel_of_account.put("pat", "palms"))
}
