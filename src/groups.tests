import server/saved_state
import ./access { Role }
import ./survey { Hotel }

test "a member that an earlier build stored in two spellings brings both, and can't come twice" {
  var state = State {}
  for district in [Name("East End"), Name("East  End"), Name("South")] {
    state.hotels.put(district, Hotel { name: district, district, class: "Inn" })
  }

  tx = saved_state.fake_tx("sam", Moment.epoch(), role: Role.statistician.rank)
  spellings = Spellings.stored_in(state, access.writer_for(state, tx))
  rest = GroupForm { name: "Rest", members: ["south", "east end"] }
  expect spellings.groups_for([rest], :district, "row_groups")[0].members
    == ["East  End", "East End", "South"]

  twice = GroupForm { name: "Rest", members: ["East  End", "East End"] }
  expect spellings.groups_for([twice], :district, "row_groups") fails error.Error {
    status: 400,
    ..,
  }
}
