import server/saved_state
import ./access { Role }

// What's stored for this form, in a register that an earlier build let stray spaces into.
fn entered(
  id: Str,
  name: survey.TypedName,
  district: survey.TypedName,
  class: survey.TypedName = "Inn",
) -> Hotel {
  var state = State {}
  state.hotels.put("first", Hotel { name: "Sea  View", district: "East  End", class: "Inn" })
  state.hotels.put("second", Hotel { name: "Sea View", district: "East End", class: "Inn" })
  tx = saved_state.fake_tx("sam", Moment.epoch(), role: Role.statistician.rank)
  entry_for(state, access.writer_for(state, tx), id, HotelForm { name, district, class })
}

test "hotels that were stored with two spellings can be regraded, and keep them" {
  expect entered("first", "Sea  View", "East  End", "Villa")
    == Hotel { name: "Sea  View", district: "East  End", class: "Villa" }
  expect entered("second", "Sea View", "East End", "Villa")
    == Hotel { name: "Sea View", district: "East End", class: "Villa" }
}

test "staff can choose between two stored spellings, but can't add a third" {
  expect entered("first", "Palms", "East End").district == "East End"
  expect entered("third", "Palms", "east end").district == "East End"
  expect entered("third", "Palms", "East   End").district == "East  End"
  expect entered("first", "Sea   View", "East End") fails error.Error { status: 409, .. }
}
