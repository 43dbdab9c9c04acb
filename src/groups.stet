// Checks the groups that a statistician asks for, and finds their members among the stored names.
import error
import ./access { Viewer }
import ./layout { Dimension, Group }
import ./refusals
import ./state { State }
import ./survey { Name, TypedName, key_of }

pub data GroupForm { name: TypedName, members: List<TypedName>, subtotal: Bool = false }

// The districts and classes that any hotel or return has, under their keys. An earlier build may
// have stored several spellings of one.
pub type Spellings { by_key: Map<(Dimension, Text), List<Name>> = Map() }

pub fn Spellings.empty() -> Spellings { Spellings {} }

pub fn Spellings.stored_in(state: State, viewer: Viewer) -> Spellings {
  var places = Set<(Name, Name)>()
  for row in state.hotels.all() { places.add((row.value().district, row.value().class)) }

  for row in state.filings.all() {
    filing = access.read_filing(viewer, row.value())
    places.add((filing.district, filing.class))
  }

  var spellings = Spellings {}
  for (district, class) in places {
    spellings.by_key.get_or_insert((:district, key_of(district)), []).push_unique(district)
    spellings.by_key.get_or_insert((:class, key_of(class)), []).push_unique(class)
  }

  spellings
}

// Returns the groups of one side of a table. `field` is where the request has them.
pub fn Spellings.groups_for(self, forms: [GroupForm], side: Dimension, field: Str) -> List<Group> {
  var groups = List<Group>(), taken = Taken {}
  for at, form in forms {
    groups.push(@group_for(form, side, edit taken) catch fault {
      message = "The group “{form.name}” {fault.why}."
      fail refusals.explained(error.bad_request(code: "bad_group"), "{field}[{at}]", message)
    })
  }

  groups
}

// The keys of one side's groups so far, and of their members, each with its group's name.
data Taken { names: Map<Text, Name> = Map(), members: Map<Text, Name> = Map() }

data BadGroup { why: Text }

fn Spellings.group_for(self, form: GroupForm, side: Dimension, edit taken: Taken) -> Group {
  if side is :month { fail BadGroup { why: "is on a side that's by month" } }
  if form.members.size < 2 { fail BadGroup { why: "has fewer than two members" } }

  name = key_of(form.name)
  if name == "total" { fail BadGroup { why: "can't be called Total" } }
  if @by_key.has((side, name)) { fail BadGroup { why: "has the name of a {side.name}" } }
  if taken.names.get(name) is some(other) { fail BadGroup { why: "has the name of “{other}”" } }
  taken.names[name] = form.name

  var members = List<Name>()
  for typed in form.members {
    key = key_of(typed)
    members += @by_key.get((side, key))
      else fail BadGroup { why: "has “{typed}”, and no hotel or return has that {side.name}" }
    if taken.members.get(key) is some(other) {
      fail BadGroup { why: "has “{typed}”, which is already in “{other}”" }
    }

    taken.members[key] = form.name
  }

  Group { name: form.name, members: members.sorted(), subtotal: form.subtotal }
}
