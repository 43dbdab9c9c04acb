// The routes for the register of hotels.
import error
import json { Json }
import unicode
import server/http { Created, Reply, Request, Response, SignedIn }
import server/verbs { Verbs }
import ./access { Viewer }
import ./state { database, Filing, State }
import ./survey { Hotel, Name, TypedName, key_of }

pub fn add_routes(edit router: http.Router<Text>) {
  router.read("GET /hotels", list)
  router.write("POST /hotels", register)
  router.write("PUT /hotels/:id", amend)
}

data HotelForm is Json { name: TypedName, district: TypedName, class: TypedName }
data HotelView is Json { id: Text, name: Text, district: Text, class: Text }
data Register is Json { hotels: List<HotelView> }

fn view_of(id: Str, hotel: Hotel) -> HotelView {
  HotelView { id, name: hotel.name, district: hotel.district, class: hotel.class }
}

fn list(caller: SignedIn<Text>, request: Request) -> Register {
  database.read(request, state => {
    access.viewer_for(state, caller).permit(:keep_register)
    Register { hotels: state.hotels.all().map(row => view_of(row.key(), row.value())) }
  })
}

fn register(caller: SignedIn<Text>, request: Request, form: HotelForm) -> Response {
  database.write(request, caller, (state, tx) => {
    viewer = access.writer_for(state, tx)
    viewer.permit(:keep_register)
    id = tx.new_id()
    hotel = entry_for(state, viewer, id, form)
    state.hotels.insert(id, hotel)
    Created(view_of(id, hotel)).respond()
  })
}

// The returns that it has already filed keep the district and class that it had then.
fn amend(caller: SignedIn<Text>, request: Request, id: Str, form: HotelForm) -> Response {
  database.write(request, caller, (state, tx) => {
    viewer = access.writer_for(state, tx)
    viewer.permit(:keep_register)
    if not state.hotels.has(id) { fail error.not_found() }
    hotel = entry_for(state, viewer, id, form)
    state.hotels.put(id, hotel)
    http.json_of(200, view_of(id, hotel))
  })
}

// A hotel that was entered twice would count as two contributors, and "north" beside "North" would
// split a district in two. So a name can't be repeated, and a spelling is kept for as long as
// another hotel or any return has it. What an amendment leaves as it is stays so, even if an
// earlier build let it in beside another spelling.
fn entry_for(state: State, viewer: Viewer, id: Str, form: HotelForm) -> Hotel {
  stored = state.hotels.get(id)
  others = state.hotels.all().to_list().filter(((key, _)) => key != id).map(((_, hotel)) => hotel)
  if stored?.name != some(form.name)
      and spelling_among(others.map(other => other.name), form.name) is not none {
    fail error.conflict("Another hotel has that name.", code: "name_taken")
  }

  is_total = [form.district, form.class].any(name => key_of(name) == "total")
  error.check(not is_total, "A district or a class can't be called Total.")

  var hotel = Hotel { name: form.name, district: form.district, class: form.class }
  if stored?.district != some(hotel.district) {
    hotel.district = spelling_among(others.map(other => other.district), form.district)
      else spelling_in_returns(state, viewer, form.district, filing => filing.district)
      else form.district
  }

  if stored?.class != some(hotel.class) {
    hotel.class = spelling_among(others.map(other => other.class), form.class)
      else spelling_in_returns(state, viewer, form.class, filing => filing.class)
      else form.class
  }

  hotel
}

fn spelling_in_returns(
  state: State,
  viewer: Viewer,
  typed: Str,
  name_of: fn(Filing) -> Name,
) -> Name? {
  var names = Set<Name>()
  for row in state.filings.all() { names.add(name_of(access.read_filing(viewer, row.value()))) }

  spelling_among(names.keys(), typed)
}

// An earlier build may have stored several, and then the one with the same spaces comes first.
fn spelling_among(names: [Name], typed: Str) -> Name? {
  key = key_of(typed)
  alike = names.filter(name => key_of(name) == key)
  alike.first_where(name => unicode.name_key(name) == unicode.name_key(typed)) else alike.first()
}
