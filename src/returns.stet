// The routes for hotels' monthly returns.
import error
import json { Json }
import time { YearMonth }
import server/http { Request, Response, SignedIn }
import server/private_rows { Private }
import server/verbs { Verbs }
import ./access { Viewer }
import ./state { database, Filing, State }
import ./survey { Nights }

pub fn add_routes(edit router: http.Router<Text>) {
  router.read("GET /returns", list_own)
  router.read("GET /hotels/:id/returns", list_for_staff)
  router.write("PUT /returns/:month", file)
  router.write("DELETE /returns/:month", withdraw)
}

data ReturnView is Json { month: YearMonth, district: Text, class: Text, guest_nights: Int }
data Returns is Json { returns: List<ReturnView> }

fn view_of(month: YearMonth, filing: Filing) -> ReturnView {
  Filing { district, class, guest_nights } = filing
  ReturnView { month, district, class, guest_nights }
}

fn list_own(caller: SignedIn<Text>, request: Request) -> Returns {
  database.read(request, state => {
    viewer = access.viewer_for(state, caller)
    returns_of(state, viewer, viewer.own_hotel())
  })
}

fn list_for_staff(caller: SignedIn<Text>, request: Request, id: Str) -> Returns {
  database.read(request, state => {
    viewer = access.viewer_for(state, caller)
    viewer.permit(:see_all_returns)
    if not state.hotels.has(id) { fail error.not_found() }
    returns_of(state, viewer, id)
  })
}

fn returns_of(state: State, viewer: Viewer, hotel: Str) -> Returns {
  // It lists nothing of any other hotel's.
  claim if succeeds {
    every listed in result.returns { is_filed_by(hotel, listed, state) }
  }

  var views = List<ReturnView>()
  for row in state.filings.all().under(hotel) {
    invariant every listed in views { is_filed_by(hotel, listed, state) }

    views.push(view_of(row.key().1, access.read_filing(viewer, row.value())))
  }

  Returns { returns: views }
}

spec fn is_filed_by(hotel: Text, listed: ReturnView, state: State) -> Bool {
  state.filings.row((hotel, listed.month)) is some(stored)
    and stored.read(private_rows.read_as(stored.owner)) is some(filing)
    and listed == view_of(listed.month, filing)
}

// This bounds how many returns a hotel can store.
const first_year = 2000

data ReturnForm is Json { guest_nights: Nights }

// A second return for the same month corrects the first, and keeps its district and class.
fn file(caller: SignedIn<Text>, request: Request, month: YearMonth, form: ReturnForm) -> Response {
  database.write(request, caller, (state, tx) => {
    viewer = access.writer_for(state, tx)
    id = viewer.own_hotel()
    has_ended = month.last_day() < time.date(tx.now)
    error.check(
      month.year >= first_year and has_ended,
      "Name a month that has ended, from 2000 on.",
    )

    guest_nights = form.guest_nights
    filing = if state.filings.get((id, month)) is some(stored) {
      Filing { ..access.read_filing(viewer, stored), guest_nights }
    } else {
      hotel = state.hotels.get(id) else panic("a hotel is never removed")
      Filing { district: hotel.district, class: hotel.class, guest_nights }
    }

    begin_change(edit state, month)
    state.filings.put((id, month), Private(id, filing))
    http.json_of(200, view_of(month, filing))
  })
}

fn withdraw(caller: SignedIn<Text>, request: Request, month: YearMonth) -> Response {
  database.write(request, caller, (state, tx) => {
    id = access.writer_for(state, tx).own_hotel()
    if not state.filings.has((id, month)) { fail error.not_found() }
    begin_change(edit state, month)
    state.filings.remove((id, month))
    http.empty(204)
  })
}

// If a published month could change, its old total and a new one would differ by one hotel's
// figure.
fn begin_change(edit state: State, month: YearMonth) {
  if state.month(month).is_closed {
    fail error.conflict("That month has been published.", code: "month_closed")
  }

  state.revise(month)
}
