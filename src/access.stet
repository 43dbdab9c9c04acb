// Who may do what. Handlers look inside confidential rows only through these functions, and don't
// test the caller themselves.
import error
import server/http
import server/private_rows { Private }
import server/saved_state { Tx }
import ./state { Filing, Release, State }

// `rank` is the number that server/members keeps as an account's role.
pub table Role | rank: Int {
  hotel        | 0
  statistician | 1
  head         | 2
}

pub fn role_with_rank(rank: Int) -> Role {
  Role.all.first_where(role => role.rank == rank) else panic("only a Role's rank is ever given")
}

pub type Action = keep_register | see_all_returns | inspect | stage | decide | invite

table may(role: Role, action: Action) -> Bool {
  :statistician or :head | :keep_register or :see_all_returns or :inspect => true
  :statistician          | :stage             => true
  :head                  | :decide or :invite => true
  _                      | _                  => false
}

// Nobody approves their own release, and a hotel has none of the staff's rights.
claim every role: Role {
  may(role, :decide) == (role is :head) and not (may(role, :stage) and may(role, :decide))
}

claim every action: Action { not may(:hotel, action) }

// Who is asking. The fields are private, so that handlers can't test a role themselves.
pub check Viewer { role: Role, hotel: Text? }

pub fn viewer_for(state: State, caller: http.SignedIn<Text>) -> Viewer {
  claim result.role.rank == caller.role and result.hotel == state.hotel_of_account.row(caller.id)

  Viewer { role: role_with_rank(caller.role), hotel: state.hotel_of_account.get(caller.id) }
}

// Who a change is for, which a handler can't set.
pub fn writer_for(state: State, tx: Tx) -> Viewer {
  claim result.role.rank == tx.role and result.hotel == state.hotel_of_account.row(tx.user_id)

  Viewer { role: role_with_rank(tx.role), hotel: state.hotel_of_account.get(tx.user_id) }
}

pub fn Viewer.permit(self, action: Action) {
  if not may(@role, action) { fail error.forbidden(code: "not_allowed") }
}

// The id of the hotel that the viewer acts for. It refuses the unit's staff.
pub fn Viewer.own_hotel(self) -> Text { @hotel else fail error.forbidden(code: "not_allowed") }

pub fn read_filing(viewer: Viewer, stored: Private<Filing>) -> Filing {
  // A hotel never reads another's return.
  claim if succeeds {
    viewer.role is not :hotel or viewer.hotel == some(stored.owner)
  }

  if viewer.hotel != some(stored.owner) { viewer.permit(:see_all_returns) }
  stored.read(private_rows.read_as(stored.owner)) else panic("a row's owner can read it")
}

// The owner of every stored release.
pub const unit = "statistics unit"

// A release has the figures behind its blanks.
pub fn read_release(viewer: Viewer, stored: Private<Release>) -> read Release {
  claim if succeeds { viewer.role is not :hotel }

  viewer.permit(:inspect)
  stored.read(private_rows.read_as(unit)) else panic("the unit owns every release")
}

pub fn release(state: State, viewer: Viewer, id: Str, action: Action) -> Release {
  viewer.permit(action)
  read_release(viewer, error.found(state.releases.get(id)))
}
