// Who may do what. Handlers don't test the caller themselves.
import error
import server/http
import server/saved_state { Tx }

// `rank` is the number that server/members keeps as an account's role.
pub table Role | rank: Int {
  hotel        | 0
  statistician | 1
  head         | 2
}

pub fn role_with_rank(rank: Int) -> Role {
  Role.all.first_where(role => role.rank == rank) else panic("only a Role's rank is ever given")
}

pub type Action = keep_register

table may(role: Role, action: Action) -> Bool {
  :statistician or :head | :keep_register => true
  _                      | _              => false
}

// Who is asking. The fields are private, so that handlers can't test a role themselves.
pub check Viewer { role: Role }

pub fn viewer_for(caller: http.SignedIn<Text>) -> Viewer {
  Viewer { role: role_with_rank(caller.role) }
}

// Who a change is for, which a handler can't set.
pub fn writer_for(tx: Tx) -> Viewer { Viewer { role: role_with_rank(tx.role) } }

pub fn Viewer.permit(self, action: Action) {
  if not may(@role, action) { fail error.forbidden(code: "not_allowed") }
}
