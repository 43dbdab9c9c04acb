// The routes for accounts. Nobody joins by themselves: the unit's head invites each person, who
// then chooses their own password.
import error
import json { Json }
import server/account
import server/auth
import server/http { Anyone, NoLimit, Request, Response, SignedIn, Staff }
import server/members
import server/password_reset
import server/verbs { Verbs }
import ./access { Role }
import ./state { database, State }

// Only the head is `Staff` to the server library (see main.stet).
pub fn add_routes(edit router: http.Router<Text>) {
  router.read("GET /accounts", list)
  router.write("POST /accounts", invite)
  router.write("DELETE /accounts/:id", remove)
  router.write("POST /logout", log_out)

  // These hash a password, so they get a longer time limit.
  router.with(members.slow, group => {
    group.write("POST /join", join)
    group.write("POST /login", log_in)
    group.write("POST /password", change_password)
  })

  members.on_removed(edit router, database, State.remove_account)
}

data AccountView is Json { id: Text, name: Text, role: Text, hotel: Text? }
data Accounts is Json { accounts: List<AccountView> }

fn list(_: Staff<Text>) -> Accounts {
  state = database.state()
  Accounts {
    accounts: database.members().list().items.map(member => AccountView {
      id: member.id,
      name: member.name,
      role: access.role_with_rank(member.role).name,
      hotel: state.hotel_of_account.get(member.id),
    }),
  }
}

type InvitedRole = hotel | statistician
data Invitation is Json { name: Text, role: InvitedRole, hotel: Text? }

// Replies with a code, which the head hands over and `join` accepts once.
fn invite(head: Staff<Text>, request: Request, invitation: Invitation) -> Response {
  Invitation { name, hotel, .. } = invitation
  role: Role = match invitation.role {
    :hotel => :hotel
    :statistician => :statistician
  }

  error.check(
    (role is :hotel) == (hotel is not none),
    "Name a hotel for the role hotel, and no other.",
  )

  code = auth.new_token()
  response = database.write(request, head, (state, tx) => {
    access.writer_for(state, tx).permit(:invite)

    // The library would renew an open invitation, and its account might then change role or hotel.
    if tx.members.by_name(name) is not none {
      fail error.conflict("That name is taken.", code: "taken")
    }

    member = password_reset.invite_by_hand(edit tx, name, code, members.as_staff(head), database)
    members.set_role(edit tx, member.id, role.rank, members.as_staff(head), database)
    if hotel is some(id) {
      if not state.hotels.has(id) { fail error.not_found("There's no such hotel.") }
      state.hotel_of_account.insert(member.id, id)
    }

    http.json_of(201, AccountView { id: member.id, name: member.name, role: role.name, hotel })
  })

  response.with_token("code", code)
}

// A head may remove another, or a former head would keep their access. Since nobody removes
// themselves, one head is always left. A removed head may have seen any invitation's code, so the
// accounts that haven't joined go with them.
fn remove(head: Staff<Text>, request: Request, id: Str) -> Response {
  database.write(request, head, (_, tx) => {
    if id == tx.user_id { fail error.forbidden("You can't remove your own account.") }
    was_head = tx.members.get(id)?.role == some(Role.head.rank)
    members.remove_account(edit tx, id, members.allowed_by_app(), database)
    if was_head {
      for invitee in tx.members.list().items.filter(member => member.invited) {
        members.remove_account(edit tx, invitee.id, members.as_staff(head), database)
      }
    }

    http.empty(204)
  })
}

data Joining is Json { code: Text, password: account.Password }

// server/members limits guessing here and in `log_in`.
fn join(_: Anyone<NoLimit>, request: Request, form: Joining) -> Response {
  password_reset.finish(request, form.code, form.password, database, (_, _) => http.empty(204))
}

fn log_in(_: Anyone<NoLimit>, request: Request) -> Response {
  members.log_in_by_name(request, database)
}

fn log_out(caller: SignedIn<Text>, request: Request) -> Response {
  members.log_out(request, caller, database)
}

data PasswordChange is Json { old_password: account.Password, new_password: account.Password }

fn change_password(caller: SignedIn<Text>, request: Request, form: PasswordChange) -> Response {
  PasswordChange { old_password, new_password } = form
  members.new_password(request, caller, old_password, new_password, database, (_, member) => {
    member.to_response()
  })
}
