// Accounts. Nobody signs up alone: the administrator invites each person, in one role.
import error
import json { Json }
import server/account
import server/auth
import server/http { Anyone, NoLimit, Request, Response, SignedIn, Staff }
import server/members
import server/password_reset
import server/verbs { Verbs }
import /src/state { database, Role }
import ./paging { Listing, Wanted }

pub fn add_routes(edit router: http.Router<Text>) {
  router.read("GET /accounts", list)
  router.write("DELETE /accounts/:id", disable)
  router.write("POST /accounts/:id/enable", enable)
  router.write("POST /logout", log_out)

  // These handle a password or a code, so their replies are never stored.
  router.with(members.slow, group => {
    group.write("POST /accounts", invite)
    group.write("POST /accounts/:id/reset", reset)
    group.write("POST /join", join)
    group.write("POST /login", log_in)
    group.write("PUT /password", change_password)
  })
}

data Invitation is Json { name: Text, role: Role }
data AccountView is Json { id: Text, name: Text, role: Role, is_disabled: Bool }

fn view_of(member: members.Member, role: Role) -> AccountView {
  AccountView { id: member.id, name: member.name, role, is_disabled: member.disabled }
}

fn list(_: Staff<Text>, request: Request, wanted: Wanted) -> Listing<AccountView> {
  everyone = database.members()
  database.read(request, state => {
    paging.listing(state.roles.all()
      .page(wanted.from, wanted.limit, (id, role) => { view_of(try everyone.get(id), role) }))
  })
}

// The reply has a code for the administrator to hand over.
fn invite(admin: Staff<Text>, request: Request, new: Invitation) -> Response {
  code = auth.new_token()
  database.write(request, admin, (state, tx) => {
    member =
      password_reset.invite_by_hand(edit tx, new.name, code, members.as_staff(admin), database)

    // The library gives back any account of that name that has no password. Failing undoes its new
    // code.
    if state.roles.has(member.id) { fail error.conflict("that name is taken", code: "taken") }
    state.roles.insert(member.id, new.role)
    http.json_of(201, view_of(member, new.role)).with_token("code", code)
  })
}

// For a forgotten password, or a code that's lost or has expired. It ends the account's sessions,
// and gives a new code to hand over.
fn reset(admin: Staff<Text>, request: Request, id: Str) -> Response {
  code = auth.new_token()
  database.write(request, admin, (state, tx) => {
    (member, role) = (error.found(tx.members.get(id)), error.found(state.roles.get(id)))
    members.set_password(edit tx, id, members.no_password(), members.as_staff(admin), database)
    _ = password_reset.invite_by_hand(edit tx, member.name, code, members.as_staff(admin), database)
    http.json_of(200, view_of(member, role)).with_token("code", code)
  })
}

// The account is kept, since records name it.
fn disable(admin: Staff<Text>, request: Request, id: Str) -> Response {
  database.write(request, admin, (_, tx) => {
    members.disable(edit tx, id, members.as_staff(admin), database)
    http.empty(204)
  })
}

fn enable(admin: Staff<Text>, request: Request, id: Str) -> Response {
  database.write(request, admin, (_, tx) => {
    members.enable(edit tx, id, members.as_staff(admin), database)
    http.empty(204)
  })
}

data Acceptance is Json { code: Text, password: account.Password }

// The library limits how often this and `log_in` may be tried.
fn join(_: Anyone<NoLimit>, request: Request, form: Acceptance) -> Response {
  password_reset.finish(request, form.code, form.password, database, (_, _) => http.empty(204))
}

fn log_in(_: Anyone<NoLimit>, request: Request) -> Response {
  members.log_in_by_name(request, database)
}

fn log_out(caller: SignedIn<Text>, request: Request) -> Response {
  members.log_out(request, caller, database)
}

data PasswordChange is Json { old_password: account.Password, new_password: account.Password }

fn change_password(caller: SignedIn<Text>, request: Request, form: PasswordChange) -> Response {
  members.new_password(
    request,
    caller,
    form.old_password,
    form.new_password,
    database,
    (_, _) => http.empty(204),
  )
}
