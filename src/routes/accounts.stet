// Accounts. Nobody signs up alone: the administrator invites each person, in one role.
import error
import json { Json }
import server/account
import server/auth
import server/http { Anyone, NoLimit, Request, Response, SignedIn, Staff }
import server/members
import server/password_reset
import server/verbs { Verbs }
import /src/state { database, Role }

pub fn add_routes(edit router: http.Router<Text>) {
  router.write("POST /logout", log_out)

  // These handle a password or a code, so their replies are never stored.
  router.with(members.slow, group => {
    group.write("POST /accounts", invite)
    group.write("POST /join", join)
    group.write("POST /login", log_in)
  })
}

data Invitation is Json { name: Text, role: Role }
data AccountView is Json { id: Text, name: Text, role: Role }

// The reply has a code for the administrator to hand over.
fn invite(admin: Staff<Text>, request: Request, new: Invitation) -> Response {
  code = auth.new_token()
  database.write(request, admin, (state, tx) => {
    member =
      password_reset.invite_by_hand(edit tx, new.name, code, members.as_staff(admin), database)

    // Someone who hasn't joined yet can be invited again, and keeps their id.
    if state.roles.get(member.id) is some(role) {
      if role != new.role {
        fail error.conflict("that name has another role", code: "taken")
      }
    } else {
      state.roles.insert(member.id, new.role)
    }

    view = AccountView { id: member.id, name: member.name, role: new.role }
    http.json_of(201, view).with_token("code", code)
  })
}

data Acceptance is Json { code: Text, password: account.Password }

// The library limits how often this and `log_in` may be tried.
fn join(_: Anyone<NoLimit>, request: Request, form: Acceptance) -> Response {
  password_reset.finish(request, form.code, form.password, database, (_, _) => http.empty(204))
}

fn log_in(_: Anyone<NoLimit>, request: Request) -> Response {
  members.log_in_by_name(request, database)
}

fn log_out(caller: SignedIn<Text>, request: Request) -> Response {
  members.log_out(request, caller, database)
}
