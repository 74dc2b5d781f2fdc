import server/scenarios { anonymous }
import ./helpers { accept, invite, joined, log_in, try_log_in, with_server }

with scenarios

test "an invitation's code works once" {
  with_server(() => {
    invitation = invite(log_in("admin"), "ann", "inspector")
    expect invitation.status() == 201 and invitation.text_at("role") == "inspector"
    expect try_log_in("ann", "ann password").status() == 401
    expect accept(invitation, "ann password").status() == 204
    expect accept(invitation, "a thief's password").status() == 403
    expect try_log_in("ann", "ann password").status() == 200
  })
}

test "only the administrator invites" {
  with_server(() => {
    supervisor = joined(log_in("admin"), "sue", "supervisor").client
    expect invite(supervisor, "ann", "inspector").status() == 403
    expect invite(anonymous(), "ann", "inspector").status() == 401
  })
}

test "a second invitation can't change a role or take over an account" {
  with_server(() => {
    admin = log_in("admin")
    id = invite(admin, "ann", "inspector").text_at("id")
    expect invite(admin, "ann", "supervisor").status() == 409
    expect joined(admin, "ann", "inspector").id == id
    expect invite(admin, "ann", "inspector").status() == 409
  })
}
