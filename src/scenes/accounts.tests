import server/scenarios { anonymous, day, move_clock }
import ./helpers { accept, invite, joined, log_in, try_log_in, with_server }

with scenarios

test "an invitation's code works once" {
  with_server(() => {
    invitation = invite(log_in("admin"), "ann", "inspector")
    expect invitation.status() == 201 and invitation.text_at("role") == "inspector"
    expect try_log_in("ann", "ann password").status() == 401
    expect accept(invitation, "ann password").status() == 204
    expect accept(invitation, "a thief's password").status() == 403
    expect try_log_in("ann", "ann password").status() == 200
  })
}

test "only the administrator invites" {
  with_server(() => {
    supervisor = joined(log_in("admin"), "sue", "supervisor").client
    expect invite(supervisor, "ann", "inspector").status() == 403
    expect invite(anonymous(), "ann", "inspector").status() == 401
  })
}

test "a second invitation can't change a role or take over an account" {
  with_server(() => {
    admin = log_in("admin")
    id = invite(admin, "ann", "inspector").text_at("id")
    expect invite(admin, "ann", "supervisor").status() == 409
    expect joined(admin, "ann", "inspector").id == id
    expect invite(admin, "ann", "inspector").status() == 409
  })
}

test "a disabled account is shut out at once, and stays in the list to be enabled again" {
  with_server(() => {
    admin = log_in("admin")
    ann = joined(admin, "ann", "hauler")
    expect ann.client.get("/accounts").status() == 403
    expect ann.client.delete("/accounts/{ann.id}").status() == 403
    expect admin.delete("/accounts/nobody").status() == 404
    expect admin.delete("/accounts/{ann.id}").status() == 204
    expect ann.client.post("/logout", "").status() == 401
    expect try_log_in("ann", "ann password").status() == 403
    expect admin.post("/accounts/{ann.id}/reset", "").status() == 409
    expect admin.get("/accounts").json_at("items.0.is_disabled") == "true"

    expect admin.post("/accounts/{ann.id}/enable", "").status() == 204
    expect try_log_in("ann", "ann password").status() == 200
  })
}

test "a reset ends the old password and its sessions" {
  with_server(() => {
    admin = log_in("admin")
    ann = joined(admin, "ann", "hauler")
    expect ann.client.post("/accounts/{ann.id}/reset", "").status() == 403
    invitation = admin.post("/accounts/{ann.id}/reset", "")
    expect ann.client.post("/logout", "").status() == 401
    expect try_log_in("ann", "ann password").status() == 401
    expect accept(invitation, "another password").status() == 204
    expect try_log_in("ann", "another password").text_at("id") == ann.id
  })
}

type Ending = replaced | disabled | expired

test "a code ends when it's replaced, when its account is disabled, and after a week" {
  with_server(() => {
    admin = log_in("admin")
    first = if each(true, false) {
      invite(admin, "ann", "supervisor")
    } else {
      admin.post("/accounts/{joined(admin, "ann", "supervisor").id}/reset", "")
    }

    id = first.text_at("id")
    match each(Ending.all) {
      :replaced => expect admin.post("/accounts/{id}/reset", "").status() == 200
      :disabled => {
        expect admin.delete("/accounts/{id}").status() == 204
        expect admin.post("/accounts/{id}/enable", "").status() == 204
      }
      :expired => move_clock(day * 7 + 1s)
    }

    expect accept(first, "a thief's password").status() == 403
    expect try_log_in("ann", "a thief's password").status() == 401
  })
}

test "changing a password takes the old one" {
  with_server(() => {
    admin = log_in("admin")
    guess = `{"old_password":"a wrong guess","new_password":"another password"}`
    expect admin.put("/password", guess).status() == 403
    expect admin.put("/password", guess.replace("a wrong guess", "admin password")).status() == 200
    expect try_log_in("admin", "another password").status() == 200
  })
}
