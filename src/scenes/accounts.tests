import tasks
import server/scenarios { Reply, anonymous, day, move_clock }
import /src/state { Role }
import ./helpers {
  accept, conflict_of, in_town, invite, joined, log_in, trap_body, try_log_in, with_server,
}

with scenarios

test "an invitation's code works once" {
  with_server(() => {
    invitation = invite(log_in("admin"), "ann", "inspector")
    expect invitation.status() == 201 and invitation.text_at("role") == "inspector"
    expect try_log_in("ann", "ann password").status() == 401
    expect accept(invitation, "ann password").status() == 204
    expect accept(invitation, "a thief's password").status() == 403
    expect try_log_in("ann", "ann password").status() == 200
  })
}

test "only the administrator invites" {
  with_server(() => {
    supervisor = joined(log_in("admin"), "sue", "supervisor").client
    expect invite(supervisor, "ann", "inspector").status() == 403
    expect invite(anonymous(), "ann", "inspector").status() == 401
  })
}

test "a second invitation can't change a role or take over an account" {
  with_server(() => {
    admin = log_in("admin")
    invitation = invite(admin, "ann", "inspector")
    expect invite(admin, "ann", "supervisor").status() == 409
    expect accept(invitation, "ann password").status() == 204
    expect try_log_in("ann", "ann password").text_at("id") == invitation.text_at("id")
    expect invite(admin, "ann", "inspector").status() == 409
  })
}

test "a restaurant keeps its account and its trap until it joins, and through a reset" {
  in_town(town => {
    var invitation = invite(town.admin, "Golden Dragon", "restaurant")
    id = invitation.text_at("id")
    trap = town.inspector.post("/traps", trap_body(id, "elm")).text_at("id")
    for _ in 0..2 {
      for name in ["golden dragon", "Golden Dragon"] {
        expect conflict_of(invite(town.admin, name, "restaurant")) == "taken"
      }

      expect accept(invitation, "Golden Dragon password").status() == 204
      expect log_in("Golden Dragon").get("/traps").text_at("items.0.id") == trap
      invitation = town.admin.post("/accounts/{id}/reset", "")
    }
  })
}

test "a code that has expired is replaced by a reset, and not by another invitation" {
  with_server(() => {
    admin = log_in("admin")
    id = invite(admin, "ann", "restaurant").text_at("id")
    move_clock(day * 8)
    expect conflict_of(invite(admin, "ann", "restaurant")) == "taken"

    reset = admin.post("/accounts/{id}/reset", "")
    expect reset.status() == 200 and reset.text_at("id") == id
    expect accept(reset, "ann password").status() == 204
    expect try_log_in("ann", "ann password").text_at("id") == id
  })
}

type Stage = join | reset | disable | enable | wait_8_days
type Length = Int where 0 <= it <= 4

// Takes a new account through these stages, and returns its latest invitation or reset.
fn account_after(name: Str, role: Role, stages: [Stage]) -> Reply {
  var invitation = invite(log_in("admin"), name, role.name)
  path = "/accounts/{invitation.text_at("id")}"
  for stage in stages {
    admin = log_in("admin")
    match stage {
      :join => _ = accept(invitation, "first password")
      :reset => {
        reply = admin.post("{path}/reset", "")
        if reply.status() == 200 { invitation = reply }
      }
      :disable => _ = admin.delete(path)
      :enable => _ = admin.post("{path}/enable", "")
      :wait_8_days => move_clock(day * 8)
    }
  }

  invitation
}

// Returns what the account's owner gets for their password, and then for their code.
fn ways_in(name: Str, invitation: Reply) -> (Int, Int) {
  (try_log_in(name, "first password").status(), accept(invitation, "second password").status())
}

// Bob's account goes through the same stages, but nobody invites his name again.
test "an invitation never opens or changes an account that exists" (
  role: Role,
  stages: [Stage; 4],
  length: Length,
) {
  with_server(() => {
    expected = ways_in("Bob", account_after("Bob", role, stages[..length]))
    invitation = account_after("Zoë Ann", role, stages[..length])

    admin = log_in("admin")
    accounts = admin.get("/accounts").body
    for name in ["Zoë Ann", "zoë ann", "ZOË ANN", "Admin"] {
      for new_role in Role.all {
        expect conflict_of(invite(admin, name, new_role.name)) == "taken"
      }
    }

    expect admin.get("/accounts").body == accounts
    expect ways_in("Zoë Ann", invitation) == expected
  })
}

test "of two invitations of one name at once, one gets the account" {
  with_server(() => {
    admin = log_in("admin")
    replies = simulate(only: [], () => tasks.map_index(2, _ => invite(admin, "ann", "restaurant")))
    expect replies.map(reply => reply.status()).sorted() == [201, 409]
    expect replies.any(reply => {
      reply.status() == 201 and accept(reply, "ann password").status() == 204
    })
  })
}

test "a disabled account is shut out at once, and stays in the list to be enabled again" {
  with_server(() => {
    admin = log_in("admin")
    ann = joined(admin, "ann", "hauler")
    expect ann.client.get("/accounts").status() == 403
    expect ann.client.delete("/accounts/{ann.id}").status() == 403
    expect admin.delete("/accounts/nobody").status() == 404
    expect admin.delete("/accounts/{ann.id}").status() == 204
    expect ann.client.post("/logout", "").status() == 401
    expect try_log_in("ann", "ann password").status() == 403
    expect admin.post("/accounts/{ann.id}/reset", "").status() == 409
    expect admin.get("/accounts").json_at("items.0.is_disabled") == "true"

    expect admin.post("/accounts/{ann.id}/enable", "").status() == 204
    expect try_log_in("ann", "ann password").status() == 200
  })
}

test "a reset ends the old password and its sessions" {
  with_server(() => {
    admin = log_in("admin")
    ann = joined(admin, "ann", "hauler")
    expect ann.client.post("/accounts/{ann.id}/reset", "").status() == 403
    invitation = admin.post("/accounts/{ann.id}/reset", "")
    expect ann.client.post("/logout", "").status() == 401
    expect try_log_in("ann", "ann password").status() == 401
    expect accept(invitation, "another password").status() == 204
    expect try_log_in("ann", "another password").text_at("id") == ann.id
  })
}

type Ending = replaced | disabled | expired

test "a code ends when it's replaced, when its account is disabled, and after a week" {
  with_server(() => {
    admin = log_in("admin")
    first = if each(true, false) {
      invite(admin, "ann", "supervisor")
    } else {
      admin.post("/accounts/{joined(admin, "ann", "supervisor").id}/reset", "")
    }

    id = first.text_at("id")
    match each(Ending.all) {
      :replaced => expect admin.post("/accounts/{id}/reset", "").status() == 200
      :disabled => {
        expect admin.delete("/accounts/{id}").status() == 204
        expect admin.post("/accounts/{id}/enable", "").status() == 204
      }
      :expired => move_clock(day * 7 + 1s)
    }

    expect accept(first, "a thief's password").status() == 403
    expect try_log_in("ann", "a thief's password").status() == 401
  })
}

test "changing a password takes the old one" {
  with_server(() => {
    admin = log_in("admin")
    guess = `{"old_password":"a wrong guess","new_password":"another password"}`
    expect admin.put("/password", guess).status() == 403
    expect admin.put("/password", guess.replace("a wrong guess", "admin password")).status() == 200
    expect try_log_in("admin", "another password").status() == 200
  })
}

test "logging out ends only that session" {
  in_town(_ => {
    (first, second) = (log_in("inspector"), log_in("inspector"))
    expect first.post("/logout", "").status() == 204
    expect (first.get("/traps").status(), second.get("/traps").status()) == (401, 200)
  })
}

test "the health check needs no account" {
  with_server(() => { expect anonymous().get("/healthz").status() == 200 })
}
