// Who may do and see what. Handlers don't test the caller themselves.
import error
import ./core/approval { ExceptionRequest, Stage }
import ./core/hauling { Load }
import ./state { Role, State, Trap }

pub type Action =
  | see_sewer
  | map_sewer
  | report_blockage
  | find_traps
  | register_trap
  | see_loads
  | haul
  | give_receipt
  | see_cases
  | ask
  | recommend
  | review
  | deny
  | decide
  | serve_notice
  | cancel_notice

fn allowed_roles(action: Action) -> List<Role> {
  match action {
    :see_sewer => [:inspector, :engineer, :supervisor]
    :map_sewer => [:engineer]
    :report_blockage => [:inspector, :engineer]
    :find_traps => [:restaurant, :hauler, :inspector, :engineer, :supervisor]
    :register_trap => [:inspector]
    :see_loads => [:hauler, :plant, :inspector, :engineer, :supervisor]
    :haul => [:hauler]
    :give_receipt => [:plant]
    :see_cases => [:restaurant, :inspector, :engineer, :supervisor]
    :ask => [:restaurant]
    :recommend => [:inspector]
    :review => [:engineer]
    :deny => [:inspector, :engineer, :supervisor]
    :decide => [:supervisor]
    :serve_notice => [:inspector]
    :cancel_notice => [:supervisor]
  }
}

// Someone whose role allows what they asked to do.
pub check Viewer { id: Text, role: Role }

// In a change, pass `tx.user_id`, so that a proof of the store's rules knows who it's for.
pub fn permit(state: State, user_id: Str, action: Action) -> Viewer {
  claim if succeeds {
    result.id == user_id and state.roles.row(user_id) == result.role
  }

  if state.roles.get(user_id) is some(role) and allowed_roles(action).has(role) {
    return Viewer { id: user_id, role }
  }

  fail error.forbidden("your role doesn't allow that", code: "not_allowed")
}

// Whether the trap isn't there, or the user is a restaurant and it's another's.
pub spec fn is_hidden(state: State, user_id: Str, trap_id: Str) -> Bool {
  trap = state.traps.row(trap_id) else return true
  state.roles.row(user_id) == :restaurant and trap.restaurant != user_id
}

pub fn Viewer.may_see(self, trap: Trap) -> Bool { @role != :restaurant or trap.restaurant == @id }

// Another restaurant's trap gets 404, as if it didn't exist.
pub fn Viewer.trap(self, state: State, id: Str) -> Trap {
  claim if succeeds and @role == :restaurant { result.restaurant == @id }

  trap = error.found(state.traps.get(id))
  if not @may_see(trap) { fail error.not_found() }
  trap
}

pub fn Viewer.request(self, state: State, id: Str) -> ExceptionRequest {
  claim if succeeds and @role == :restaurant { state.traps.row(result.trap)?.restaurant == @id }

  request = error.found(state.requests.get(id))
  _ = @trap(state, request.trap)
  request
}

// An inspector or an engineer may deny only a request that's waiting for them.
table may_deny(role: Role, stage: Stage) -> Bool {
  :inspector  | :awaiting_inspector => true
  :engineer   | :awaiting_engineer  => true
  :supervisor | _                   => true
  _           | _                   => false
}

pub fn Viewer.check_may_deny(self, stage: Stage) {
  if not may_deny(@role, stage) {
    fail error.conflict("the request isn't waiting for you", code: "not_your_turn")
  }
}

pub fn Viewer.may_see_load(self, load: Load) -> Bool { @role != :hauler or load.hauler == @id }

// Another hauler's load gets 404 too.
pub fn Viewer.load(self, state: State, id: Str) -> Load {
  claim if succeeds and @role == :hauler { result.hauler == @id }

  load = error.found(state.loads.get(id))
  if not @may_see_load(load) { fail error.not_found() }
  load
}
