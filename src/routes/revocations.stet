// A supervisor's revocation of an exception. Other revocations follow from a receipt or a notice.
import error
import time
import server/http { Request, Response, SignedIn }
import server/verbs { Verbs }
import /src/access
import /src/state { database }
import ./remark { Remark }

pub fn add_routes(edit router: http.Router<Text>) {
  router.write("POST /traps/:id/revocation", revoke)
}

// For what measurements don't show, such as a new blockage downstream.
fn revoke(caller: SignedIn<Text>, request: Request, id: Str, remark: Remark) -> Response {
  database.write(request, caller, (state, tx) => {
    _ = access.permit(state, tx.user_id, :decide).trap(state, id)
    if state.exceptions.get(id) is some(exception)
        and state.status_by_time(id, exception, time.date(tx.now)).is_in_force() {
      state.revoke(edit tx, id, exception, remark.note)
      return http.empty(204)
    }

    fail error.conflict("the trap has no exception in force", code: "no_exception")
  })
}
