// The notices that inspectors serve on traps that aren't current, and that supervisors cancel.
import error
import json { Json }
import time { Date }
import server/http { Request, Response, SignedIn }
import server/verbs { Verbs }
import /src/access
import /src/core/notice { Cancellation, Notice, NoticeStatus }
import /src/core/units { Note }
import /src/state { database, State }
import ./paging { Listing, Wanted }
import ./remark { Remark }

pub fn add_routes(edit router: http.Router<Text>) {
  router.read("GET /traps/:id/notices", list)
  router.write("POST /traps/:id/notices", serve)
  router.write("POST /traps/:id/notices/:notice/cancellation", cancel)
}

data NoticeView {
  id: Text,
  trap: Text,
  by: Text,
  served_on: Date,
  answer_by: Date,
  status: NoticeStatus,
  note: Note,
  cancellation: Cancellation?,
}

NoticeView is Json { writes_null = true }

fn view_of(key: (Text, Text), notice: Notice, today: Date) -> NoticeView {
  NoticeView {
    id: key.1,
    trap: key.0,
    by: notice.by,
    served_on: notice.served_on,
    answer_by: notice.answer_by(),
    status: notice.status_on(today),
    note: notice.note,
    cancellation: notice.cancellation,
  }
}

fn list(caller: SignedIn<Text>, request: Request, id: Str, wanted: Wanted) -> Listing<NoticeView> {
  today = time.date(Clock.now())
  database.read(request, state => page_for(state, caller.id, id, wanted, today))
}

fn page_for(
  state: State,
  user_id: Str,
  id: Str,
  wanted: Wanted,
  today: Date,
) -> Listing<NoticeView> {
  claim if succeeds { not access.is_hidden(state, user_id, id) }
  claim if succeeds {
    every item in result.items {
      item.trap == id
        and state.notices.row((id, item.id)) is some(notice)
        and item.status == notice.status_on(today)
        and item.cancellation == notice.cancellation
    }
  }

  _ = access.permit(state, user_id, :see_cases).trap(state, id)
  page =
    state.notices.all().under(id).page(wanted.from, wanted.limit, (key, notice) => (key, notice))
  Listing { items: page.items.map(((key, notice)) => view_of(key, notice, today)), next: page.next }
}

fn serve(caller: SignedIn<Text>, request: Request, id: Str, remark: Remark) -> Response {
  database.write(request, caller, (state, tx) => {
    _ = access.permit(state, tx.user_id, :serve_notice).trap(state, id)
    today = time.date(tx.now)
    if state.due_state(id, today) == :current {
      fail error.conflict("the trap isn't overdue", code: "not_overdue")
    }

    if state.has_open_notice(id, today) {
      fail error.conflict("the trap already has an open notice", code: "already_served")
    }

    key: (Text, Text) = (id, tx.new_id())
    notice = Notice { by: tx.user_id, served_on: today, note: remark.note }
    state.notices.insert(key, notice)

    // If the exception has ended since it was last judged, this puts that in the history.
    state.judge_exception(edit tx, id)
    http.json_of(201, view_of(key, notice, today))
  })
}

fn cancel(
  caller: SignedIn<Text>,
  request: Request,
  id: Str,
  notice: Str,
  remark: Remark,
) -> Response {
  database.write(request, caller, (state, tx) => {
    _ = access.permit(state, tx.user_id, :cancel_notice).trap(state, id)
    today = time.date(tx.now)
    key: (Text, Text) = (id, notice)
    var found = error.found(state.notices.get(key))
    found.cancel(Cancellation { by: tx.user_id, on: today, note: remark.note }) catch e {
      fail error.conflict("{e.message}", code: "{e}")
    }

    state.notices.put(key, found)
    http.json_of(200, view_of(key, found, today))
  })
}
