import ./buildup
import ./notice { Cancellation }

fn date_of(day: Int) -> Date { Date.from_day_number(20_000 + day) }

// Returns what's due for a confirmed exception of 90 days whose trap has had only one period since.
fn judged_after(days: Interval, layers_mm: buildup.TotalMm) -> Status {
  exception = Exception { request: "", days: 90, granted_on: date_of(0), status: :confirmed }
  period = Period { from: date_of(0), to: date_of(days), layers_mm, is_clear: true }
  exception.judge(30, Evidence { depth_mm: 1_000, periods: [period] }, [], date_of(days))
}

test "faster buildup and a trap over the limit come before untested" {
  expect judged_after(90, 251) == :revoked(:faster_buildup)
  expect judged_after(100, 251) == :revoked(:over_limit)
  expect judged_after(100, 250) == :revoked(:untested)
}

test "a missed notice doesn't touch an exception that was granted after its last day" {
  notices = [Notice { by: "", served_on: date_of(0), note: "" }]
  exception = Exception {
    request: "",
    days: 90,
    granted_on: date_of(31),
    status: each(:trial, :confirmed),
  }

  expect exception.status_by_time(notices, date_of(31)) == exception.status
  expect Exception { ..exception, granted_on: date_of(30) }.status_by_time(notices, date_of(31))
    == :revoked(:overdue)
}

test "a notice that's canceled by its last day revokes nothing, and a later one undoes nothing" {
  exception = Exception {
    request: "",
    days: 90,
    granted_on: date_of(-100),
    status: each(:trial, :confirmed),
  }

  for (canceled_on, status) in [
    (0, exception.status),
    (30, exception.status),
    (31, :revoked(:overdue)),
  ] {
    cancellation = Cancellation { by: "", on: date_of(canceled_on), note: "" }
    notice = Notice { by: "", served_on: date_of(0), note: "", cancellation }
    expect notice.status_on(date_of(31)) == :canceled
    expect exception.status_by_time([notice], date_of(31)) == status
  }
}
