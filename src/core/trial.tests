import ./buildup

fn date_of(day: Int) -> Date { Date.from_day_number(20_000 + day) }

// Returns what's due for a confirmed exception of 90 days whose trap has had only one period since.
fn judged_after(days: Interval, layers_mm: buildup.TotalMm) -> Status {
  exception = Exception { request: "", days: 90, granted_on: date_of(0), status: :confirmed }
  period = Period { from: date_of(0), to: date_of(days), layers_mm, is_clear: true }
  exception.judge(Evidence { depth_mm: 1_000, periods: [period] }, [], date_of(days))
}

test "faster buildup and a trap over the limit come before untested" {
  expect judged_after(90, 251) == :revoked(:faster_buildup)
  expect judged_after(100, 251) == :revoked(:over_limit)
  expect judged_after(100, 250) == :revoked(:untested)
}

test "a missed notice doesn't touch an exception that was granted after its last day" {
  notices = [Notice { by: "", served_on: date_of(0), note: "" }]
  exception = Exception {
    request: "",
    days: 90,
    granted_on: date_of(31),
    status: each(:trial, :confirmed),
  }

  expect exception.status_on(notices, date_of(31)) == exception.status
  expect Exception { ..exception, granted_on: date_of(30) }.status_on(notices, date_of(31))
    == :revoked(:overdue)
}
