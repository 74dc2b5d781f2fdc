fn date_of(day: Int) -> Date { Date.from_day_number(20_000 + day) }

fn visit_on(day: Int, layers_mm: TotalMm, is_credible: Bool = true) -> Visit {
  Visit { date: date_of(day), layers_mm, is_credible }
}

// The trap's limit is 250 mm.
fn evidence_of(visits: [Visit]) -> Evidence {
  Evidence { depth_mm: 1_000, periods: periods_of(visits) }
}

test "the fastest rate decides, and part of a day doesn't count" {
  // 70 mm in 30 days reaches 250 mm in 107.1 days, and 100 mm in 60 days is slower.
  expect evidence_of([visit_on(0, 900), visit_on(30, 70), visit_on(90, 100)])
      .supportable_days(date_of(90))
    == 107
  expect evidence_of([visit_on(0, 0), visit_on(30, 75), visit_on(60, 75)])
      .supportable_days(date_of(90))
    == 100
}

test "a trap that fills in under a day supports nothing, and one that stays empty anything" {
  expect evidence_of([visit_on(0, 0), visit_on(1, 251), visit_on(31, 0), visit_on(61, 0)])
      .supportable_days(date_of(90))
    == 0
  expect evidence_of([visit_on(0, 0), visit_on(30, 0), visit_on(60, 0)])
      .supportable_days(date_of(90))
    == 3_650
}

test "it takes two clear periods" {
  visits = [visit_on(0, 30), visit_on(30, 30), visit_on(60, 30)]
  expect evidence_of(visits[..each(0..3)]).supportable_days(date_of(90)) is none

  broken = [visit_on(0, 30), visit_on(30, 30), visit_on(55, 30, false), visit_on(60, 5)]
  expect evidence_of(broken).supportable_days(date_of(90)) is none
}

test "both clear periods have to have begun in the last 730 days" {
  evidence = evidence_of([visit_on(0, 75), visit_on(30, 75), visit_on(60, 75)])
  expect evidence.supportable_days(date_of(730)) == 100
  expect evidence.supportable_days(date_of(each(731, 761, 100_000))) is none

  years_apart = evidence_of([visit_on(0, 200), visit_on(4_748, 200), visit_on(9_496, 200)])
  expect years_apart.supportable_days(date_of(9_496)) is none
}

test "a doubtful cleaning neither sets a rate nor hides one" {
  calm = [visit_on(0, 30), visit_on(30, 30), visit_on(60, 30)]
  expect evidence_of(calm + [visit_on(61, 900, false)]).supportable_days(date_of(90)) == 250
  expect evidence_of(calm + [visit_on(89, 0, false), visit_on(90, 150)])
      .supportable_days(date_of(90))
    == 50
}

type Gap = Int where 1 <= it <= 120
type Layers = Int where 0 <= it <= 300

fn visits_after(steps: [(Gap, Layers, Bool)]) -> List<Visit> {
  var visits = List<Visit>(), day = 0
  for (gap, layers_mm, is_credible) in steps {
    day += gap
    visits.push(visit_on(day, layers_mm, is_credible))
  }

  visits
}

test "a period is clear just when nothing was recorded inside it" (
  steps: List<(Gap, Layers, Bool)>,
) {
  visits = visits_after(steps)
  for period in periods_of(visits) {
    expect period.is_clear == not visits.any(visit => period.from < visit.date < period.to)
  }
}

test "confirming another cleaning never lengthens the days to the limit" (
  steps: List<(Gap, Layers, Bool)>,
) {
  var visits = visits_after(steps)
  for at in 0..visits.size {
    earlier = evidence_of(visits).days_to_limit()
    visits[at].is_credible = true
    expect evidence_of(visits).days_to_limit() <= earlier
  }
}
