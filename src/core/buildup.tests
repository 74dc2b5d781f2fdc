fn date_of(day: Int) -> Date { Date.from_day_number(20_000 + day) }

fn cleaning_on(day: Int, layers_mm: TotalMm, is_credible: Bool = true) -> Cleaning {
  Cleaning { date: date_of(day), layers_mm, is_credible }
}

// The trap's limit is 250 mm.
fn evidence_of(cleanings: [Cleaning]) -> Evidence {
  Evidence { depth_mm: 1_000, periods: periods_of(cleanings) }
}

test "the fastest rate decides, and part of a day doesn't count" {
  // 70 mm in 30 days reaches 250 mm in 107.1 days, and 100 mm in 60 days is slower.
  expect evidence_of([cleaning_on(0, 900), cleaning_on(30, 70), cleaning_on(90, 100)])
      .supportable_days(date_of(90))
    == 107
  expect evidence_of([cleaning_on(0, 0), cleaning_on(30, 75), cleaning_on(60, 75)])
      .supportable_days(date_of(90))
    == 100
}

test "a trap that fills in under a day supports nothing, and one that stays empty anything" {
  expect evidence_of([
    cleaning_on(0, 0),
    cleaning_on(1, 251),
    cleaning_on(31, 0),
    cleaning_on(61, 0),
  ]).supportable_days(date_of(90)) == 0
  expect evidence_of([cleaning_on(0, 0), cleaning_on(30, 0), cleaning_on(60, 0)])
      .supportable_days(date_of(90))
    == 3_650
}

test "it takes two clear periods" {
  cleanings = [cleaning_on(0, 30), cleaning_on(30, 30), cleaning_on(60, 30)]
  expect evidence_of(cleanings[..each(0..3)]).supportable_days(date_of(90)) is none

  broken = [cleaning_on(0, 30), cleaning_on(30, 30), cleaning_on(55, 30, false), cleaning_on(60, 5)]
  expect evidence_of(broken).supportable_days(date_of(90)) is none
}

test "both clear periods have to have begun in the last 730 days" {
  evidence = evidence_of([cleaning_on(0, 75), cleaning_on(30, 75), cleaning_on(60, 75)])
  expect evidence.supportable_days(date_of(730)) == 100
  expect evidence.supportable_days(date_of(each(731, 761, 100_000))) is none

  years_apart = evidence_of([cleaning_on(0, 200), cleaning_on(4_748, 200), cleaning_on(9_496, 200)])
  expect years_apart.supportable_days(date_of(9_496)) is none
}

test "a doubtful cleaning neither sets a rate nor hides one" {
  calm = [cleaning_on(0, 30), cleaning_on(30, 30), cleaning_on(60, 30)]
  expect evidence_of(calm + [cleaning_on(61, 900, false)]).supportable_days(date_of(90)) == 250
  expect evidence_of(calm + [cleaning_on(89, 0, false), cleaning_on(90, 150)])
      .supportable_days(date_of(90))
    == 50
}

type Gap = Int where 1 <= it <= 120
type Layers = Int where 0 <= it <= 300

fn cleanings_after(steps: [(Gap, Layers, Bool)]) -> List<Cleaning> {
  var cleanings = List<Cleaning>(), day = 0
  for (gap, layers_mm, is_credible) in steps {
    day += gap
    cleanings.push(cleaning_on(day, layers_mm, is_credible))
  }

  cleanings
}

test "a period is clear just when nothing was recorded inside it" (
  steps: List<(Gap, Layers, Bool)>,
) {
  cleanings = cleanings_after(steps)
  for period in periods_of(cleanings) {
    expect period.is_clear == not cleanings.any(cleaning => period.from < cleaning.date < period.to)
  }
}

test "confirming another cleaning never lengthens the days to the limit" (
  steps: List<(Gap, Layers, Bool)>,
) {
  var cleanings = cleanings_after(steps)
  for at in 0..cleanings.size {
    earlier = evidence_of(cleanings).days_to_limit()
    cleanings[at].is_credible = true
    expect evidence_of(cleanings).days_to_limit() <= earlier
  }
}
