fn standing_of(declared_liters: Size, received: Liters?) -> Standing {
  receipt = received.map(liters => Receipt { liters, by: "plant", at: Moment.epoch() })
  Load { hauler: "hauler", recorded_at: Moment.epoch(), declared_liters, receipt }.standing()
}

test "the tolerance is 5% of the plant's figure, either way" {
  expect standing_of(each(950, 1_000, 1_050), 1_000) == :confirmed
  expect standing_of(each(949, 1_051), 1_000) == :disputed
}

expect standing_of(1_000, none) == :awaiting_receipt
expect standing_of(1, 0) == :disputed
