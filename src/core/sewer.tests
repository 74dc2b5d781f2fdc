fn map_of(links: [(Str, Str)]) -> Segments {
  var segments: Segments = store.Table()
  for (id, below) in links { segments.put(id, Segment { drains_to: SegmentId.of(below) }) }
  segments
}

test "water goes downstream only" {
  segments = map_of([("elm", "main"), ("oak", "main"), ("main", "works"), ("works", "")])
  expect route(segments, "elm") == ["elm", "main", "works"]
  expect route(segments, "main") == ["main", "works"]
  expect route(segments, "works") == ["works"]
}

test "a route may use every segment" {
  expect route(map_of([("a", "b"), ("b", "")]), "a") == ["a", "b"]
}

test "a gap or a circle has no route" {
  expect route(map_of([]), "a") is none
  expect route(map_of([("a", "b"), ("c", "")]), "a") is none
  expect route(map_of([("a", "a")]), "a") is none
  expect route(map_of([("a", "b"), ("b", "c"), ("c", "b")]), "a") is none
}

test "a blockage counts at or below the start, for 365 days" {
  segments = map_of([("hill", "elm"), ("elm", "main"), ("oak", "main"), ("main", "")])
  var blockages: Blockages = store.Table()
  for id in ["hill", "elm", "oak", "main"] {
    segment = SegmentId.of(id) else panic("that's an id")
    blockages.put(id, Blockage {
      segment,
      date: Date.from_day_number(0),
      note: "",
      reported_by: "",
    })
  }

  expect recent_blockages(segments, blockages, "elm", Date.from_day_number(each(-1, 0, 365)))
    == ["elm", "main"]
  expect recent_blockages(segments, blockages, "elm", Date.from_day_number(366)) == []
}

// Each segment drains into an earlier one, or is an end of the map.
test "a catchment has just the segments whose route passes through it" (choices: [u8; 7]) {
  var segments: Segments = store.Table()
  for at, choice in choices {
    below = Int(choice) % (at + 1)
    segments.put("{at}", Segment {
      drains_to: if below < at { SegmentId.of("{below}") } else { none },
    })
  }

  ids = segments.all().keys()
  for id in ids {
    expect catchment(segments, id)
      == Set.of(ids.filter(start => route(segments, start)?.has(id) == true))
  }
}
