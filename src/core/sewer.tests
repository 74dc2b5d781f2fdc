fn map_of(links: [(Str, Str)]) -> Segments {
  var segments: Segments = store.Table()
  for (id, below) in links { segments.put(id, Segment { drains_to: SegmentId.of(below) }) }
  segments
}

test "water goes downstream only" {
  segments = map_of([("elm", "main"), ("oak", "main"), ("main", "works"), ("works", "")])
  expect route(segments, "elm") == ["elm", "main", "works"]
  expect route(segments, "main") == ["main", "works"]
  expect route(segments, "works") == ["works"]
}

test "a route may use every segment" {
  expect route(map_of([("a", "b"), ("b", "")]), "a") == ["a", "b"]
}

test "a gap or a circle has no route" {
  expect route(map_of([]), "a") is none
  expect route(map_of([("a", "b"), ("c", "")]), "a") is none
  expect route(map_of([("a", "a")]), "a") is none
  expect route(map_of([("a", "b"), ("b", "c"), ("c", "b")]), "a") is none
}
