// Steps that the proofs about the sewer need.
part of sewer

spec fn drains_into(segments: Segments, id: Text, others: Set<Text>) -> Bool {
  segments.row(id) is some(segment) and segment.drains_to is some(below) and others.has(below)
}

spec fn is_catchment(segments: Segments, id: Text, found: Set<Text>) -> Bool {
  every each: Text {
    found.has(each) == (each == id or drains_into(segments, each, found))
  }
}

proof fn catchment_follows_route(
  segments: Segments,
  id: Text,
  found: Set<Text>,
  start: Text,
  ids: [Text],
) {
  require is_catchment(segments, id, found), is_route(segments, start, ids)
  claim found.has(start) == ids.has(id)
  decreases ids.size

  if ids.size > 1 {
    catchment_follows_route(segments, id, found, ids[1], ids[1..])
  }
}

// A segment drains into at most one other, so water has only one way to go.
proof fn route_is_unique(segments: Segments, start: Str, ids: [Text], others: [Text]) {
  require is_route(segments, start, ids), is_route(segments, start, others)
  claim ids == others
  decreases ids.size

  if ids.size > 1 and others.size > 1 { route_is_unique(segments, ids[1], ids[1..], others[1..]) }
}
