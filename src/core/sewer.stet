// The sewer, as segments that each drain into at most one other.
import server/store

// The city's own name for a segment. It goes in a path as it is.
pub type SegmentId = Text
  where 1 <= it.size <= 64
      and it.bytes.all(b => b.is_letter() or b.is_digit() or b == '-' or b == '_'),
    "must be 1 to 64 letters, digits, hyphens or underscores"

// `drains_to` is none where the map ends, as at the treatment works.
pub data Segment { drains_to: SegmentId? }

pub type Segments = store.Table<Text, Segment>

// Whether `ids` are the segments that water passes through, from `start` to the end of the map.
pub spec fn is_route(segments: Segments, start: Str, ids: [Text]) -> Bool {
  ids.size > 0
    and ids[0] == start
    and every i in 1..ids.size {
      segments.row(ids[i - 1]) is some(above) and above.drains_to == ids[i]
    }
    and segments.row(ids[ids.size - 1]) is some(last)
    and last.drains_to is none
}

// Returns the segments that water passes through, beginning with `start`. Returns none if it would
// reach a segment that isn't on the map, or go around in a circle.
pub fn route(segments: Segments, start: Str) -> List<Text>? {
  claim if result is some(ids) { is_route(segments, start, ids) }

  var ids: List<Text> = [start]
  while ids.size <= segments.size() {
    segment = try segments.get(ids[ids.size - 1])
    ids.push(segment.drains_to else return ids)
  }

  none
}
