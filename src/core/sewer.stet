// The sewer, as segments that each drain into at most one other, and its blockages.
part sewer_lemmas

import time { Date, days_between }
import server/store
import ./units { Note }

// For how many days after its date a blockage counts.
const recent_days = 365

// The city's own name for a segment. It goes in a path as it is.
pub type SegmentId = Text
  where 1 <= it.size <= 64
      and it.bytes.all(b => b.is_letter() or b.is_digit() or b == '-' or b == '_'),
    "must be 1 to 64 letters, digits, hyphens or underscores"

// `drains_to` is none where the map ends, as at the treatment works.
pub data Segment { drains_to: SegmentId? }

pub data SegmentIndexes { drains_to: store.Index<Text> }

pub SegmentIndexes is store.Indexes<Text, Segment> {
  fn add_keys(edit self, _id: Text, segment: Segment) {
    if segment.drains_to is some(below) { @drains_to.add(below) }
  }
}

pub type Segments = store.Table<Text, Segment, store.InMemory, SegmentIndexes>

// Whether `ids` are the segments that water passes through, from `start` to the end of the map.
pub spec fn is_route(segments: Segments, start: Str, ids: [Text]) -> Bool {
  ids.size > 0
    and ids[0] == start
    and every i in 1..ids.size {
      segments.row(ids[i - 1]) is some(above) and above.drains_to == ids[i]
    }
    and segments.row(ids[ids.size - 1]) is some(last)
    and last.drains_to is none
}

// The store's rules refuse a segment that has none.
pub spec fn has_route(segments: Segments, start: Str) -> Bool {
  any ids: List<Text> { is_route(segments, start, ids) }
}

// Whether water from `start` passes through `id`, which may be `start` itself.
pub spec fn drains_through(segments: Segments, start: Str, id: Text) -> Bool {
  any ids: List<Text> { is_route(segments, start, ids) and ids.has(id) }
}

// Returns the segments that water passes through, beginning with `start`. Returns none if it would
// reach a segment that isn't on the map, or go around in a circle.
pub fn route(segments: Segments, start: Str) -> List<Text>? {
  claim if result is some(ids) { is_route(segments, start, ids) }

  var ids: List<Text> = [start]
  while ids.size <= segments.size() {
    segment = try segments.get(ids[ids.size - 1])
    ids.push(segment.drains_to else return ids)
  }

  none
}

// Returns `id` and every segment that drains through it.
pub fn catchment(segments: Segments, id: Text) -> Set<Text> {
  claim every start: Text {
    if has_route(segments, start) { result.has(start) == drains_through(segments, start, id) }
  }

  var found = Set<Text>(), waiting: List<Text> = [id]
  while waiting.pop() is some(next) {
    invariant found.has(id) or waiting.has(id)
    invariant every each: Text {
      if found.has(each) or waiting.has(each) { each == id or drains_into(segments, each, found) }
    }

    invariant every each: Text {
      if drains_into(segments, each, found) { found.has(each) or waiting.has(each) }
    }

    found.add(next)
    waiting.append(segments.all_with_key(it => it.drains_to, next).keys())
  }

  prove is_catchment(segments, id, found)
  prove every start: Text {
    every ids: List<Text> {
      if is_route(segments, start, ids) { found.has(start) == ids.has(id) }
    }
  } by {
    catchment_follows_route(segments, id, found, start, ids)
  }

  found
}

pub data Blockage { segment: SegmentId, date: Date, note: Note, reported_by: Text }
pub data BlockageIndexes { segment: store.Index<Text> }

pub BlockageIndexes is store.Indexes<Text, Blockage> {
  fn add_keys(edit self, _id: Text, blockage: Blockage) { @segment.add(blockage.segment) }
}

pub type Blockages = store.Table<Text, Blockage, store.InMemory, BlockageIndexes>

// Whether `id` is a blockage of the last 365 days in one of `segment_ids`.
pub spec fn is_recent_in(blockages: Blockages, id: Text, segment_ids: [Text], today: Date) -> Bool {
  blockages.row(id) is some(blockage)
    and segment_ids.has(blockage.segment)
    and days_between(blockage.date, today) <= 365
}

// Whether `id` is a blockage of the last 365 days that water from `start` has to pass.
pub spec fn is_recent_below(
  segments: Segments,
  blockages: Blockages,
  start: Str,
  id: Text,
  today: Date,
) -> Bool {
  blockages.row(id) is some(blockage)
    and drains_through(segments, start, blockage.segment)
    and days_between(blockage.date, today) <= 365
}

// Returns the ids of the recent blockages that water from `start` has to pass, nearest first.
pub fn recent_blockages(
  segments: Segments,
  blockages: Blockages,
  start: Str,
  today: Date,
) -> List<Text> {
  claim any ids: List<Text> {
    is_route(segments, start, ids)
      and every id: Text { result.has(id) == is_recent_in(blockages, id, ids, today) }
  }

  claim every id: Text {
    result.has(id) == is_recent_below(segments, blockages, start, id, today)
  }

  ids = route(segments, start) else panic("every segment drains to the end of the map")
  prove every others: List<Text> {
    if is_route(segments, start, others) { others == ids }
  } by {
    route_is_unique(segments, start, ids, others)
  }

  recent_in(blockages, ids, today)
}

fn recent_in(blockages: Blockages, segment_ids: [Text], today: Date) -> List<Text> {
  claim every id: Text {
    result.has(id) == is_recent_in(blockages, id, segment_ids, today)
  }

  var found = List<Text>()
  for segment_id in segment_ids { found.append(recent_at(blockages, segment_id, today)) }

  found
}

fn recent_at(blockages: Blockages, segment_id: Text, today: Date) -> List<Text> {
  claim every id: Text {
    result.has(id) == is_recent_in(blockages, id, [segment_id], today)
  }

  blockages.all_with_key(it => it.segment, segment_id).keys().filter(id => {
    blockages.get(id) is some(blockage) and days_between(blockage.date, today) <= recent_days
  })
}
