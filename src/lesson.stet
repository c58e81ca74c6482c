// A lesson, which is stored at several qualities and cut into segments of made-up bytes.
import json { Json }

pub const max_duration_ms = 24 * 60 * 60 * 1000
const name_characters = ascii_set("abcdefghijklmnopqrstuvwxyz0123456789-_")

pub type Name = Text where is_name(it), "must be 1 to 64 of a-z, 0-9, - and _"

// Kilobits a second, which is also bits a millisecond.
pub type Bitrate = Int where 1 <= it <= 1_000_000

pub type Ladder = List<Bitrate>
  where 1 <= it.size <= 16 and is_rising(it), "must be 1 to 16 bitrates, in rising order"

// A rung of a lesson's ladder. The lowest is 0.
pub type Quality = Int where 0 <= it < 16

// A moment in a lesson, in milliseconds from its start.
pub type Position = Int where 0 <= it <= max_duration_ms

// The most is a minute at the highest bitrate.
pub type SegmentSize = Int where 1 <= it <= 7_500_000_000

pub type LessonMs = Int where 1 <= it <= max_duration_ms
pub type SegmentMs = Int where 100 <= it <= 60_000
pub type SafetyMs = Int where 1 <= it <= 60_000

pub data Lesson is Json {
  name: Name,
  duration_ms: LessonMs,
  segment_ms: SegmentMs,
  safety_ms: SafetyMs = 4000,  // Quality can't rise while a player has less than this to play.
  kbps: Ladder,
}

fn is_name(text: Str) -> Bool {
  1 <= text.size <= 64 and text.bytes.all(byte => name_characters.has(byte))
}

fn is_rising(kbps: [Bitrate]) -> Bool {
  every high in 0..kbps.size {
    every low in 0..high { kbps[low] < kbps[high] }
  }
}

// The part of a lesson from `start` up to `end`, at one quality.
pub data Segment { start: Position, end: Position, quality: Quality, size: SegmentSize }
  where start < end

pub spec fn Lesson.has_segment(self, segment: Segment) -> Bool {
  segment.quality < @kbps.size
    and segment.start % @segment_ms == 0
    and segment.end == min(segment.start + @segment_ms, @duration_ms)
    and segment.size == @size_at(segment, segment.quality)
}

// The size of the same part of the lesson as `segment`, at this quality.
pub spec fn Lesson.size_at(self, segment: Segment, quality: Int) -> Int {
  ((@kbps.get(quality) else 0) * (segment.end - segment.start) + 7) / 8
}

// Returns the segment that holds this position.
pub fn Lesson.segment_at(self, position: Position, quality: Quality) -> Segment {
  require position < @duration_ms and quality < @kbps.size
  claim result.start <= position < result.end and result.quality == quality
  claim @has_segment(result)

  start = position - position % @segment_ms
  end = min(start + @segment_ms, @duration_ms)
  Segment { start, end, quality, size: (@kbps[quality] * (end - start)).ceil_div(8) }
}

// Returns `size` of a segment's bytes, from `offset` on. They're its label over and over, so a
// player can tell if any came from another lesson, quality or moment.
pub fn Lesson.bytes_of(self, segment: Segment, offset: Size, size: Size) -> List<u8> {
  require segment.quality < @kbps.size and offset + size <= segment.size
  claim result.size == size

  label = "{@name}/{@kbps[segment.quality]}/{segment.start};"
  var bytes = copy label.bytes[offset % label.size..]
  bytes.reserve(size)
  while bytes.size < size { bytes.extend(label) }
  bytes.truncate(size)
  bytes
}
