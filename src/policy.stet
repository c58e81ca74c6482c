// Which quality to send.
import ./lesson { Lesson, Position, Quality, Segment }

// The facts that a choice depends on.
pub data Outlook {
  kbps: Size,             // the measured speed, or 0 before there is one
  bytes_in_flight: Size,  // whatever is sent next has to wait for these
  left_ms: Size,          // what the player has left to play
  capacity: Size,
  steady: Quality,  // anything above this would be a rise
}

// Returns the best segment at this position that the link and the player can keep up with, or else
// the lowest.
pub fn choose(lesson: Lesson, position: Position, outlook: Outlook) -> Segment {
  require position < lesson.duration_ms
  claim lesson.has_segment(result) and result.start <= position < result.end
  claim if outlook.left_ms < lesson.safety_ms { result.quality <= outlook.steady }

  for quality in reverse 1..lesson.kbps.size {
    segment = lesson.segment_at(position, quality)
    if is_suitable(lesson, segment, outlook) { return segment }
  }

  lesson.segment_at(position, 0)
}

fn is_suitable(lesson: Lesson, segment: Segment, outlook: Outlook) -> Bool {
  is_safe = outlook.left_ms >= lesson.safety_ms
  is_rise = segment.quality > outlook.steady
  if is_rise and not is_safe { return false }

  // It takes speed to spare to rise, or to refill the buffer, but not to stay. So a link that
  // wavers a little doesn't keep switching.
  budget = if is_safe and not is_rise { outlook.kbps } else { outlook.kbps * 3 / 4 }
  bitrate = lesson.kbps[segment.quality]
  bitrate <= budget
    and arrives_within(outlook.left_ms, outlook.bytes_in_flight + segment.size, budget)
    and room_to_stay_safe(lesson, bitrate) <= outlook.capacity
}

fn arrives_within(ms: Int, bytes: Int, kbps: Int) -> Bool {
  kbps > 0 and (bytes * 8).ceil_div(kbps) <= ms
}

// The bytes of the safety mark, the segment that's playing and the one that's arriving.
fn room_to_stay_safe(lesson: Lesson, bitrate: Int) -> Int {
  (bitrate * (lesson.safety_ms + 2 * lesson.segment_ms)).ceil_div(8)
}
