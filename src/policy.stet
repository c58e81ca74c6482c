// Which quality to send, and when to give up on one.
import ./lesson { Lesson, Position, Quality, Segment }

// The facts that a choice depends on.
pub data Outlook {
  kbps: Size,             // the measured speed, or 0 before there is one
  trip_ms: Size = 0,      // how long a round trip takes, which the speed leaves out
  bytes_in_flight: Size,  // whatever is sent next has to wait for these
  left_ms: Size,          // what the player has left to play
  sure_ms: Size,          // the least that it can have left, however old its reports are
  awaited_ms: Size = 0,   // what's on its way and plays first, which the safety mark leaves out
  grace_ms: Size = 0,     // how much longer it can fairly be kept waiting, after a seek
  room: Size,             // its capacity, less what it keeps for segments behind the viewer
  steady: Quality,        // anything above this would be a rise
  pick: Quality? = none,  // what the viewer has asked for, if it hasn't left that to the server
}

// Returns the best segment at this position that the link and the player can keep up with, or else
// the lowest. It's never better than a pick.
pub fn choose(lesson: Lesson, position: Position, outlook: Outlook) -> Segment {
  require position < lesson.duration_ms
  claim lesson.has_segment(result) and result.start <= position < result.end
  claim if is_below_mark(lesson, outlook) { result.quality <= outlook.steady }
  claim result.quality == 0 or (is_in_time(result.size, outlook) and result.size <= outlook.room)
  claim if outlook.pick is some(pick) { result.quality <= pick }
  claim every quality in result.quality + 1..lesson.kbps.size {
    not is_within_reach(lesson, result, quality, outlook)
  }

  best_below(lesson.kbps.size, lesson, position, outlook)
}

// Returns a smaller segment to send in place of this one, which has `unsent` bytes still to go.
// Returns none to carry on.
pub fn retreat(lesson: Lesson, current: Segment, unsent: Size, outlook: Outlook) -> Segment? {
  proved require lesson.has_segment(current) and unsent <= current.size
  claim if result is some(smaller) {
    lesson.has_segment(smaller)
      and smaller.start == current.start
      and smaller.quality < current.quality
      and if is_below_mark(lesson, outlook) { smaller.quality <= outlook.steady }
  }

  claim if result is some(smaller) and outlook.pick is some(pick) { smaller.quality <= pick }

  // Only a late segment is abandoned, and never for one that would take as long.
  claim if result is some(smaller) { not is_in_time(unsent, outlook) and smaller.size < unsent }

  // If this one would be late and a lower quality wouldn't, it's replaced by one that's in time.
  claim every quality in 0..current.quality {
    if not is_in_time(unsent, outlook) and is_in_time(lesson.size_at(current, quality), outlook) {
      result is some(smaller) and is_in_time(smaller.size, outlook)
    }
  }

  // `best_below` falls back on the lowest quality, which is in time if any is.
  prove every quality in 0..current.quality {
    lesson.size_at(current, 0) <= lesson.size_at(current, quality)
  }

  if current.quality == 0 or outlook.can_deliver(unsent, outlook.kbps) { return none }
  smaller = best_below(current.quality, lesson, current.start, outlook)
  if smaller.size < unsent { smaller } else { none }
}

// Whether the player has, or may have, less than the safety mark left to play.
spec fn is_below_mark(lesson: Lesson, outlook: Outlook) -> Bool {
  min(outlook.left_ms, outlook.sure_ms) < lesson.safety_ms
}

// Whether these bytes, sent now at the measured speed, arrive before the player needs them.
pub spec fn is_in_time(bytes: Int, outlook: Outlook) -> Bool {
  needed_in_ms = outlook.left_ms + outlook.awaited_ms + outlook.grace_ms
  arrives_within(needed_in_ms, bytes, outlook.kbps, outlook)
}

spec fn arrives_within(ms: Int, bytes: Int, kbps: Int, outlook: Outlook) -> Bool {
  8 * (outlook.bytes_in_flight + bytes) <= kbps * ms and 8 * bytes <= kbps * (ms - outlook.trip_ms)
}

// Whether the link and the player could take this part of the lesson at this quality. With no pick,
// that's with a safe buffer and speed to spare.
spec fn is_within_reach(lesson: Lesson, segment: Segment, quality: Int, outlook: Outlook) -> Bool {
  bitrate = lesson.kbps.get(quality) else 0
  spare_kbps = outlook.kbps * 3 / 4
  needed_in_ms = outlook.left_ms + outlook.awaited_ms
  size = lesson.size_at(segment, quality)
  reserve_ms = max(lesson.safety_ms, 2 * outlook.trip_ms)
  has_room = bitrate * (reserve_ms + 2 * lesson.segment_ms) <= 8 * outlook.room
  has_room
    and if outlook.pick is some(pick) {
      early_ms = if bitrate > outlook.kbps { outlook.trip_ms } else { 0 }
      quality <= pick
        and (quality <= outlook.steady or not is_below_mark(lesson, outlook))
        and arrives_within(needed_in_ms + outlook.grace_ms - early_ms, size, outlook.kbps, outlook)
    } else {
      not is_below_mark(lesson, outlook)
        and bitrate <= spare_kbps
        and arrives_within(needed_in_ms, size, spare_kbps, outlook)
    }
}

fn best_below(limit: Int, lesson: Lesson, position: Position, outlook: Outlook) -> Segment {
  require 1 <= limit <= lesson.kbps.size and position < lesson.duration_ms
  claim lesson.has_segment(result) and result.start <= position < result.end
  claim result.quality < limit
  claim if is_below_mark(lesson, outlook) { result.quality <= outlook.steady }
  claim result.quality == 0 or (is_in_time(result.size, outlook) and result.size <= outlook.room)
  claim if outlook.pick is some(pick) { result.quality <= pick }
  claim every quality in result.quality + 1..limit {
    not is_within_reach(lesson, result, quality, outlook)
  }

  for quality in reverse 1..limit {
    invariant every better in quality..limit {
      not is_within_reach(lesson, lesson.segment_at(position, 0), better, outlook)
    }

    segment = lesson.segment_at(position, quality)
    if is_suitable(lesson, segment, outlook) { return segment }
  }

  lesson.segment_at(position, 0)
}

fn is_suitable(lesson: Lesson, segment: Segment, outlook: Outlook) -> Bool {
  proved require lesson.has_segment(segment)
  claim if is_within_reach(lesson, segment, segment.quality, outlook) { result }
  claim if result and outlook.pick is some(pick) { segment.quality <= pick }
  claim if result {
    is_in_time(segment.size, outlook)
      and segment.size <= outlook.room
      and if is_below_mark(lesson, outlook) { segment.quality <= outlook.steady }
  }

  is_safe = outlook.left_ms >= lesson.safety_ms
  is_rise = segment.quality > outlook.steady
  if is_rise and not (is_safe and outlook.sure_ms >= lesson.safety_ms) { return false }

  bitrate = lesson.kbps[segment.quality]
  prove bitrate * (segment.end - segment.start) <= bitrate * lesson.segment_ms
  if room_to_stay_safe(lesson, bitrate, outlook.trip_ms) > outlook.room { return false }

  // A pick may outrun the link, for as long as the buffer makes up the difference. That stops a
  // round trip short, since a distant player runs dry sooner than its reports suggest.
  if outlook.pick is some(pick) {
    early_ms = if bitrate > outlook.kbps { outlook.trip_ms } else { 0 }
    return segment.quality <= pick and outlook.can_deliver(segment.size, outlook.kbps, early_ms)
  }

  // It takes speed to spare to rise, or to refill the buffer, but not to stay. So a link that
  // wavers a little doesn't keep switching.
  budget = if is_safe and not is_rise { outlook.kbps } else { outlook.kbps * 3 / 4 }
  spec needed_in_ms = outlook.left_ms + outlook.awaited_ms
  spec due_ms = needed_in_ms + outlook.grace_ms
  proof more_is_no_worse(segment.size, outlook.kbps * 3 / 4, budget, needed_in_ms, due_ms, outlook)
  bitrate <= budget and outlook.can_deliver(segment.size, budget)
}

// The bytes wait for those in flight, and take a round trip even if there are none.
fn Outlook.can_deliver(self, bytes: Size, kbps: Size, early_ms: Size = 0) -> Bool {
  claim result == arrives_within(@left_ms + @awaited_ms + @grace_ms - early_ms, bytes, kbps, self)

  due_ms = @left_ms + @awaited_ms + @grace_ms - early_ms
  i128(@bytes_in_flight + bytes) * 8 <= i128(kbps) * due_ms
    and i128(bytes) * 8 <= i128(kbps) * (due_ms - @trip_ms)
}

// The bytes of the safety mark, the segment that's playing and the one that's arriving. Room that's
// freed takes a report and a round trip to fill, which a small mark wouldn't outlast.
fn room_to_stay_safe(lesson: Lesson, bitrate: Int, trip_ms: Size) -> Int {
  (bitrate * (max(lesson.safety_ms, 2 * trip_ms) + 2 * lesson.segment_ms)).ceil_div(8)
}

proof fn more_is_no_worse(
  bytes: Int,
  slow: Int,
  fast: Int,
  soon: Int,
  late: Int,
  outlook: Outlook,
) {
  require bytes > 0 and 0 <= slow <= fast and 0 <= soon <= late
  claim if arrives_within(soon, bytes, slow, outlook) { arrives_within(late, bytes, fast, outlook) }
}
