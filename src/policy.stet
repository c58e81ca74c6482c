// Which quality to send, and when to give up on one.
import ./lesson { Lesson, Position, Quality, Segment }

// The server only decides when a player speaks, and one that's playing reports about this often.
const report_ms = 250

// About what the lines of a small segment add to it on the wire.
const line_bytes = 64

// The facts that a choice depends on.
pub data Outlook {
  kbps: Size,             // the measured speed, or 0 before there is one
  trip_ms: Size = 0,      // how long a round trip takes, which the speed leaves out
  bytes_in_flight: Size,  // whatever is sent next has to wait for these
  left_ms: Size,          // what the player has left to play
  sure_ms: Size,          // the least that it can have left, however old its reports are
  awaited_ms: Size = 0,   // what's on its way and plays first, which the safety mark leaves out
  grace_ms: Size = 0,     // how much longer it can fairly be kept waiting, after a seek
  room: Size,             // its capacity, less what it keeps for segments behind the viewer
  steady: Quality,        // anything above this would be a rise
  pick: Quality? = none,  // what the viewer has asked for, if it hasn't left that to the server
}

// Returns the best segment at this position that's suitable, or else the lowest. With no pick, the
// link can keep up with a suitable one. A pick may outrun the link, while the buffer covers it.
pub fn choose(lesson: Lesson, position: Position, outlook: Outlook) -> Segment {
  require position < lesson.duration_ms
  claim lesson.has_segment(result) and result.start <= position < result.end
  claim if is_below_mark(lesson, outlook) { result.quality <= outlook.steady }
  claim result.quality == 0 or (is_in_time(result.size, outlook) and result.size <= outlook.room)
  claim if outlook.pick is some(pick) { result.quality <= pick }
  claim is_prudent(lesson, result, outlook)
  claim every quality in result.quality + 1..lesson.kbps.size {
    not is_within_reach(lesson, result, quality, outlook)
  }

  best_below(lesson.kbps.size, lesson, position, outlook)
}

// Returns a smaller segment to send in place of this one, which has `unsent` bytes still to go.
// Returns none to carry on.
pub fn retreat(lesson: Lesson, current: Segment, unsent: Size, outlook: Outlook) -> Segment? {
  proved require lesson.has_segment(current) and unsent <= current.size
  claim if result is some(smaller) {
    lesson.has_segment(smaller)
      and smaller.start == current.start
      and smaller.quality < current.quality
      and if is_below_mark(lesson, outlook) { smaller.quality <= outlook.steady }
  }

  claim if result is some(smaller) and outlook.pick is some(pick) { smaller.quality <= pick }
  claim if result is some(smaller) { is_prudent(lesson, smaller, outlook) }

  // Only a late segment is abandoned, and never for one that would take as long.
  claim if result is some(smaller) { not is_in_time(unsent, outlook) and smaller.size < unsent }

  // If this one would be late and a lower quality wouldn't, it's replaced by one that's in time.
  claim every quality in 0..current.quality {
    if not is_in_time(unsent, outlook) and is_in_time(lesson.size_at(current, quality), outlook) {
      result is some(smaller) and is_in_time(smaller.size, outlook)
    }
  }

  // `best_below` falls back on the lowest quality, which is in time if any is.
  prove every quality in 0..current.quality {
    lesson.size_at(current, 0) <= lesson.size_at(current, quality)
  }

  if current.quality == 0 or outlook.can_deliver(unsent, outlook.kbps) { return none }
  smaller = best_below(current.quality, lesson, current.start, outlook)
  if smaller.size < unsent { smaller } else { none }
}

fn best_below(limit: Int, lesson: Lesson, position: Position, outlook: Outlook) -> Segment {
  require 1 <= limit <= lesson.kbps.size and position < lesson.duration_ms
  claim lesson.has_segment(result) and result.start <= position < result.end
  claim result.quality < limit
  claim if is_below_mark(lesson, outlook) { result.quality <= outlook.steady }
  claim result.quality == 0 or (is_in_time(result.size, outlook) and result.size <= outlook.room)
  claim if outlook.pick is some(pick) { result.quality <= pick }
  claim is_prudent(lesson, result, outlook)
  claim every quality in result.quality + 1..limit {
    not is_within_reach(lesson, result, quality, outlook)
  }

  for quality in reverse 1..limit {
    invariant every better in quality..limit {
      not is_within_reach(lesson, lesson.segment_at(position, 0), better, outlook)
    }

    segment = lesson.segment_at(position, quality)
    if is_suitable(lesson, segment, outlook) { return segment }
  }

  lesson.segment_at(position, 0)
}

// Whether this segment, which is above the lowest quality, may be sent.
fn is_suitable(lesson: Lesson, segment: Segment, outlook: Outlook) -> Bool {
  proved require lesson.has_segment(segment)
  claim if is_within_reach(lesson, segment, segment.quality, outlook) { result }
  claim if result and outlook.pick is some(pick) { segment.quality <= pick }
  claim if result {
    is_in_time(segment.size, outlook)
      and segment.size <= outlook.room
      and is_prudent(lesson, segment, outlook)
      and if is_below_mark(lesson, outlook) { segment.quality <= outlook.steady }
  }

  // The safety mark and the room apply whoever chooses.
  is_surely_safe = min(outlook.left_ms, outlook.sure_ms) >= lesson.safety_ms
  if outlook.is_rise(segment) and not is_surely_safe { return false }

  bitrate = lesson.kbps[segment.quality]
  prove bitrate * (segment.end - segment.start) <= bitrate * lesson.segment_ms
  if room_to_stay_safe(lesson, bitrate, outlook.trip_ms) > outlook.room { return false }

  if outlook.pick is some(pick) {
    suits_pick(lesson, segment, pick, outlook)
  } else {
    suits_server(lesson, segment, outlook)
  }
}

// The bytes of the safety mark, the segment that's playing and the one that's arriving. Room that's
// freed takes a report and a round trip to fill, which a small mark wouldn't outlast.
fn room_to_stay_safe(lesson: Lesson, bitrate: Int, trip_ms: Size) -> Int {
  (bitrate * (max(lesson.safety_ms, 2 * trip_ms) + 2 * lesson.segment_ms)).ceil_div(8)
}

// The server's own choice. It takes speed to spare to rise, or to refill the buffer, but not to
// stay. So a link that wavers a little doesn't keep switching.
fn suits_server(lesson: Lesson, segment: Segment, outlook: Outlook) -> Bool {
  is_staying = outlook.left_ms >= lesson.safety_ms and not outlook.is_rise(segment)
  budget = if is_staying { outlook.kbps } else { comfortable_kbps(outlook.kbps) }

  spec least_kbps = comfortable_kbps(outlook.kbps)
  spec due_ms = outlook.ahead_ms() + outlook.grace_ms
  proof more_is_no_worse(segment.size, least_kbps, budget, due_ms, due_ms, outlook)
  lesson.kbps[segment.quality] <= budget and outlook.can_deliver(segment.size, budget)
}

// The viewer's choice. Up to its pick, it gets what the buffer covers, and what the server would
// choose anyway with speed to spare.
fn suits_pick(lesson: Lesson, segment: Segment, pick: Quality, outlook: Outlook) -> Bool {
  if segment.quality > pick { return false }
  if can_fall_back(lesson, segment, outlook) and is_covered(lesson, segment, outlook) {
    return true
  }

  lesson.kbps[segment.quality] <= comfortable_kbps(outlook.kbps)
    and suits_server(lesson, segment, outlook)
}

// The highest bitrate that leaves a link of this speed with "speed to spare", which is a third more
// than the bitrate needs.
pub fn comfortable_kbps(link_kbps: Size) -> Size { link_kbps * 3 / 4 }

// Whether the lowest quality could take over from this one with no stall. The link has to sustain
// it, and to deliver it before a room that's full of this one has run out.
fn can_fall_back(lesson: Lesson, segment: Segment, outlook: Outlook) -> Bool {
  others_ms = i128(outlook.room / segment.size - 1) * lesson.segment_ms
  due_ms = others_ms - report_ms - outlook.trip_ms
  lesson.kbps[0] <= outlook.kbps and lesson.kbps[0] * lesson.segment_ms <= outlook.kbps * due_ms
}

// Whether the buffer can stand in for speed to spare. The second after a seek doesn't count, since
// the player starts as soon as it can.
fn is_covered(lesson: Lesson, segment: Segment, outlook: Outlook) -> Bool {
  if not outlook.can_deliver(segment.size, outlook.kbps) { return false }
  if not is_sustained(lesson, segment, outlook) { return leaves_reserve(lesson, segment, outlook) }

  // A sustained segment can't lower the buffer, so it only has to be in time.
  if outlook.pick == segment.quality {
    outlook.can_carry(segment.size, outlook.kbps, outlook.ahead_ms())
  } else {
    outlook.can_carry(size_with_lines(lesson, segment, outlook), outlook.kbps, outlook.ahead_ms())
  }
}

// Whether this is no rise, and the link surely carries it as fast as it plays.
fn is_sustained(lesson: Lesson, segment: Segment, outlook: Outlook) -> Bool {
  not outlook.is_rise(segment) and lesson.kbps[segment.quality] <= outlook.sure_kbps()
}

// The reserve is a round trip for what's in flight, one for the link to idle after it, and a wait
// for a report.
fn leaves_reserve(lesson: Lesson, segment: Segment, outlook: Outlook) -> Bool {
  reserve_ms = 2 * outlook.trip_ms + report_ms
  bytes = size_with_lines(lesson, segment, outlook)
  outlook.can_carry(bytes, outlook.sure_kbps(), outlook.ahead_ms() - reserve_ms)
}

// Adds the lines of the segments on their way. Unless the pick is being kept, the speed may be from
// larger segments, which have fewer lines.
fn size_with_lines(lesson: Lesson, segment: Segment, outlook: Outlook) -> Int {
  segment.size + line_bytes * (outlook.awaited_ms / lesson.segment_ms)
}

fn Outlook.is_rise(self, segment: Segment) -> Bool { segment.quality > @steady }

// The speed, less a margin for error in measuring it.
fn Outlook.sure_kbps(self) -> Size { @kbps - @kbps / 32 }

// How much plays before the segment that's sent next.
fn Outlook.ahead_ms(self) -> Int { @left_ms + @awaited_ms }

// Whether the link can carry what's in flight and then these bytes, at this speed and in this time.
fn Outlook.can_carry(self, bytes: Int, kbps: Size, ms: Int) -> Bool {
  i128(@bytes_in_flight + bytes) * 8 <= i128(kbps) * ms
}

// Whether these bytes arrive before the player needs them. They wait for those in flight, and take
// a round trip even if there are none.
fn Outlook.can_deliver(self, bytes: Size, kbps: Size) -> Bool {
  claim result == arrives_within(@left_ms + @awaited_ms + @grace_ms, bytes, kbps, self)

  due_ms = @ahead_ms() + @grace_ms
  @can_carry(bytes, kbps, due_ms) and i128(bytes) * 8 <= i128(kbps) * (due_ms - @trip_ms)
}

// ## The terms of the claims
//
// The code never calls these, and they mustn't share its helpers, or one slip would change both.

// Whether the player has, or may have, less than the safety mark left to play.
spec fn is_below_mark(lesson: Lesson, outlook: Outlook) -> Bool {
  min(outlook.left_ms, outlook.sure_ms) < lesson.safety_ms
}

// Whether these bytes, sent now at the measured speed, arrive before the player needs them.
pub spec fn is_in_time(bytes: Int, outlook: Outlook) -> Bool {
  needed_in_ms = outlook.left_ms + outlook.awaited_ms + outlook.grace_ms
  arrives_within(needed_in_ms, bytes, outlook.kbps, outlook)
}

spec fn arrives_within(ms: Int, bytes: Int, kbps: Int, outlook: Outlook) -> Bool {
  8 * (outlook.bytes_in_flight + bytes) <= kbps * ms and 8 * bytes <= kbps * (ms - outlook.trip_ms)
}

// Checks that `is_suitable` accepts enough: whether the link and the player could take this part of
// the lesson at this quality. With no pick, that's with a safe buffer and speed to spare.
spec fn is_within_reach(lesson: Lesson, segment: Segment, quality: Int, outlook: Outlook) -> Bool {
  bitrate = lesson.kbps.get(quality) else 0
  spare_kbps = outlook.kbps * 3 / 4
  needed_in_ms = outlook.left_ms + outlook.awaited_ms
  size = lesson.size_at(segment, quality)
  mark_ms = max(lesson.safety_ms, 2 * outlook.trip_ms)
  has_room = bitrate * (mark_ms + 2 * lesson.segment_ms) <= 8 * outlook.room
  has_room
    and if outlook.pick is some(pick) {
      is_comfortable = bitrate <= spare_kbps
        and arrives_within(needed_in_ms + outlook.grace_ms, size, spare_kbps, outlook)
      quality <= pick
        and (quality <= outlook.steady or not is_below_mark(lesson, outlook))
        and (is_comfortable or is_affordable(lesson, size, quality, outlook))
    } else {
      not is_below_mark(lesson, outlook)
        and bitrate <= spare_kbps
        and arrives_within(needed_in_ms, size, spare_kbps, outlook)
    }
}

// Checks that `can_fall_back` and `is_covered` accept enough: a pick has to get a segment of this
// size, even with no speed to spare. It leaves out one case that they accept, which is a sustained
// quality below the pick that's in time but leaves no reserve.
pub spec fn is_affordable(lesson: Lesson, size: Int, quality: Int, outlook: Outlook) -> Bool {
  needed_in_ms = outlook.left_ms + outlook.awaited_ms
  sure_kbps = outlook.kbps - outlook.kbps / 32
  is_kept = outlook.pick == quality
    and quality <= outlook.steady
    and (lesson.kbps.get(quality) else 0) <= sure_kbps
    and arrives_within(needed_in_ms, size, outlook.kbps, outlook)
  bytes = outlook.bytes_in_flight + 64 * (outlook.awaited_ms / lesson.segment_ms) + size
  has_reserve = 8 * bytes <= sure_kbps * (needed_in_ms - 2 * outlook.trip_ms - 250)
  refill_ms = (outlook.room / size - 1) * lesson.segment_ms - 250 - outlook.trip_ms
  (is_kept or has_reserve)
    and lesson.kbps[0] <= outlook.kbps
    and lesson.kbps[0] * lesson.segment_ms <= outlook.kbps * refill_ms
}

// Checks that `suits_pick` and `suits_server` don't accept too much. A segment with no speed to
// spare only risks the buffer with a reserve in hand, and on a link that can sustain the lowest
// quality.
spec fn is_prudent(lesson: Lesson, segment: Segment, outlook: Outlook) -> Bool {
  bitrate = lesson.kbps.get(segment.quality) else 0
  due_ms = outlook.left_ms + outlook.awaited_ms - 2 * outlook.trip_ms - 250
  segment.quality == 0
    or 4 * bitrate <= 3 * outlook.kbps
    or (bitrate <= outlook.kbps and segment.quality <= outlook.steady)
    or (lesson.kbps[0] <= outlook.kbps
      and 8 * (outlook.bytes_in_flight + segment.size) <= outlook.kbps * due_ms)
}

proof fn more_is_no_worse(
  bytes: Int,
  slow: Int,
  fast: Int,
  soon: Int,
  late: Int,
  outlook: Outlook,
) {
  require bytes > 0 and 0 <= slow <= fast and 0 <= soon <= late
  claim if arrives_within(soon, bytes, slow, outlook) { arrives_within(late, bytes, fast, outlook) }
}
