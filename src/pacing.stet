// When the next segment may start, while earlier ones are still on their way.
//
// It waits while enough is on its way, while a rise is, and when the round trip has to be timed
// again. Each wait can idle the link for a round trip, so they're rarer on a link that can't afford
// that.
part of session

// The next segment waits while this much playing time is on its way. That fills a buffer quickly at
// any distance, without sending much of the lesson at a quality that's about to change.
const overlap_trips = 8
const min_overlap_ms = 1000

// On a tight link, it takes this many to keep the time that's lost to waits well under 5%.
const tight_overlap_trips = 64

// How the link's speed compares with the bitrate of the last segment that was started. A tight link
// carries that, but has no speed to spare.
type Headroom = spare | tight | too_slow

// Whether the next segment may start before the awaited ones are completed.
fn Session.may_overlap(self) -> Bool {
  claim if @awaited.size > 0 { result == not @is_waiting_for_acks() }

  headroom = @headroom()
  overlap_ms = @overlap_ms(if headroom is :tight { tight_overlap_trips } else { overlap_trips })

  // Until a rise is completed, keeping its quality would be a rise too. If that weren't allowed,
  // quality would fall straight back.
  is_rising = @started_quality > @steady_quality()
  @awaited_end() - @buffer.end < overlap_ms
    and not is_rising
    and not @needs_timing(headroom, overlap_ms)
}

fn Session.headroom(self) -> Headroom {
  bitrate = @lesson.kbps[@started_quality]
  kbps = @link.kbps()
  if bitrate <= policy.comfortable_kbps(kbps) {
    :spare
  } else if bitrate <= kbps {
    :tight
  } else {
    :too_slow
  }
}

fn Session.overlap_ms(self, trips: Int) -> Int { max(trips * @link.trip_ms(), min_overlap_ms) }

// A path that has got longer looks like a queue, until the link is left to clear and timed again.
fn Session.needs_timing(self, headroom: Headroom, overlap_ms: Int) -> Bool {
  // A longer path may be why it's struggling, in which case this can't be put off.
  if @is_struggling(headroom) { return @has_long_been_late(@overlap_ms(overlap_trips)) }

  can_wait = @buffer.left_ms >= @lesson.segment_ms + 2 * @link.trip_ms()
  can_wait and @has_long_been_late(overlap_ms)
}

// Above the lowest quality, a tight link is doing well, and idling it could cost a pick. At the
// lowest, there's no quality to lose, and a trip that's out of date may be all that holds it there.
fn Session.is_struggling(self, headroom: Headroom) -> Bool {
  match headroom {
    :spare => false
    :tight => @started_quality == 0
    :too_slow => true
  }
}

// Whether pieces have been late for two overlaps. Late pieces usually just mean a queue, so timing
// the trip may only idle the link half as often as waiting for an overlap does.
fn Session.has_long_been_late(self, overlap_ms: Int) -> Bool {
  // Lateness from before a seek would bring the wait while the buffer is still empty.
  late_ms = min(@link.late_for_ms(), @buffer.end - @buffer.origin)
  late_ms > 2 * overlap_ms
}
