// Measures delivery speed over about the last second in which anything was on its way. A window
// forgets a fast past completely, where a decaying average would take many seconds to.

const window_ms = 1000
const slot_ms = 50  // Acknowledgments in the same slot count as one, which bounds the memory.

// A fast link with little to send is seldom busy, and would remember a slow spell for minutes. So
// the window moves on by at least this share of the time between acknowledgments, up to a second.
const idle_share = 4

data Totals { ms: Size = 0, bytes: Size = 0, age_ms: Size = 0 }  // The window moves by `age_ms`.

pub type Meter {
  now: Totals = Totals {},
  since: Totals = Totals {},       // where the window starts
  marks: Deque<Totals> = Deque(),  // where it may start later
  gap_ms: Size = 0,                // since the last acknowledgment
}

pub fn Meter.new() -> Meter { Meter {} }

pub fn Meter.elapse(edit self, ms: Size) { @gap_ms += ms }

// Records that these bytes were acknowledged after this much waiting.
pub fn Meter.record(edit self, bytes: Size, ms: Size) {
  age_ms = @now.age_ms + max(ms, min(@gap_ms, window_ms) / idle_share)
  if age_ms / slot_ms != @now.age_ms / slot_ms { @marks.push_back(@now) }
  @now = Totals { ms: @now.ms + ms, bytes: @now.bytes + bytes, age_ms }
  @gap_ms = 0
  while @marks.first() is some(mark) and mark.age_ms <= age_ms - window_ms {
    @since = mark
    @marks.pop_front()
  }
}

// Makes a wait of over a second count as one second, at the same speed, so that an outage's length
// doesn't affect how soon it's outweighed.
//
// Call it once the link is clear. Until then, more of what was waited for may be acknowledged.
pub fn Meter.shorten_long_wait(edit self) {
  end = @marks.first() else @now
  ms = end.ms - @since.ms
  if ms <= window_ms + slot_ms { return }
  bytes = (end.bytes - @since.bytes) * window_ms / ms
  @since = Totals { ..@since, ms: end.ms - window_ms, bytes: end.bytes - bytes }
}

// This is 0 until something has been delivered. The clock can't time less than a millisecond.
pub fn Meter.kbps(self) -> Size {
  (@now.bytes - @since.bytes) * 8 / max(@now.ms - @since.ms, 1)
}
