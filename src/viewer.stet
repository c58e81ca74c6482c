// Proves that quality never rises while a real viewer is below the safety mark, however long lines
// and pieces take to arrive. The server doesn't run any of this.
//
// A Viewing is a session together with what the server can't see: where the viewer really is at
// each moment. Each method is one thing that can happen, and its `proved require` lines are all
// that's assumed of the viewer.
part of session

// Where the viewer is in the lesson, at each millisecond of the session's clock.
pub type Playheads = ProofOnly<List<Int>>

// It may pause or stall at any time, but never plays backward or faster than normal. A seek or a
// skip starts a new playback.
spec fn is_playback(playheads: [Int]) -> Bool {
  every later in 0..playheads.size {
    every earlier in 0..=later {
      0 <= playheads[later] - playheads[earlier] <= later - earlier
    }
  }
}

pub type Viewing { session: Session, playheads: Playheads }
  claim is_playback(@playheads) and @session.link.now_ms + 1 < @playheads.size
  claim @playheads[@session.link.now_ms] <= @session.buffer.furthest

pub fn Viewing.new(
  lesson: Lesson,
  capacity: Capacity,
  position: Size,
  keep: Size,
  take playheads: Playheads,
) -> Viewing {
  proved require is_playback(playheads) and playheads.size > 1 and playheads[0] == position

  Viewing { session: Session(lesson, capacity, position, keep), playheads }
}

pub fn Viewing.elapse(edit self, ms: Size) {
  proved require @session.link.now_ms + ms + 1 < @playheads.size

  @session.elapse(ms)
}

pub fn Viewing.acknowledge(edit self, number: Size) {
  // The viewer hadn't begun an awaited segment when the last piece of it was sent.
  proved require every piece in @session.awaited {
    @playheads[@session.link.sent_ms_of(piece.number)]
      <= max(piece.segment.start, @session.buffer.origin)
  }

  @session.acknowledge(number)
}

pub fn Viewing.report(edit self, left_ms: Size, made_ms: Size) {
  // The report was true when it was made, which was after the pieces that the viewer had
  // acknowledged were sent. It may have taken any time to arrive.
  proved require @session.link.sent_ms_of(@session.link.acknowledged())
    <= made_ms
    <= @session.link.now_ms
  proved require left_ms <= @session.buffer.end - @playheads[made_ms]

  @session.report(left_ms)
}

pub fn Viewing.report_stalled(edit self, total_ms: Size) { @session.report_stalled(total_ms) }

pub fn Viewing.pick_quality(edit self, kbps: Size?) { @session.pick_quality(kbps) }

// The viewer has been playing from the position since it made the skip, which was after the pieces
// that it had acknowledged were sent. The line may have taken any time to arrive.
pub fn Viewing.skip(edit self, position: Size, made_ms: Size, take playheads: Playheads) {
  proved require is_playback(playheads) and @session.link.now_ms + 1 < playheads.size
  proved require @session.link.sent_ms_of(@session.link.acknowledged())
    <= made_ms
    <= @session.link.now_ms
  proved require playheads[made_ms] == position

  @session.skip(position)
  @playheads = playheads
}

// The viewer waits at the position until the server has heard of the seek.
pub fn Viewing.seek(edit self, position: Size, take playheads: Playheads) {
  proved require is_playback(playheads) and @session.link.now_ms + 1 < playheads.size
  proved require playheads[@session.link.now_ms] == position

  @session.seek(position)
  @playheads = playheads
}

pub fn Viewing.next(edit self) -> Delivery? {
  // If the viewer is below the mark at any point in this millisecond, what's started is no better
  // than the last segment that was started, the last that was completed, or any that's awaited.
  claim if result is some(:start(segment) | :retreat(segment))
      and @session.buffer.end - @playheads[@session.link.now_ms + 1] < @session.lesson.safety_ms {
    segment.quality <= min(old @session.started_quality, old @session.completed_quality)
      and every piece in @session.awaited { segment.quality <= piece.segment.quality }
  }

  @session.next()
}
