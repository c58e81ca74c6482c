// The server's picture of a player's buffer, from one seek to the next.
//
// It errs both ways on purpose. Room is only freed by a report, since the player may be paused. The
// time left runs down between reports, since it may be playing. A rise in quality goes by the
// furthest that it can have played, since its reports are out of date by the time they arrive.
import ./lesson { Position, Segment }

// A quota on the server's memory. It's more than any safety mark needs, even in short segments.
const max_segments = 1024

// The most bytes that a player can hold.
pub type Capacity = Int where 1 <= it <= 1 << 50

// A completed segment that the player hasn't dropped.
pub data Held { segment: Segment, is_played: Bool = false }

// A part of the lesson that the player has said that it played straight through.
pub data Stretch { from: Position, to: Position }

pub type Buffer {
  pub readonly capacity: Capacity,
  pub readonly origin: Position,       // where playing began, or where the last seek went
  pub readonly playhead: Position,     // where the player has said that it is
  pub readonly furthest: Size,         // it can't have played past this, at normal speed
  pub readonly end: Position,          // how far the completed segments reach
  pub readonly left_ms: Position = 0,  // what's left to play, if it has played since its report
  pub readonly held: List<Held> = [],  // in the lesson's order

  // These cover all that's happened since `origin`, so they include what's been dropped.
  pub readonly completed_bytes: Size = 0,
  pub readonly played_bytes: Size = 0,
  pub readonly completed: ProofOnly<List<Segment>> = proof_only([]),
  pub readonly stretches: ProofOnly<List<Stretch>> = proof_only([]),
}
  claim @playhead <= @end and @left_ms <= @end - @playhead
  claim @end - @furthest <= @left_ms

  // The completed segments cover the timeline from `origin` to `end`, with no gap or overlap.
  claim if @completed.size == 0 {
    @end == @origin
  } else {
    @completed[0].start <= @origin < @completed[0].end
      and @completed[@completed.size - 1].end == @end
  }
  claim (@completed.size > 0) == (@end > @origin)
  claim every i in 1..@completed.size { @completed[i].start == @completed[i - 1].end }

  claim every segment in @completed { segment.end <= @end }

  // A segment takes up room until the viewer is at or past its end, and they all fit.
  claim @held.map(each => each.segment) == @completed.filter(segment => segment.end > @playhead)
  claim @held.sum(each => each.segment.size) <= @capacity

  // A segment is played if any of it was, and counts once.
  claim every each in @held { each.is_played == is_played_in(@stretches, each.segment) }
  claim @played_bytes == bytes_played_in(@stretches, @completed)
  claim @completed_bytes == @completed.sum(segment => segment.size)

pub fn Buffer.new(capacity: Capacity, origin: Position) -> Buffer {
  Buffer { capacity, origin, playhead: origin, furthest: origin, end: origin }
}

pub fn Buffer.held_bytes(self) -> Int { @held.sum(each => each.segment.size) }

// The least that the player can really have left to play. The clock counts whole milliseconds, so
// it may be one behind.
pub fn Buffer.sure_ms(self) -> Size { max(@end - @furthest - 1, 0) }

// Whether any of this segment lies in one of these stretches.
spec fn is_played_in(stretches: [Stretch], segment: Segment) -> Bool {
  any stretch in stretches {
    stretch.from < stretch.to and stretch.from < segment.end and segment.start < stretch.to
  }
}

// The bytes of the segments that were played at all in these stretches.
pub spec fn bytes_played_in(stretches: [Stretch], segments: [Segment]) -> Int {
  segments.sum(segment => if is_played_in(stretches, segment) { segment.size } else { 0 })
}

// Whether this position is in a completed segment that hasn't been dropped.
pub spec fn Buffer.holds(self, position: Int) -> Bool {
  any each in @held { each.segment.start <= position < each.segment.end }
}

// Whether there's room for this many more segments, with this many bytes among them.
pub fn Buffer.has_room_for(self, count: Size, bytes: Int) -> Bool {
  count <= max_segments - @held.size and bytes <= @capacity - @held_bytes()
}

// Whether the player has had anything to play since `origin`.
pub fn Buffer.has_begun(self) -> Bool { @end > @origin }

// Only the first segment may start early, since a seek can land in the middle of one.
pub spec fn Buffer.is_continued_by(self, segment: Segment) -> Bool {
  if @end > @origin { segment.start == @end } else { segment.start <= @origin < segment.end }
}

// Records that the player has acknowledged the whole of this segment, which it has had for at most
// `lag_ms`.
pub fn Buffer.add(edit self, segment: Segment, lag_ms: Size) {
  proved require @is_continued_by(segment) and @has_room_for(1, segment.size)
  claim @completed == old @completed + [segment] and @held == old @held + [Held { segment }]

  @furthest = min(@furthest, @end + lag_ms)
  @left_ms += segment.end - @end
  @end = segment.end
  @held.push(Held { segment })
  @completed_bytes += segment.size
  @completed = proof_only(@completed + [segment])
}

pub fn Buffer.elapse(edit self, ms: Size) {
  @left_ms = max(@left_ms - ms, 0)
  @furthest += ms
}

// Takes the player's word for what it had left to play, at most `lag_ms` ago. Returns false, and
// changes nothing, if that's more than it can have.
pub fn Buffer.report(edit self, left_ms: Size, lag_ms: Size) -> Bool {
  claim result == (left_ms <= old @end - old @playhead)
  claim if result {
    @left_ms == left_ms
      and @playhead == @end - left_ms
      and @stretches == old @stretches + [Stretch { from: old @playhead, to: @playhead }]
  } else {
    identical(self, old self)
  }

  claim @held.sum(each => each.segment.size) <= (old @held).sum(each => each.segment.size)
  claim @held.size <= old @held.size

  if left_ms > @end - @playhead { return false }
  playhead = @end - left_ms
  stretch = Stretch { from: @playhead, to: playhead }
  @played_bytes += mark_played(edit @held, stretch)
  @stretches = proof_only(@stretches + [stretch])
  @move_to(playhead)

  // A player that's past `furthest` plays faster than normal, so only this report counts.
  @furthest = if playhead > @furthest {
    playhead + lag_ms
  } else {
    min(@furthest, playhead + lag_ms)
  }

  true
}

// The player began to play from here, at most `lag_ms` ago. Returns false, and changes nothing, if
// it doesn't hold that part of the lesson.
pub fn Buffer.skip(edit self, position: Size, lag_ms: Size) -> Bool {
  claim result == (old self).holds(position)
  claim if result {
    @playhead == position and @left_ms == @end - position and @furthest == position + lag_ms
  } else {
    identical(self, old self)
  }

  if not @held.any(each => each.segment.start <= position < each.segment.end) { return false }
  @furthest = position + lag_ms
  @move_to(position)
  true
}

fn Buffer.move_to(edit self, playhead: Position) {
  @held.retain(each => each.segment.end > playhead)
  @playhead = playhead
  @left_ms = @end - playhead
}

// Marks the segments that this stretch touches. Returns the bytes of those that weren't marked yet.
fn mark_played(edit held: [Held], stretch: Stretch) -> Size {
  var bytes = 0
  for edit each in held {
    if not each.is_played
        and max(stretch.from, each.segment.start) < min(stretch.to, each.segment.end) {
      each.is_played = true
      bytes += each.segment.size
    }
  }

  bytes
}
