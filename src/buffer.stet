// The server's picture of a player's buffer, from one seek to the next.
//
// It errs both ways on purpose. Room is only freed by a report, since the player may be paused. The
// time left runs down between reports, since it may be playing. A rise in quality goes by the
// furthest that it can have played, since its reports are out of date by the time they arrive.
import ./lesson { Position, Segment }

// A quota on the server's memory. It's more than any safety mark needs, even in short segments.
const max_segments = 1024

// The most bytes that a player can hold.
pub type Capacity = Int where 1 <= it <= 1 << 50

pub type Buffer {
  pub readonly capacity: Capacity,
  pub readonly origin: Position,  // where playing began, or where the last seek went
  pub readonly playhead: Position,  // how far the player has said that it has played
  pub readonly furthest: Size,  // it can't have played past this, at normal speed
  pub readonly end: Position,  // how far the completed segments reach
  pub readonly left_ms: Position = 0,  // what's left to play, if it has played since its report
  pub readonly segments: List<Segment> = [],  // those that it hasn't played to their end
  pub readonly completed: ProofOnly<List<Segment>> = proof_only([]),  // all since `origin`
}
  claim @origin <= @playhead <= @end and @left_ms <= @end - @playhead
  claim @end - @furthest <= @left_ms

  // The completed segments cover the timeline from `origin` to `end`, with no gap or overlap.
  claim if @completed.size == 0 {
    @end == @origin
  } else {
    @completed[0].start <= @origin < @completed[0].end
      and @completed[@completed.size - 1].end == @end
  }
  claim (@completed.size > 0) == (@end > @origin)
  claim every i in 1..@completed.size { @completed[i].start == @completed[i - 1].end }

  claim every segment in @completed { segment.end <= @end }

  // A segment takes up room until it's been played to its end, and they all fit.
  claim @segments == @completed.filter(segment => segment.end > @playhead)
  claim @segments.sum(segment => segment.size) <= @capacity

pub fn Buffer.new(capacity: Capacity, origin: Position) -> Buffer {
  Buffer { capacity, origin, playhead: origin, furthest: origin, end: origin }
}

pub fn Buffer.held_bytes(self) -> Int { @segments.sum(segment => segment.size) }

// The least that the player can really have left to play. The clock counts whole milliseconds, so
// it may be one behind.
pub fn Buffer.sure_ms(self) -> Size { max(@end - @furthest - 1, 0) }

// The bytes of the segments that have been played at all since `origin`.
pub spec fn Buffer.played_bytes(self) -> Int { bytes_begun(@completed, @origin, @playhead) }

// The bytes of the segments that no longer take up room.
pub spec fn Buffer.freed_bytes(self) -> Int {
  @completed.sum(segment => segment.size) - @segments.sum(segment => segment.size)
}

spec fn bytes_begun(segments: [Segment], origin: Int, playhead: Int) -> Int {
  segments.sum(segment => if playhead > max(segment.start, origin) { segment.size } else { 0 })
}

// The size of the segment that's been played in part, or 0 if there's none.
pub fn Buffer.playing_bytes(self) -> Int {
  claim result == @played_bytes() - @freed_bytes()

  proof only_the_first_held_is_begun(@completed, @origin, @playhead)
  if @segments.first() is some(first) and @playhead > max(first.start, @origin) {
    first.size
  } else {
    0
  }
}

// Whether there's room for this many more segments, with this many bytes among them.
pub fn Buffer.has_room_for(self, count: Size, bytes: Int) -> Bool {
  count <= max_segments - @segments.size and bytes <= @capacity - @held_bytes()
}

// Whether the player has had anything to play since `origin`.
pub fn Buffer.has_begun(self) -> Bool { @end > @origin }

// Only the first segment may start early, since a seek can land in the middle of one.
pub spec fn Buffer.is_continued_by(self, segment: Segment) -> Bool {
  if @end > @origin { segment.start == @end } else { segment.start <= @origin < segment.end }
}

// Records that the player has acknowledged the whole of this segment, which it has had for at most
// `lag_ms`.
pub fn Buffer.add(edit self, segment: Segment, lag_ms: Size) {
  proved require @is_continued_by(segment) and @has_room_for(1, segment.size)
  claim @completed == old @completed + [segment] and @segments == old @segments + [segment]

  @furthest = min(@furthest, @end + lag_ms)
  @left_ms += segment.end - @end
  @end = segment.end
  @segments.push(segment)
  @completed = proof_only(@completed + [segment])
}

pub fn Buffer.elapse(edit self, ms: Size) {
  @left_ms = max(@left_ms - ms, 0)
  @furthest += ms
}

// Takes the player's word for what it had left to play, at most `lag_ms` ago. Returns false, and
// changes nothing, if that's more than it can have.
pub fn Buffer.report(edit self, left_ms: Size, lag_ms: Size) -> Bool {
  claim result == (left_ms <= old @end - old @playhead)
  claim if result {
    @left_ms == left_ms and @playhead == @end - left_ms
  } else {
    identical(self, old self)
  }

  claim @segments.sum(segment => segment.size) <= (old @segments).sum(segment => segment.size)
  claim @segments.size <= old @segments.size

  if left_ms > @end - @playhead { return false }
  playhead = @end - left_ms
  proof played_stays_played(@completed, @playhead, playhead)
  @segments.retain(segment => segment.end > playhead)
  prove @segments == @completed.filter(segment => segment.end > playhead)
  @playhead = playhead
  @left_ms = left_ms

  // A player that's past `furthest` plays faster than normal, so only this report counts.
  @furthest = if playhead > @furthest {
    playhead + lag_ms
  } else {
    min(@furthest, playhead + lag_ms)
  }

  true
}

proof fn played_stays_played(segments: [Segment], earlier: Int, later: Int) {
  require earlier <= later
  claim segments.filter(each => each.end > earlier).filter(each => each.end > later)
    == segments.filter(each => each.end > later)

  if segments.size > 0 {
    played_stays_played(segments[..segments.size - 1], earlier, later)
  }
}

proof fn only_the_first_held_is_begun(segments: [Segment], origin: Int, playhead: Int) {
  require every i in 1..segments.size { segments[i].start == segments[i - 1].end }
  require if segments.size > 0 { origin < segments[0].end }

  spec held = segments.filter(each => each.end > playhead)
  claim bytes_begun(segments, origin, playhead)
    == segments.sum(each => each.size)
      - held.sum(each => each.size)
      + if held.size > 0 and playhead > max(held[0].start, origin) { held[0].size } else { 0 }
  claim if segments.last() is some(last) {
    origin < last.end and (held.size > 0) == (last.end > playhead)
  }

  if segments.size > 0 {
    only_the_first_held_is_begun(segments[..segments.size - 1], origin, playhead)
  }
}
