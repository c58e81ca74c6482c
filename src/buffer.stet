// The server's picture of a player's buffer, from one seek to the next.
//
// It errs both ways on purpose. Room is only freed by a report or a skip, since the player may be
// paused. The time left runs down between reports, since it may be playing. A rise in quality goes
// by the furthest that it can have played, since its lines are out of date by the time they arrive.
import ./lesson { Position, Segment }

// A quota on the server's memory, for the segments behind the viewer and again for the rest. It's
// more than any safety mark needs, even in short segments.
const max_segments = 1024

// The most bytes that a player can hold.
pub type Capacity = Int where 1 <= it <= 1 << 50

// A completed segment that the player hasn't dropped.
pub data Held { segment: Segment, is_played: Bool = false }

// A part of the lesson that the player has said that it played straight through.
pub data Stretch { from: Position, to: Position }

pub type Buffer {
  pub readonly capacity: Capacity,
  pub readonly keep: Size,  // how much of that is set aside for segments behind the viewer
  pub readonly origin: Position,  // where playing began, or where the last seek went
  pub readonly playhead: Position,  // where the player has said that it is
  pub readonly furthest: Size,  // it can't have played past this, at normal speed
  pub readonly end: Position,  // how far the completed segments reach
  pub readonly left_ms: Position = 0,  // what's left to play, if it has played since its report
  pub readonly held: List<Held> = [],  // in the lesson's order
  pub readonly kept_count: Size = 0,  // how many of those are behind the viewer

  // These cover all that's happened since `origin`, so they include what's been dropped.
  pub readonly completed_bytes: Size = 0,
  pub readonly played_bytes: Size = 0,
  pub readonly completed: ProofOnly<List<Segment>> = proof_only([]),
  pub readonly stretches: ProofOnly<List<Stretch>> = proof_only([]),
}
  claim @keep < @capacity
  claim @playhead <= @end and @left_ms <= @end - @playhead
  claim @end - @furthest <= @left_ms

  // The completed segments cover the timeline from `origin` to `end`, with no gap or overlap.
  claim if @completed.size == 0 {
    @end == @origin == @playhead
  } else {
    @completed[0].start <= @origin < @completed[0].end
      and @completed[@completed.size - 1].end == @end
  }
  claim (@completed.size > 0) == (@end > @origin)
  claim every i in 1..@completed.size { @completed[i].start == @completed[i - 1].end }

  claim every later in 0..@completed.size {
    every earlier in 0..later { @completed[earlier].end <= @completed[later].start }
  }

  claim every segment in @completed { segment.end <= @end }

  // The player holds the latest of them, and has dropped none that isn't behind the viewer.
  claim @kept_count <= @held.size <= @completed.size
  claim every i, each in @held { each.segment == @completed[@dropped_count() + i] }
  claim every segment in @completed[..@dropped_count()] { segment.end <= @playhead }
  claim every i, each in @held { (i < @kept_count) == (each.segment.end <= @playhead) }

  // Those that are behind fit what's set aside for them, and all together fit its capacity.
  claim can_keep(@completed[@dropped_count()..@dropped_count() + @kept_count], @keep)
  claim @held.sum(each => each.segment.size) <= @capacity

  // A dropped segment doesn't come back, and one is only dropped if it couldn't be kept as well.
  claim every method { @drops_only_what_it_must(old self) }

  // Nothing is played before it's completed.
  claim every stretch in @stretches {
    stretch.to <= @end and (@completed.size > 0 or stretch.from == stretch.to)
  }

  // A segment is played if any of it was, and counts once.
  claim every each in @held { each.is_played == is_played_in(@stretches, each.segment) }
  claim @played_bytes == bytes_played_in(@stretches, @completed)
  claim @completed_bytes == @completed.sum(segment => segment.size)

pub fn Buffer.new(capacity: Capacity, origin: Position, keep: Size = 0) -> Buffer {
  proved require keep < capacity

  Buffer { capacity, keep, origin, playhead: origin, furthest: origin, end: origin }
}

// The bytes that there are for all but the segments behind the viewer.
pub fn Buffer.room(self) -> Size { @capacity - @keep }

// The least that the player can really have left to play. The clock counts whole milliseconds, so
// it may be one behind.
pub fn Buffer.sure_ms(self) -> Size { max(@end - @furthest - 1, 0) }

spec fn Buffer.dropped_count(self) -> Int { @completed.size - @held.size }

spec fn can_keep(segments: [Segment], keep: Int) -> Bool {
  segments.size <= 1024 and segments.sum(segment => segment.size) <= keep
}

pub spec fn Buffer.drops_only_what_it_must(self, before: Buffer) -> Bool {
  dropped = @dropped_count()
  dropped == before.dropped_count()
    or (dropped > before.dropped_count()
      and not can_keep(@completed[dropped - 1..dropped + @kept_count], @keep))
}

// Whether any of this segment lies in one of these stretches.
spec fn is_played_in(stretches: [Stretch], segment: Segment) -> Bool {
  any stretch in stretches { touches(stretch, segment) }
}

spec fn touches(stretch: Stretch, segment: Segment) -> Bool {
  stretch.from < stretch.to and stretch.from < segment.end and segment.start < stretch.to
}

spec fn newly_played(stretch: Stretch, each: Held) -> Int {
  if not each.is_played and touches(stretch, each.segment) { each.segment.size } else { 0 }
}

// The bytes of the segments that were played at all in these stretches.
pub spec fn bytes_played_in(stretches: [Stretch], segments: [Segment]) -> Int {
  segments.sum(segment => if is_played_in(stretches, segment) { segment.size } else { 0 })
}

// Whether this position is in a completed segment that hasn't been dropped.
pub spec fn Buffer.holds(self, position: Int) -> Bool {
  any each in @held { each.segment.start <= position < each.segment.end }
}

// Whether there's room for this many more segments, with this many bytes among them.
pub fn Buffer.has_room_for(self, count: Size, bytes: Int) -> Bool {
  ahead = @held[@kept_count..]
  count <= max_segments - ahead.size and bytes <= @room() - ahead.sum(each => each.segment.size)
}

// Whether the player has had anything to play since `origin`.
pub fn Buffer.has_begun(self) -> Bool { @end > @origin }

// Only the first segment may start early, since a seek can land in the middle of one.
pub spec fn Buffer.is_continued_by(self, segment: Segment) -> Bool {
  if @end > @origin { segment.start == @end } else { segment.start <= @origin < segment.end }
}

// Records that the player has acknowledged the whole of this segment, which it has had for at most
// `lag_ms`.
pub fn Buffer.add(edit self, segment: Segment, lag_ms: Size) {
  proved require @is_continued_by(segment)
  proved require @held.sum(each => each.segment.size) + segment.size <= @capacity
  claim @completed == old @completed + [segment] and @held == old @held + [Held { segment }]

  @furthest = min(@furthest, @end + lag_ms)
  @left_ms += segment.end - @end
  @end = segment.end
  @held.push(Held { segment })
  @completed_bytes += segment.size
  @completed = proof_only(@completed + [segment])
}

pub fn Buffer.elapse(edit self, ms: Size) {
  @left_ms = max(@left_ms - ms, 0)
  @furthest += ms
}

// Takes the player's word for what it had left to play, at most `lag_ms` ago. Returns false, and
// changes nothing, if that's more than it can have.
pub fn Buffer.report(edit self, left_ms: Size, lag_ms: Size) -> Bool {
  claim result == (left_ms <= old @end - old @playhead)
  claim if result {
    @left_ms == left_ms
      and @playhead == @end - left_ms
      and @stretches == old @stretches + [Stretch { from: old @playhead, to: @playhead }]
  } else {
    identical(self, old self)
  }

  claim @held.sum(each => each.segment.size) <= (old @held).sum(each => each.segment.size)
  claim @held.size <= old @held.size

  if left_ms > @end - @playhead { return false }
  playhead = @end - left_ms
  stretch = Stretch { from: @playhead, to: playhead }
  proof only_held_are_newly_played(@stretches, stretch, @completed, @held)
  @played_bytes += mark_played(edit @held, stretch)
  @stretches = proof_only(@stretches + [stretch])

  // A player that's past `furthest` plays faster than normal, so only this report counts.
  furthest = if playhead > @furthest {
    playhead + lag_ms
  } else {
    min(@furthest, playhead + lag_ms)
  }

  @move_to(playhead, furthest)
  true
}

// The player began to play from here, at most `lag_ms` ago. Returns false, and changes nothing, if
// it doesn't hold that part of the lesson.
pub fn Buffer.skip(edit self, position: Size, lag_ms: Size) -> Bool {
  claim result == (old self).holds(position)
  claim if result {
    @playhead == position and @left_ms == @end - position and @furthest == position + lag_ms
  } else {
    identical(self, old self)
  }

  if not @held.any(each => each.segment.start <= position < each.segment.end) { return false }
  @move_to(position, position + lag_ms)
  true
}

// Moves the viewer, and drops what the player does on getting there.
fn Buffer.move_to(edit self, playhead: Position, furthest: Size) {
  proved require @playhead <= playhead <= @end or @holds(playhead)
  proved require playhead <= furthest
  claim @held.size <= old @held.size
  claim @held.sum(each => each.segment.size) <= (old @held).sum(each => each.segment.size)

  behind_count = @held.partition_point(each => each.segment.end <= playhead)
  @kept_count = count_to_keep(@held[..behind_count], @keep)
  @held.remove_range(0, behind_count - @kept_count)
  @playhead = playhead
  @furthest = furthest
  @left_ms = @end - playhead
}

// How many of the latest of these segments fit in `keep` bytes, and in the quota.
fn count_to_keep(behind: [Held], keep: Size) -> Size {
  claim result <= min(behind.size, 1024)
  claim behind[behind.size - result..].sum(each => each.segment.size) <= keep
  claim result == min(behind.size, 1024)
    or behind[behind.size - result - 1..].sum(each => each.segment.size) > keep

  var count = 0, bytes = 0
  for each in reverse behind {
    bytes += each.segment.size
    if bytes > keep or count == max_segments { break }
    count += 1
  }

  count
}

// Marks the segments that this stretch touches. Returns the bytes of those that weren't marked yet.
fn mark_played(edit held: [Held], stretch: Stretch) -> Size {
  proved require every later in 0..held.size {
    every earlier in 0..later { held[earlier].segment.start < held[later].segment.start }
  }

  claim held.size == (old held).size
  claim every i, each in held {
    each.segment == (old held)[i].segment
      and each.is_played == ((old held)[i].is_played or touches(stretch, each.segment))
  }

  claim held.sum(each => each.segment.size) == (old held).sum(each => each.segment.size)
  claim result == (old held).sum(each => newly_played(stretch, each))

  var bytes = 0
  for edit each in held {
    if each.segment.start >= stretch.to { break }
    if not each.is_played and stretch.from < min(stretch.to, each.segment.end) {
      each.is_played = true
      bytes += each.segment.size
    }
  }

  bytes
}

proof fn only_held_are_newly_played(
  stretches: [Stretch],
  stretch: Stretch,
  completed: [Segment],
  held: [Held],
) {
  require held.size <= completed.size
  require every i, each in held {
    each.segment == completed[completed.size - held.size + i]
      and each.is_played == is_played_in(stretches, each.segment)
  }

  require every segment in completed[..completed.size - held.size] { segment.end <= stretch.from }

  claim bytes_played_in(stretches + [stretch], completed)
    == bytes_played_in(stretches, completed) + held.sum(each => newly_played(stretch, each))

  if completed.last() is some(last) {
    only_held_are_newly_played(
      stretches,
      stretch,
      completed[..completed.size - 1],
      held[..max(held.size - 1, 0)],
    )
  }
}
