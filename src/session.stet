// One player's viewing of one lesson: what it has, and what to send it next.
//
// Segments go in pieces, one after another, and several may be on their way. Nothing here waits or
// reads a clock. This file has the session's state and the player's commands, and sending.stet
// decides what's sent.
import ./account { Account }
import ./buffer { Buffer, Capacity, Stretch, bytes_played_in }
import ./lesson { Lesson, Position, Quality, Segment }
import ./link { Flight, Link, PieceSize, max_piece_size }
import ./policy { Outlook }

part sending, pacing, terms, viewer

// A seek empties the buffer, so nothing could be in time. Its first segment gets this long instead.
const seek_grace_ms = 1000

// Sending more than this many times faster than the best quality plays gains a viewer very little.
const useful_speedup = 4

// What the server sends next. A retreat starts a segment in place of the unfinished one.
pub type Delivery = start(Segment) | retreat(Segment) | piece(Piece)
pub data Piece { number: Size, segment: Segment, offset: Size, size: PieceSize }

// Why a player's command can't be obeyed.
pub type Mistake = too_small | bad_position | bad_ack | bad_report | unknown_quality

// The unfinished segment, and how many of its bytes have been sent.
data Transfer { segment: Segment, sent: Size = 0 } where sent < segment.size

pub type Session {
  pub readonly lesson: Lesson,
  buffer: Buffer,
  past: ProofOnly<List<Buffer>> = proof_only([]),  // the buffer as each seek found it
  pub readonly link: Link,
  awaited: List<Piece> = [],  // the last piece of each segment that's all sent, and not completed
  transfer: Transfer? = none,
  pick: Quality? = none,  // none while the choice is the server's
  grace_ms: Size = 0,
  seeked_ms: ProofOnly<Size?> = proof_only(none),  // when the latest seek was heard
  skips: ProofOnly<List<Size>> = proof_only([]),   // where each one that's been accepted went
  is_stalled: Bool = false,
  given_stalled_ms: Size = 0,                            // the player's own latest total
  given_totals: ProofOnly<List<Size>> = proof_only([]),  // each one that's been accepted

  // The account so far. Bytes that were completed since the last seek, or are on their way, count
  // as sent but not yet as played or wasted. `account` settles those.
  tally: Account = Account {},

  // The quality of the last segment that was started, and of the last that was completed. A segment
  // that's better than either, or than one that's awaited, is a rise.
  started_quality: Quality = 0,
  completed_quality: Quality = 0,
}
  claim @buffer.end <= @lesson.duration_ms
  claim if @buffer.has_begun() and @buffer.end < @lesson.duration_ms {
    @buffer.end % @lesson.segment_ms == 0
  }

  // An empty buffer has room for any segment at the lowest quality.
  claim (@lesson.kbps[0] * min(@lesson.segment_ms, @lesson.duration_ms) + 7) / 8
    <= @buffer.capacity - @buffer.keep

  // The awaited segments follow the completed ones, with no gap or overlap.
  claim if @awaited.first() is some(first) { @buffer.is_continued_by(first.segment) }
  claim every i in 1..@awaited.size { @awaited[i].segment.start == @awaited[i - 1].segment.end }
  claim every later in 0..@awaited.size {
    every earlier in 0..later {
      @awaited[earlier].number < @awaited[later].number
        and @awaited[earlier].segment.end <= @awaited[later].segment.start
    }
  }

  // Each waits for the piece that holds its last byte, and only until that's acknowledged.
  claim every piece in @awaited {
    @lesson.has_segment(piece.segment)
      and piece.offset + piece.size == piece.segment.size
      and @link.acknowledged() < piece.number <= @link.sent_count
  }

  // The unfinished segment is the lesson's next one.
  claim if @transfer is some(transfer) {
    @lesson.has_segment(transfer.segment)
      and @is_continued_by(transfer.segment)
      and @started_quality == transfer.segment.quality
  }

  // What the player keeps, has ahead and is being sent all fits its capacity.
  claim @bytes_taken() + (@transfer?.segment.size else 0) <= @buffer.capacity
  claim @buffer.held.size + @awaited.size + (if @transfer is none { 0 } else { 1 }) <= 2 * 1024

  claim @grace_ms == @rest_of_second_after_seek()
  claim if @pick is some(pick) { pick < @lesson.kbps.size }

  // No byte is lost from the account, or counted twice.
  claim @tally.sent_bytes
    == @tally.played_bytes
      + @tally.wasted_bytes
      + @buffer.completed_bytes
      + @awaited.sum(piece => piece.segment.size)
      + (@transfer?.sent else 0)

  // The tally agrees with what has happened.
  claim @tally.sent_bytes == @link.history.sum(flight => flight.size)
  claim @tally.played_bytes
    == @past.sum(buffer => bytes_played_in(buffer.stretches, buffer.completed))
  claim @tally.seeks == @past.size + @skips.size
  claim @tally.segments == @all_completed().size
  claim @tally.switches == switches_in(@all_completed())
  claim @completed_quality == (@all_completed().last()?.quality else 0)
  claim @is_stalled == @is_dry()
  claim @given_stalled_ms == (@given_totals.last() else 0) <= @tally.stalled_ms

  // A stall is counted each time that the player runs dry, and lasts for as long as it's dry. Only
  // a total from the player replaces the time so far.
  claim every method {
    has_run_dry = @is_dry() and not (old self).is_dry()
    dry_ms = if (old self).is_dry() { @link.now_ms - old @link.now_ms } else { 0 }
    @tally.stalls == old @tally.stalls + (if has_run_dry { 1 } else { 0 })
      and if @given_totals == old @given_totals {
        @tally.stalled_ms == old @tally.stalled_ms + dry_ms
      } else {
        @tally.stalled_ms == @given_stalled_ms
      }
  }

  // There are never more stalls than segments and skips, and they never last longer than the
  // session.
  claim @tally.stalls
    <= @tally.segments + @skips.size - if @buffer.has_begun() and not @is_stalled { 1 } else { 0 }
  claim @tally.stalled_ms <= @link.now_ms

  // A retreat is counted each time that the unfinished segment is replaced by another.
  claim every method {
    is_replaced =
      old @transfer is some(was) and @transfer is some(now) and now.segment != was.segment
    @tally.retreats == old @tally.retreats + if is_replaced { 1 } else { 0 }
  }

  claim every method {
    @buffer.capacity == old @buffer.capacity
      and @buffer.keep == old @buffer.keep
      and @lesson == old @lesson
  }

pub fn Session.new(lesson: Lesson, capacity: Capacity, position: Size, keep: Size = 0) -> Session
    fails Mistake {
  claim fails
    == (position >= lesson.duration_ms
      or 8 * (capacity - keep) < lesson.kbps[0] * min(lesson.segment_ms, lesson.duration_ms))
  claim if succeeds {
    result.buffer.capacity == capacity
      and result.buffer.keep == keep
      and result.buffer.origin == position
      and result.buffer.completed.size == 0
      and result.awaited.size == 0
      and result.seeked_ms is none
      and result.pick is none
      and result.tally == Account {}
  }

  if position >= lesson.duration_ms { fail Mistake.bad_position }

  // No segment is longer than the first, so the lowest quality always fits in an empty buffer.
  if lesson.segment_at(0, 0).size > capacity - keep { fail Mistake.too_small }
  best_kbps = lesson.kbps[lesson.kbps.size - 1]
  Session {
    lesson,
    buffer: Buffer(capacity, position, keep),
    link: Link(useful_speedup * best_kbps),
  }
}

// Whether the player has played the lesson to its end.
pub fn Session.is_finished(self) -> Bool { @buffer.playhead == @lesson.duration_ms }

// Returns the account as it stands if the player now drops all that it holds.
pub fn Session.account(self) -> Account {
  // Of all the pieces' bytes, those of segments that were played at all are played, and the rest
  // are wasted.
  claim result.sent_bytes == @tally.sent_bytes == @link.history.sum(flight => flight.size)
  claim result.played_bytes
    == (@past + [@buffer]).sum(buffer => bytes_played_in(buffer.stretches, buffer.completed))
  claim result.sent_bytes == result.played_bytes + result.wasted_bytes

  claim result.segments == @all_completed().size
    and result.switches == switches_in(@all_completed())
  claim result.seeks == @past.size + @skips.size and result.retreats == @tally.retreats
  claim result.stalls == @tally.stalls and result.stalled_ms == @tally.stalled_ms

  played = @buffer.played_bytes
  unplayed = @buffer.completed_bytes - played + @awaited_bytes() + (@transfer?.sent else 0)
  Account {
    ..@tally,
    played_bytes: @tally.played_bytes + played,
    wasted_bytes: @tally.wasted_bytes + unplayed,
  }
}

fn Session.awaited_bytes(self) -> Int { @awaited.sum(piece => piece.segment.size) }

pub fn Session.elapse(edit self, ms: Size) {
  // Time runs the buffer down, but frees no room, since the player may be paused.
  claim @buffer.left_ms == max(old @buffer.left_ms - ms, 0)
  claim @link.now_ms == old @link.now_ms + ms
  claim @buffer.playhead == old @buffer.playhead and @carries_on_from(old self)
  claim @buffer.held == old @buffer.held and @buffer.stretches == old @buffer.stretches

  @buffer.elapse(ms)
  @link.elapse(ms)
  @grace_ms = max(@grace_ms - ms, 0)
  if @is_stalled { @tally.stalled_ms += ms }
}

// The player has every piece up to this one.
pub fn Session.acknowledge(edit self, number: Size) fails Mistake {
  claim fails == (number > old @link.sent_count)
  claim if succeeds {
    @link.acknowledged() == max((old @link).acknowledged(), number)
  }

  claim @link.history == old @link.history and @link.now_ms == old @link.now_ms

  // A segment is completed just when the player acknowledges the piece that holds its last byte.
  claim if succeeds { @has_completed_up_to(number, old self) } else { identical(self, old self) }
  claim every piece in @awaited { fails or piece.number > number }
  claim @is_as_cautious_as(old self)

  if number > @link.sent_count { fail Mistake.bad_ack }
  while @awaited.first() is some(piece) and piece.number <= number {
    invariant @has_completed_up_to(number, old self) and identical(@link, old @link)
    invariant @is_as_cautious_as(old self)

    @complete_first()
  }

  _ = @link.acknowledge(number)
}

fn Session.complete_first(edit self) {
  proved require @awaited.size > 0

  Piece { number, segment, .. } = @awaited.remove(0)
  if @tally.segments > 0 and segment.quality != @completed_quality { @tally.switches += 1 }
  @tally.segments += 1
  @is_stalled = false
  @buffer.add(segment, @link.age_ms(number))
  @completed_quality = segment.quality
}

// The player has this much left to play, in the segments that it has acknowledged.
pub fn Session.report(edit self, left_ms: Size) fails Mistake {
  claim if succeeds {
    @buffer.left_ms == left_ms
      and @buffer.playhead == @buffer.end - left_ms
      and @buffer.stretches
        == old @buffer.stretches + [Stretch { from: old @buffer.playhead, to: @buffer.playhead }]
  }

  claim fails == (left_ms > old @buffer.end - old @buffer.playhead)
  claim @carries_on_from(old self) and identical(@link, old @link)

  if not @buffer.report(left_ms, @link.max_lag_ms()) { fail Mistake.bad_report }

  // Waiting for the first segment after a seek isn't a stall, and nor is reaching the end.
  if left_ms == 0
      and @buffer.has_begun()
      and @buffer.end < @lesson.duration_ms
      and not @is_stalled {
    @is_stalled = true
    @tally.stalls += 1
  }
}

// The player has been stalled for this long in all. It knows better than the server, which hears
// nothing during an outage.
pub fn Session.report_stalled(edit self, total_ms: Size) fails Mistake {
  claim fails
    == (total_ms > @link.now_ms
      or total_ms < old @given_stalled_ms
      or (total_ms > 0 and @tally.stalls == 0))
  claim if fails { identical(self, old self) }

  // It replaces the server's total, and changes nothing else.
  claim if succeeds {
    identical(self, Session {
      ..old self,
      tally: Account { ..old @tally, stalled_ms: total_ms },
      given_stalled_ms: total_ms,
      given_totals: @given_totals,
    })
  }

  possible_ms = if @tally.stalls == 0 { 0 } else { @link.now_ms }
  if not (@given_stalled_ms <= total_ms <= possible_ms) { fail Mistake.bad_report }
  @tally.stalled_ms = total_ms
  @given_stalled_ms = total_ms
  @given_totals = proof_only(@given_totals + [total_ms])
}

// The viewer wants new segments at this bitrate. None gives the choice back to the server.
pub fn Session.pick_quality(edit self, kbps: Size?) fails Mistake {
  claim fails == (kbps is some(wanted) and not @lesson.kbps.any(bitrate => bitrate == wanted))
  claim if fails { identical(self, old self) }
  claim if succeeds {
    if kbps is some(wanted) {
      @pick is some(pick) and @lesson.kbps[pick] == wanted
    } else {
      @pick is none
    }
  }

  // What's held, what's on its way, where the next segment starts and the account all stay.
  claim identical(self, Session { ..old self, pick: @pick })

  @pick = if kbps is some(wanted) {
    @lesson.kbps.find_where(bitrate => bitrate == wanted) else fail Mistake.unknown_quality
  } else {
    none
  }
}

// The player is already playing from here, in a segment that it holds.
pub fn Session.skip(edit self, position: Size) fails Mistake {
  claim fails == not (old @buffer).holds(position)
  claim if fails { identical(self, old self) }

  // All that's completed from there on is left to play at once.
  claim if succeeds {
    @buffer.playhead == position
      and @buffer.left_ms == old @buffer.end - position
      and @skips == old @skips + [position]
  }

  // All that's on its way carries on, the next segment stays the same, and nothing is played.
  claim @carries_on_from(old self) and identical(@link, old @link)
  claim @buffer.end == old @buffer.end and @buffer.stretches == old @buffer.stretches

  if not @buffer.skip(position, @link.max_lag_ms()) { fail Mistake.bad_position }
  @tally.seeks += 1
  @skips = proof_only(@skips + [position])
  @is_stalled = false
}

// The player has emptied its buffer, and wants to play from here. The pieces that are in flight
// still have to be acknowledged, but they no longer complete anything.
pub fn Session.seek(edit self, position: Size) fails Mistake {
  claim fails == (position >= @lesson.duration_ms)
  claim if fails { identical(self, old self) }
  claim if succeeds {
    identical(@buffer, Buffer(old @buffer.capacity, position, old @buffer.keep))
      and @awaited.size == 0
      and @transfer is none
      and @seeked_ms == @link.now_ms
      and @past == old @past + [old @buffer]
  }

  claim @started_quality == old @started_quality and @completed_quality == old @completed_quality
  claim identical(@link, old @link) and @pick == old @pick

  if position >= @lesson.duration_ms { fail Mistake.bad_position }
  @tally = @account()
  @tally.seeks += 1
  @is_stalled = false
  @past = proof_only(@past + [@buffer])
  @buffer = Buffer(@buffer.capacity, position, @buffer.keep)
  @awaited.clear()
  @transfer = none
  @grace_ms = seek_grace_ms
  @seeked_ms = proof_only(@link.now_ms)
}
