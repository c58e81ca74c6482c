// What a session sends next, and all that's promised about it.
part of session

// Returns what to send now, and counts it as sent. After none, there's nothing more to send until
// the player has spoken.
//
// Its claims are grouped by rule, and terms.stet defines their terms. The claims on Session hold
// after it too.
pub fn Session.next(edit self) -> Delivery? {
  // ## Segments and their pieces

  // A segment starts where the one before it ends, and only once all of that has been sent.
  claim if result is some(:start(segment)) {
    old @transfer is none and @is_continued_by(segment) and @transfer == Transfer { segment }
  }

  // A piece carries on from the one before, in the same segment and at the same quality.
  claim if result is some(:piece(piece)) {
    old @transfer == Transfer { segment: piece.segment, sent: piece.offset }
      and if @transfer is some(now) {
        now.segment == piece.segment and now.sent == piece.offset + piece.size
      } else {
        piece.offset + piece.size == piece.segment.size
      }
  }

  // A segment is awaited from when its last piece is sent.
  claim if result is some(:piece(piece)) and piece.offset + piece.size == piece.segment.size {
    @awaited == old @awaited + [piece]
  } else {
    @awaited == old @awaited
  }

  // Pieces are numbered in turn, and nothing else goes on the link.
  claim if result is some(:piece(piece)) {
    piece.number == old @link.sent_count + 1
      and @link.history == old @link.history + [Flight { size: piece.size, sent_ms: @link.now_ms }]
  } else {
    identical(@link, old @link)
  }

  // The account counts each piece as it's sent.
  claim @tally.sent_bytes
    == old @tally.sent_bytes + if result is some(:piece(piece)) { piece.size } else { 0 }

  // ## Room

  // A segment only starts once there's room for it, apart from what's set aside for those behind.
  claim if result is some(:start(segment)) { (old self).has_room_at(segment.quality) }

  // The player can hold each piece, even if it has played nothing since its last report.
  claim if result is some(:piece(piece)) {
    (old self).bytes_taken() + piece.offset + piece.size <= @buffer.capacity
  }

  // ## The safety mark

  // Quality never rises while the buffer is, or may be, below its safety mark.
  claim if min(@buffer.left_ms, @buffer.end - @buffer.furthest - 1) < @lesson.safety_ms {
    @started_quality <= old @started_quality
      and if result is some(:start(segment) | :retreat(segment)) {
        segment.quality <= @completed_quality
          and every piece in @awaited { segment.quality <= piece.segment.quality }
      }
  }

  // ## Lateness and retreats

  // Only the lowest quality is ever started late.
  claim if result is some(:start(segment) | :retreat(segment)) {
    segment.quality == 0 or (old self).is_in_time(segment.size)
  }

  // If a segment would be late and a lower quality wouldn't, the very next thing that's sent is a
  // retreat that's in time.
  claim if old @transfer is some(was)
      and (old self).should_retreat(was)
      and result is some(delivery) {
    delivery is :retreat(smaller) and (old self).is_in_time(smaller.size)
  }

  // A segment that's in time isn't abandoned.
  claim if result is some(:retreat(_)) and old @transfer is some(was) {
    not (old self).is_in_time(was.segment.size - was.sent)
  }

  // A retreat starts the same part of the lesson again, from its first byte.
  claim if result is some(:retreat(segment)) {
    old @transfer is some(was)
      and segment.start == was.segment.start
      and segment.size < was.segment.size - was.sent
      and @transfer == Transfer { segment }
  }

  // ## The server's own choice

  // Above the mark and with no pick, a segment is at least as good as any quality that's
  // comfortably within reach.
  claim if result is some(:start(segment))
      and @pick is none
      and @buffer.end - @buffer.furthest - 1 >= @lesson.safety_ms {
    every quality in 0..@lesson.kbps.size {
      if @is_comfortably_within_reach(segment, quality) { segment.quality >= quality }
    }
  }

  // ## Picks

  // Nothing that's started is better than the pick, even in place of a segment that was.
  claim if result is some(:start(segment) | :retreat(segment)) { @is_within_pick(segment.quality) }

  // A pick never spends the whole buffer on a quality that the link hasn't shown it can sustain.
  claim if result is some(:start(segment) | :retreat(segment)) and (old self).is_a_risk(segment) {
    @lesson.kbps[0] <= @link.kbps()
      and 8 * (@link.unacknowledged_bytes() + segment.size)
        <= @link.kbps() * (old self).ms_until_reserve()
  }

  // A segment only falls short of the pick as far as the mark, the room or the buffer demands.
  claim if result is some(:start(segment)) and @pick is some(pick) {
    every quality in segment.quality + 1..=pick { not (old self).allows(segment, quality) }
  }

  // Sending never changes the pick.
  claim @pick == old @pick

  // ## Progress

  // While the window is open, it only holds back between segments, and for one of these reasons.
  claim if result is none and @link.can_send() {
    @transfer is none
      and (@reach() == @lesson.duration_ms or @is_waiting_for_room() or @is_waiting_for_acks())
  }

  // A player is never left with nothing to acknowledge and nothing to play, before the lesson's
  // end.
  claim if result is none {
    @link.acknowledged() < @link.sent_count
      or @buffer.playhead < @buffer.end
      or @buffer.end == @lesson.duration_ms
  }

  // ## What it leaves alone

  claim if result is none { identical(self, old self) }
  claim identical(@buffer, old @buffer) and @past == old @past and @seeked_ms == old @seeked_ms
  claim @link.acknowledged() == (old @link).acknowledged() and @link.now_ms == old @link.now_ms
  claim @completed_quality == old @completed_quality

  if not @link.can_send() { return none }
  Transfer { segment, sent } = @transfer else return @start_segment()
  if policy.retreat(@lesson, segment, segment.size - sent, @outlook()) is some(smaller) {
    @transfer = Transfer { segment: smaller }
    @started_quality = smaller.quality
    @tally.retreats += 1
    @tally.wasted_bytes += sent
    return :retreat(smaller)
  }

  size = min(segment.size - sent, @piece_limit(segment))
  @tally.sent_bytes += size
  piece = Piece { number: @link.send(size), segment, offset: sent, size }
  if sent + size < segment.size {
    @transfer = Transfer { segment, sent: sent + size }
  } else {
    @transfer = none
    @awaited.push(piece)
  }

  :piece(piece)
}

fn Session.start_segment(edit self) -> Delivery? {
  proved require @transfer is none

  position = @awaited_end()
  if position == @lesson.duration_ms { return none }
  if not @awaited.is_empty() and not @may_overlap() { return none }
  segment = policy.choose(@lesson, position, @outlook())

  // Whatever is chosen fits in an empty buffer, so the wait for room ends once the player has
  // played.
  prove segment.start == position - position % @lesson.segment_ms
  prove segment.size == @next_size(segment.quality)
  prove @lesson.kbps[0] * (segment.end - segment.start)
    <= @lesson.kbps[0] * min(@lesson.segment_ms, @lesson.duration_ms)
  prove segment.size <= @buffer.capacity - @buffer.keep
  prove segment.quality == 0 or @is_in_time(segment.size)
  prove if not @has_room_at(segment.quality) { @is_waiting_for_room() }
  prove if @buffer.playhead == @buffer.end { @buffer.held.size == @buffer.kept_count }
  if not @buffer.has_room_for(@awaited.size + 1, @awaited_bytes() + segment.size) { return none }

  @transfer = Transfer { segment }
  @started_quality = segment.quality
  :start(segment)
}

// Only the pieces after a segment's first can show the link's speed, and a tiny one shows little.
// So while the buffer would allow a rise, they have half of its bytes or more. One piece will do at
// the best quality, since it leaves the speed as it was.
fn Session.piece_limit(self, segment: Segment) -> PieceSize {
  is_halved = if segment.size <= max_piece_size {
    segment.quality + 1 < @lesson.kbps.size
  } else {
    segment.size < 2 * max_piece_size
  }

  if is_halved and @buffer.sure_ms() >= @lesson.safety_ms {
    segment.size.ceil_div(2)
  } else {
    max_piece_size
  }
}

fn Session.awaited_end(self) -> Position { @awaited.last()?.segment.end else @buffer.end }

// Anything better than this is a rise.
fn Session.steady_quality(self) -> Quality {
  claim result <= min(@started_quality, @completed_quality)
  claim every piece in @awaited { result <= piece.segment.quality }
  claim result == min(@started_quality, @completed_quality)
    or any piece in @awaited { result == piece.segment.quality }

  steady = min(@started_quality, @completed_quality)
  min(steady, @awaited.min_by(piece => piece.segment.quality)?.segment.quality else steady)
}

fn Session.outlook(self) -> Outlook {
  claim every bytes: Int { policy.is_in_time(bytes, result) == @is_in_time(bytes) }
  claim every size: Int {
    every quality: Int {
      if size > 0 and @can_fall_back_from(size) and @is_covered(size, quality) {
        policy.is_affordable(@lesson, size, quality, result)
      }
    }
  }

  Outlook {
    kbps: @link.kbps(),
    trip_ms: @link.trip_ms(),
    bytes_in_flight: @link.bytes_in_flight,
    left_ms: @buffer.left_ms,
    sure_ms: @buffer.sure_ms(),
    awaited_ms: @awaited_end() - @buffer.end,
    grace_ms: if @buffer.has_begun() { 0 } else { @grace_ms },
    room: @buffer.room(),
    steady: @steady_quality(),
    pick: @pick,
  }
}
