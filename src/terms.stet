// The terms that a session's claims are stated in. The code never calls these, and they mustn't
// share its helpers, or one slip would change both.
part of session

// Every segment that has been completed, in order, across seeks.
spec fn Session.all_completed(self) -> [Segment] {
  @past.flat_map(buffer => buffer.completed) + @buffer.completed
}

// How many of these segments differ in quality from the one before.
spec fn switches_in(segments: [Segment]) -> Int {
  if segments.size < 2 { return 0 }
  last = segments.size - 1
  switches_in(segments[..last])
    + if segments[last].quality != segments[last - 1].quality { 1 } else { 0 }
}

// Whether the player has said that it has played all that it got since its last seek, and the
// lesson isn't over.
spec fn Session.is_dry(self) -> Bool {
  @buffer.completed.size > 0 and @buffer.playhead == @buffer.end < @lesson.duration_ms
}

// No segment has been started, completed or forgotten since `before`, and the pick is the same.
spec fn Session.carries_on_from(self, before: Session) -> Bool {
  @buffer.origin == before.buffer.origin
    and @buffer.completed == before.buffer.completed
    and @awaited == before.awaited
    and @transfer == before.transfer
    and @past == before.past
    and @seeked_ms == before.seeked_ms
    and @link.history == before.link.history
    and @link.acknowledged() == before.link.acknowledged()
    and @started_quality == before.started_quality
    and @completed_quality == before.completed_quality
    and @pick == before.pick
}

// Since `before`, the first of the awaited segments have been completed, in order, and none of
// their last pieces came after this one. Nothing else about the viewing has changed.
spec fn Session.has_completed_up_to(self, number: Int, before: Session) -> Bool {
  count = before.awaited.size - @awaited.size
  count >= 0
    and @awaited == before.awaited[count..]
    and @buffer.completed
      == before.buffer.completed + before.awaited[..count].map(piece => piece.segment)
    and (every piece in before.awaited[..count] { piece.number <= number })
    and @buffer.left_ms == before.buffer.left_ms + @buffer.end - before.buffer.end
    and @buffer.playhead == before.buffer.playhead
    and @buffer.stretches == before.buffer.stretches
    and @buffer.origin == before.buffer.origin
    and @transfer == before.transfer
    and @past == before.past
    and @seeked_ms == before.seeked_ms
    and @started_quality == before.started_quality
    and @pick == before.pick
    and if count == 0 { identical(self, Session { ..before, link: @link }) }
}

// The furthest that the player can have played is what it was `before`, or else where it would be
// if it had begun an awaited segment as soon as the last piece of that was sent.
spec fn Session.is_as_cautious_as(self, before: Session) -> Bool {
  @buffer.furthest == before.buffer.furthest or any piece in before.awaited {
    age_ms = before.link.now_ms - before.link.sent_ms_of(piece.number)
    @buffer.furthest == max(piece.segment.start, before.buffer.origin) + age_ms
  }
}

// How far the segments that have been sent in full reach.
spec fn Session.reach(self) -> Int {
  if @awaited.size > 0 { @awaited[@awaited.size - 1].segment.end } else { @buffer.end }
}

// Whether this segment comes straight after those that have been sent in full.
spec fn Session.is_continued_by(self, segment: Segment) -> Bool {
  if @awaited.size > 0 { segment.start == @reach() } else { @buffer.is_continued_by(segment) }
}

// The bytes of the segments that have been sent in full, and not dropped.
spec fn Session.bytes_taken(self) -> Int {
  @buffer.held.sum(each => each.segment.size) + @awaited.sum(piece => piece.segment.size)
}

// The same, without those that are behind the viewer.
spec fn Session.bytes_ahead(self) -> Int {
  @bytes_taken() - @buffer.held[..@buffer.kept_count].sum(each => each.segment.size)
}

spec fn Session.count_ahead(self) -> Int { @buffer.held.size - @buffer.kept_count + @awaited.size }

// Whether these bytes, sent now at the measured speed, arrive before the player needs them. It
// doesn't use `outlook`, so that a slip there breaks a proof.
spec fn Session.is_in_time(self, bytes: Int) -> Bool {
  @arrives_within(@due_ms(), bytes, @link.kbps())
}

// How soon the player needs what's sent next.
spec fn Session.due_ms(self) -> Int {
  dry_in_ms = if @buffer.completed.size > 0 {
    @buffer.left_ms
  } else {
    @rest_of_second_after_seek()
  }

  // The awaited segments play first.
  dry_in_ms + @reach() - @buffer.end
}

// Bytes go behind every piece that hasn't been acknowledged, and take a round trip in any case.
spec fn Session.arrives_within(self, ms: Int, bytes: Int, kbps: Int) -> Bool {
  8 * (@link.unacknowledged_bytes() + bytes) <= kbps * ms
    and 8 * bytes <= kbps * (ms - @link.trip_ms())
}

spec fn Session.rest_of_second_after_seek(self) -> Int {
  if @seeked_ms is some(seeked_ms) { max(seeked_ms + 1000 - @link.now_ms, 0) } else { 0 }
}

// Whether the rest of this segment would be late, though all of it at a lower quality wouldn't.
spec fn Session.should_retreat(self, transfer: Transfer) -> Bool {
  not @is_in_time(transfer.segment.size - transfer.sent)
    and any quality in 0..transfer.segment.quality {
      @is_in_time(@lesson.size_at(transfer.segment, quality))
    }
}

// The size of the segment that comes after those sent in full, at this quality.
spec fn Session.next_size(self, quality: Int) -> Int {
  start = @reach() - @reach() % @lesson.segment_ms
  ((@lesson.kbps.get(quality) else 0) * min(@lesson.segment_ms, @lesson.duration_ms - start) + 7)
    / 8
}

spec fn Session.has_room_at(self, quality: Int) -> Bool {
  @count_ahead() < 1024 and @bytes_ahead() + @next_size(quality) <= @buffer.capacity - @buffer.keep
}

spec fn Session.is_within_pick(self, quality: Int) -> Bool { quality <= (@pick else quality) }

// Whether the player's room can hold two segments of this bitrate, plus the safety mark or two
// round trips.
spec fn Session.has_room_to_stay_at(self, bitrate: Int) -> Bool {
  mark_ms = max(@lesson.safety_ms, 2 * @link.trip_ms())
  bitrate * (mark_ms + 2 * @lesson.segment_ms) <= 8 * (@buffer.capacity - @buffer.keep)
}

// Whether three quarters of the speed would sustain this quality, and deliver this part of the
// lesson at it before what's been sent runs out, and the player has room to stay at it.
spec fn Session.is_comfortably_within_reach(self, segment: Segment, quality: Int) -> Bool {
  bitrate = @lesson.kbps.get(quality) else 0
  spare_kbps = @link.kbps() * 3 / 4
  needed_in_ms = @buffer.left_ms + @reach() - @buffer.end
  bitrate <= spare_kbps
    and @arrives_within(needed_in_ms, @lesson.size_at(segment, quality), spare_kbps)
    and @has_room_to_stay_at(bitrate)
}

spec fn Session.is_rise_to(self, quality: Int) -> Bool {
  quality > min(@started_quality, @completed_quality)
    or any piece in @awaited { quality > piece.segment.quality }
}

// Whether this is above the lowest quality, and either outruns the link or is a rise with no speed
// to spare.
spec fn Session.is_a_risk(self, segment: Segment) -> Bool {
  bitrate = @lesson.kbps.get(segment.quality) else 0
  segment.quality > 0
    and (bitrate > @link.kbps()
      or (@is_rise_to(segment.quality) and 4 * bitrate > 3 * @link.kbps()))
}

// How soon the player is down to two round trips and a quarter of a second, of what's been sent.
spec fn Session.ms_until_reserve(self) -> Int {
  @buffer.left_ms + @reach() - @buffer.end - 2 * @link.trip_ms() - 250
}

// Whether the safety mark, the room and the buffer all allow a pick this part of the lesson at this
// quality.
spec fn Session.allows(self, segment: Segment, quality: Int) -> Bool {
  bitrate = @lesson.kbps.get(quality) else 0
  size = @lesson.size_at(segment, quality)
  spare_kbps = @link.kbps() * 3 / 4
  is_comfortable = bitrate <= spare_kbps and @arrives_within(@due_ms(), size, spare_kbps)
  (@buffer.end - @buffer.furthest - 1 >= @lesson.safety_ms or not @is_rise_to(quality))
    and @has_room_to_stay_at(bitrate)
    and (is_comfortable or (@can_fall_back_from(size) and @is_covered(size, quality)))
}

// Whether the link sustains the lowest quality, and could deliver a segment of it after a report,
// while all but one of a roomful of this size play.
spec fn Session.can_fall_back_from(self, size: Int) -> Bool {
  count = (@buffer.capacity - @buffer.keep) / size
  due_ms = (count - 1) * @lesson.segment_ms - 250 - @link.trip_ms()
  @lesson.kbps[0] <= @link.kbps() and @lesson.kbps[0] * @lesson.segment_ms <= @link.kbps() * due_ms
}

// Whether this keeps a pick that the link sustains and is in time, or else leaves the reserve. That
// counts 31/32 of the speed, and 64 bytes of lines for each segment on its way.
//
// It's `is_covered` in policy.stet, less one case. The code also accepts a sustained quality below
// the pick that's in time but leaves no reserve, and no claim says that it has to.
spec fn Session.is_covered(self, size: Int, quality: Int) -> Bool {
  sure_kbps = @link.kbps() - @link.kbps() / 32
  awaited_ms = @reach() - @buffer.end
  is_kept = @pick == quality
    and not @is_rise_to(quality)
    and (@lesson.kbps.get(quality) else 0) <= sure_kbps
    and @arrives_within(@buffer.left_ms + awaited_ms, size, @link.kbps())
  bytes = @link.unacknowledged_bytes() + 64 * (awaited_ms / @lesson.segment_ms) + size
  is_kept or 8 * bytes <= sure_kbps * @ms_until_reserve()
}

// Whether the next segment has to wait for room. If the lowest quality would fit, it only waits for
// a better one that would still be in time, and isn't above the pick.
spec fn Session.is_waiting_for_room(self) -> Bool {
  @count_ahead() > 0 and any quality in 0..@lesson.kbps.size {
    not @has_room_at(quality)
      and @is_within_pick(quality)
      and (quality == 0 or @is_in_time(@next_size(quality)))
  }
}

// Whether the next segment may wait for earlier ones to be completed. It may if enough playing time
// is on its way, if a rise is, or if pieces have been late for twice that long. This checks
// pacing.stet.
spec fn Session.is_waiting_for_acks(self) -> Bool {
  is_rising = @started_quality > @completed_quality
    or any piece in @awaited { @started_quality > piece.segment.quality }
  bitrate = @lesson.kbps.get(@started_quality) else 0
  has_spare = 4 * bitrate <= 3 * @link.kbps()
  is_tight = bitrate <= @link.kbps() and not has_spare
  enough_ms = max(1000, (if is_tight { 64 } else { 8 }) * @link.trip_ms())
  late_ms = min(@link.late_for_ms(), @buffer.end - @buffer.origin)
  is_overdue = if has_spare or (is_tight and @started_quality > 0) {
    late_ms > 2 * enough_ms and @buffer.left_ms - @lesson.segment_ms >= 2 * @link.trip_ms()
  } else {
    late_ms > max(2000, 16 * @link.trip_ms())
  }

  @awaited.size > 0 and (@reach() - @buffer.end >= enough_ms or is_rising or is_overdue)
}
