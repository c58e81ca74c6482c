// Its segments are 10,000, 100,000 or 400,000 bytes.
const knots = Lesson { name: "knots", duration_ms: 59_000, segment_ms: 2000, kbps: [40, 400, 1600] }
const roomy = 1 << 30

// Takes all that can be sent now, and returns the pieces among it.
fn Session.send_all(edit self) -> List<Piece> {
  var pieces = List<Piece>()
  while @next() is some(delivery) {
    if delivery is :piece(piece) { pieces.push(piece) }
  }

  pieces
}

// Carries pieces at this speed until a segment is completed, and returns it.
fn Session.deliver(edit self, kbps: Int) -> Segment {
  end = @buffer.end
  var queue = Deque<Piece>()
  while @buffer.end == end {
    for piece in @send_all() { queue.push_back(piece) }
    piece = queue.pop_front() else panic("nothing was sent")
    @elapse(piece.size * 8 / kbps)
    @acknowledge(piece.number)
  }

  @buffer.held.last()?.segment else panic("nothing was completed")
}

test "a segment goes in pieces, and a nearby player gets long ones one at a time" {
  var session = Session(knots, roomy, 0)
  expect session.send_all().map(piece => (piece.number, piece.offset, piece.size))
    == [(1, 0, 4096), (2, 4096, 4096), (3, 8192, 1808)]

  session.acknowledge(2)
  expect session.next() is none
  session.acknowledge(3)
  expect session.next() is some(:start(Segment { start: 2000, end: 4000, .. }))
}

// Its segments are 1,000 or 2,000 bytes, so each is one piece.
const hitches = Lesson {
  name: "hitches",
  duration_ms: 60_000,
  segment_ms: 200,
  safety_ms: 1000,
  kbps: [40, 80],
}

// Lets this much time pass, and then acknowledges each piece up to this one.
fn Session.arrive(edit self, ms: Size, last: Size) {
  @elapse(ms)
  for number in 1..=last { @acknowledge(number) }
}

test "a second of the lesson may be on its way, or eight round trips if that's more" {
  var session = Session(hitches, roomy, 0)
  expect session.send_all().size == 5
  (trip_ms, count) = each((20, 5), (250, 10), (600, 24))
  session.arrive(trip_ms, 5)
  expect session.send_all().size == count
}

test "one acknowledgment completes every segment that it covers, and no other" {
  var session = Session(hitches, roomy, 100)
  _ = session.send_all()
  session.acknowledge(3)
  expect session.buffer.end == 600 and session.account().segments == 3
  expect session.report(501) fails :bad_report
}

test "segments on their way don't count toward the safety mark" {
  var session = Session(hitches, roomy, 0)
  _ = session.send_all()
  session.arrive(600, 5)
  pieces = session.send_all()
  expect pieces.size > 10 and pieces.all(piece => piece.segment.quality == 0)
}

test "nothing follows a rise until it's completed, so a dip below the mark doesn't undo it" {
  var session = Session(hitches, roomy, 0)
  _ = session.send_all()
  session.arrive(600, 5)
  _ = session.send_all()
  session.arrive(600, 13)
  [rise] = session.send_all() else panic("more than the rise was sent")
  expect rise.segment.quality == 1

  session.arrive(600, rise.number - 1)
  session.report(900)
  expect session.next() is none
  session.acknowledge(rise.number)
  expect session.next() is some(:start(Segment { quality: 1, .. }))
}

test "the quota on segments counts those on their way" {
  var session = Session(Lesson { ..hitches, duration_ms: 600_000 }, roomy, 0)
  while session.send_all().last() is some(piece) { session.arrive(600, piece.number) }
  expect session.buffer.held.size == 1024
}

test "a full player gets nothing more until it reports that it has played a segment" {
  var session = Session(knots, 20_000, 0)
  for _ in 0..2 { _ = session.deliver(1000) }
  session.elapse(60_000)
  expect session.next() is none
  session.report(2001)
  expect session.next() is none
  session.report(2000)
  expect session.deliver(1000).start == 4000
}

test "quality rises once the buffer is safe, and falls when the link slows" {
  var session = Session(knots, roomy, 0)
  expect List.filled_by(5, _ => session.deliver(4000).quality) == [0, 0, 0, 2, 2]
  expect List.filled_by(3, _ => session.deliver(1000).quality) == [2, 1, 1]
}

test "time since the last report counts against the safety mark" {
  var session = Session(knots, roomy, 0)
  for _ in 0..3 { _ = session.deliver(4000) }
  session.report(5000)
  session.elapse(1001)
  expect session.deliver(4000).quality == 0
}

test "exactly the safety mark isn't enough, since part of a millisecond may have passed" {
  var session = Session(knots, roomy, 0)
  expect List.filled_by(4, _ => session.deliver(1_000_000).quality) == [0, 0, 0, 2]
}

test "after a pause, a rise waits for a report that's known to be recent" {
  var session = Session(knots, roomy, 0)
  for _ in 0..3 { _ = session.deliver(4000) }
  session.elapse(60_000)
  session.report(6000)
  expect session.deliver(4000).quality == 0
  session.report(8000)
  expect session.deliver(4000).quality == 2
}

// It has played a segment at the best quality, and has 6 s left.
fn cruising() -> Session {
  var session = Session(knots, roomy, 0)
  for _ in 0..4 { _ = session.deliver(4000) }
  session.report(6000)
  session
}

test "when the link collapses, a retreat saves the player from a stall" {
  var session = cruising()
  expect session.next() is some(:start(Segment { start: 8000, quality: 2, .. }))
  expect session.deliver(200) == knots.segment_at(8000, 1)
  expect session.buffer.left_ms > 2000
}

test "a segment that's been sent in full is never abandoned" {
  var session = cruising()
  while session.send_all().last() is some(piece) and piece.offset + piece.size < 400_000 {
    session.acknowledge(piece.number)
  }

  session.elapse(60_000)
  expect session.next() is none
}

test "a seek starts again with the segment that holds its position" {
  var session = cruising()
  (position, start) = each((0, 0), (7999, 6000), (30_000, 30_000))
  session.seek(position)
  expect session.deliver(4000).start == start
  expect session.buffer.left_ms == start + 2000 - position
  expect session.deliver(4000).start == start + 2000
}

test "pieces from before a seek complete nothing" {
  var session = Session(knots, roomy, 0)
  _ = session.send_all()
  session.seek(0)
  expect session.send_all().map(piece => piece.number) == [4, 5]
  session.acknowledge(3)
  expect session.send_all().map(piece => piece.number) == [6]
  session.acknowledge(5)
  expect not session.buffer.has_begun()
  session.acknowledge(6)
  expect session.buffer.end == 2000
}

test "a seek keeps the best quality that can arrive within a second" {
  var session = Session(knots, roomy, 0)
  (kbps, quality) = each((16_000, 2), (4000, 1))
  for _ in 0..4 { _ = session.deliver(kbps) }
  session.seek(20_000)
  expect session.deliver(kbps).quality == quality
}

test "a seek doesn't keep a rise that was started but never completed" {
  var session = Session(knots, roomy, 0)
  for _ in 0..3 { _ = session.deliver(16_000) }
  expect session.next() is some(:start(Segment { quality: 2, .. }))
  session.seek(20_000)
  expect session.deliver(16_000).quality == 0
}

test "a session is finished once the last segment has been played" {
  var session = Session(knots, roomy, 57_000)
  expect session.deliver(1000).start == 56_000
  expect session.deliver(1000).end == 59_000
  expect session.next() is none
  session.report(1)
  expect not session.is_finished()
  session.report(0)
  expect session.is_finished()
}

test "mistakes are refused" {
  expect Session(knots, 9999, 0) fails :too_small
  expect Session(knots, roomy, 59_000) fails :bad_position

  var session = Session(knots, 10_000, 0)
  _ = session.send_all()
  expect session.acknowledge(4) fails :bad_ack
  expect session.report(1) fails :bad_report
  expect session.seek(59_000) fails :bad_position
}

test "a stall lasts from a report of nothing left until the next segment" {
  var session = Session(knots, roomy, 0)
  session.report(0)
  session.elapse(700)
  _ = session.deliver(1000)
  expect session.account().stalls == 0

  for _ in 0..2 {
    session.report(0)
    session.elapse(500)
  }

  _ = session.deliver(1000)  // This takes 78 ms.
  session.elapse(500)
  expect session.account() is Account { stalls: 1, stalled_ms: 1078, .. }
}

test "a seek ends a stall" {
  var session = cruising()
  session.report(0)
  session.elapse(300)
  session.seek(0)
  session.elapse(300)
  session.report(0)
  expect session.account() is Account { stalls: 1, stalled_ms: 300, seeks: 1, .. }
}

test "the player's total replaces the server's, which counts on from there" {
  var session = cruising()
  session.report(0)
  session.elapse(300)
  total_ms = each(0, 100, session.link.now_ms)
  session.report_stalled(total_ms)
  session.elapse(50)
  expect session.account() is Account { stalls: 1, .. }
  expect session.account().stalled_ms == total_ms + 50

  // The next total is only held to the player's own last one, even across a seek.
  session.seek(0)
  if total_ms > 0 {
    expect session.report_stalled(total_ms - 1) fails :bad_report
  }

  expect session.report_stalled(session.link.now_ms + 1) fails :bad_report
  expect session.account().stalled_ms == total_ms + 50
  session.report_stalled(total_ms)
  expect session.account().stalled_ms == total_ms
}

test "a seek wastes what's unplayed, but not a segment that was begun" {
  var session = Session(knots, roomy, 500)
  for _ in 0..2 { _ = session.deliver(1000) }
  _ = session.send_all()
  (left_ms, played) = each((3500, 0), (3499, 10_000), (2000, 10_000), (1999, 20_000))
  session.report(left_ms)
  session.seek(0)
  account = session.account()
  expect account.played_bytes == played and account.wasted_bytes == 30_000 - played
}

test "a retreat wastes what was sent, and only completed segments count as switches" {
  var session = cruising()
  expect session.account().switches == 1
  _ = session.deliver(200)
  session.report(0)
  account = session.account()
  expect account is Account { segments: 5, switches: 2, retreats: 1, played_bytes: 530_000, .. }
  expect account.wasted_bytes == account.sent_bytes - 530_000 and account.wasted_bytes > 0
}

test "the segment on its way carries on after a skip, unless that makes it late" {
  var session = cruising()
  expect session.next() is some(:start(Segment { start: 8000, quality: 2, .. }))

  // It takes 800 ms to deliver, and the one below it takes 200.
  (position, quality, retreats) = each((7000, 2, 0), (7500, 1, 1), (7999, 0, 1))
  session.skip(position)
  expect session.deliver(4000) == knots.segment_at(8000, quality)
  expect session.account().retreats == retreats
}

test "the safety mark counts from where a skip went" {
  var session = Session(knots, roomy, 0)
  for _ in 0..3 { _ = session.deliver(4000) }
  (position, quality) = each((1900, 2), (2000, 0))
  session.skip(position)
  expect session.deliver(4000).quality == quality
}

test "a skip may have been made as long ago as the last piece that's acknowledged was sent" {
  var session = Session(knots, roomy, 0)
  for _ in 0..3 { _ = session.deliver(4000) }
  session.elapse(2000)
  session.skip(0)
  expect session.deliver(4000).quality == 0
  session.report(8000)
  expect session.deliver(4000).quality == 2
}

test "what's kept doesn't count toward the room that a quality needs" {
  (keep, quality) = each((400_000, 2), (400_001, 1))
  var session = Session(knots, 2_000_000, 0, keep)
  expect List.filled_by(4, _ => session.deliver(4000).quality) == [0, 0, 0, quality]
}

test "what's on its way carries on after a skip back, though there's no room for it now" {
  var session = Session(knots, 40_000, 0, 20_000)
  for _ in 0..2 { _ = session.deliver(1000) }
  session.report(0)
  expect session.next() is some(:start(Segment { start: 4000, .. }))
  session.skip(0)
  expect session.deliver(1000) == knots.segment_at(4000, 0)
  expect session.next() is none
}

test "the unfinished segment carries on after a low pick, and a retreat from it obeys the pick" {
  var session = cruising()
  expect session.next() is some(:start(Segment { start: 8000, quality: 2, .. }))
  session.pick_quality(40)

  // With no pick, the retreat at 200 kbps would be to quality 1.
  (kbps, quality, retreats) = each((4000, 2, 0), (200, 0, 1))
  expect session.deliver(kbps) == knots.segment_at(8000, quality)
  expect session.account().retreats == retreats
}

test "a better pick waits for the safety mark, at the start and after a seek" {
  var session = Session(knots, roomy, 0)
  if each(false, true) {
    for _ in 0..3 { _ = session.deliver(16_000) }
    session.seek(20_000)
  }

  session.pick_quality(400)
  expect List.filled_by(5, _ => session.deliver(16_000).quality) == [0, 0, 0, 1, 1]
}
