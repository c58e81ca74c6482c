// Its segments are 10,000, 100,000 or 400,000 bytes, and its safety mark is 4 s.
const knots = Lesson { name: "knots", duration_ms: 60_000, segment_ms: 2000, kbps: [40, 400, 1600] }

const easy = Outlook {
  kbps: 100_000,
  bytes_in_flight: 0,
  left_ms: 10_000,
  sure_ms: 10_000,
  room: 1 << 30,
  steady: 0,
}

fn chosen(outlook: Outlook) -> Quality { choose(knots, 0, outlook).quality }

test "the lowest quality is sent until a speed is known" {
  expect chosen(Outlook { ..easy, kbps: 0, steady: 2 }) == 0
}

test "quality can rise at the safety mark, and not below it" {
  expect chosen(Outlook { ..easy, left_ms: 4000 }) == 2
  expect chosen(Outlook { ..easy, left_ms: 3999 }) == 0
  expect chosen(Outlook { ..easy, left_ms: 3999, steady: 1 }) == 1
}

test "a player that may be below the mark keeps its quality, but can't rise" {
  expect chosen(Outlook { ..easy, sure_ms: 4000 }) == 2
  expect chosen(Outlook { ..easy, sure_ms: 3999 }) == 0
  expect chosen(Outlook { ..easy, sure_ms: 0, kbps: 1600, steady: 2 }) == 2
}

test "rising takes a third more speed than staying" {
  expect chosen(Outlook { ..easy, kbps: 2134 }) == 2
  expect chosen(Outlook { ..easy, kbps: 2133 }) == 1
  expect chosen(Outlook { ..easy, kbps: 1600, steady: 2 }) == 2
  expect chosen(Outlook { ..easy, kbps: 1599, steady: 2 }) == 1
}

test "below the mark, quality drops so that the buffer can refill" {
  expect chosen(Outlook { ..easy, kbps: 2000, left_ms: 3999, steady: 2 }) == 1
}

test "a segment has to arrive, behind what's in flight, before the buffer runs out" {
  tight = Outlook { ..easy, kbps: 3200, left_ms: 4000, steady: 2 }
  expect chosen(Outlook { ..tight, bytes_in_flight: 1_200_000 }) == 2
  expect chosen(Outlook { ..tight, bytes_in_flight: 1_200_001 }) == 1
  expect chosen(Outlook { ..tight, left_ms: 0 }) == 0
}

test "a segment takes a round trip, even with nothing in flight" {
  far = Outlook { ..easy, kbps: 3200, left_ms: 4000, steady: 2 }
  expect chosen(Outlook { ..far, trip_ms: 3000 }) == 2
  expect chosen(Outlook { ..far, trip_ms: 3001 }) == 1

  // What's in flight is carried during that round trip.
  expect chosen(Outlook { ..far, trip_ms: 3000, bytes_in_flight: 1_200_000 }) == 2
}

test "what's on its way puts off a segment's deadline, but doesn't allow a rise" {
  expect chosen(Outlook { ..easy, kbps: 3200, left_ms: 0, steady: 2 }) == 0
  expect chosen(Outlook { ..easy, kbps: 3200, left_ms: 0, awaited_ms: 2000, steady: 2 }) == 2
  expect chosen(Outlook { ..easy, left_ms: 3999, awaited_ms: 60_000 }) == 0
}

test "a small player gets a quality at which it can stay above the mark" {
  expect chosen(Outlook { ..easy, room: 1_600_000 }) == 2
  expect chosen(Outlook { ..easy, room: 1_599_999 }) == 1
  expect chosen(Outlook { ..easy, room: 399_999 }) == 0
  expect chosen(Outlook { ..easy, room: 1_600_000, trip_ms: 2000 }) == 2
  expect chosen(Outlook { ..easy, room: 1_600_000, trip_ms: 2001 }) == 1
}

// The quality that replaces a segment of 400,000 bytes.
fn replacement(unsent: Size, outlook: Outlook) -> Quality? {
  retreat(knots, knots.segment_at(2000, 2), unsent, Outlook { ..outlook, steady: 2 })?.quality
}

test "a segment is kept for as long as it would just be in time" {
  slow = Outlook { ..easy, kbps: 600, left_ms: 4000 }
  expect replacement(300_000, slow) is none
  expect replacement(300_001, slow) == 1
  expect replacement(300_000, Outlook { ..slow, bytes_in_flight: 1 }) == 1
}

test "a retreat goes as low as it has to" {
  expect replacement(300_000, Outlook { ..easy, kbps: 600, left_ms: 1000 }) == 0
}

test "if nothing can be in time, a retreat has to shorten the stall" {
  dry = Outlook { ..easy, kbps: 600, left_ms: 0 }
  expect replacement(10_001, dry) == 0
  expect replacement(10_000, dry) is none
}

test "below the mark, a retreat isn't better than the segment before" {
  outlook = Outlook { ..easy, kbps: 600, left_ms: 3999, steady: 0 }
  expect retreat(knots, knots.segment_at(2000, 2), 390_000, outlook)?.quality == 0
}

test "a pick needs no speed to spare, but has to be in time" {
  picked = Outlook { ..easy, pick: 2 }
  expect chosen(Outlook { ..picked, kbps: 1600 }) == 2
  expect chosen(Outlook { ..picked, kbps: 339 }) == 2
  expect chosen(Outlook { ..picked, kbps: 338 }) == 1
  expect chosen(Outlook { ..picked, kbps: 0 }) == 0
}

test "a pick that outruns the link leaves two round trips and a quarter of a second" {
  // It takes 4,130 ms at 31/32 of the speed.
  far = Outlook { ..easy, kbps: 800, trip_ms: 600, pick: 2, steady: each(0, 2) }
  expect chosen(Outlook { ..far, left_ms: 5580 }) == 2
  expect chosen(Outlook { ..far, left_ms: 5579 }) == 1
  expect chosen(Outlook { ..far, left_ms: 5580, bytes_in_flight: 100 }) == 1
}

test "a pick that the link surely sustains needs that reserve to rise, but not to stay" {
  far = Outlook { ..easy, kbps: 1651, trip_ms: 1100, pick: 2 }
  expect chosen(Outlook { ..far, left_ms: 4450 }) == 2
  expect chosen(Outlook { ..far, left_ms: 4449 }) == 1
  expect chosen(Outlook { ..far, left_ms: 3039, steady: 2 }) == 2
  expect chosen(Outlook { ..far, left_ms: 3038, steady: 2 }) == 1
  expect chosen(Outlook { ..far, left_ms: 3039, steady: 2, kbps: 1650 }) == 1
}

test "after a seek, a pick needs speed to spare until the buffer covers it" {
  sought = Outlook { ..easy, left_ms: 0, sure_ms: 0, grace_ms: 1000, steady: 1, pick: 1 }
  brief = Lesson { ..knots, segment_ms: 200 }
  expect choose(brief, 0, Outlook { ..sought, kbps: 534 }).quality == 1
  expect choose(brief, 0, Outlook { ..sought, kbps: 533 }).quality == 0
}

test "a pick doesn't spend a buffer that the link could never refill" {
  full = Outlook { ..easy, left_ms: 600_000, pick: 2 }
  expect chosen(Outlook { ..full, kbps: 40 }) == 2
  expect chosen(Outlook { ..full, kbps: 39 }) == 0
}

test "a pick doesn't fill a room that would run dry before it was refilled" {
  // Its best segments are 20,000 bytes, and it takes three of them to outlast a wait for a report.
  brief = Lesson { ..knots, segment_ms: 100, safety_ms: 1 }
  tight = Outlook { ..easy, kbps: 1600, pick: 2 }
  expect choose(brief, 0, Outlook { ..tight, room: 80_000 }).quality == 2
  expect choose(brief, 0, Outlook { ..tight, room: 79_999 }).quality == 1
}

test "below the mark, a pick can keep or lower the quality, but not raise it" {
  (steady, pick) = (each(0..3), each(0..3))
  expect chosen(Outlook { ..easy, kbps: 1600, left_ms: 3999, steady, pick }) == min(steady, pick)
  expect chosen(Outlook { ..easy, kbps: 1600, sure_ms: 3999, steady, pick }) == min(steady, pick)
  expect chosen(Outlook { ..easy, kbps: 1600, left_ms: 4000, steady, pick }) == pick
}

test "a pick needs as much room as the server's own choice would" {
  expect chosen(Outlook { ..easy, room: 1_600_000, pick: 2 }) == 2
  expect chosen(Outlook { ..easy, room: 1_599_999, pick: 2 }) == 1
  expect chosen(Outlook { ..easy, room: 10_000, pick: 2 }) == 0
}
