// Its segments are 10,000, 100,000 or 400,000 bytes, and its safety mark is 4 s.
const knots = Lesson { name: "knots", duration_ms: 60_000, segment_ms: 2000, kbps: [40, 400, 1600] }

const easy = Outlook {
  kbps: 100_000,
  bytes_in_flight: 0,
  left_ms: 10_000,
  capacity: 1 << 30,
  steady: 0,
}

fn chosen(outlook: Outlook) -> Quality { choose(knots, 0, outlook).quality }

test "the lowest quality is sent until a speed is known" {
  expect chosen(Outlook { ..easy, kbps: 0, steady: 2 }) == 0
}

test "quality can rise at the safety mark, and not below it" {
  expect chosen(Outlook { ..easy, left_ms: 4000 }) == 2
  expect chosen(Outlook { ..easy, left_ms: 3999 }) == 0
  expect chosen(Outlook { ..easy, left_ms: 3999, steady: 1 }) == 1
}

test "rising takes a third more speed than staying" {
  expect chosen(Outlook { ..easy, kbps: 2134 }) == 2
  expect chosen(Outlook { ..easy, kbps: 2133 }) == 1
  expect chosen(Outlook { ..easy, kbps: 1600, steady: 2 }) == 2
  expect chosen(Outlook { ..easy, kbps: 1599, steady: 2 }) == 1
}

test "below the mark, quality drops so that the buffer can refill" {
  expect chosen(Outlook { ..easy, kbps: 2000, left_ms: 3999, steady: 2 }) == 1
}

test "a segment has to arrive, behind what's in flight, before the buffer runs out" {
  tight = Outlook { ..easy, kbps: 3200, left_ms: 4000, steady: 2 }
  expect chosen(Outlook { ..tight, bytes_in_flight: 1_200_000 }) == 2
  expect chosen(Outlook { ..tight, bytes_in_flight: 1_200_001 }) == 1
  expect chosen(Outlook { ..tight, left_ms: 0 }) == 0
}

test "a small player gets a quality at which it can stay above the mark" {
  expect chosen(Outlook { ..easy, capacity: 1_600_000 }) == 2
  expect chosen(Outlook { ..easy, capacity: 1_599_999 }) == 1
  expect chosen(Outlook { ..easy, capacity: 399_999 }) == 0
}
