fn second(start: Position) -> Segment {
  Segment { start, end: start + 1000, quality: 0, size: 100 }
}

// It has 1.6 s to play, in two segments, and room for half of another.
fn sample() -> Buffer {
  var buffer = Buffer(250, 1400)
  buffer.add(second(1000), 0)
  buffer.add(second(2000), 0)
  buffer
}

test "only the part of a segment after the origin is left to play" {
  expect sample().left_ms == 1600
}

test "time runs the buffer down, but frees no room" {
  var buffer = sample()
  buffer.elapse(1000)
  expect buffer.left_ms == 600
  buffer.elapse(1000)
  expect buffer.left_ms == 0
  expect not buffer.has_room_for(1, 100)
}

test "a segment's room is freed once it's been played to its end" {
  var buffer = sample()
  expect buffer.report(1001, 0) and buffer.held.sum(each => each.segment.size) == 200
  expect buffer.report(1000, 0) and buffer.held.sum(each => each.segment.size) == 100
  expect buffer.has_room_for(1, 100)
}

test "a segment counts as played from its first moment, and only once" {
  var buffer = sample()
  for (left_ms, played_bytes) in [(1600, 0), (1599, 100), (1000, 100), (999, 200), (0, 200)] {
    expect buffer.report(left_ms, 0) and buffer.played_bytes == played_bytes
  }
}

test "a paused player's report puts the time back" {
  var buffer = sample()
  buffer.elapse(5000)
  expect buffer.report(1600, 0) and buffer.left_ms == 1600
}

test "a report can't move the playhead back" {
  var buffer = sample()
  expect not buffer.report(1601, 0)
  expect buffer.report(500, 0)
  expect not buffer.report(501, 0)
}

test "the player may have been playing a segment since its last piece was sent" {
  var buffer = Buffer(250, 0)
  buffer.elapse(5000)
  buffer.add(second(0), 300)
  expect buffer.left_ms == 1000 and buffer.sure_ms() == 699

  // It can't have reached this one yet, so the lag isn't taken off twice.
  buffer.add(second(1000), 300)
  expect buffer.sure_ms() == 1699
}

test "a report only adds to what's sure if it's recent enough" {
  var buffer = sample()
  buffer.elapse(1000)
  (lag_ms, sure_ms) = each((0, 1599), (300, 1299), (1000, 599), (9000, 599))
  expect buffer.report(1600, lag_ms) and buffer.sure_ms() == sure_ms
}

test "a player that plays faster than normal is judged by its latest report" {
  var buffer = sample()
  expect buffer.report(1000, 300) and buffer.sure_ms() == 699
}

test "the quota on segments holds however much room there is" {
  var buffer = Buffer(1 << 50, 0)
  while buffer.has_room_for(1, 100) { buffer.add(second(buffer.end), 0) }
  expect buffer.held.size == 1024
}

test "the oldest segments are dropped until the rest fit, even if an older one alone would" {
  var buffer = Buffer(1000, 0, 250)
  for size in [50, 200, 100, 100] { buffer.add(Segment { ..second(buffer.end), size }, 0) }
  expect buffer.skip(2000, 0) and buffer.skip(0, 0)
  expect buffer.skip(3000, 0)
  expect not buffer.skip(0, 0) and not buffer.skip(1999, 0) and buffer.skip(2000, 0)
}

test "no more than 1,024 segments are kept, and they don't use up the quota of those ahead" {
  var buffer = Buffer(1 << 50, 0, 1 << 40)
  for _ in 0..3 {
    expect buffer.report(0, 0)
    while buffer.has_room_for(1, 100) { buffer.add(second(buffer.end), 0) }
  }

  expect buffer.end == 3 * 1024_000
  expect not buffer.skip(1023_999, 0) and buffer.skip(1024_000, 0)
  expect buffer.left_ms == 2048_000 and not buffer.has_room_for(1, 100)
}
