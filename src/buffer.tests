fn second(start: Position) -> Segment {
  Segment { start, end: start + 1000, quality: 0, size: 100 }
}

// It has 1.6 s to play, in two segments, and room for half of another.
fn sample() -> Buffer {
  var buffer = Buffer(250, 1400)
  buffer.add(second(1000))
  buffer.add(second(2000))
  buffer
}

test "only the part of a segment after the origin is left to play" {
  expect sample().left_ms == 1600
}

test "time runs the buffer down, but frees no room" {
  var buffer = sample()
  buffer.elapse(1000)
  expect buffer.left_ms == 600
  buffer.elapse(1000)
  expect buffer.left_ms == 0
  expect not buffer.has_room_for(second(3000))
}

test "a segment's room is freed once it's been played to its end" {
  var buffer = sample()
  expect buffer.report(1001) and buffer.held_bytes() == 200
  expect buffer.report(1000) and buffer.held_bytes() == 100
  expect buffer.has_room_for(second(3000))
}

test "a paused player's report puts the time back" {
  var buffer = sample()
  buffer.elapse(5000)
  expect buffer.report(1600) and buffer.left_ms == 1600
}

test "a report can't move the playhead back" {
  var buffer = sample()
  expect not buffer.report(1601)
  expect buffer.report(500)
  expect not buffer.report(501)
}

test "the quota on segments holds however much room there is" {
  var buffer = Buffer(1 << 50, 0)
  while buffer.has_room_for(second(buffer.end)) { buffer.add(second(buffer.end)) }
  expect buffer.segments.size == 1024
}
