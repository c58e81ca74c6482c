const sample = Lesson { name: "knots", duration_ms: 5001, segment_ms: 2000, kbps: [100, 801] }

test "a position belongs to the segment that starts at or before it" {
  expect sample.segment_at(each(0, 1999), 0)
    == Segment { start: 0, end: 2000, quality: 0, size: 25_000 }
  expect sample.segment_at(2000, 1) == Segment { start: 2000, end: 4000, quality: 1, size: 200_250 }
}

test "the last segment ends with the lesson, and its size is rounded up" {
  expect sample.segment_at(5000, 0) == Segment { start: 4000, end: 5001, quality: 0, size: 12_513 }
}

test "a segment's bytes repeat its label" {
  expect sample.bytes_of(sample.segment_at(2500, 1), 0, 20) == "knots/801/2000;knots"
}

test "the bytes are the same wherever a segment is cut" (first: u8, second: u8) {
  segment = sample.segment_at(0, 0)
  whole = sample.bytes_of(segment, 0, Int(first) + second)
  expect sample.bytes_of(segment, 0, first) + sample.bytes_of(segment, first, second) == whole
}
