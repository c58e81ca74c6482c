test "the speed is bytes over time" {
  var meter = Meter()
  expect meter.kbps() == 0
  meter.record(1000, 10)
  meter.record(1000, 30)
  expect meter.kbps() == 400
}

test "a collapse shows in full after about a second" {
  var meter = Meter()
  for _ in 0..5000 { meter.record(10_000, 1) }
  expect meter.kbps() == 80_000 and meter.marks.size <= 21

  for _ in 0..11 { meter.record(1000, 100) }
  expect meter.kbps() == 80
}

test "acknowledgments that come in a burst share the wait before them" {
  var meter = Meter()
  meter.record(1000, 1000)
  for _ in 0..9 { meter.record(1000, 0) }
  for _ in 0..30 {
    expect meter.kbps() == 80
    meter.record(1000, 100)
  }
}

test "one slow piece is enough to measure" {
  var meter = Meter()
  meter.record(100_000, 10)
  meter.record(4000, 8000)
  expect meter.kbps() == 4
}

test "a link that's seldom busy forgets a slow spell in four seconds, or four long gaps" {
  var meter = Meter()
  meter.record(1000, 1000)
  (gap_ms, count) = each((200, 20), (1000, 4), (60_000, 4))
  for _ in 0..count {
    expect meter.kbps() < 200
    meter.elapse(gap_ms)
    meter.record(1000, 1)
  }

  expect meter.kbps() == 8000
}
