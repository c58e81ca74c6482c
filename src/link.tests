const any_speed = 1 << 30

// Sends whole pieces until the window is full, and returns how many.
fn Link.fill(edit self) -> Int {
  var count = 0
  while @can_send() {
    _ = @send(max_piece_size)
    count += 1
  }

  count
}

// Fills the window, and has it all acknowledged after one round trip.
fn Link.round(edit self, trip_ms: Size) {
  _ = @fill()
  @elapse(trip_ms)
  expect @acknowledge(@sent_count)
}

test "an acknowledgment covers the pieces before it, and may be repeated" {
  var link = Link(any_speed)
  expect link.fill() == 4
  expect link.acknowledge(3) and link.bytes_in_flight == 4096
  expect link.acknowledge(each(0, 2, 3)) and link.bytes_in_flight == 4096
  expect not link.acknowledge(5)
  expect link.acknowledge(4) and link.is_idle()
}

test "the player's lines are no older than the last piece that it has acknowledged" {
  var link = Link(any_speed)
  for _ in 0..3 {
    link.elapse(100)
    _ = link.send(1000)
  }

  link.elapse(50)
  expect link.acknowledge(2) and link.max_lag_ms() == 150
  expect link.acknowledge(1) and link.max_lag_ms() == 150
  expect link.acknowledge(3) and link.max_lag_ms() == 50
  link.elapse(1000)
  expect link.max_lag_ms() == 1050
}

test "time with nothing in flight doesn't lower the speed" {
  var link = Link(any_speed)
  link.elapse(60_000)
  expect link.send(1000) == 1
  link.elapse(10)
  expect link.acknowledge(1) and link.kbps() == 800
}

test "the window opens to its limit on a fast link, however far away" {
  var link = Link(any_speed)
  trip_ms = each(0, 1, 40, 600)
  for _ in 0..30 { link.round(trip_ms) }
  expect link.fill() == 256
}

test "the window is no wider than the useful speed needs" {
  var link = Link(8000)
  for _ in 0..30 { link.round(25) }
  expect link.fill() == 25  // 100 ms at 1,000 bytes each, rounded up to whole pieces
}

test "the window closes again when the link slows down" {
  var link = Link(any_speed)
  for _ in 0..30 { link.round(1) }
  _ = link.fill()
  for number in link.sent_count - 255..=link.sent_count {
    link.elapse(100)
    expect link.acknowledge(number)
  }

  expect link.fill() == 4
}

test "tiny pieces are limited by their count" {
  var link = Link(any_speed)
  while link.can_send() { _ = link.send(1) }
  expect link.bytes_in_flight == 1024
}
