const any_speed = 1 << 30

// Sends whole pieces until the window is full, and returns how many.
fn Link.fill(edit self) -> Int {
  var count = 0
  while @can_send() {
    _ = @send(max_piece_size)
    count += 1
  }

  count
}

// Fills the window, and has it all acknowledged after one round trip.
fn Link.round(edit self, trip_ms: Size) {
  _ = @fill()
  @elapse(trip_ms)
  expect @acknowledge(@sent_count)
}

test "an acknowledgment covers the pieces before it, and may be repeated" {
  var link = Link(any_speed)
  expect link.fill() == 4
  expect link.acknowledge(3) and link.bytes_in_flight == 4096
  expect link.acknowledge(each(0, 2, 3)) and link.bytes_in_flight == 4096
  expect not link.acknowledge(5)
  expect link.acknowledge(4) and link.is_idle()
}

test "the player's lines are no older than the last piece that it has acknowledged" {
  var link = Link(any_speed)
  for _ in 0..3 {
    link.elapse(100)
    _ = link.send(1000)
  }

  link.elapse(50)
  expect link.acknowledge(2) and link.max_lag_ms() == 150
  expect link.acknowledge(1) and link.max_lag_ms() == 150
  expect link.acknowledge(3) and link.max_lag_ms() == 50
  link.elapse(1000)
  expect link.max_lag_ms() == 1050
}

// A link whose first piece, of one byte, took this long.
fn timed(trip_ms: Size) -> Link {
  var link = Link(any_speed)
  _ = link.send(1)
  link.elapse(trip_ms)
  expect link.acknowledge(1) and link.trip_ms() == trip_ms and link.kbps() == 0
  link
}

test "time with nothing in flight doesn't lower the speed" {
  var link = timed(10)
  link.elapse(60_000)
  expect link.send(1000) == 2
  link.elapse(10)
  expect link.acknowledge(2) and link.kbps() == 800
}

test "distance doesn't lower the speed" {
  var link = Link(any_speed)
  trip_ms = each(0, 40, 600)
  for _ in 0..50 {
    for _ in 0..2 { _ = link.send(4000) }
    link.elapse(trip_ms)
    for number in link.sent_count - 1..=link.sent_count {
      link.elapse(10)
      expect link.acknowledge(number)
    }

    expect link.kbps() == 3200
  }
}

test "the speed is never more than a window in each round trip" {
  var link = Link(any_speed)
  for _ in 0..200 { link.round(600) }
  expect link.kbps() == 8 * (1 << 20) / 600
}

test "a long wait keeps its speed, even if its pieces are acknowledged one by one" {
  var link = timed(10)
  expect link.fill() == 4
  link.elapse(8192)
  for count in 1..=4 {
    expect link.acknowledge(1 + count) and link.kbps() == 4 * count
  }
}

test "the window opens to its limit on a fast link, however far away" {
  var link = Link(any_speed)
  trip_ms = each(0, 1, 40, 600)
  for _ in 0..30 { link.round(trip_ms) }
  expect link.fill() == 256
}

test "the window is no wider than the useful speed needs" {
  var link = Link(8000)
  for _ in 0..30 { link.round(25) }
  expect link.fill() == 25  // 100 ms at 1,000 bytes each, rounded up to whole pieces
}

test "the window closes again when the link slows down" {
  var link = Link(any_speed)
  for _ in 0..30 { link.round(1) }
  _ = link.fill()
  for number in link.sent_count - 255..=link.sent_count {
    link.elapse(100)
    expect link.acknowledge(number)
  }

  expect link.fill() == 4
}

test "tiny pieces are limited by their count" {
  var link = Link(any_speed)
  while link.can_send() { _ = link.send(1) }
  expect link.bytes_in_flight == 1024
}

type Wait = Int where 0 <= it <= 400
type Step = send(PieceSize) | wait(Wait) | acknowledge(u8)

// One acknowledgment: the bytes that it added, how much of the wait before it counts, how long it
// was since the last, and whether it was on time or left nothing in flight.
data Arrival { bytes: Int, ms: Int, gap_ms: Int, was_clear: Bool }

// How much of the second that's remembered it takes up.
fn Arrival.span_ms(self) -> Int { max(@ms, min(@gap_ms, 1000) / 4) }

// Whether this is the speed of the latest arrivals, going back a second and not much further.
fn is_recent_speed(kbps: Int, arrivals: [Arrival]) -> Bool {
  for first in 0..arrivals.size {
    ms = arrivals[first..].sum(each => each.span_ms())
    if (first == 0 or ms >= 1000)
        and ms - arrivals[first].span_ms() < 1050
        and is_speed_of(kbps, arrivals[first..]) {
      return true
    }
  }

  arrivals.is_empty() and kbps == 0
}

// Once the link has been clear, a long first wait counts as a second. Arrivals in the next 50 ms
// may share that wait.
fn is_speed_of(kbps: Int, arrivals: [Arrival]) -> Bool {
  bytes = arrivals.sum(each => each.bytes)
  ms = arrivals.sum(each => each.ms)
  for count in 1..=arrivals.size {
    wait_ms = arrivals[..count].sum(each => each.ms)
    wait_bytes = arrivals[..count].sum(each => each.bytes)
    if 1050 < wait_ms < arrivals[0].ms + 50
        and arrivals[count - 1..].any(each => each.was_clear)
        and kbps == 8 * (bytes - wait_bytes + wait_bytes * 1000 / wait_ms) / (ms - wait_ms + 1000) {
      return true
    }
  }

  (arrivals[0].ms <= 1050 or not arrivals.any(each => each.was_clear))
    and kbps == 8 * bytes / max(ms, 1)
}

test "the speed agrees with a plain list of what was acknowledged" (steps: List<Step>) {
  var link = Link(any_speed), sent = List<Flight>(), arrivals = List<Arrival>()
  var acknowledged = 0, now_ms = 0, busy_ms = 0, clear_ms = 0, arrived_ms = 0

  // How long each acknowledged piece took, in a new list each time that the link has been idle.
  var runs_ms = List<List<Int>>()
  for step in steps + steps + steps + steps {  // Repeated, so that the window has to move.
    match step {
      :send(size) => {
        if acknowledged == sent.size {
          runs_ms.push([])
          clear_ms = now_ms
        }

        sent.push(Flight { size, sent_ms: now_ms })
        expect link.send(size) == sent.size
      }
      :wait(ms) => {
        link.elapse(ms)
        now_ms += ms
        if acknowledged < sent.size { busy_ms += ms }
      }
      :acknowledge(count) => {
        number = min(acknowledged + count, sent.size)
        kbps = link.meter.kbps()
        expect link.acknowledge(number)
        if number > acknowledged {
          last = sent[number - 1]
          runs_ms[runs_ms.size - 1].push(now_ms - last.sent_ms)
          expect link.trip_ms() == runs_ms.last_items(2).flat_map(run => run).min()

          late_ms = now_ms - last.sent_ms - link.trip_ms()
          ms = min(busy_ms, max(late_ms, 8 * last.size / max(kbps, 1)))
          bytes = sent[acknowledged..number].sum(each => each.size)
          was_clear = number == sent.size or 16 * late_ms <= link.trip_ms()
          if was_clear { clear_ms = now_ms }
          if acknowledged > 0 {
            arrivals.push(Arrival { bytes, ms, gap_ms: now_ms - arrived_ms, was_clear })
            arrived_ms = now_ms
          }

          acknowledged = number
          busy_ms = 0
        }
      }
    }

    expect is_recent_speed(link.meter.kbps(), arrivals)
    expect link.late_for_ms() == now_ms - clear_ms
  }
}

type Outage = Int where 0 <= it <= 600_000
type Trip = Int where 0 <= it <= 100
type Trips = List<Trip> where 1 <= it.size <= 10

test "whatever came before, the latest bytes are never spread over much more than two seconds" (
  past: List<(PieceSize, Outage)>,
  trips: Trips,
) {
  var link = timed(0)
  for (size, ms) in past {
    _ = link.send(size)
    link.elapse(ms)
    expect link.acknowledge(link.sent_count)
  }

  first = link.sent_count
  for trip_ms in trips {
    link.round(trip_ms)
    expect link.kbps() >= 8 * (link.sent_count - first) * max_piece_size / 2100
  }
}
