// The pieces that are on their way to a player.
//
// What's been sent can't be called back, and a retreat or a seek has to queue behind it. So only
// about two round trips' worth is let out at a time.
import ./meter { Meter }

pub const max_piece_size = 4096

const min_window = 4 * max_piece_size
const max_window = 1 << 20
const max_pieces = 1024  // The last piece of a segment can be tiny, so bytes don't bound these.
const window_slack_ms = 50

pub type PieceSize = Int where 1 <= it <= max_piece_size

pub data Flight { size: PieceSize, sent_ms: Size }

pub type Link {
  useful_kbps: Size,
  pub readonly now_ms: Size = 0,
  pub readonly sent_count: Size = 0,
  pub readonly history: ProofOnly<List<Flight>> = proof_only([]),  // every piece, from number 1
  in_flight: Deque<Flight> = Deque(),
  pub readonly bytes_in_flight: Size = 0,
  acknowledged_sent_ms: Size = 0,  // when the last piece that's been acknowledged was sent
  waited_ms: Size = 0,  // how long pieces have been in flight since the last acknowledgment
  meter: Meter = Meter(),

  // A round trip is timed on a piece that has no others ahead of it, and any piece that's quicker
  // shortens it. The shorter of the last two is used, so that one hiccup doesn't throw the window
  // open.
  is_timing_trip: Bool = false,
  trips_ms: (Size, Size) = (0, 0),
  clear_ms: Size = 0,  // when it was last seen to have no queue
}
  claim @history.size == @sent_count and @in_flight.size <= @sent_count
  claim every flight in @history { flight.sent_ms <= @now_ms }

  // The pieces in flight are the ones that were sent and haven't been acknowledged.
  claim every i in 0..@in_flight.size { @in_flight[i] == @history[@acknowledged() + i] }
  claim @bytes_in_flight == @unacknowledged_bytes()
  claim @acknowledged_sent_ms == @sent_ms_of(@acknowledged())

// The highest number that the player has acknowledged.
pub spec fn Link.acknowledged(self) -> Int { @sent_count - @in_flight.size }

pub spec fn Link.unacknowledged_bytes(self) -> Int {
  @history[@acknowledged()..].sum(flight => flight.size)
}

// When the piece with this number was sent. For 0, it's the start of the session.
pub spec fn Link.sent_ms_of(self, number: Int) -> Int { @history.get(number - 1)?.sent_ms else 0 }

// The window is never sized for more than `useful_kbps`. Otherwise a very fast link would have a
// whole segment in flight, and nothing left to abandon if it collapsed.
pub fn Link.new(useful_kbps: Size) -> Link {
  claim result.sent_count == 0 and result.now_ms == 0

  Link { useful_kbps }
}

// How long a piece takes to be acknowledged if it doesn't have to queue. It's 0 until one has been.
pub fn Link.trip_ms(self) -> Size { min(@trips_ms.0, @trips_ms.1) }

// How long it is since the link was idle, or a piece was on time.
pub fn Link.late_for_ms(self) -> Int { @now_ms - @clear_ms }

// The speed that pieces can be delivered at. However fast the link is, only a window's worth goes
// in each round trip.
pub fn Link.kbps(self) -> Size { min(@meter.kbps(), @window() * 8 / max(@trip_ms(), 1)) }

fn Link.window(self) -> Size {
  window_ms = 2 * @trip_ms() + window_slack_ms
  (min(@meter.kbps(), @useful_kbps) * window_ms / 8).clamp(min_window, max_window)
}

fn Link.is_idle(self) -> Bool {
  claim result == (@acknowledged() == @sent_count)

  @in_flight.is_empty()
}

pub fn Link.pieces_in_flight(self) -> Size { @in_flight.size }

// The longest ago that the player can have said what the server is hearing now. It said it after it
// had the pieces that it has acknowledged, so this holds however slow the link has become.
pub fn Link.max_lag_ms(self) -> Size {
  claim result == @now_ms - @sent_ms_of(@acknowledged())

  @now_ms - @acknowledged_sent_ms
}

// How long ago this piece, which is in flight, was sent.
pub fn Link.age_ms(self, number: Size) -> Size {
  proved require @acknowledged() < number <= @sent_count
  claim result == @now_ms - @sent_ms_of(number)

  @now_ms - @in_flight[@in_flight.size - 1 - (@sent_count - number)].sent_ms
}

pub fn Link.can_send(self) -> Bool {
  // The window always has room for 16 KiB, or 1,024 pieces if that's less.
  claim if @unacknowledged_bytes() < 16 << 10 and @sent_count - @acknowledged() < 1024 { result }

  @bytes_in_flight < @window() and @in_flight.size < max_pieces
}

// Returns the piece's number. They count from 1.
pub fn Link.send(edit self, size: PieceSize) -> Size {
  claim result == old @sent_count + 1 == @sent_count
  claim @history == old @history + [Flight { size, sent_ms: @now_ms }]
  claim @acknowledged() == (old self).acknowledged() and @now_ms == old @now_ms

  if @is_idle() {
    @is_timing_trip = true
    @clear_ms = @now_ms
  }

  flight = Flight { size, sent_ms: @now_ms }
  @in_flight.push_back(flight)
  @history = proof_only(@history + [flight])
  @bytes_in_flight += size
  @sent_count += 1
  @sent_count
}

pub fn Link.elapse(edit self, ms: Size) {
  claim @now_ms == old @now_ms + ms
  claim @history == old @history and @acknowledged() == (old self).acknowledged()

  if not @is_idle() { @waited_ms += ms }
  @now_ms += ms
  @meter.elapse(ms)
}

// Acknowledges every piece up to this one. Returns false if it was never sent.
pub fn Link.acknowledge(edit self, number: Size) -> Bool {
  claim result == (number <= @sent_count)
  claim if result {
    @acknowledged() == max((old self).acknowledged(), number)
  } else {
    identical(self, old self)
  }

  claim @history == old @history and @now_ms == old @now_ms

  if number > @sent_count { return false }
  is_first = @in_flight.size == @sent_count
  var bytes = 0, last_size = 0
  while @in_flight.size > @sent_count - number and @in_flight.pop_front() is some(flight) {
    invariant @bytes_in_flight - bytes
      == @history[@sent_count - @in_flight.size..].sum(each => each.size)

    bytes += flight.size
    last_size = flight.size
    @acknowledged_sent_ms = flight.sent_ms
  }

  if bytes == 0 { return true }  // They'd all been acknowledged already.
  @bytes_in_flight -= bytes
  @measure(bytes, last_size, is_first)
  @is_timing_trip = false
  @waited_ms = 0
  true
}

// Learns from an acknowledgment of these bytes, whose last piece had `last_size` of them.
fn Link.measure(edit self, bytes: Size, last_size: Size, is_first: Bool) {
  took_ms = @max_lag_ms()
  @trips_ms = if is_first {
    (took_ms, took_ms)
  } else if @is_timing_trip {
    (@trips_ms.1, took_ms)
  } else {
    (@trips_ms.0, min(@trips_ms.1, took_ms))
  }

  // Distance isn't slowness, so the wait only counts as far as it made the piece late. A round trip
  // includes the time to carry one piece, and that much always counts. The first acknowledgment
  // can't tell the two apart.
  late_ms = took_ms - @trip_ms()
  piece_ms = last_size * 8 / max(@meter.kbps(), 1)
  if not is_first {
    @meter.record(bytes, min(@waited_ms, max(late_ms, piece_ms)))
  }

  // A piece that's about on time had no queue ahead of it.
  if @is_idle() or late_ms <= @trip_ms() / 16 {
    @meter.shorten_long_wait()
    @clear_ms = @now_ms
  }
}
