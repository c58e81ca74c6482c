// The pieces that are on their way to a player.
//
// What's been sent can't be called back, and a retreat or a seek has to queue behind it. So only
// about two round trips' worth is let out at a time.
import ./meter { Meter }

pub const max_piece_size = 4096

const min_window = 4 * max_piece_size
const max_window = 1 << 20
const max_pieces = 1024  // The last piece of a segment can be tiny, so bytes don't bound these.
const window_slack_ms = 50

pub type PieceSize = Int where 1 <= it <= max_piece_size

data Flight { size: PieceSize, sent_ms: Size }

pub type Link {
  useful_kbps: Size,
  now_ms: Size = 0,
  sent_count: Size = 0,
  in_flight: Deque<Flight> = Deque(),
  pub readonly bytes_in_flight: Size = 0,
  acknowledged_sent_ms: Size = 0,  // when the last piece that's been acknowledged was sent
  waited_ms: Size = 0,  // how long pieces have been in flight since the last acknowledgment
  meter: Meter = Meter(),

  // A round trip is timed on a piece that has no others ahead of it. The shorter of the last two is
  // used, so that one hiccup doesn't throw the window open.
  is_timing_trip: Bool = false,
  trips_ms: (Size, Size) = (0, 0),
}

// The window is never sized for more than `useful_kbps`. Otherwise a very fast link would have a
// whole segment in flight, and nothing left to abandon if it collapsed.
pub fn Link.new(useful_kbps: Size) -> Link { Link { useful_kbps } }

pub fn Link.kbps(self) -> Size { @meter.kbps() }

pub fn Link.is_idle(self) -> Bool { @in_flight.is_empty() }

pub fn Link.pieces_in_flight(self) -> Size { @in_flight.size }

// The longest ago that the player can have said what the server is hearing now. It said it after it
// had the pieces that it has acknowledged, so this holds however slow the link has become.
pub fn Link.max_lag_ms(self) -> Size { @now_ms - @acknowledged_sent_ms }

pub fn Link.can_send(self) -> Bool {
  window_ms = 2 * min(@trips_ms.0, @trips_ms.1) + window_slack_ms
  window = (min(@kbps(), @useful_kbps) * window_ms / 8).clamp(min_window, max_window)
  @bytes_in_flight < window and @in_flight.size < max_pieces
}

// Returns the piece's number. They count from 1.
pub fn Link.send(edit self, size: PieceSize) -> Size {
  if @is_idle() { @is_timing_trip = true }
  @in_flight.push_back(Flight { size, sent_ms: @now_ms })
  @bytes_in_flight += size
  @sent_count += 1
  @sent_count
}

pub fn Link.elapse(edit self, ms: Size) {
  @now_ms += ms
  if not @is_idle() { @waited_ms += ms }
}

// Acknowledges every piece up to this one. Returns false if it was never sent.
pub fn Link.acknowledge(edit self, number: Size) -> Bool {
  if number > @sent_count { return false }
  var bytes = 0
  while @in_flight.size > @sent_count - number and @in_flight.pop_front() is some(flight) {
    bytes += flight.size
    @acknowledged_sent_ms = flight.sent_ms
  }

  if bytes == 0 { return true }  // They'd all been acknowledged already.
  if @is_timing_trip { @trips_ms = (@trips_ms.1, @waited_ms) }
  @is_timing_trip = false
  @meter.record(bytes, @waited_ms)
  @waited_ms = 0
  @bytes_in_flight -= bytes
  true
}
