// A player for tests, written from the protocol's description. It shares no code with the server,
// keeps its own account, and panics if the server breaks a rule.

data Segment { start: Int, end: Int, kbps: Int, size: Int, received: Int = 0 }

pub type Player {
  name: Text,
  capacity: Int,
  keep: Int,
  inbox: List<u8> = [],
  outbox: Text,
  pub is_paused: Bool = false,
  pub gives_stalled_time: Bool = false,
  pub readonly duration_ms: Int = 0,
  pub readonly safety_ms: Int = 0,

  pub readonly pending_seeks: Int = 0,
  has_stopped: Bool = false,
  origin: Int = 0,
  pub readonly playhead: Int = 0,
  pub readonly end: Int = 0,
  held: List<Segment> = [],
  played_starts: Set<Int> = Set(),  // of the segments that it has played since its last seek
  partial: Segment? = none,
  is_stalled: Bool = false,

  // Whether it has had the safety mark since its last seek. The server may start a segment before
  // earlier ones have arrived, and the player can't tell when it did.
  could_be_safe: Bool = false,

  pub readonly history_kbps: List<Int> = [],  // of each completed segment
  pieces: Int = 0,
  pub readonly retreats: Int = 0,
  seeks: Int = 0,
  pub readonly stalls: Int = 0,
  pub readonly stalled_ms: Int = 0,
  pub readonly received_bytes: Int = 0,
  played_bytes: Int = 0,

  pub readonly server_account: Map<Text, Int> = Map(),
  pub readonly ending: Text? = none,
}

pub fn Player.new(name: Str, capacity: Int, keep: Int = 0) -> Player {
  rest = if keep == 0 { "" } else { " 0 {keep}" }
  Player { name, capacity, keep, outbox: "play {name} {capacity}{rest}\n" }
}

pub fn Player.take_output(edit self) -> Text { replace(edit @outbox, "") }

pub fn Player.left_ms(self) -> Int { @end - @playhead }

pub fn Player.has_everything(self) -> Bool { @duration_ms > 0 and @end == @duration_ms }

// It can skip to anywhere from here up to `end`.
pub fn Player.earliest_held(self) -> Int { @held.first()?.start else @end }

pub fn Player.report(edit self) { @outbox.add("buffer {@left_ms()}\n") }

fn Player.give_stalled_time(edit self) {
  if @gives_stalled_time { @outbox.add("stalled {@stalled_ms}\n") }
}

// Call it just after the `ack`, `seek` or `skip` that would end a stall.
fn Player.end_stall(edit self) {
  if replace(edit @is_stalled, false) { @give_stalled_time() }
}

pub fn Player.elapse(edit self, ms: Int) {
  if @is_stalled { @stalled_ms += ms }
  if @is_paused or @left_ms() == 0 { return }

  from = @playhead
  @playhead = min(from + ms, @end)
  for segment in @held {
    if from < segment.end and segment.start < @playhead and @played_starts.add(segment.start) {
      @played_bytes += segment.size
    }
  }

  @drop_oldest()
  if @left_ms() > 0 { return }
  @report()
  @is_stalled = not @has_everything()
  if @is_stalled { @stalls += 1 }
}

fn Player.drop_oldest(edit self) {
  behind = @held.filter(segment => segment.end <= @playhead)
  var bytes = behind.sum(segment => segment.size), dropped = 0
  while bytes > @keep or behind.size - dropped > 1024 {
    bytes -= behind[dropped].size
    dropped += 1
  }

  @held.remove_range(0, dropped)
}

pub fn Player.skip(edit self, position: Int) {
  if not (@earliest_held() <= position < @end) { panic("the player doesn't hold {position}") }
  @report()
  @outbox.add("skip {position}\n")
  @seeks += 1
  @playhead = position
  @drop_oldest()
  @end_stall()
  if @left_ms() >= @safety_ms { @could_be_safe = true }
}

pub fn Player.seek(edit self, position: Int) {
  @report()
  @outbox.add("seek {position}\n")
  @seeks += 1
  @pending_seeks += 1
  @origin = position
  @playhead = position
  @end = position
  @held.clear()
  @played_starts.clear()
  @partial = none
  @end_stall()
  @could_be_safe = false
}

// None gives the choice back to the server.
pub fn Player.pick(edit self, kbps: Int?) {
  @outbox.add(if kbps is some(wanted) { "quality {wanted}\n" } else { "quality auto\n" })
}

pub fn Player.stop(edit self) {
  @report()
  @give_stalled_time()
  @outbox.add("stop\n")
  @has_stopped = true
}

// What arrives after a seek or a stop was sent before the server heard of it.
fn Player.is_dropping(self) -> Bool { @pending_seeks > 0 or @has_stopped }

// Handles each whole message, and keeps the rest for the next call.
pub fn Player.receive(edit self, bytes: [u8]) {
  if bytes.is_empty() { return }
  input = replace(edit @inbox, []) + bytes
  var rest = input[..]
  while rest.find('\n') is some(line_end) {
    line = rest[..line_end].utf8_lossy()
    var next = line_end + 1
    if line.words().list() is ["piece", number, size] {
      payload = rest.slice(next, next + to_number(size)) else break
      next += payload.size + 1
      if next > rest.size { break }
      @receive_piece(to_number(number), payload)
    } else {
      @receive_line(line)
    }

    rest = rest[next..]
  }

  @inbox = copy rest
}

fn Player.receive_line(edit self, line: Str) {
  match line.words().list() {
    ["playing", _, duration, _, safety, _] => {
      @duration_ms = to_number(duration)
      @safety_ms = to_number(safety)
    }
    [verb, start, end, kbps, size] if verb == "segment" or verb == "retreat" => {
      if verb == "retreat" { @retreats += 1 }
      if @is_dropping() { return }
      insist((verb == "retreat") == (@partial is not none), "a segment was cut short or missing")
      @begin(Segment {
        start: to_number(start),
        end: to_number(end),
        kbps: to_number(kbps),
        size: to_number(size),
      })
    }
    ["seeked", _] => @pending_seeks -= 1
    ["account", ..] => for field in line.trim_prefix("account ").words() {
      (key, value) = field.cut('=')
      @server_account[key] = to_number(value else "")
    }
    ["end", reason] => @ending = reason
    else => panic("an unknown line: {line}")
  }
}

fn Player.begin(edit self, segment: Segment) {
  if @end == @origin {
    insist(segment.start <= @origin < segment.end, "the first segment misses the position")
  } else {
    insist(segment.start == @end, "a gap or an overlap")
  }

  if @partial is some(abandoned) {
    insist(segment.size < abandoned.size - abandoned.received, "a retreat that takes longer")
  }

  if @history_kbps.last() is some(before) and segment.kbps > before {
    insist(@could_be_safe, "a rise below the safety mark")
  }

  @partial = segment
}

fn Player.receive_piece(edit self, number: Int, payload: [u8]) {
  @pieces += 1
  insist(number == @pieces, "a piece out of order")
  @received_bytes += payload.size
  @outbox.add("ack {number}\n")
  if @is_dropping() { return }

  var segment = @partial.take() else panic("a piece of no segment")
  label = "{@name}/{segment.kbps}/{segment.start};"
  expected = label.repeat(payload.size / label.size + 2)
  insist(expected.bytes[segment.received % label.size..].starts_with(payload), "the wrong bytes")

  segment.received += payload.size
  insist(segment.received <= segment.size, "more bytes than the segment has")
  insist(@held.sum(each => each.size) + segment.received <= @capacity, "more than it can hold")
  if segment.received < segment.size {
    @partial = segment
    return
  }

  @held.push(segment)
  @history_kbps.push(segment.kbps)
  @end = segment.end
  @end_stall()
  if @left_ms() >= @safety_ms { @could_be_safe = true }
}

// Checks the server's account against its own. Unless it gave the length of the stalls, that
// depends on how long its lines took to arrive.
pub fn Player.check_account(self) {
  switches = max(@history_kbps.chunks_by(kbps => kbps).size - 1, 0)
  for (key, expected) in [
    ("segments", @history_kbps.size),
    ("switches", switches),
    ("retreats", @retreats),
    ("seeks", @seeks),
    ("stalls", @stalls),
    ("sent", @received_bytes),
    ("played", @played_bytes),
    ("wasted", @received_bytes - @played_bytes),
  ] {
    @check_field(key, expected)
  }

  if @gives_stalled_time { @check_field("stalled_ms", @stalled_ms) }
}

fn Player.check_field(self, key: Str, expected: Int) {
  given = @server_account.get(key) else panic("the account has no {key}")
  if given != expected { panic("the account has {key}={given}, and not {expected}") }
}

fn insist(rule: Bool, complaint: Literal) {
  if not rule { panic("the server sent {complaint}") }
}

fn to_number(word: Str) -> Int { word.to_int() else panic("not a number: {word}") }
