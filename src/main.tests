// These tests run the real main on a simulated network and clock.
import net
import tasks
import server/scenarios {
  checkpoint, close, run_command, send_sigterm, wait, write_bytes, write_bytes_until, write_file,
}
import /test/support/player { Player }

with scenarios

// - "tiny" has segments of 25 or 50 bytes, so that a test can spell them out.
// - "knots" has qualities that are far apart, for rises and retreats.
// - "wide" and "heavy" have segments that are far larger than a socket's buffers.
// - "short" has segments that are brief enough for several to be on their way.
// - "intro" is the one in lessons.json.
// - "slides" and "demo" have segments of 1,000, 2,000 or 3,000 bytes, which are easy to add up.
// - "talk" has segments that are just over one piece.
// - "blink" is the shortest that a lesson can be.
const lessons = """
  [
    \{"name": "tiny", "duration_ms": 500, "segment_ms": 200, "safety_ms": 300, "kbps": [1, 2]},
    \{"name": "knots", "duration_ms": 60000, "segment_ms": 2000, "kbps": [40, 400, 1600]},
    \{"name": "wide", "duration_ms": 600000, "segment_ms": 60000, "kbps": [100000]},
    \{"name": "heavy", "duration_ms": 60000, "segment_ms": 1000, "safety_ms": 2000, "kbps": [80, 16000]},
    \{"name": "short", "duration_ms": 600000, "segment_ms": 200, "kbps": [250, 800, 2400]},
    \{"name": "intro", "duration_ms": 45000, "segment_ms": 2000, "kbps": [250, 800, 2400]},
    \{"name": "slides", "duration_ms": 20000, "segment_ms": 1000, "kbps": [8]},
    \{"name": "demo", "duration_ms": 20000, "segment_ms": 1000, "safety_ms": 2000, "kbps": [8, 16, 24]},
    \{"name": "talk", "duration_ms": 20000, "segment_ms": 1000, "safety_ms": 1500, "kbps": [33, 96]},
    \{"name": "blink", "duration_ms": 1, "segment_ms": 1000, "kbps": [8]}
  ]
  """

fn with_server(scenario: fn(), catalog: Str = lessons) {
  scenarios.run(
    main,
    settings: ["--listen", "127.0.0.1:8090", "--catalog", "lessons.json"],
    files: [("lessons.json", catalog)],
    scenario,
  )
}

// ## Helpers for talking a line at a time

// Sends text on the named connection, which stays open, and returns what arrives in 100 ms.
fn send(connection: Str, text: Str) -> Text {
  write_bytes(connection, text, 100ms).bytes().utf8_lossy()
}

// Like `send`, for text after which the server has to close the connection.
fn send_last(connection: Str, text: Str) -> Text {
  reply = write_bytes(connection, text, 1s)
  expect reply.is_closed()
  reply.bytes().utf8_lossy()
}

// The server's own lines, without the bytes of the pieces.
fn headers(reply: Str) -> List<Text> {
  reply.lines().filter(line => line.contains(" ")).map(line => "{line}")
}

// Sends a line, and acknowledges each piece that comes of it. Returns all of the server's lines.
fn all_headers_after(line: Str) -> List<Text> {
  var heard = List<Text>(), output = "{line}\n"
  while not output.is_empty() {
    for header in headers(send("ann", replace(edit output, ""))) {
      if header.words().list() is ["piece", number, _] { output.add("ack {number}\n") }
      heard.push(header)
    }
  }

  heard
}

// The same, without the `playing` and `piece` lines.
fn brings(line: Str) -> List<Text> {
  all_headers_after(line).filter(header => header.words().first() is not some("playing" | "piece"))
}

// The lines that start segments of a second each.
fn seconds_between(from: Int, to: Int, kbps: Int) -> List<Text> {
  List.filled_by(
    (to - from) / 1000,
    i => "segment {from + i * 1000} {from + i * 1000 + 1000} {kbps} {kbps * 125}",
  )
}

// The account's line, with 0 for each field that's left out. It doesn't use the server's own code.
fn account(
  segments: Int = 0,
  switches: Int = 0,
  retreats: Int = 0,
  seeks: Int = 0,
  stalls: Int = 0,
  stalled_ms: Int = 0,
  sent: Int = 0,
  played: Int = 0,
  wasted: Int = 0,
) -> Text {
  "account segments={segments} switches={switches} retreats={retreats} seeks={seeks}"
    + " stalls={stalls} stalled_ms={stalled_ms} sent={sent} played={played} wasted={wasted}"
}

// Acknowledges the 16 pieces of a segment of "intro", a window at a time.
fn acknowledge_segment(first: Int) {
  for number in first + 3..first + 16 by 4 { _ = send("ann", "ack {number}\n") }
}

// In "slides", the player keeps the first segment, and hasn't acknowledged the second.
fn stall_for_300ms() {
  expect brings("play slides 2000 0 1000") == seconds_between(0, 1000, 8)
  expect headers(send("ann", "buffer 0\n")) == ["segment 1000 2000 8 1000", "piece 2 1000"]
  wait(300ms)
}

// The player has picked the lowest quality of "demo", and filled its room with it.
fn with_lowest_picked(scenario: fn()) {
  with_server(() => {
    expect brings("play demo 12000\nquality 8") == seconds_between(0, 12_000, 8)
    scenario()
  })
}

// ## Helpers for a socket that the test reads at its own pace

fn read_to_end(socket: net.Conn) -> Text {
  var bytes = List<u8>()
  while Net.read(socket, edit bytes, 1 << 16) is :ok(_) {}
  bytes.utf8_lossy()
}

// Reads what has arrived, and answers it. Returns false if the connection has ended.
fn exchange(socket: net.Conn, edit player: Player, max_bytes: Int = 1 << 16) -> Bool {
  var bytes = List<u8>()
  outcome = Net.read(socket, edit bytes, max_bytes)
  player.receive(bytes)
  _ = Net.write(socket, player.take_output())
  outcome is :ok(_)
}

fn play_for_a_moment(socket: net.Conn, edit player: Player) {
  _ = tasks.sleep(100ms)
  player.elapse(100)
  player.report()
  socket.add(player.take_output())
}

// Reads to the end of a session that the player has stopped, and checks the account.
fn finish(socket: net.Conn, edit player: Player) {
  socket.add(player.take_output())
  while exchange(socket, edit player) {}
  expect player.ending == "stopped"
  player.check_account()
}

// Plays "wide" until the window is far larger than the socket's buffers.
fn start_fast_stream(socket: net.Conn) -> Player {
  var player = Player("wide", 1 << 40)
  socket.add(player.take_output())
  while player.received_bytes < 2_000_000 { expect exchange(socket, edit player) }
  player
}

// Returns as the server starts a segment of 2 MB, with a window that its socket can't take at once.
// The player has 4 s to play.
fn start_heavy_segment(socket: net.Conn) -> Player {
  var player = Player("heavy", 1 << 40)
  socket.add(player.take_output())
  while player.history_kbps.last() != 16_000 { expect exchange(socket, edit player) }
  expect player.left_ms() == 4000
  wait(1ms)
  player
}

// ## The catalog and the lines

test "the lessons are listed" {
  with_server(() => {
    expect send("ann", "list\n").lines() == [
      "lesson tiny 500 200 300 1,2",
      "lesson knots 60000 2000 4000 40,400,1600",
      "lesson wide 600000 60000 4000 100000",
      "lesson heavy 60000 1000 2000 80,16000",
      "lesson short 600000 200 4000 250,800,2400",
      "lesson intro 45000 2000 4000 250,800,2400",
      "lesson slides 20000 1000 4000 8",
      "lesson demo 20000 1000 2000 8,16,24",
      "lesson talk 20000 1000 1500 33,96",
      "lesson blink 1 1000 4000 8",
      "listed",
    ]
  })
}

test "the server starts with an empty catalog" {
  with_server(catalog: "[]", scenario: () => {
    expect send("ann", "list\n") == "listed\n"
    expect send_last("ann", "play slides 1000\n") == "end unknown-lesson\n"
  })
}

test "the server doesn't start with a bad catalog" {
  (catalog, complaint) = each(
    (lessons.replace("knots", "tiny"), "two lessons are named"),
    (lessons.replace("knots", "two words"), "must be 1 to 64"),
    (lessons.replace("[1, 2]", "[2, 2]"), "rising order"),
    (lessons.replace("[1, 2]", "[]"), "rising order"),
    (lessons.replace(": 200,", ": 0,"), "segment_ms"),
  )

  scenarios.run(main, autostart: false, () => {
    write_file("bad.json", catalog)
    outcome = run_command("--listen 127.0.0.1:8090 --catalog bad.json")
    expect outcome.exit_code == 2
    expect outcome.stderr.contains(complaint)
  })
}

test "a bad line closes the connection" {
  line = each(
    "dance",
    "",
    "list all",
    "ack 1",
    "stalled 0",
    "skip 0",
    "quality 8",
    "quality auto",
    "play tiny",
    "play tiny 0",
    "play tiny -5",
    "play tiny 2000 0 -1",
    "play tiny 2000 0 0 0",
    "play slides 1125899906842625",  // one more than 2^50
    "play tiny 99999999999999999999",
    "x".repeat(300),
  )
  with_server(() => {
    expect send_last("ann", "{line}\nlist\n") == "end bad-command\n"
  })
}

test "a line may have extra spaces, and a carriage return at its end" {
  with_server(() => {
    expect brings("play  slides   1000\r") == seconds_between(0, 1000, 8)
    expect send_last("ann", "stop\r\n").lines()
      == [account(segments: 1, sent: 1000, wasted: 1000), "end stopped"]
  })
}

test "a request that can't be played is refused" {
  (request, reason) = each(
    ("play juggling 1000", "unknown-lesson"),
    ("play tiny 24", "too-small"),
    ("play tiny 1000 500", "bad-position"),
  )

  with_server(() => { expect send_last("ann", "{request}\n") == "end {reason}\n" })
}

test "what's left after KEEP has to hold a segment" {
  keep = each(1001, 2000, 3000, 1 << 56)
  with_server(() => {
    expect send_last("ann", "play slides 2000 0 {keep}\n") == "end too-small\n"
  })
}

test "replies to requests that were sent together come ahead of the lesson" {
  with_server(() => {
    lines = send("ann", "list\nplay tiny 25\nbuf").lines()
    expect lines[10..13] == ["listed", "playing tiny 500 200 300 1,2", "segment 0 200 1 25"]
  })
}

test "half of a line doesn't hold up the next segment" {
  with_server(() => {
    _ = send("ann", "play tiny 25\n")
    expect send("ann", "ack 1\nbuffer 0\nbuf").starts_with("segment 200 400 1 25\n")
  })
}

// ## Playing

test "a lesson is played to its end, no faster than the player makes room" {
  with_server(() => {
    expect send("ann", "play tiny 25\n").lines() == [
      "playing tiny 500 200 300 1,2",
      "segment 0 200 1 25",
      "piece 1 25",
      "tiny/1/0;tiny/1/0;tiny/1/",
    ]

    expect send("ann", "ack 1\nbuffer 1\n") == ""
    expect send("ann", "buffer 0\n")
      == "segment 200 400 1 25\npiece 2 25\ntiny/1/200;tiny/1/200;tin\n"
    expect send("ann", "ack 2\nbuffer 0\n") == "segment 400 500 1 13\npiece 3 13\ntiny/1/400;ti\n"
    expect send("ann", "ack 3\n") == ""

    // It ran dry twice, and each time took the 106 ms of a `send` to acknowledge the next segment.
    expect send_last("ann", "buffer 0\n").lines() == [
      "account segments=3 switches=0 retreats=0 seeks=0 stalls=2 stalled_ms=212 sent=63 played=63 wasted=0",
      "end finished",
    ]
  })
}

test "a lesson of one millisecond is played to its end" {
  with_server(() => {
    expect all_headers_after("play blink 1")
      == ["playing blink 1 1000 4000 8", "segment 0 1 8 1", "piece 1 1"]
    expect send_last("ann", "buffer 0\n").lines()
      == [account(segments: 1, sent: 1, played: 1), "end finished"]
  })
}

test "a segment that's just over one piece is halved, once the buffer is at the mark" {
  with_server(() => {
    expect all_headers_after("play talk 16500")[1..] == [
      "segment 0 1000 33 4125",
      "piece 1 4096",
      "piece 2 29",
      "segment 1000 2000 33 4125",
      "piece 3 4096",
      "piece 4 29",
      "segment 2000 3000 33 4125",
      "piece 5 2063",
      "piece 6 2062",
      "segment 3000 4000 33 4125",
      "piece 7 2063",
      "piece 8 2062",
    ]

    expect send_last("ann", "stop\n").lines()
      == [account(segments: 4, sent: 16_500, wasted: 16_500), "end stopped"]
  })
}

test "a segment is sent before the last is acknowledged, and takes up room on its way" {
  with_server(() => {
    expect headers(send("ann", "play short 12500\n"))[1..] == [
      "segment 0 200 250 6250",
      "piece 1 4096",
      "piece 2 2154",
      "segment 200 400 250 6250",
      "piece 3 4096",
      "piece 4 2154",
    ]

    expect send("ann", "ack 4\n") == ""
    expect headers(send("ann", "buffer 200\n"))
      == ["segment 400 600 250 6250", "piece 5 4096", "piece 6 2154"]
    expect send_last("ann", "stop\n").lines()
      == [account(segments: 2, sent: 18_750, played: 6250, wasted: 12_500), "end stopped"]
  })
}

test "a quick player is sent a better segment once it has enough to play" {
  with_server(() => {
    expect send("ann", "play knots 5000000\n").contains("segment 0 2000 40 10000\n")
    expect send("ann", "ack 3\n").starts_with("segment 2000 4000 40 10000\n")
    expect send("ann", "ack 6\n").starts_with("segment 4000 6000 40 10000\n")
    expect send("ann", "ack 9\n").starts_with("segment 6000 8000 400 100000\n")
  })
}

test "a player that slows down is told of a retreat" {
  with_server(() => {
    for line in ["play knots 5000000", "ack 3", "ack 6", "ack 9"] { _ = send("ann", "{line}\n") }
    wait(4s)
    reply = send("ann", "ack 20\n")
    expect reply.starts_with("retreat 6000 8000 40 10000\npiece ")
    expect reply.contains(" 4096\nknots/40/6000;")
  })
}

test "players that call at once each get their own part of the lesson" {
  with_server(() => {
    replies = simulate(
      only: [],
      () => tasks.map_index(3, i => send("player-{i}", "play tiny 25 {i * 200}\n")),
    )
    expect replies.map(reply => reply.lines()[1])
      == ["segment 0 200 1 25", "segment 200 400 1 25", "segment 400 500 1 13"]
  })
}

// ## Seeks

test "each seek is confirmed, and only the last of a burst is served" {
  with_server(() => {
    _ = send("ann", "play tiny 25\n")
    expect send("ann", "seek 250\nseek 499\n").lines()
      == ["seeked 250", "seeked 499", "segment 400 500 1 13", "piece 2 13", "tiny/1/400;ti"]

    expect send("ann", "ack 2\nbuffer 1\n") == ""
    expect send("ann", "seek 0\n").starts_with("seeked 0\nsegment 0 200 1 25\n")
  })
}

test "a seek wastes every segment on its way" {
  with_server(() => {
    _ = send("ann", "play short 12500\n")
    reply = send("ann", "seek 1000\n") + send("ann", "ack 4\n")
    expect headers(reply).filter(line => not line.starts_with("piece "))
      == ["seeked 1000", "segment 1000 1200 250 6250", "segment 1200 1400 250 6250"]
    expect send_last("ann", "ack 8\nstop\n").lines()
      == [account(segments: 2, seeks: 1, sent: 25_000, wasted: 25_000), "end stopped"]
  })
}

test "a seek empties what's kept too, and the room stays as it was" {
  with_server(() => {
    for line in ["play slides 5000 0 2000", "buffer 500"] { _ = brings(line) }
    expect brings("seek 10000") == ["seeked 10000"] + seconds_between(10_000, 13_000, 8)
    expect send_last("ann", "skip 0\n").ends_with("\nend bad-position\n")
  })
}

// ## Skips

test "a skip forward frees room at once, and what's skipped over is wasted" {
  with_server(() => {
    expect brings("play slides 5000") == seconds_between(0, 5000, 8)
    expect brings("buffer 4500") == []
    expect brings("skip 3200") == seconds_between(5000, 8000, 8)
    expect send_last("ann", "buffer 4700\nstop\n").lines()
      == [account(segments: 8, seeks: 1, sent: 8000, played: 2000, wasted: 6000), "end stopped"]
  })
}

test "a skip may go to before where the session began, in the same segment" {
  with_server(() => {
    expect brings("play slides 3000 1500") == seconds_between(1000, 4000, 8)
    for line in ["skip 1000", "buffer 3000"] { expect brings(line) == [] }
    expect send_last("ann", "buffer 2900\nstop\n").lines()
      == [account(segments: 3, seeks: 1, sent: 3000, played: 1000, wasted: 2000), "end stopped"]
  })
}

test "a skip counts in seeks, even if it goes to where the viewer already is" {
  with_server(() => {
    expect brings("play slides 3000") == seconds_between(0, 3000, 8)
    for line in ["buffer 2500", "skip 500", "skip 500"] { expect all_headers_after(line) == [] }
    expect send_last("ann", "stop\n").lines()
      == [account(segments: 3, seeks: 2, sent: 3000, played: 1000, wasted: 2000), "end stopped"]
  })
}

test "a skip back puts kept segments ahead again, and nothing starts until there's room" {
  (lines, reason) = each(
    ("stop", "stopped"),
    ("skip 999", "bad-position"),
    ("skip 6000", "bad-position"),
    ("skip 1000\nstop", "stopped"),
  )

  with_server(() => {
    expect brings("play slides 5000 0 2000") == seconds_between(0, 3000, 8)
    expect brings("buffer 500") == seconds_between(3000, 5000, 8)
    for line in ["skip 0", "buffer 5000", "buffer 3000"] { expect brings(line) == [] }
    expect brings("buffer 2000") == seconds_between(5000, 6000, 8)
    seeks = if lines.starts_with("skip 1000") { 2 } else { 1 }
    expect send_last("ann", "{lines}\n").lines() == [
      account(segments: 6, seeks: seeks, sent: 6000, played: 3000, wasted: 3000),
      "end {reason}",
    ]
  })
}

test "a segment that was skipped over is played if the viewer goes back to it" {
  with_server(() => {
    expect brings("play slides 5000 0 2000") == seconds_between(0, 3000, 8)
    expect brings("skip 2000") == seconds_between(3000, 5000, 8)
    for line in ["skip 1500", "buffer 3400"] { expect brings(line) == [] }
    expect send_last("ann", "stop\n").lines()
      == [account(segments: 5, seeks: 2, sent: 5000, played: 1000, wasted: 4000), "end stopped"]
  })
}

test "a skip that's malformed, or to what isn't held, ends the session with its account" {
  (line, reason) = each(
    ("skip", "bad-command"),
    ("skip -1", "bad-command"),
    ("skip 0 0", "bad-command"),
    ("skip 999", "bad-position"),
    ("skip 3000", "bad-position"),
    ("skip 99999999999", "bad-position"),
  )

  with_server(() => {
    expect brings("play slides 2000 1000") == seconds_between(1000, 3000, 8)
    expect send_last("ann", "{line}\n").lines()
      == [account(segments: 2, sent: 2000, wasted: 2000), "end {reason}"]
  })
}

test "a skip can't go to a segment that's still on its way" {
  with_server(() => {
    stall_for_300ms()
    expect send_last("ann", "skip 1000\n").ends_with("\nend bad-position\n")
  })
}

// ## Picks

test "a pick holds the quality down to the lesson's end, on a link that could carry more" {
  with_lowest_picked(() => {
    expect brings("buffer 4000") == seconds_between(12_000, 20_000, 8)
    expect send_last("ann", "buffer 0\n").lines()
      == [account(segments: 20, sent: 20_000, played: 20_000), "end finished"]
  })
}

test "only the latest pick counts, and repeating it changes nothing" {
  earlier = each("", "quality 24\n", "quality 16\n")
  with_lowest_picked(() => {
    expect send("ann", earlier) == "" and brings("quality 16") == []
    expect brings("buffer 8000") == seconds_between(12_000, 14_000, 16)
    expect send_last("ann", "stop\n").lines() == [
      account(segments: 14, switches: 1, sent: 16_000, played: 4000, wasted: 12_000),
      "end stopped",
    ]
  })
}

test "a player can give the choice back to the server" {
  with_lowest_picked(() => {
    expect brings("quality auto") == []
    expect brings("buffer 6000") == seconds_between(12_000, 14_000, 24)
    expect send_last("ann", "stop\n").lines() == [
      account(segments: 14, switches: 1, sent: 18_000, played: 6000, wasted: 12_000),
      "end stopped",
    ]
  })
}

test "a pick lasts across a skip and a seek" {
  with_lowest_picked(() => {
    for line in ["quality 16", "buffer 8000"] { _ = brings(line) }
    expect brings("skip 6000") == seconds_between(14_000, 15_000, 16)
    expect brings("seek 18000") == ["seeked 18000"] + seconds_between(18_000, 20_000, 16)
    expect send_last("ann", "stop\n").lines() == [
      account(segments: 17, switches: 1, seeks: 2, sent: 22_000, played: 4000, wasted: 18_000),
      "end stopped",
    ]
  })
}

test "a segment that's on its way is completed, though it's better than a new pick" {
  with_lowest_picked(() => {
    [start, piece] = headers(send("ann", "quality 24\nbuffer 6000\n")) else panic("not one piece")
    expect start == "segment 12000 13000 24 3000"
    expect brings("quality 8") == []
    expect brings("ack {piece.words().list()[1]}") == seconds_between(13_000, 16_000, 8)
    expect send_last("ann", "stop\n").lines() == [
      account(segments: 16, switches: 2, sent: 18_000, played: 6000, wasted: 12_000),
      "end stopped",
    ]
  })
}

test "a pick that has no room is accepted, and gets the best quality that has" {
  with_server(() => {
    expect brings("play demo 8000\nquality 24")
      == seconds_between(0, 3000, 8) + seconds_between(3000, 5000, 16)
    expect send_last("ann", "stop\n").lines()
      == [account(segments: 5, switches: 1, sent: 7000, wasted: 7000), "end stopped"]
  })
}

test "a pick gets the lowest quality if the next one lacks a byte of room" {
  with_server(() => {
    expect brings("play demo 7999\nquality 24") == seconds_between(0, 7000, 8)
    expect send_last("ann", "stop\n").lines()
      == [account(segments: 7, sent: 7000, wasted: 7000), "end stopped"]
  })
}

test "a pick that's malformed, or that the lesson doesn't have, ends the session with its account" {
  line = each(
    "quality 12",
    "quality 0",
    "quality -8",
    "quality best",
    "quality",
    "quality 8 8",
    "quality auto 8",
    "quality 72057594037927936",
    "quality 99999999999999999999",
  )

  with_server(() => {
    _ = send("ann", "play demo 12000\n")
    expect send_last("ann", "{line}\n").lines()
      == [account(sent: 1000, wasted: 1000), "end bad-command"]
  })
}

// ## Stalls

test "a stall that lasts until the session's end is counted in full" {
  with_server(() => {
    for line in ["play tiny 25", "ack 1", "buffer 0"] { _ = send("ann", "{line}\n") }
    wait(80s)
    expect send_last("ann", "").contains(" stalls=1 stalled_ms=75000 ")
  })
}

test "a player's stalled time replaces the server's, unless it's refused" {
  (line, reason) =
    each(("stop", "stopped"), ("stalled 1400", "bad-report"), ("stalled 60000", "bad-report"))

  with_server(() => {
    _ = send("ann", "play intro 62500\n")
    acknowledge_segment(1)
    wait(4s)
    _ = send("ann", "buffer 0\n")
    acknowledge_segment(17)
    expect send("ann", "stalled 1500\n") == ""
    expect send_last("ann", "{line}\n").lines() == [
      account(
        segments: 2,
        stalls: 1,
        stalled_ms: 1500,
        sent: 125_000,
        played: 62_500,
        wasted: 62_500,
      ),
      "end {reason}",
    ]
  })
}

test "before any stall, a player's stalled time can only be 0" {
  (line, reason) = each(
    ("stalled 1", "bad-report"),
    ("stalled", "bad-command"),
    ("stalled -1", "bad-command"),
    ("stalled 0 0", "bad-command"),
  )

  with_server(() => {
    expect not send("ann", "play intro 62500\nstalled 0\n").contains("\nend ")
    wait(1s)
    expect send_last("ann", "{line}\n").lines()
      == [account(sent: 16_384, wasted: 16_384), "end {reason}"]
  })
}

test "a skip ends a stall" {
  with_server(() => {
    stall_for_300ms()
    expect send("ann", "skip 400\nstalled 200\n") == ""
    wait(1s)
    expect send_last("ann", "ack 2\nbuffer 1600\nstop\n").lines() == [
      account(
        segments: 2,
        seeks: 1,
        stalls: 1,
        stalled_ms: 200,
        sent: 2000,
        played: 1000,
        wasted: 1000,
      ),
      "end stopped",
    ]
  })
}

test "running dry after a skip is a new stall" {
  with_server(() => {
    stall_for_300ms()
    expect send_last("ann", "skip 400\nbuffer 0\nstop\n").contains(" seeks=1 stalls=2 ")
  })
}

// ## A full socket

test "a window that takes several writes arrives whole and in order" {
  run_as_written()  // The player is meant to panic if the bytes that it gets are damaged.
  with_server(() => {
    var player = Player("knots", 5_000_000), widest = 0
    while player.history_kbps.count(kbps => kbps == 1600) < 2 {
      bytes = write_bytes_until("ann", player.take_output(), 1s, _ => true).bytes()
      expect not bytes.is_empty()
      widest = max(widest, bytes.size)
      player.receive(bytes)
    }

    expect widest > 32 << 10
    player.stop()
    player.receive(write_bytes("ann", player.take_output(), 1s).bytes())
    player.check_account()
  })
}

test "a stall is timed in full while the server's socket is full" {
  run_as_written()  // The player panics on damaged bytes.
  with_server(() => {
    socket = net.connect("127.0.0.1", 8090)
    var player = start_heavy_segment(socket)
    for _ in 0..240 { play_for_a_moment(socket, edit player) }
    while player.left_ms() == 0 { expect exchange(socket, edit player) }
    player.stop()
    finish(socket, edit player)
    expect player.stalled_ms == 20_000
    expect 20_000 <= player.server_account["stalled_ms"] < 20_100
  })
}

test "a retreat doesn't queue behind pieces that the socket had no room for" {
  run_as_written()  // The player panics on damaged bytes.
  with_server(() => {
    socket = net.connect("127.0.0.1", 8090)
    var player = start_heavy_segment(socket)

    // At 480 kbps, the whole window would take over 6 s.
    while player.history_kbps.last() == 16_000 {
      play_for_a_moment(socket, edit player)
      expect exchange(socket, edit player, 6000)
    }

    expect player.retreats == 1 and player.stalls == 0
    player.stop()
    finish(socket, edit player)
  })
}

type ReadSize = Int where 1 <= it <= 1 << 16
type Early = Int where 0 <= it < 30_000
type Move = read(ReadSize) | play | seek(Early)
type Moves = List<Move> where it.size <= 12

test "however little a player reads, it's heard at once, and all that it's sent stays in order" (
  moves: Moves,
) {
  run_as_written()  // The player panics on damaged bytes.
  with_server(() => {
    socket = net.connect("127.0.0.1", 8090)
    var player = start_heavy_segment(socket)
    for move in moves {
      match move {
        :read(max_bytes) => expect exchange(socket, edit player, max_bytes)
        :play => play_for_a_moment(socket, edit player)
        :seek(position) => {
          player.seek(position)
          socket.add(player.take_output())
        }
      }

      _ = tasks.sleep(10ms)
    }

    since = checkpoint()
    player.stop()
    socket.add(player.take_output())
    wait(10ms)
    expect since.was_logged("stopped")
    finish(socket, edit player)
    expect player.pending_seeks == 0
  })
}

test "each of a flood of seeks is confirmed, even if the player is slow to read" {
  run_as_written()  // The player panics on damaged bytes.
  with_server(() => {
    socket = net.connect("127.0.0.1", 8090)
    var player = start_heavy_segment(socket)
    for position in 0..10_000 { player.seek(position) }
    player.stop()
    lines = player.take_output()
    tasks.all(
      () => {
        _ = tasks.sleep(1s)
        player.receive(read_to_end(socket))
      },
      () => socket.add(lines),
    )

    expect player.pending_seeks == 0 and player.ending == "stopped"
    player.check_account()
  })
}

// ## Pauses

test "a paused player stays for as long as it reports, and a silent one gets its account" {
  with_server(() => {
    _ = send("ann", "play tiny 25\n")
    _ = send("ann", "ack 1\n")
    _ = send("bob", "play tiny 25\n")
    for _ in 0..3 {
      wait(50s)
      expect send("ann", "buffer 200\n") == ""
    }

    expect send_last("ann", "stop\n").ends_with("end stopped\n")
    expect send_last("bob", "") == "{account(sent: 25, wasted: 25)}\nend idle\n"
  })
}

test "a paused player stays if it reports once a minute, though a report is slow to arrive" {
  with_server(() => {
    for line in ["play tiny 25", "ack 1"] { _ = send("ann", "{line}\n") }
    wait(60s + 200ms)
    expect send_last("ann", "buffer 200\nstop\n").ends_with("end stopped\n")
  })
}

type Delay = Int where 0 <= it <= 14_000
type Delays = List<Delay> where it.size <= 4

test "a paused player that reports on the minute stays, however its reports' delays vary" (
  delays_ms: Delays,
) {
  with_server(() => {
    socket = net.connect("127.0.0.1", 8090)
    socket.add("play tiny 25\nbuffer 0\n")
    var previous_ms = 0
    for delay_ms in delays_ms {
      wait(60s + Duration.from_ms(delay_ms - replace(edit previous_ms, delay_ms)))
      socket.add("buffer 0\n")
    }

    socket.add("stop\n")
    expect read_to_end(socket).ends_with("end stopped\n")
  })
}

// ## A session's end

test "a session ends with an account when the player stops or makes a mistake" {
  (line, reason) = each(
    ("stop", "stopped"),
    ("ack 2", "bad-ack"),
    ("buffer 1", "bad-report"),
    ("seek 500", "bad-position"),
    ("list", "bad-command"),
    ("x".repeat(300), "bad-command"),
  )

  with_server(() => {
    _ = send("ann", "play tiny 25\n")
    expect send_last("ann", "{line}\n") == "{account(sent: 25, wasted: 25)}\nend {reason}\n"
  })
}

type Verb = ack | buffer | stalled | seek | skip | quality
type Lines = List<(Verb, Size)> where it.size <= 12

test "whatever numbers a player sends, it gets an account of all that it was sent" (
  lines: Lines,
  is_wild: Bool,
) {
  with_server(() => {
    var heard = send("ann", "play knots 1125899906842624\n")
    for (verb, number) in lines {
      if heard.contains("\nend ") { break }
      heard.add(send("ann", "{verb.name} {if is_wild { number } else { number % 4 }}\n"))
    }

    if not heard.contains("\nend ") { heard.add(send_last("ann", "stop\n")) }
    [totals, end] = heard.lines().last_items(2) else panic("no account")
    expect totals.starts_with("account ") and end.starts_with("end ")
    sent = heard.lines()
      .filter(line => line.starts_with("piece "))
      .sum(line => line.words().list()[2].to_int() else panic("no size"))
    expect totals.contains(" sent={sent} ")
  })
}

test "a player that closes its sending side gets its account, even in the middle of a line" {
  rest = each("", "ack")
  with_server(() => {
    socket = net.connect("127.0.0.1", 8090)
    socket.add("play tiny 25\n{rest}")
    Net.shutdown(socket)
    expect read_to_end(socket).ends_with("{account(sent: 25, wasted: 25)}\nend closed\n")
  })
}

test "the account of a player that hangs up is logged" {
  with_server(() => {
    _ = send("ann", "play tiny 25\n")
    since = checkpoint()
    close("ann")
    wait(1s)
    fields = account(sent: 25, wasted: 25).replace("account ", "")
    expect since.was_logged("closed") and since.was_logged(fields)
  })
}

// A write fails once the server has closed its socket, and so a player would lose its account.
test "after the end, a player may talk for a minute for each piece in flight, and one more" {
  (opening, minutes) =
    each(("play tiny 25\nstop\n", 1), ("play tiny 25\n", 2), ("play knots 10000\n", 4))

  last_line = each("stop", "ack 99", "x".repeat(300))
  with_server(() => {
    socket = net.connect("127.0.0.1", 8090)
    socket.add(opening)
    wait(1s)
    socket.add("{last_line}\n")
    for _ in 0..minutes * 3 {
      wait(19s)
      expect Net.write(socket, "buffer 0\n") is :sent
    }

    wait(30s)
    _ = Net.write(socket, "buffer 0\n")
    wait(1s)
    expect Net.write(socket, "buffer 0\n") is :closed
  })
}

// ## Shutdown

test "a shutdown doesn't wait for players, and gives each its account" {
  with_server(() => {
    _ = send("ann", "list\n")
    _ = send("bob", "play tiny 25\n")
    since = checkpoint()
    send_sigterm()
    expect since.exit_codes() == [0]
    expect checkpoint().at - since.at < 1000
    expect send_last("ann", "") == "end shutdown\n"
    expect send_last("bob", "") == "{account(sent: 25, wasted: 25)}\nend shutdown\n"
  })
}

test "a shutdown doesn't wait for a player that has its account and hasn't hung up" {
  with_server(() => {
    expect send_last("ann", "play tiny 1000\nstop\n").ends_with("end stopped\n")
    since = checkpoint()
    send_sigterm()
    expect since.exit_codes() == [0]
    expect checkpoint().at - since.at < 1000
  })
}

test "a shutdown gives its account to a player that's in the middle of a fast stream" {
  run_as_written()  // The player panics on damaged bytes.
  with_server(() => {
    socket = net.connect("127.0.0.1", 8090)
    var player = start_fast_stream(socket)

    // A whole window of pieces would take it a third of a second.
    tasks.all(
      () => {
        while exchange(socket, edit player) { _ = tasks.sleep(20ms) }
      },
      () => send_sigterm(),
    )

    expect player.ending == "shutdown"
    player.check_account()
  })
}
