// Runs the built server on real sockets and in real time, with many players at once and a lesson at
// each of the catalog's limits. Each player checks the rules, and its account.
import exec
import io
import net
import settings
import tasks
import ./support/player { Player }

const lessons = """
  [
    \{"name": "brief", "duration_ms": 3000, "segment_ms": 250, "safety_ms": 500, "kbps": [100, 400]},
    \{"name": "long", "duration_ms": 86400000, "segment_ms": 100, "safety_ms": 60000, "kbps": [1, 2]},
    \{"name": "wide", "duration_ms": 86400000, "segment_ms": 60000, "kbps": [1000000]}
  ]
  """

const crowd_size = 300

fn main() {
  program = Env.get("PROGRAM") else panic("PROGRAM isn't set")
  port = settings.port("PORT") else panic("PORT isn't set")
  io.save("lessons.json", lessons)
  command = exec.any_program(program, ["--listen", "127.0.0.1:{port}", "--catalog", "lessons.json"])
  :started(server) =
    exec.start(command, exec.Start { output: :pipe }) else panic("the server didn't start")
  if Exec.stream(server, :output)?.next() is none { panic("the server didn't start") }

  _ = tasks.map_index(crowd_size, number => watch_and_seek(port, number))
  fill_to_the_quota(port)
  skip_across_both_quotas(port)
  pick_with_a_full_buffer(port)
  start_the_largest_segment(port)
  _ = tasks.map([300ms, 3s], gap => give_up_on_a_collapsed_link(port, gap))

  if exec.stop(server, :term, 10s) is not :exited(0) { panic("the server didn't stop cleanly") }
}

fn watch_and_seek(port: net.Port, number: Int) {
  socket = net.connect("127.0.0.1", port)
  keep = number % 3 * 10_000
  var player = Player("brief", 4000 + number * 1000 + keep, keep)
  player.gives_stalled_time = number % 2 == 0
  play_until(socket, edit player, now => now.history_kbps.size >= 4)
  if keep > 0 {
    position = player.earliest_held()
    player.skip(position)
    play_until(socket, edit player, now => now.playhead > position + 250)
  }

  if number % 5 < 2 { player.pick([100, 400][number % 5]) }
  player.seek(number * 9)
  finish(socket, edit player, "finished")
}

fn fill_to_the_quota(port: net.Port) {
  socket = net.connect("127.0.0.1", port)
  var player = Player("long", 1 << 50)
  player.is_paused = true
  play_until(socket, edit player, now => now.history_kbps.size == 1024)
  if player.history_kbps.last() != 2 { panic("quality never rose") }

  player.seek(86_399_999)
  player.is_paused = false
  finish(socket, edit player, "finished")
}

// The player holds 2,048 segments, which is the most, and skips among them as fast as it can.
fn skip_across_both_quotas(port: net.Port) {
  socket = net.connect("127.0.0.1", port)
  var player = Player("long", 1 << 50, 1 << 49)
  player.is_paused = true
  play_until(socket, edit player, now => now.history_kbps.size == 1024)
  for count in [2047, 3070] {
    player.skip(player.end - 1)
    play_until(socket, edit player, now => now.history_kbps.size == count)
  }

  if player.end - player.earliest_held() != 2048 * 100 { panic("it doesn't hold the most") }
  behind = player.earliest_held()
  here = player.playhead
  for _ in 0..10_000 {
    player.skip(behind)
    player.skip(here)
  }

  player.stop()
  finish(socket, edit player, "stopped")
}

// Only the last of a flood of picks counts, and none disturbs what the player holds.
fn pick_with_a_full_buffer(port: net.Port) {
  socket = net.connect("127.0.0.1", port)
  var player = Player("long", 1 << 50)
  player.is_paused = true
  play_until(socket, edit player, now => now.history_kbps.size == 1024)
  for _ in 0..10_000 {
    player.pick(2)
    player.pick(none)
    player.pick(1)
  }

  player.skip(player.end - 1)
  play_until(socket, edit player, now => now.history_kbps.size == 2047)
  if player.history_kbps[1024..].has(2) { panic("a segment is better than the pick") }
  player.stop()
  finish(socket, edit player, "stopped")
}

// It's 7.5 GB, so the server has to make it as it goes.
fn start_the_largest_segment(port: net.Port) {
  socket = net.connect("127.0.0.1", port)
  var player = Player("wide", 1 << 50)
  play_until(socket, edit player, now => now.received_bytes > 200_000_000)
  player.stop()
  finish(socket, edit player, "stopped")
}

// The account is queued behind a full window of pieces. The player goes on talking while they
// trickle in, which would reset the connection if the server had closed it. Left to itself, the
// listener closes after 2 s of silence, or 8 s in all.
fn give_up_on_a_collapsed_link(port: net.Port, gap: Duration) {
  socket = net.connect("127.0.0.1", port)
  var player = Player("wide", 1 << 50)
  play_until(socket, edit player, now => now.received_bytes >= 600 * 4096)
  player.stop()

  stopped = Clock.monotonic()
  while player.ending is none and Clock.monotonic() - stopped < 10s {
    socket.add(player.take_output())
    _ = tasks.sleep(gap)
    var bytes = List<u8>()
    if Net.read(socket, edit bytes, 1000) is not :ok(_) { panic("the connection broke") }
    player.receive(bytes)
    player.report()
  }

  finish(socket, edit player, "stopped")
}

fn finish(socket: net.Conn, edit player: Player, reason: Str) {
  play_until(socket, edit player, now => now.ending is not none)
  if player.ending != reason { panic("the session ended with {player.ending else ""}") }
  player.check_account()
}

fn play_until(socket: net.Conn, edit player: Player, is_done: fn(Player) -> Bool) {
  started = Clock.monotonic()
  var played_ms = 0
  while not is_done(player) {
    if played_ms > 60_000 { panic("the session is stuck") }
    if player.ending is some(reason) { panic("the session ended early, with {reason}") }
    socket.add(player.take_output())
    var bytes = List<u8>()
    outcome = tasks.limit_waits(50ms, () => Net.read(socket, edit bytes, 1 << 16))

    // The wait comes first, or the player would play these bytes before they had arrived.
    now_ms = (Clock.monotonic() - started).ms()
    player.elapse(now_ms - played_ms)
    played_ms = now_ms
    match outcome {
      :ok(_) => player.receive(bytes)
      :timed_out => if not player.has_everything() { player.report() }
      else => panic("the connection broke")
    }
  }
}
