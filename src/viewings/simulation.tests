// A simulated viewing, in which a session and the tests' own player talk over a simulated link. The
// player checks every rule as it goes. The other files in this folder have the tests that use it.
import ../buffer { Capacity }
import ../lesson { Lesson }
import ../session { Session }
import ../wire {
  account_line, parse_command, parse_request, playing_line, put_delivery, seeked_line,
}
import /test/support/player { Player }

// A coarse step, for tests that don't need pieces to arrive one by one.
pub const tick_ms = 20

// The network between the server and the player. A test may change it at any time.
pub data Route {
  kbps: Int,
  up_ms: Int = 0,        // how long the player's lines take to arrive
  down_ms: Int = 0,      // how long the server's bytes take, once the link has carried them
  is_cut: Bool = false,  // Nothing gets through in either direction.
}

// A route that takes half of this round trip each way.
pub fn Route.new(kbps: Int, trip_ms: Int) -> Route {
  Route { kbps, up_ms: trip_ms / 2, down_ms: trip_ms - trip_ms / 2 }
}

pub type Simulation {
  pub readonly session: Session,
  pub player: Player,
  pub route: Route,
  report_every_ms: Int,
  step_ms: Int,
  now_ms: Int = 0,
  pub readonly started_kbps: List<Int> = [],  // of each segment or retreat, in order
  started_before_pick: Size = 0,  // how many were before the last `quality` line was heard
  heard_pick_kbps: Int? = none,
  pub readonly unheard_skips: List<Int> = [],  // how far forward each went
  downlink: List<u8>,
  carried: Deque<(Int, List<u8>)> = Deque(),
  uplink: Deque<(Int, Text)> = Deque(),
}

// The clock starts when the server hears `play`, which is `route.up_ms` after the player sent it.
// In steps of a millisecond, pieces arrive one by one as they would on a real link. Longer steps
// are cheaper.
pub fn Simulation.new(
  lesson: Lesson,
  capacity: Capacity,
  route: Route,
  report_every_ms: Int,
  step_ms: Int = 1,
  keep: Size = 0,
) -> Simulation {
  var player = Player(lesson.name, capacity, keep)
  expect parse_request(player.take_output().trim()) == :play(lesson.name, capacity, 0, keep)
  session = Session(lesson, capacity, 0, keep)
  downlink = playing_line(lesson).into_bytes()
  Simulation { session, player, route, report_every_ms, step_ms, downlink }
}

pub fn Simulation.run(edit self, ms: Int) {
  for _ in 0..ms / @step_ms {
    if @session.is_finished() { return }
    @now_ms += @step_ms
    @session.elapse(@step_ms)
    @player.elapse(@step_ms)

    step_bytes = @route.kbps * @now_ms / 8 - @route.kbps * (@now_ms - @step_ms) / 8
    size = if @route.is_cut { 0 } else { min(step_bytes, @downlink.size) }
    @carried.push_back((@now_ms + @route.down_ms, copy @downlink[..size]))
    @downlink.remove_range(0, size)
    while not @route.is_cut and @carried.first() is some((due_ms, _)) and due_ms <= @now_ms {
      @arrive()
    }

    if @now_ms % @report_every_ms == 0 { @player.report() }
    @uplink.push_back((@now_ms + @route.up_ms, @player.take_output()))

    while not @route.is_cut and @uplink.first() is some((due_ms, _)) and due_ms <= @now_ms {
      @hear()
    }

    while @session.next() is some(delivery) {
      if delivery is :start(segment) | :retreat(segment) {
        kbps = @session.lesson.kbps[segment.quality]
        @check_rise(kbps)
        if @heard_pick_kbps is some(pick) { expect kbps <= pick }
        @started_kbps.push(kbps)
      }

      put_delivery(edit @downlink, @session.lesson, delivery)
    }
  }
}

fn Simulation.arrive(edit self) {
  (_, bytes) = @carried.pop_front() else return
  @player.receive(bytes)
}

fn Simulation.hear(edit self) {
  (_, text) = @uplink.pop_front() else return
  for line in text.lines() {
    match parse_command(line) {
      :ack(number) => @session.acknowledge(number)
      :buffer(left_ms) => @session.report(left_ms)
      :stalled(total_ms) => @session.report_stalled(total_ms)
      :skip(position) => {
        @session.skip(position)
        _ = @unheard_skips.remove(0)
      }
      :seek(position) => {
        @session.seek(position)
        @downlink.extend(seeked_line(position))
      }
      :quality(kbps) => {
        @session.pick_quality(kbps)
        @heard_pick_kbps = kbps
        @started_before_pick = @started_kbps.size
      }
      :stop => @downlink.extend(account_line(@session.account()))
      none => panic("the player sent {line}")
    }
  }
}

// Judges a rise by what the player really has left, at the moment that the server starts it. It
// still has whatever it has skipped over, until the server hears of that.
fn Simulation.check_rise(self, kbps: Int) {
  started = @started_kbps.last() else return
  before = min(started, @player.history_kbps.last() else started)
  if @player.pending_seeks == 0 and kbps > before {
    expect @player.left_ms() + @unheard_skips.sum() >= @player.safety_ms
  }
}

pub fn Simulation.skip(edit self, position: Int) {
  @unheard_skips.push(max(position - @player.playhead, 0))
  @player.skip(position)
}

pub fn Simulation.skip_within_held(edit self, offset: Int) {
  earliest = @player.earliest_held()
  if earliest < @player.end { @skip(earliest + offset % (@player.end - earliest)) }
}

// Slows the link for a minute, and then gives it back its speed.
pub fn Simulation.ride_out_slow_spell(edit self, slow_kbps: Int) {
  fast_kbps = replace(edit @route.kbps, slow_kbps)
  @run(60_000)
  @route.kbps = fast_kbps
}

// Whether a segment has been started at this bitrate, and so has each one after it.
pub fn Simulation.has_kept(self, kbps: Int) -> Bool {
  first = @started_kbps.find(kbps) else return false
  @started_kbps[first..].all(started => started == kbps)
}

// The different bitrates that the server has started since it last heard a `quality` line.
pub fn Simulation.kbps_since_pick(self) -> List<Int> {
  Set.of(@started_kbps[@started_before_pick..]).keys()
}

// Stops the session, and compares the two accounts.
pub fn Simulation.settle(edit self) {
  @player.stop()
  @uplink.push_back((@now_ms, @player.take_output()))
  while not @uplink.is_empty() { @hear() }
  while not @carried.is_empty() { @arrive() }
  @player.receive(@downlink)
  @player.check_account()
}
