// Whole viewings, in which a session and the tests' own player talk over a simulated link. The
// player checks every rule as it goes.
import ./session { Session }
import /test/support/player { Player }

const tick_ms = 20

// The network between the server and the player. A test may change it at any time.
data Route {
  kbps: Int,
  up_ms: Int = 0,        // how long the player's lines take to arrive
  down_ms: Int = 0,      // how long the server's bytes take, once the link has carried them
  is_cut: Bool = false,  // Nothing gets through in either direction.
}

// A route that takes half of this round trip each way.
fn Route.new(kbps: Int, trip_ms: Int) -> Route {
  Route { kbps, up_ms: trip_ms / 2, down_ms: trip_ms - trip_ms / 2 }
}

type Simulation {
  session: Session,
  player: Player,
  route: Route,
  report_every_ms: Int,
  step_ms: Int,
  now_ms: Int = 0,
  started_kbps: List<Int> = [],   // of each segment or retreat that the server has started
  started_before_pick: Size = 0,  // how many of those were before it last heard a `quality` line
  heard_pick_kbps: Int? = none,
  unheard_skips: List<Int> = [],  // how far forward each went
  downlink: List<u8>,
  carried: Deque<(Int, List<u8>)> = Deque(),
  uplink: Deque<(Int, Text)> = Deque(),
}

// The clock starts when the server hears `play`, which is `route.up_ms` after the player sent it.
// In steps of a millisecond, pieces arrive one by one as they would on a real link. Longer steps
// are cheaper.
fn Simulation.new(
  lesson: Lesson,
  capacity: Capacity,
  route: Route,
  report_every_ms: Int,
  step_ms: Int = 1,
  keep: Size = 0,
) -> Simulation {
  var player = Player(lesson.name, capacity, keep)
  expect parse_request(player.take_output().trim()) == :play(lesson.name, capacity, 0, keep)
  session = Session(lesson, capacity, 0, keep)
  downlink = playing_line(lesson).into_bytes()
  Simulation { session, player, route, report_every_ms, step_ms, downlink }
}

fn Simulation.run(edit self, ms: Int) {
  for _ in 0..ms / @step_ms {
    if @session.is_finished() { return }
    @now_ms += @step_ms
    @session.elapse(@step_ms)
    @player.elapse(@step_ms)

    step_bytes = @route.kbps * @now_ms / 8 - @route.kbps * (@now_ms - @step_ms) / 8
    size = if @route.is_cut { 0 } else { min(step_bytes, @downlink.size) }
    @carried.push_back((@now_ms + @route.down_ms, copy @downlink[..size]))
    @downlink.remove_range(0, size)
    while not @route.is_cut and @carried.first() is some((due_ms, _)) and due_ms <= @now_ms {
      @arrive()
    }

    if @now_ms % @report_every_ms == 0 { @player.report() }
    @uplink.push_back((@now_ms + @route.up_ms, @player.take_output()))

    while not @route.is_cut and @uplink.first() is some((due_ms, _)) and due_ms <= @now_ms {
      @hear()
    }

    while @session.next() is some(delivery) {
      if delivery is :start(segment) | :retreat(segment) {
        kbps = @session.lesson.kbps[segment.quality]
        @check_rise(kbps)
        if @heard_pick_kbps is some(pick) { expect kbps <= pick }
        @started_kbps.push(kbps)
      }

      put_delivery(edit @downlink, @session.lesson, delivery)
    }
  }
}

fn Simulation.arrive(edit self) {
  (_, bytes) = @carried.pop_front() else return
  @player.receive(bytes)
}

fn Simulation.hear(edit self) {
  (_, text) = @uplink.pop_front() else return
  for line in text.lines() {
    match parse_command(line) {
      :ack(number) => @session.acknowledge(number)
      :buffer(left_ms) => @session.report(left_ms)
      :stalled(total_ms) => @session.report_stalled(total_ms)
      :skip(position) => {
        @session.skip(position)
        _ = @unheard_skips.remove(0)
      }
      :seek(position) => {
        @session.seek(position)
        @downlink.extend(seeked_line(position))
      }
      :quality(kbps) => {
        @session.pick_quality(kbps)
        @heard_pick_kbps = kbps
        @started_before_pick = @started_kbps.size
      }
      :stop => @downlink.extend(account_line(@session.account()))
      none => panic("the player sent {line}")
    }
  }
}

fn Simulation.skip(edit self, position: Int) {
  @unheard_skips.push(max(position - @player.playhead, 0))
  @player.skip(position)
}

fn Simulation.skip_within_held(edit self, offset: Int) {
  earliest = @player.earliest_held()
  if earliest < @player.end { @skip(earliest + offset % (@player.end - earliest)) }
}

// Judges a rise by what the player really has left, at the moment that the server starts it. It
// still has whatever it has skipped over, until the server hears of that.
fn Simulation.check_rise(self, kbps: Int) {
  started = @started_kbps.last() else return
  before = min(started, @player.history_kbps.last() else started)
  if @player.pending_seeks == 0 and kbps > before {
    expect @player.left_ms() + @unheard_skips.sum() >= @player.safety_ms
  }
}

// Stops the session, and compares the two accounts.
fn Simulation.settle(edit self) {
  @player.stop()
  @uplink.push_back((@now_ms, @player.take_output()))
  while not @uplink.is_empty() { @hear() }
  while not @carried.is_empty() { @arrive() }
  @player.receive(@downlink)
  @player.check_account()
}

const knots = Lesson { name: "knots", duration_ms: 120_500, segment_ms: 2000, kbps: [40, 200, 800] }

test "on a steady link, a viewing settles at the best quality that fits, and never stalls" {
  // Rising to 200 takes 267, however far away the player is.
  (kbps, lag_ms, best) = each(
    (60, 0, 40),
    (60, 100, 40),
    (240, 100, 40),
    (300, 0, 200),
    (300, 100, 200),
    (400, 100, 200),
    (450, 100, 200),
    (1500, 0, 800),
    (1500, 100, 800),
  )

  route = Route { kbps, up_ms: lag_ms }
  var viewing = Simulation(knots, 3_000_000, route, report_every_ms: 500, step_ms: tick_ms)
  viewing.run(130_000)
  expect viewing.session.is_finished()
  expect viewing.player.history_kbps.is_sorted() and viewing.player.history_kbps.last() == best
  expect viewing.player.stalls == 0 and viewing.session.account().wasted_bytes == 0
  viewing.settle()
}

test "a collapse is ridden out without a stall, and quality comes back afterward" {
  route = Route { kbps: 1500, up_ms: 20 }
  var viewing = Simulation(knots, 1_000_000, route, report_every_ms: 500, step_ms: tick_ms)

  // By 21.5 s, all of the large segment has been sent, so there's nothing to abandon.
  (collapse_ms, retreats) = each((20_000, 1), (20_500, 1), (21_000, 1), (21_500, 0))
  viewing.run(collapse_ms)
  viewing.route.kbps = 100
  viewing.run(30_000)
  expect viewing.player.history_kbps.last() == 40 and viewing.player.retreats == retreats

  viewing.route.kbps = 1500
  viewing.run(30_000)
  expect viewing.player.history_kbps.last() == 800 and viewing.player.stalls == 0
  viewing.settle()
}

test "a link that was far faster than the lesson needs still leaves something to abandon" {
  route = Route { kbps: 1_000_000 }
  var viewing = Simulation(knots, 1_000_000, route, report_every_ms: 500, step_ms: tick_ms)
  viewing.run(60_000)
  viewing.route.kbps = 100
  viewing.run(30_000)
  expect viewing.player.retreats == 1 and viewing.player.stalls == 0
  viewing.settle()
}

test "an outage is one stall, and the account has its length" {
  route = Route { kbps: 10_000, up_ms: 100 }
  var viewing = Simulation(knots, 1_000_000, route, report_every_ms: 500, step_ms: tick_ms)
  viewing.run(20_000)
  viewing.route.kbps = 0
  viewing.run(20_000)
  viewing.route.kbps = 1500
  viewing.run(10_000)
  expect viewing.player.stalls == 1 and viewing.player.stalled_ms > 10_000
  expect viewing.session.account().stalled_ms == viewing.player.stalled_ms
  viewing.settle()
}

test "after an outage, a fast link soon gets its quality back" {
  route = Route { kbps: 1_000_000 }
  var viewing = Simulation(knots, 1_000_000, route, report_every_ms: 500, step_ms: tick_ms)
  viewing.run(10_000)
  viewing.route.kbps = 0
  viewing.run(30_000)
  before = viewing.player.history_kbps.size
  viewing.route.kbps = 1_000_000
  viewing.run(90_000)

  // Rising to 800 takes about 1.2 s worth of 1,067: four segments at 40, and three at 200.
  expect viewing.player.history_kbps[before..].count(kbps => kbps < 800) == 7
  viewing.settle()
}

fn close_rungs(safety_ms: lesson.SafetyMs) -> Lesson {
  Lesson { name: "close", duration_ms: 60_000, segment_ms: 1000, safety_ms, kbps: [50, 100] }
}

test "a distant player's quality rises, but not before it really has the safety mark" {
  lesson = close_rungs(each(2200, 2250, 2300, 2350, 2400, 2450))
  route = Route { kbps: 5000, up_ms: 150, down_ms: 150 }
  var viewing = Simulation(lesson, 1_000_000, route, report_every_ms: 200, step_ms: tick_ms)
  viewing.run(10_000)
  expect viewing.player.history_kbps.last() == 100
  viewing.settle()
}

test "reports that are held up for longer than any round trip so far don't cause a rise" {
  // The player fills up at the lowest quality, and only the last segment shows a fast link.
  route = Route { kbps: 100 }
  var viewing = Simulation(close_rungs(3000), 62_500, route, report_every_ms: 500, step_ms: tick_ms)
  viewing.player.is_paused = true
  while viewing.player.history_kbps.size < 9 { viewing.run(tick_ms) }
  viewing.route.kbps = 5000
  viewing.run(5000)
  expect viewing.player.history_kbps == List.filled(10, 50)

  // Nothing is in flight, so the server can't tell that the player's lines now take 6 s.
  viewing.player.is_paused = false
  viewing.route.up_ms = 6000
  viewing.run(10_000)
  viewing.route.up_ms = 0
  viewing.run(20_000)
  expect viewing.player.history_kbps.last() == 100
  viewing.settle()
}

const ladder: lesson.Ladder = [250, 800, 2400]
const intro = Lesson { name: "intro", duration_ms: 45_000, segment_ms: 2000, kbps: ladder }
const second = Lesson { name: "second", duration_ms: 600_000, segment_ms: 1000, kbps: ladder }
const short = Lesson { name: "short", duration_ms: 600_000, segment_ms: 200, kbps: ladder }

const forklift = Lesson {
  name: "forklift-safety",
  duration_ms: 1_800_000,
  segment_ms: 4000,
  safety_ms: 8000,
  kbps: [300, 750, 1500, 3000, 6000],
}

// Expects no stall after the first 5 s, and the best quality from 20 s on.
fn Simulation.expect_the_best(edit self, until_ms: Int) {
  @run(5000 - @route.up_ms)
  stalls = @player.stalls
  @run(15_000)
  expect @player.history_kbps.last() == @session.lesson.kbps.last()
  @run(until_ms - 20_000)
  expect @player.history_kbps.is_sorted() and @player.stalls == stalls
  @settle()
}

test "a distant viewer soon gets the best quality, and keeps it once its room is full" {
  set_time_limit(120s)
  route = Route(10_000, trip_ms: each(250, 600))
  var viewing = Simulation(each(intro, second, short), 30_000_000, route, report_every_ms: 200)
  viewing.expect_the_best(60_000)
}

test "a distant viewer's first picture is prompt" {
  var viewing = Simulation(forklift, 30_000_000, Route(10_000, trip_ms: 600), report_every_ms: 200)
  viewing.run(3500 - viewing.route.up_ms)
  expect not viewing.player.history_kbps.is_empty()
}

test "a viewer that moves further away gets its quality back, though its link is never idle" {
  route = Route(10_000, trip_ms: each(20, 250))
  var viewing = Simulation(short, each(3_000_000, 30_000_000), route, report_every_ms: 200)
  viewing.run(20_000)
  viewing.route = Route(10_000, trip_ms: 600)
  viewing.run(30_000)
  expect viewing.player.history_kbps.last_items(50).all(kbps => kbps == 2400)
  expect viewing.player.stalls <= 1  // The first few segments are shorter than a round trip.
  viewing.settle()
}

test "a distant viewer with no room left gets its quality back after a slow spell or an outage" {
  var viewing = Simulation(short, 1_400_000, Route(1_000_000, trip_ms: 600), report_every_ms: 200)
  viewing.run(10_000)
  (slow_kbps, spell_ms) = each((600, 70_000), (0, 6000), (0, 30_000))
  viewing.route.kbps = slow_kbps
  viewing.run(spell_ms)
  viewing.route.kbps = 1_000_000
  viewing.run(60_000)
  expect viewing.player.history_kbps.last_items(50).all(kbps => kbps == 2400)
  viewing.settle()
}

type Trip = Int where 0 <= it <= 600
type Times = Int where 2 <= it <= 20

test "on a steady link with speed to spare, no distance or segment length spoils a viewing" (
  trip_ms: Trip,
  segment_ms: lesson.SegmentMs,
  speedup: Times,
  room: Times,
) {
  set_time_limit(120s)
  lesson = Lesson { name: "any", duration_ms: 3_600_000, segment_ms, kbps: [40, 200, 800] }

  // The least room is just what the best quality needs: the safety mark and two segments.
  capacity = 50 * (4000 + 2 * segment_ms) * room
  route = Route(800 * speedup, trip_ms)
  var viewing = Simulation(lesson, capacity, route, report_every_ms: 200, step_ms: 5)

  // The first segment takes a few round trips, and as long as the slowest of these links needs.
  viewing.run(40 * segment_ms / 1600 + 4 * trip_ms + 100)
  expect not viewing.player.history_kbps.is_empty()
  viewing.run(5000)
  stalls = viewing.player.stalls
  viewing.run(40_000 + 2 * segment_ms)
  expect viewing.player.stalls == stalls
  expect viewing.player.history_kbps[30_000 / segment_ms + 2..].all(kbps => kbps == 800)
  viewing.settle()
}

type MarkFrom400msTo2s = Int where 400 <= it <= 2000
type SegmentUpTo1s = Int where 100 <= it <= 1000

test "a small safety mark and little room don't keep a distant viewer stalling" (
  trip_ms: Trip,
  safety_ms: MarkFrom400msTo2s,
  segment_ms: SegmentUpTo1s,
) {
  lesson = Lesson { name: "any", duration_ms: 600_000, segment_ms, safety_ms, kbps: [40, 200, 800] }
  capacity = 100 * (safety_ms + 2 * segment_ms)
  route = Route(10_000, trip_ms)
  var viewing = Simulation(lesson, capacity, route, report_every_ms: 200, step_ms: 5)
  viewing.run(5000)
  stalls = viewing.player.stalls
  viewing.run(30_000)
  expect viewing.player.stalls == stalls
  viewing.settle()
}

test "a distant viewer gets its quality back, even if each segment is a single piece" (
  trip_ms: Trip,
  segment_ms: SegmentUpTo1s,
) {
  lesson = Lesson { name: "any", duration_ms: 600_000, segment_ms, kbps: [32, 400] }
  capacity = 50 * (4000 + 2 * segment_ms)
  route = Route(200, trip_ms)
  var viewing = Simulation(lesson, capacity, route, report_every_ms: 100, step_ms: 5)
  viewing.run(60_000)
  expect viewing.player.history_kbps.last() == 32
  viewing.route.kbps = 10_000
  viewing.run(90_000)
  expect viewing.player.history_kbps.last() == 400
  viewing.settle()
}

fn Simulation.ride_out_slow_spell(edit self, slow_kbps: Int) {
  fast_kbps = replace(edit @route.kbps, slow_kbps)
  @run(60_000)
  @route.kbps = fast_kbps
}

test "quality comes back within 30 s of a slow spell, though segments are just over one piece" {
  set_time_limit(120s)
  long = Lesson { ..second, duration_ms: 1_800_000 }
  (lesson, capacity, slow_kbps, trip_ms) = each(
    (Lesson { ..long, kbps: [33, 96, 256] }, 250_000, 80, 300),
    (Lesson { ..long, kbps: [33, 96, 256] }, 250_000, 80, 600),
    (Lesson { ..long, kbps: [16, 33, 96, 256] }, 250_000, 80, 300),
    (Lesson { ..long, segment_ms: 500, kbps: [66, 200, 600] }, 400_000, 150, 300),
    (Lesson { ..long, segment_ms: 250, kbps: [132, 400, 1200] }, 800_000, 300, 200),
  )

  best = lesson.kbps[lesson.kbps.size - 1]
  var viewing = Simulation(lesson, capacity, Route(10_000, trip_ms), report_every_ms: 250)
  viewing.ride_out_slow_spell(slow_kbps)
  viewing.run(30_000)
  expect viewing.started_kbps.last() == best
  viewing.run(240_000)
  expect viewing.has_kept(best)
  viewing.settle()
}

type WholePieces = Int where 0 <= it <= 2
type Tail = Int where 1 <= it <= 4096
type Ratio = Int where 5 <= it <= 20
type SegmentFrom250msTo2s = Int where 250 <= it <= 2000

test "quality soon comes back after a slow spell, however a segment divides into pieces" (
  trip_ms: Trip,
  segment_ms: SegmentFrom250msTo2s,
  pieces: WholePieces,
  tail: Tail,
  ratio: Ratio,
) {
  set_time_limit(120s)
  lowest = max(8 * (4096 * pieces + tail) / segment_ms + 1, 16)
  best = ratio * lowest
  lesson = Lesson { name: "any", duration_ms: 3_600_000, segment_ms, kbps: [lowest, best] }
  capacity = best * (4000 + 2 * segment_ms) / 8 + 1
  route = Route(20_000, trip_ms)
  var viewing = Simulation(lesson, capacity, route, report_every_ms: 250, step_ms: 5)
  viewing.ride_out_slow_spell(3 * lowest)
  expect viewing.started_kbps.last() == lowest

  // A full player has to play `ratio` segments before a better one fits.
  viewing.run(25_000 + ratio * segment_ms)
  expect viewing.has_kept(best)
  viewing.settle()
}

test "a nearby viewer with plenty of room rides out a fall from 9,000 to 500 kbps" {
  var viewing = Simulation(forklift, 30_000_000, Route(9000, trip_ms: 20), report_every_ms: 200)
  viewing.run(20_000)
  viewing.route.kbps = 500
  viewing.run(70_000)
  expect viewing.player.stalls == 0
  viewing.settle()
}

test "an outage in both directions is timed truly if the player gives its stalled time" {
  var viewing = Simulation(forklift, 600_000, Route(5000, trip_ms: 20), report_every_ms: 200)
  viewing.player.gives_stalled_time = true
  viewing.run(10_000)
  viewing.route.is_cut = true
  viewing.run(30_000)
  viewing.route.is_cut = false
  viewing.run(20_000)
  viewing.settle()
  expect viewing.player.stalled_ms > 15_000
  expect viewing.player.server_account["stalls"] == 1
  expect viewing.player.server_account["stalled_ms"] == viewing.player.stalled_ms
}

test "skipping 10 s at a time costs no wait and no quality" {
  set_time_limit(120s)
  by_ms = each(10_000, -10_000)
  route = Route(12_000, trip_ms: 20)
  var viewing = Simulation(forklift, 30_000_000, route, report_every_ms: 200, keep: 10_000_000)
  viewing.run(30_000)
  for _ in 0..4 {
    viewing.skip(viewing.player.playhead + by_ms)
    viewing.run(15_000)
  }

  viewing.settle()
  expect viewing.player.history_kbps.last() == 6000
  expect viewing.session.account() is Account { switches: 1, retreats: 0, seeks: 4, stalls: 0, .. }
}

test "after a skip to below the safety mark, a faster link only brings a rise once it's back" {
  var viewing = Simulation(forklift, 30_000_000, Route(1200, trip_ms: 20), report_every_ms: 200)
  viewing.run(40_000)
  viewing.route.kbps = 12_000
  viewing.skip(viewing.player.end - 3000)
  while not viewing.unheard_skips.is_empty() { viewing.run(1) }
  expect viewing.started_kbps.last() == 750
  while viewing.player.left_ms() < 8000 {
    expect viewing.started_kbps.last() is some(kbps) and kbps <= 750
    viewing.run(1)
  }

  viewing.run(20_000)
  expect viewing.player.history_kbps.last() == 6000
  viewing.settle()
}

test "a pick gets a quality that the link can only just carry" {
  var viewing = Simulation(forklift, 30_000_000, Route(3500, trip_ms: 20), report_every_ms: 200)
  viewing.run(30_000)
  expect viewing.player.history_kbps.last() == 1500
  viewing.player.pick(3000)
  viewing.run(60_000)
  viewing.settle()
  expect viewing.kbps_since_pick() == [3000]
  expect viewing.session.account() is Account { switches: 2, retreats: 0, stalls: 0, .. }
}

test "a low pick lets the segment that's under way finish, and quality comes back after it" {
  set_time_limit(120s)
  var viewing = Simulation(forklift, 30_000_000, Route(12_000, trip_ms: 20), report_every_ms: 200)
  viewing.run(20_000)
  under_way = viewing.player.history_kbps.size
  viewing.player.pick(750)
  viewing.run(20_000)
  expect viewing.player.history_kbps[under_way - 1..under_way + 2] == [6000, 6000, 750]
  expect viewing.kbps_since_pick() == [750]

  viewing.player.pick(none)
  viewing.run(50_000)
  viewing.settle()
  expect viewing.kbps_since_pick() == [6000]
  expect viewing.session.account() is Account { retreats: 0, stalls: 0, .. }
}

test "a pick that the link can't carry comes whenever the buffer allows, with no stall" {
  var viewing = Simulation(forklift, 30_000_000, Route(3500, trip_ms: 20), report_every_ms: 200)
  viewing.player.pick(6000)
  viewing.run(90_000)
  viewing.settle()
  expect Set.of(viewing.player.history_kbps.last_items(12)) == Set.of([3000, 6000])
  expect viewing.session.account() is Account { retreats: 0, stalls: 0, .. }
}

test "a pick that outruns the window doesn't keep a distant viewer stalling" {
  set_time_limit(120s)
  lesson = Lesson { name: "any", duration_ms: 600_000, segment_ms: 100, kbps: [250, 8000, 40_000] }
  route = Route(100_000, trip_ms: each(400, 600))
  var viewing = Simulation(lesson, 100_000_000, route, report_every_ms: 200, step_ms: 5)
  viewing.run(5000)
  stalls = viewing.player.stalls
  viewing.player.pick(40_000)
  viewing.run(60_000)
  expect viewing.player.history_kbps.has(40_000) and viewing.player.stalls == stalls
  viewing.settle()
}

test "a pick gives way in a collapse, and comes back afterward" {
  route = Route { kbps: 1500, up_ms: 20 }
  var viewing = Simulation(knots, 1_000_000, route, report_every_ms: 500, step_ms: tick_ms)
  viewing.player.pick(800)
  viewing.run(20_500)
  viewing.route.kbps = 100
  viewing.run(30_000)
  expect viewing.player.retreats == 1

  viewing.route.kbps = 900
  viewing.run(30_000)
  expect viewing.player.history_kbps.last() == 800 and viewing.player.stalls == 0
  viewing.settle()
}

// Whether a segment has been started at this bitrate, and so has each one after it.
fn Simulation.has_kept(self, kbps: Int) -> Bool {
  first = @started_kbps.find(kbps) else return false
  @started_kbps[first..].all(started => started == kbps)
}

// The different bitrates that the server has started since it last heard a `quality` line.
fn Simulation.kbps_since_pick(self) -> List<Int> {
  Set.of(@started_kbps[@started_before_pick..]).keys()
}

test "a pick is kept on a link with 5% to spare, at a middling distance" {
  set_time_limit(120s)
  (lesson, pick, kbps, trip_ms, until_ms) = each(
    (forklift, 3000, 3200, 450, 220_000),
    (forklift, 3000, 3150, 450, 220_000),
    (second, 2400, 2600, 105, 180_000),
  )

  var viewing = Simulation(lesson, 30_000_000, Route(kbps, trip_ms), report_every_ms: 250)
  viewing.player.pick(pick)
  viewing.run(until_ms)
  viewing.settle()
  expect viewing.has_kept(pick)
  expect viewing.session.account() is Account { retreats: 0, stalls: 0, .. }
}

test "a pick is kept on a tight link, though its segments are just over one piece" {
  lesson = Lesson { ..second, safety_ms: 500, kbps: [22, 33] }
  route = Route(36, trip_ms: 452)
  var viewing = Simulation(lesson, 26_813, route, report_every_ms: 250)
  viewing.player.pick(33)
  viewing.run(360_000)
  expect viewing.has_kept(33)
  viewing.settle()
}

type SegmentUpTo8s = Int where 100 <= it <= 8000
type Surplus = Int where 5 <= it <= 40  // in percent

test "a link that's 5% faster than a pick keeps it, at any distance and segment length" (
  trip_ms: Trip,
  segment_ms: SegmentUpTo8s,
  surplus: Surplus,
) {
  set_time_limit(120s)
  lesson = Lesson { name: "any", duration_ms: 3_600_000, segment_ms, kbps: [100, 400, 1200] }
  route = Route(4 * (100 + surplus), trip_ms)
  var viewing = Simulation(lesson, 30_000_000, route, report_every_ms: 250, step_ms: 5)
  viewing.player.pick(400)
  viewing.run(30_000)
  left_ms = viewing.player.left_ms()

  // A buffer that shrinks would lose the pick in the end, however long that took.
  viewing.run(20 * segment_ms + 60_000)
  expect viewing.has_kept(400) and viewing.player.retreats == 0
  expect viewing.player.left_ms() > left_ms - segment_ms
  viewing.settle()
}

// Plays the same lesson on the same link twice, and returns the viewing that has the pick.
fn Simulation.expect_no_more_stalls(
  take self,
  pick: Int,
  script: fn(edit Simulation),
) -> Simulation {
  var picked = copy self
  picked.player.pick(pick)
  script(edit picked)
  script(edit self)
  expect picked.player.stalls <= @player.stalls
  picked.settle()
  picked
}

test "a pick that the link can't carry adds no stalls, and still beats the lowest quality" {
  set_time_limit(120s)
  (base, segment_ms, safety_ms, kbps, trip_ms) = each(
    (short, 200, 1000, 500, 300),
    (short, 200, 500, 500, 600),
    (forklift, 100, 4000, 760, 400),
    (forklift, 200, 4000, 760, 600),
    (forklift, 500, 2000, 920, 600),
  )

  lesson = Lesson { ..base, duration_ms: 600_000, segment_ms, safety_ms }
  picked = Simulation(lesson, 30_000_000, Route(kbps, trip_ms), report_every_ms: 250)
    .expect_no_more_stalls(lesson.kbps[lesson.kbps.size - 1], viewing => viewing.run(180_000))
  played_kbps = picked.player.history_kbps[..picked.player.playhead / segment_ms]
  expect played_kbps.sum() > played_kbps.size * lesson.kbps[0]
}

test "a pick that's a little too much for the link gets at least half of the segments" {
  var viewing = Simulation(forklift, 30_000_000, Route(5000, trip_ms: 20), report_every_ms: 250)
  viewing.player.pick(6000)
  viewing.run(120_000)
  viewing.settle()
  history_kbps = viewing.player.history_kbps
  expect viewing.player.stalls == 0
    and 2 * history_kbps.count(kbps => kbps == 6000) >= history_kbps.size
}

test "a pick adds no stalls with tiny segments, or with hardly any room" {
  tiny = Lesson { ..short, segment_ms: 100, safety_ms: 2000, kbps: [17, 21, 41, 157, 240] }
  bare = Lesson { ..short, segment_ms: 250, safety_ms: 2, kbps: [436, 553, 763, 1541, 2342] }
  (lesson, capacity, kbps, trip_ms) = each((tiny, 74_819, 22, 2), (bare, 193_325, 2314, 60))
  _ = Simulation(lesson, capacity, Route(kbps, trip_ms), report_every_ms: 250)
    .expect_no_more_stalls(lesson.kbps[4], viewing => viewing.run(180_000))
}

test "a pick that keeps the link busy doesn't stall for the trip to be timed again" {
  cramped = Lesson { ..short, segment_ms: 249, safety_ms: 560, kbps: [87, 163] }
  sought = Lesson { ..short, segment_ms: 500, safety_ms: 500, kbps: [259, 271] }
  (lesson, capacity, kbps, trip_ms, seek_ms) =
    each((cramped, 28_111, 177, 362, 180_000), (sought, 30_000_000, 322, 226, 20_000))

  route = Route(kbps, trip_ms)
  _ = Simulation(lesson, capacity, route, report_every_ms: 250)
    .expect_no_more_stalls(lesson.kbps[1], viewing => {
      viewing.run(seek_ms)
      viewing.player.seek(0)
      viewing.run(10_000)
    })
}

type LinkKbps = Int where 90 <= it <= 900
type SegmentUpTo2s = Int where 100 <= it <= 2000
type MarkUpTo8s = Int where 100 <= it <= 8000
type RoomMs = Int where 0 <= it <= 30_000

test "on a steady link, picking never gives more stalls than leaving it to the server" (
  trip_ms: Trip,
  segment_ms: SegmentUpTo2s,
  safety_ms: MarkUpTo8s,
  kbps: LinkKbps,
  extra_ms: RoomMs,
  rung: u8,
) {
  set_time_limit(120s)
  lesson = Lesson {
    name: "any",
    duration_ms: 600_000,
    segment_ms,
    safety_ms,
    kbps: [100, 240, 280, 800],
  }

  pick = lesson.kbps[3 - rung % 4]
  capacity = pick * (safety_ms + 2 * segment_ms + extra_ms) / 8
  route = Route(kbps, trip_ms)
  var viewing = Simulation(lesson, capacity, route, report_every_ms: 250, step_ms: 5)
  _ = viewing.expect_no_more_stalls(pick, twin => {
    twin.run(50_000)
    twin.player.seek(100 * segment_ms)
    twin.run(20_000)
  })
}

// The room that README.md gives for this bitrate, and for skips forward of up to `skip_ms`.
fn advised_room(lesson: Lesson, kbps: Int, skip_ms: Int = 0) -> Int {
  (kbps * (lesson.safety_ms + 3 * lesson.segment_ms + 3000 + skip_ms)).ceil_div(8)
}

fn advised_keep(lesson: Lesson, kbps: Int, skip_ms: Int) -> Int {
  skip_ms.ceil_div(lesson.segment_ms) * (kbps * lesson.segment_ms).ceil_div(8)
}

const readme: [u8] = embed "../README.md"

test "README.md's example follows its rule for room" {
  keep = advised_keep(forklift, 6000, 10_000)
  capacity = advised_room(forklift, 6000, 10_000) + keep
  expect readme.contains("`play forklift-safety {capacity} 0 {keep}`")
}

test "README.md's room gets a quality that's close to the one below it, and less does nearby" {
  lesson = Lesson { ..short, duration_ms: 1_800_000, safety_ms: 2000, kbps: [1000, 1100] }
  room = advised_room(lesson, 1100)
  (capacity, trip_ms) = each((room, 130), (room, 300), (room, 600), (330_000, 130))
  var viewing = Simulation(lesson, capacity, Route(10_000, trip_ms), report_every_ms: 250)
  if each(true, false) { viewing.player.pick(1100) }
  viewing.run(5000)
  expect viewing.started_kbps.last() == 1100
  viewing.run(55_000)
  expect viewing.has_kept(1100)
  viewing.settle()
}

test "with README.md's room, a distant viewer with a small mark skips with no stall or drop" {
  set_time_limit(120s)
  lesson = Lesson { ..intro, duration_ms: 1_800_000, safety_ms: 1000 }
  keep = advised_keep(lesson, 2400, 10_000)
  capacity = advised_room(lesson, 2400, 10_000) + keep
  route = Route(3400, trip_ms: 600)
  var viewing = Simulation(lesson, capacity, route, report_every_ms: 250, keep: keep)
  for _ in 0..4 {
    viewing.run(50_000)
    viewing.skip(viewing.player.playhead + 10_000)
  }

  viewing.run(30_000)
  viewing.settle()
  expect viewing.has_kept(2400)
  expect viewing.session.account() is Account { seeks: 4, stalls: 0, .. }
}

type Below = Int where 100 <= it <= 380  // the bitrate below 400
type Skip = Int where 0 <= it <= 10_000

test "with README.md's room, a viewer gets and keeps what its link can sustain, and can skip" (
  trip_ms: Trip,
  segment_ms: SegmentUpTo8s,
  safety_ms: MarkUpTo8s,
  below: Below,
  skip_ms: Skip,
  has_pick: Bool,
) {
  set_time_limit(120s)
  lesson = Lesson { name: "any", duration_ms: 3_600_000, segment_ms, safety_ms, kbps: [below, 400] }
  keep = advised_keep(lesson, 400, skip_ms)

  // A pick needs 5% to spare, and the server's own choice a third, on top of the lines.
  kbps = if has_pick { 426 } else { 560 }
  capacity = advised_room(lesson, 400, skip_ms) + keep
  route = Route(kbps, trip_ms)
  var viewing = Simulation(lesson, capacity, route, report_every_ms: 250, step_ms: 5, keep: keep)
  if has_pick { viewing.player.pick(400) }
  viewing.ride_out_slow_spell(below)

  // That's time to fill the room, which a pick does with only its 5%.
  viewing.run((if has_pick { 25 } else { 5 }) * (safety_ms + 3 * segment_ms + 3000 + skip_ms))
  stalls = viewing.player.stalls
  for by_ms in [-skip_ms, skip_ms, skip_ms] { viewing.skip(viewing.player.playhead + by_ms) }
  viewing.run(3 * segment_ms + 5000)
  expect viewing.has_kept(400) and viewing.player.stalls == stalls
  viewing.settle()
}

type Speed = Int where 0 <= it <= 8
type Ticks = Int where 1 <= it <= 150
type Lag = Int where 0 <= it <= 20
type Spare = Int where 0 <= it <= 40

type Rung = Int where 0 <= it <= 3  // One past the ladder's top stands for `auto`.

type Event =
  | speed(Speed)
  | lags(up: Lag, down: Lag)
  | seek(u16)
  | skip(u16)
  | pick(Rung)
  | pause
  | resume
  | cut
  | restore

test "whatever the link and the viewer do, the rules hold and the lesson can be finished" (
  events: List<(Event, Ticks)>,
  lag: Lag,
  spare: Spare,
  kept: Spare,
  has_short_segments: Bool,
  gives_stalled_time: Bool,
) {
  lesson = Lesson {
    name: "short",
    duration_ms: 15_300,
    segment_ms: if has_short_segments { 200 } else { 1000 },
    safety_ms: 1500,
    kbps: [16, 100, 400],
  }

  keep = kept * kept * 250
  capacity = 2000 + spare * 10_000 + keep
  route = Route { kbps: 10_000, up_ms: lag * tick_ms }
  var viewing =
    Simulation(lesson, capacity, route, report_every_ms: 500, step_ms: tick_ms, keep: keep)
  viewing.player.gives_stalled_time = gives_stalled_time
  viewing.run(2000)
  for (event, ticks) in events {
    if viewing.player.has_everything() and viewing.player.left_ms() == 0 { break }
    match event {
      :speed(level) => viewing.route.kbps = level * level * level * 4
      :lags(up, down) => {
        viewing.route.up_ms = up * tick_ms
        viewing.route.down_ms = down * tick_ms
      }
      :seek(position) => viewing.player.seek(position % lesson.duration_ms)
      :skip(offset) => viewing.skip_within_held(offset)
      :pick(rung) => viewing.player.pick(lesson.kbps.get(rung))
      :pause => viewing.player.is_paused = true
      :resume => viewing.player.is_paused = false
      :cut => viewing.route.is_cut = true
      :restore => viewing.route.is_cut = false
    }

    viewing.run(ticks * tick_ms)
  }

  var stopped_here = copy viewing
  stopped_here.settle()

  viewing.route.kbps = 2000
  viewing.route.is_cut = false
  viewing.player.is_paused = false
  viewing.run(60_000)
  expect viewing.session.is_finished()
  viewing.settle()
}

type Gap = Int where 0 <= it <= 30

test "the rules hold for a viewer that skips again before the server has heard of its last skip" (
  skips: List<(u16, Gap, Speed)>,
  lag: Lag,
  spare: Spare,
  kept: Spare,
) {
  lesson = Lesson {
    name: "any",
    duration_ms: 3_600_000,
    segment_ms: 500,
    safety_ms: 1000,
    kbps: [16, 100, 400],
  }

  keep = kept * kept * 100
  capacity = 1000 + spare * 5000 + keep
  route = Route { kbps: 10_000, up_ms: lag * tick_ms, down_ms: lag * tick_ms }
  var viewing =
    Simulation(lesson, capacity, route, report_every_ms: 500, step_ms: tick_ms, keep: keep)
  viewing.player.gives_stalled_time = true
  viewing.run(3000)
  for (offset, gap, level) in skips {
    viewing.skip_within_held(offset)
    viewing.route.kbps = level * level * level * 4
    viewing.run(gap * tick_ms)
  }

  viewing.settle()
}
