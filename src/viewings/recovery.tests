// Viewings on a link that collapses, slows down, is cut or gets longer.
import ../lesson { Lesson }
import ./samples { SegmentUpTo1s, Trip, forklift, knots, second, short }
import ./simulation { Route, Simulation, tick_ms }

test "a collapse is ridden out without a stall, and quality comes back afterward" {
  route = Route { kbps: 1500, up_ms: 20 }
  var viewing = Simulation(knots, 1_000_000, route, report_every_ms: 500, step_ms: tick_ms)

  // By 21.5 s, all of the large segment has been sent, so there's nothing to abandon.
  (collapse_ms, retreats) = each((20_000, 1), (20_500, 1), (21_000, 1), (21_500, 0))
  viewing.run(collapse_ms)
  viewing.route.kbps = 100
  viewing.run(30_000)
  expect viewing.player.history_kbps.last() == 40 and viewing.player.retreats == retreats

  viewing.route.kbps = 1500
  viewing.run(30_000)
  expect viewing.player.history_kbps.last() == 800 and viewing.player.stalls == 0
  viewing.settle()
}

test "a link that was far faster than the lesson needs still leaves something to abandon" {
  route = Route { kbps: 1_000_000 }
  var viewing = Simulation(knots, 1_000_000, route, report_every_ms: 500, step_ms: tick_ms)
  viewing.run(60_000)
  viewing.route.kbps = 100
  viewing.run(30_000)
  expect viewing.player.retreats == 1 and viewing.player.stalls == 0
  viewing.settle()
}

test "a nearby viewer with plenty of room rides out a fall from 9,000 to 500 kbps" {
  var viewing = Simulation(forklift, 30_000_000, Route(9000, trip_ms: 20), report_every_ms: 200)
  viewing.run(20_000)
  viewing.route.kbps = 500
  viewing.run(70_000)
  expect viewing.player.stalls == 0
  viewing.settle()
}

test "an outage is one stall, and the account has its length" {
  route = Route { kbps: 10_000, up_ms: 100 }
  var viewing = Simulation(knots, 1_000_000, route, report_every_ms: 500, step_ms: tick_ms)
  viewing.run(20_000)
  viewing.route.kbps = 0
  viewing.run(20_000)
  viewing.route.kbps = 1500
  viewing.run(10_000)
  expect viewing.player.stalls == 1 and viewing.player.stalled_ms > 10_000
  expect viewing.session.account().stalled_ms == viewing.player.stalled_ms
  viewing.settle()
}

test "an outage in both directions is timed truly if the player gives its stalled time" {
  var viewing = Simulation(forklift, 600_000, Route(5000, trip_ms: 20), report_every_ms: 200)
  viewing.player.gives_stalled_time = true
  viewing.run(10_000)
  viewing.route.is_cut = true
  viewing.run(30_000)
  viewing.route.is_cut = false
  viewing.run(20_000)
  viewing.settle()
  expect viewing.player.stalled_ms > 15_000
  expect viewing.player.server_account["stalls"] == 1
  expect viewing.player.server_account["stalled_ms"] == viewing.player.stalled_ms
}

test "after an outage, a fast link soon gets its quality back" {
  route = Route { kbps: 1_000_000 }
  var viewing = Simulation(knots, 1_000_000, route, report_every_ms: 500, step_ms: tick_ms)
  viewing.run(10_000)
  viewing.route.kbps = 0
  viewing.run(30_000)
  before = viewing.player.history_kbps.size
  viewing.route.kbps = 1_000_000
  viewing.run(90_000)

  // Rising to 800 takes about 1.2 s worth of 1,067: four segments at 40, and three at 200.
  expect viewing.player.history_kbps[before..].count(kbps => kbps < 800) == 7
  viewing.settle()
}

test "a viewer that moves further away gets its quality back, though its link is never idle" {
  route = Route(10_000, trip_ms: each(20, 250))
  var viewing = Simulation(short, each(3_000_000, 30_000_000), route, report_every_ms: 200)
  viewing.run(20_000)
  viewing.route = Route(10_000, trip_ms: 600)
  viewing.run(30_000)
  expect viewing.player.history_kbps.last_items(50).all(kbps => kbps == 2400)
  expect viewing.player.stalls <= 1  // The first few segments are shorter than a round trip.
  viewing.settle()
}

test "a distant viewer with no room left gets its quality back after a slow spell or an outage" {
  var viewing = Simulation(short, 1_400_000, Route(1_000_000, trip_ms: 600), report_every_ms: 200)
  viewing.run(10_000)
  (slow_kbps, spell_ms) = each((600, 70_000), (0, 6000), (0, 30_000))
  viewing.route.kbps = slow_kbps
  viewing.run(spell_ms)
  viewing.route.kbps = 1_000_000
  viewing.run(60_000)
  expect viewing.player.history_kbps.last_items(50).all(kbps => kbps == 2400)
  viewing.settle()
}

test "a distant viewer gets its quality back, even if each segment is a single piece" (
  trip_ms: Trip,
  segment_ms: SegmentUpTo1s,
) {
  lesson = Lesson { name: "any", duration_ms: 600_000, segment_ms, kbps: [32, 400] }
  capacity = 50 * (4000 + 2 * segment_ms)
  route = Route(200, trip_ms)
  var viewing = Simulation(lesson, capacity, route, report_every_ms: 100, step_ms: 5)
  viewing.run(60_000)
  expect viewing.player.history_kbps.last() == 32
  viewing.route.kbps = 10_000
  viewing.run(90_000)
  expect viewing.player.history_kbps.last() == 400
  viewing.settle()
}

test "quality comes back within 30 s of a slow spell, though segments are just over one piece" {
  set_time_limit(120s)
  long = Lesson { ..second, duration_ms: 1_800_000 }
  (lesson, capacity, slow_kbps, trip_ms) = each(
    (Lesson { ..long, kbps: [33, 96, 256] }, 250_000, 80, 300),
    (Lesson { ..long, kbps: [33, 96, 256] }, 250_000, 80, 600),
    (Lesson { ..long, kbps: [16, 33, 96, 256] }, 250_000, 80, 300),
    (Lesson { ..long, segment_ms: 500, kbps: [66, 200, 600] }, 400_000, 150, 300),
    (Lesson { ..long, segment_ms: 250, kbps: [132, 400, 1200] }, 800_000, 300, 200),
  )

  best = lesson.kbps[lesson.kbps.size - 1]
  var viewing = Simulation(lesson, capacity, Route(10_000, trip_ms), report_every_ms: 250)
  viewing.ride_out_slow_spell(slow_kbps)
  viewing.run(30_000)
  expect viewing.started_kbps.last() == best
  viewing.run(240_000)
  expect viewing.has_kept(best)
  viewing.settle()
}

type WholePieces = Int where 0 <= it <= 2
type Tail = Int where 1 <= it <= 4096
type Ratio = Int where 5 <= it <= 20
type SegmentFrom250msTo2s = Int where 250 <= it <= 2000

test "quality soon comes back after a slow spell, however a segment divides into pieces" (
  trip_ms: Trip,
  segment_ms: SegmentFrom250msTo2s,
  pieces: WholePieces,
  tail: Tail,
  ratio: Ratio,
) {
  set_time_limit(120s)
  lowest = max(8 * (4096 * pieces + tail) / segment_ms + 1, 16)
  best = ratio * lowest
  lesson = Lesson { name: "any", duration_ms: 3_600_000, segment_ms, kbps: [lowest, best] }
  capacity = best * (4000 + 2 * segment_ms) / 8 + 1
  route = Route(20_000, trip_ms)
  var viewing = Simulation(lesson, capacity, route, report_every_ms: 250, step_ms: 5)
  viewing.ride_out_slow_spell(3 * lowest)
  expect viewing.started_kbps.last() == lowest

  // A full player has to play `ratio` segments before a better one fits.
  viewing.run(25_000 + ratio * segment_ms)
  expect viewing.has_kept(best)
  viewing.settle()
}
