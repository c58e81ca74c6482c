// Viewings on a steady link with no pick, near and far.
import ../lesson { Lesson, SegmentMs }
import ./samples { SegmentUpTo1s, Trip, forklift, intro, knots, second, short }
import ./simulation { Route, Simulation, tick_ms }

test "on a steady link, a viewing settles at the best quality that fits, and never stalls" {
  // Rising to 200 takes 267, however far away the player is.
  (kbps, lag_ms, best) = each(
    (60, 0, 40),
    (60, 100, 40),
    (240, 100, 40),
    (300, 0, 200),
    (300, 100, 200),
    (400, 100, 200),
    (450, 100, 200),
    (1500, 0, 800),
    (1500, 100, 800),
  )

  route = Route { kbps, up_ms: lag_ms }
  var viewing = Simulation(knots, 3_000_000, route, report_every_ms: 500, step_ms: tick_ms)
  viewing.run(130_000)
  expect viewing.session.is_finished()
  expect viewing.player.history_kbps.is_sorted() and viewing.player.history_kbps.last() == best
  expect viewing.player.stalls == 0 and viewing.session.account().wasted_bytes == 0
  viewing.settle()
}

test "a distant viewer's first picture is prompt" {
  var viewing = Simulation(forklift, 30_000_000, Route(10_000, trip_ms: 600), report_every_ms: 200)
  viewing.run(3500 - viewing.route.up_ms)
  expect not viewing.player.history_kbps.is_empty()
}

// Expects no stall after the first 5 s, and the best quality from 20 s on.
fn Simulation.expect_the_best(edit self, until_ms: Int) {
  @run(5000 - @route.up_ms)
  stalls = @player.stalls
  @run(15_000)
  expect @player.history_kbps.last() == @session.lesson.kbps.last()
  @run(until_ms - 20_000)
  expect @player.history_kbps.is_sorted() and @player.stalls == stalls
  @settle()
}

test "a distant viewer soon gets the best quality, and keeps it once its room is full" {
  set_time_limit(120s)
  route = Route(10_000, trip_ms: each(250, 600))
  var viewing = Simulation(each(intro, second, short), 30_000_000, route, report_every_ms: 200)
  viewing.expect_the_best(60_000)
}

type Times = Int where 2 <= it <= 20

test "on a steady link with speed to spare, no distance or segment length spoils a viewing" (
  trip_ms: Trip,
  segment_ms: SegmentMs,
  speedup: Times,
  room: Times,
) {
  set_time_limit(120s)
  lesson = Lesson { name: "any", duration_ms: 3_600_000, segment_ms, kbps: [40, 200, 800] }

  // The least room is just what the best quality needs: the safety mark and two segments.
  capacity = 50 * (4000 + 2 * segment_ms) * room
  route = Route(800 * speedup, trip_ms)
  var viewing = Simulation(lesson, capacity, route, report_every_ms: 200, step_ms: 5)

  // The first segment takes a few round trips, and as long as the slowest of these links needs.
  viewing.run(40 * segment_ms / 1600 + 4 * trip_ms + 100)
  expect not viewing.player.history_kbps.is_empty()
  viewing.run(5000)
  stalls = viewing.player.stalls
  viewing.run(40_000 + 2 * segment_ms)
  expect viewing.player.stalls == stalls
  expect viewing.player.history_kbps[30_000 / segment_ms + 2..].all(kbps => kbps == 800)
  viewing.settle()
}

type MarkFrom400msTo2s = Int where 400 <= it <= 2000

test "a small safety mark and little room don't keep a distant viewer stalling" (
  trip_ms: Trip,
  safety_ms: MarkFrom400msTo2s,
  segment_ms: SegmentUpTo1s,
) {
  lesson = Lesson { name: "any", duration_ms: 600_000, segment_ms, safety_ms, kbps: [40, 200, 800] }
  capacity = 100 * (safety_ms + 2 * segment_ms)
  route = Route(10_000, trip_ms)
  var viewing = Simulation(lesson, capacity, route, report_every_ms: 200, step_ms: 5)
  viewing.run(5000)
  stalls = viewing.player.stalls
  viewing.run(30_000)
  expect viewing.player.stalls == stalls
  viewing.settle()
}
