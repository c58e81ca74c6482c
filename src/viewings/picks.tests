// Viewings in which the viewer picks a quality.
import ../account { Account }
import ../lesson { Lesson }
import ./samples { MarkUpTo8s, SegmentUpTo8s, Trip, forklift, knots, second, short }
import ./simulation { Route, Simulation, tick_ms }

// ## Getting a pick, and keeping it

test "a pick gets a quality that the link can only just carry" {
  var viewing = Simulation(forklift, 30_000_000, Route(3500, trip_ms: 20), report_every_ms: 200)
  viewing.run(30_000)
  expect viewing.player.history_kbps.last() == 1500
  viewing.player.pick(3000)
  viewing.run(60_000)
  viewing.settle()
  expect viewing.kbps_since_pick() == [3000]
  expect viewing.session.account() is Account { switches: 2, retreats: 0, stalls: 0, .. }
}

test "a low pick lets the segment that's under way finish, and quality comes back after it" {
  set_time_limit(120s)
  var viewing = Simulation(forklift, 30_000_000, Route(12_000, trip_ms: 20), report_every_ms: 200)
  viewing.run(20_000)
  under_way = viewing.player.history_kbps.size
  viewing.player.pick(750)
  viewing.run(20_000)
  expect viewing.player.history_kbps[under_way - 1..under_way + 2] == [6000, 6000, 750]
  expect viewing.kbps_since_pick() == [750]

  viewing.player.pick(none)
  viewing.run(50_000)
  viewing.settle()
  expect viewing.kbps_since_pick() == [6000]
  expect viewing.session.account() is Account { retreats: 0, stalls: 0, .. }
}

test "a pick gives way in a collapse, and comes back afterward" {
  route = Route { kbps: 1500, up_ms: 20 }
  var viewing = Simulation(knots, 1_000_000, route, report_every_ms: 500, step_ms: tick_ms)
  viewing.player.pick(800)
  viewing.run(20_500)
  viewing.route.kbps = 100
  viewing.run(30_000)
  expect viewing.player.retreats == 1

  viewing.route.kbps = 900
  viewing.run(30_000)
  expect viewing.player.history_kbps.last() == 800 and viewing.player.stalls == 0
  viewing.settle()
}

test "a pick is kept on a link with 5% to spare, at a middling distance" {
  set_time_limit(120s)
  (lesson, pick, kbps, trip_ms, until_ms) = each(
    (forklift, 3000, 3200, 450, 220_000),
    (forklift, 3000, 3150, 450, 220_000),
    (second, 2400, 2600, 105, 180_000),
  )

  var viewing = Simulation(lesson, 30_000_000, Route(kbps, trip_ms), report_every_ms: 250)
  viewing.player.pick(pick)
  viewing.run(until_ms)
  viewing.settle()
  expect viewing.has_kept(pick)
  expect viewing.session.account() is Account { retreats: 0, stalls: 0, .. }
}

test "a pick is kept on a tight link, though its segments are just over one piece" {
  lesson = Lesson { ..second, safety_ms: 500, kbps: [22, 33] }
  route = Route(36, trip_ms: 452)
  var viewing = Simulation(lesson, 26_813, route, report_every_ms: 250)
  viewing.player.pick(33)
  viewing.run(360_000)
  expect viewing.has_kept(33)
  viewing.settle()
}

type Surplus = Int where 5 <= it <= 40  // in percent

test "a link that's 5% faster than a pick keeps it, at any distance and segment length" (
  trip_ms: Trip,
  segment_ms: SegmentUpTo8s,
  surplus: Surplus,
) {
  set_time_limit(120s)
  lesson = Lesson { name: "any", duration_ms: 3_600_000, segment_ms, kbps: [100, 400, 1200] }
  route = Route(4 * (100 + surplus), trip_ms)
  var viewing = Simulation(lesson, 30_000_000, route, report_every_ms: 250, step_ms: 5)
  viewing.player.pick(400)
  viewing.run(30_000)
  left_ms = viewing.player.left_ms()

  // A buffer that shrinks would lose the pick in the end, however long that took.
  viewing.run(20 * segment_ms + 60_000)
  expect viewing.has_kept(400) and viewing.player.retreats == 0
  expect viewing.player.left_ms() > left_ms - segment_ms
  viewing.settle()
}

// ## A pick that risks a stall

// Plays the same lesson on the same link twice, and returns the viewing that has the pick.
fn Simulation.expect_no_more_stalls(
  take self,
  pick: Int,
  script: fn(edit Simulation),
) -> Simulation {
  var picked = copy self
  picked.player.pick(pick)
  script(edit picked)
  script(edit self)
  expect picked.player.stalls <= @player.stalls
  picked.settle()
  picked
}

test "a pick that the link can't carry comes whenever the buffer allows, with no stall" {
  var viewing = Simulation(forklift, 30_000_000, Route(3500, trip_ms: 20), report_every_ms: 200)
  viewing.player.pick(6000)
  viewing.run(90_000)
  viewing.settle()
  expect Set.of(viewing.player.history_kbps.last_items(12)) == Set.of([3000, 6000])
  expect viewing.session.account() is Account { retreats: 0, stalls: 0, .. }
}

test "a pick that's a little too much for the link gets at least half of the segments" {
  var viewing = Simulation(forklift, 30_000_000, Route(5000, trip_ms: 20), report_every_ms: 250)
  viewing.player.pick(6000)
  viewing.run(120_000)
  viewing.settle()
  history_kbps = viewing.player.history_kbps
  expect viewing.player.stalls == 0
    and 2 * history_kbps.count(kbps => kbps == 6000) >= history_kbps.size
}

test "a pick that outruns the window doesn't keep a distant viewer stalling" {
  set_time_limit(120s)
  lesson = Lesson { name: "any", duration_ms: 600_000, segment_ms: 100, kbps: [250, 8000, 40_000] }
  route = Route(100_000, trip_ms: each(400, 600))
  var viewing = Simulation(lesson, 100_000_000, route, report_every_ms: 200, step_ms: 5)
  viewing.run(5000)
  stalls = viewing.player.stalls
  viewing.player.pick(40_000)
  viewing.run(60_000)
  expect viewing.player.history_kbps.has(40_000) and viewing.player.stalls == stalls
  viewing.settle()
}

test "a pick that the link can't carry adds no stalls, and still beats the lowest quality" {
  set_time_limit(120s)
  (base, segment_ms, safety_ms, kbps, trip_ms) = each(
    (short, 200, 1000, 500, 300),
    (short, 200, 500, 500, 600),
    (forklift, 100, 4000, 760, 400),
    (forklift, 200, 4000, 760, 600),
    (forklift, 500, 2000, 920, 600),
  )

  lesson = Lesson { ..base, duration_ms: 600_000, segment_ms, safety_ms }
  picked = Simulation(lesson, 30_000_000, Route(kbps, trip_ms), report_every_ms: 250)
    .expect_no_more_stalls(lesson.kbps[lesson.kbps.size - 1], viewing => viewing.run(180_000))
  played_kbps = picked.player.history_kbps[..picked.player.playhead / segment_ms]
  expect played_kbps.sum() > played_kbps.size * lesson.kbps[0]
}

test "a pick adds no stalls with tiny segments, or with hardly any room" {
  tiny = Lesson { ..short, segment_ms: 100, safety_ms: 2000, kbps: [17, 21, 41, 157, 240] }
  bare = Lesson { ..short, segment_ms: 250, safety_ms: 2, kbps: [436, 553, 763, 1541, 2342] }
  (lesson, capacity, kbps, trip_ms) = each((tiny, 74_819, 22, 2), (bare, 193_325, 2314, 60))
  _ = Simulation(lesson, capacity, Route(kbps, trip_ms), report_every_ms: 250)
    .expect_no_more_stalls(lesson.kbps[4], viewing => viewing.run(180_000))
}

test "a pick that keeps the link busy doesn't stall for the trip to be timed again" {
  cramped = Lesson { ..short, segment_ms: 249, safety_ms: 560, kbps: [87, 163] }
  sought = Lesson { ..short, segment_ms: 500, safety_ms: 500, kbps: [259, 271] }
  (lesson, capacity, kbps, trip_ms, seek_ms) =
    each((cramped, 28_111, 177, 362, 180_000), (sought, 30_000_000, 322, 226, 20_000))

  route = Route(kbps, trip_ms)
  _ = Simulation(lesson, capacity, route, report_every_ms: 250)
    .expect_no_more_stalls(lesson.kbps[1], viewing => {
      viewing.run(seek_ms)
      viewing.player.seek(0)
      viewing.run(10_000)
    })
}

type LinkKbps = Int where 90 <= it <= 900
type SegmentUpTo2s = Int where 100 <= it <= 2000
type RoomMs = Int where 0 <= it <= 30_000

test "on a steady link, picking never gives more stalls than leaving it to the server" (
  trip_ms: Trip,
  segment_ms: SegmentUpTo2s,
  safety_ms: MarkUpTo8s,
  kbps: LinkKbps,
  extra_ms: RoomMs,
  rung: u8,
) {
  set_time_limit(120s)
  lesson = Lesson {
    name: "any",
    duration_ms: 600_000,
    segment_ms,
    safety_ms,
    kbps: [100, 240, 280, 800],
  }

  pick = lesson.kbps[3 - rung % 4]
  capacity = pick * (safety_ms + 2 * segment_ms + extra_ms) / 8
  route = Route(kbps, trip_ms)
  var viewing = Simulation(lesson, capacity, route, report_every_ms: 250, step_ms: 5)
  _ = viewing.expect_no_more_stalls(pick, twin => {
    twin.run(50_000)
    twin.player.seek(100 * segment_ms)
    twin.run(20_000)
  })
}
