// Viewings with enough room to get the best quality and to skip, mostly by README.md's rule.
import ../account { Account }
import ../lesson { Lesson }
import ./samples { MarkUpTo8s, SegmentUpTo8s, Trip, forklift, intro, short }
import ./simulation { Route, Simulation }

const readme: [u8] = embed "../../README.md"

// The room that README.md gives for this bitrate, and for skips forward of up to `skip_ms`.
fn advised_room(lesson: Lesson, kbps: Int, skip_ms: Int = 0) -> Int {
  (kbps * (lesson.safety_ms + 3 * lesson.segment_ms + 3000 + skip_ms)).ceil_div(8)
}

fn advised_keep(lesson: Lesson, kbps: Int, skip_ms: Int) -> Int {
  skip_ms.ceil_div(lesson.segment_ms) * (kbps * lesson.segment_ms).ceil_div(8)
}

test "README.md's example follows its rule for room" {
  keep = advised_keep(forklift, 6000, 10_000)
  capacity = advised_room(forklift, 6000, 10_000) + keep
  expect readme.contains("`play forklift-safety {capacity} 0 {keep}`")
}

test "README.md's room gets a quality that's close to the one below it, and less does nearby" {
  lesson = Lesson { ..short, duration_ms: 1_800_000, safety_ms: 2000, kbps: [1000, 1100] }
  room = advised_room(lesson, 1100)
  (capacity, trip_ms) = each((room, 130), (room, 300), (room, 600), (330_000, 130))
  var viewing = Simulation(lesson, capacity, Route(10_000, trip_ms), report_every_ms: 250)
  if each(true, false) { viewing.player.pick(1100) }
  viewing.run(5000)
  expect viewing.started_kbps.last() == 1100
  viewing.run(55_000)
  expect viewing.has_kept(1100)
  viewing.settle()
}

test "skipping 10 s at a time costs no wait and no quality" {
  set_time_limit(120s)
  by_ms = each(10_000, -10_000)
  route = Route(12_000, trip_ms: 20)
  var viewing = Simulation(forklift, 30_000_000, route, report_every_ms: 200, keep: 10_000_000)
  viewing.run(30_000)
  for _ in 0..4 {
    viewing.skip(viewing.player.playhead + by_ms)
    viewing.run(15_000)
  }

  viewing.settle()
  expect viewing.player.history_kbps.last() == 6000
  expect viewing.session.account() is Account { switches: 1, retreats: 0, seeks: 4, stalls: 0, .. }
}

test "with README.md's room, a distant viewer with a small mark skips with no stall or drop" {
  set_time_limit(120s)
  lesson = Lesson { ..intro, duration_ms: 1_800_000, safety_ms: 1000 }
  keep = advised_keep(lesson, 2400, 10_000)
  capacity = advised_room(lesson, 2400, 10_000) + keep
  route = Route(3400, trip_ms: 600)
  var viewing = Simulation(lesson, capacity, route, report_every_ms: 250, keep: keep)
  for _ in 0..4 {
    viewing.run(50_000)
    viewing.skip(viewing.player.playhead + 10_000)
  }

  viewing.run(30_000)
  viewing.settle()
  expect viewing.has_kept(2400)
  expect viewing.session.account() is Account { seeks: 4, stalls: 0, .. }
}

type Below = Int where 100 <= it <= 380  // the bitrate below 400
type Skip = Int where 0 <= it <= 10_000

test "with README.md's room, a viewer gets and keeps what its link can sustain, and can skip" (
  trip_ms: Trip,
  segment_ms: SegmentUpTo8s,
  safety_ms: MarkUpTo8s,
  below: Below,
  skip_ms: Skip,
  has_pick: Bool,
) {
  set_time_limit(120s)
  lesson = Lesson { name: "any", duration_ms: 3_600_000, segment_ms, safety_ms, kbps: [below, 400] }
  keep = advised_keep(lesson, 400, skip_ms)

  // A pick needs 5% to spare, and the server's own choice a third, on top of the lines.
  kbps = if has_pick { 426 } else { 560 }
  capacity = advised_room(lesson, 400, skip_ms) + keep
  route = Route(kbps, trip_ms)
  var viewing = Simulation(lesson, capacity, route, report_every_ms: 250, step_ms: 5, keep: keep)
  if has_pick { viewing.player.pick(400) }
  viewing.ride_out_slow_spell(below)

  // That's time to fill the room, which a pick does with only its 5%.
  viewing.run((if has_pick { 25 } else { 5 }) * (safety_ms + 3 * segment_ms + 3000 + skip_ms))
  stalls = viewing.player.stalls
  for by_ms in [-skip_ms, skip_ms, skip_ms] { viewing.skip(viewing.player.playhead + by_ms) }
  viewing.run(3 * segment_ms + 5000)
  expect viewing.has_kept(400) and viewing.player.stalls == stalls
  viewing.settle()
}
