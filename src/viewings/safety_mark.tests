// Viewings in which the server could easily rise too soon. The simulation checks each rise.
import ../lesson { Lesson, SafetyMs }
import ./samples { forklift }
import ./simulation { Route, Simulation, tick_ms }

fn close_rungs(safety_ms: SafetyMs) -> Lesson {
  Lesson { name: "close", duration_ms: 60_000, segment_ms: 1000, safety_ms, kbps: [50, 100] }
}

test "a distant player's quality rises, but not before it really has the safety mark" {
  lesson = close_rungs(each(2200, 2250, 2300, 2350, 2400, 2450))
  route = Route { kbps: 5000, up_ms: 150, down_ms: 150 }
  var viewing = Simulation(lesson, 1_000_000, route, report_every_ms: 200, step_ms: tick_ms)
  viewing.run(10_000)
  expect viewing.player.history_kbps.last() == 100
  viewing.settle()
}

test "reports that are held up for longer than any round trip so far don't cause a rise" {
  // The player fills up at the lowest quality, and only the last segment shows a fast link.
  route = Route { kbps: 100 }
  var viewing = Simulation(close_rungs(3000), 62_500, route, report_every_ms: 500, step_ms: tick_ms)
  viewing.player.is_paused = true
  while viewing.player.history_kbps.size < 9 { viewing.run(tick_ms) }
  viewing.route.kbps = 5000
  viewing.run(5000)
  expect viewing.player.history_kbps == List.filled(10, 50)

  // Nothing is in flight, so the server can't tell that the player's lines now take 6 s.
  viewing.player.is_paused = false
  viewing.route.up_ms = 6000
  viewing.run(10_000)
  viewing.route.up_ms = 0
  viewing.run(20_000)
  expect viewing.player.history_kbps.last() == 100
  viewing.settle()
}

test "after a skip to below the safety mark, a faster link only brings a rise once it's back" {
  var viewing = Simulation(forklift, 30_000_000, Route(1200, trip_ms: 20), report_every_ms: 200)
  viewing.run(40_000)
  viewing.route.kbps = 12_000
  viewing.skip(viewing.player.end - 3000)
  while not viewing.unheard_skips.is_empty() { viewing.run(1) }
  expect viewing.started_kbps.last() == 750
  while viewing.player.left_ms() < 8000 {
    expect viewing.started_kbps.last() is some(kbps) and kbps <= 750
    viewing.run(1)
  }

  viewing.run(20_000)
  expect viewing.player.history_kbps.last() == 6000
  viewing.settle()
}
