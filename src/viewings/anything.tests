// Viewings in which the link and the viewer do anything at all, and the rules still have to hold.
import ../lesson { Lesson }
import ./simulation { Route, Simulation, tick_ms }

type Speed = Int where 0 <= it <= 8
type Ticks = Int where 1 <= it <= 150
type Lag = Int where 0 <= it <= 20
type Spare = Int where 0 <= it <= 40

type Rung = Int where 0 <= it <= 3  // One past the ladder's top stands for `auto`.

type Event =
  | speed(Speed)
  | lags(up: Lag, down: Lag)
  | seek(u16)
  | skip(u16)
  | pick(Rung)
  | pause
  | resume
  | cut
  | restore

test "whatever the link and the viewer do, the rules hold and the lesson can be finished" (
  events: List<(Event, Ticks)>,
  lag: Lag,
  spare: Spare,
  kept: Spare,
  has_short_segments: Bool,
  gives_stalled_time: Bool,
) {
  lesson = Lesson {
    name: "short",
    duration_ms: 15_300,
    segment_ms: if has_short_segments { 200 } else { 1000 },
    safety_ms: 1500,
    kbps: [16, 100, 400],
  }

  keep = kept * kept * 250
  capacity = 2000 + spare * 10_000 + keep
  route = Route { kbps: 10_000, up_ms: lag * tick_ms }
  var viewing =
    Simulation(lesson, capacity, route, report_every_ms: 500, step_ms: tick_ms, keep: keep)
  viewing.player.gives_stalled_time = gives_stalled_time
  viewing.run(2000)
  for (event, ticks) in events {
    if viewing.player.has_everything() and viewing.player.left_ms() == 0 { break }
    match event {
      :speed(level) => viewing.route.kbps = level * level * level * 4
      :lags(up, down) => {
        viewing.route.up_ms = up * tick_ms
        viewing.route.down_ms = down * tick_ms
      }
      :seek(position) => viewing.player.seek(position % lesson.duration_ms)
      :skip(offset) => viewing.skip_within_held(offset)
      :pick(rung) => viewing.player.pick(lesson.kbps.get(rung))
      :pause => viewing.player.is_paused = true
      :resume => viewing.player.is_paused = false
      :cut => viewing.route.is_cut = true
      :restore => viewing.route.is_cut = false
    }

    viewing.run(ticks * tick_ms)
  }

  var stopped_here = copy viewing
  stopped_here.settle()

  viewing.route.kbps = 2000
  viewing.route.is_cut = false
  viewing.player.is_paused = false
  viewing.run(60_000)
  expect viewing.session.is_finished()
  viewing.settle()
}

type Gap = Int where 0 <= it <= 30

test "the rules hold for a viewer that skips again before the server has heard of its last skip" (
  skips: List<(u16, Gap, Speed)>,
  lag: Lag,
  spare: Spare,
  kept: Spare,
) {
  lesson = Lesson {
    name: "any",
    duration_ms: 3_600_000,
    segment_ms: 500,
    safety_ms: 1000,
    kbps: [16, 100, 400],
  }

  keep = kept * kept * 100
  capacity = 1000 + spare * 5000 + keep
  route = Route { kbps: 10_000, up_ms: lag * tick_ms, down_ms: lag * tick_ms }
  var viewing =
    Simulation(lesson, capacity, route, report_every_ms: 500, step_ms: tick_ms, keep: keep)
  viewing.player.gives_stalled_time = true
  viewing.run(3000)
  for (offset, gap, level) in skips {
    viewing.skip_within_held(offset)
    viewing.route.kbps = level * level * level * 4
    viewing.run(gap * tick_ms)
  }

  viewing.settle()
}
