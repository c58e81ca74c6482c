import tasks

test "the stopwatch loses no fractions of a millisecond" {
  var stopwatch = Stopwatch { started: Clock.monotonic() }, total_ms = 0
  for _ in 0..10 {
    _ = tasks.sleep(1500us)
    total_ms += stopwatch.lap_ms()
    expect total_ms == (Clock.monotonic() - stopwatch.started).ms()
  }
}
