test "short steps count in full, and a hold-up counts as one step" {
  start = Clock.monotonic()
  var watch = Stopwatch.new(1s, start)
  watch.tick(start + 300ms)
  watch.tick(start + 1300ms)
  expect watch.elapsed == 1300ms
  watch.tick(start + 1h)
  expect watch.elapsed == 2300ms
  watch.tick(start + 1h + 5ms)
  expect watch.elapsed == 2305ms
}
