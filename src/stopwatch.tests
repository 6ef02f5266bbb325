import unix { FakeProcess }

test "the time that the machine spends suspended is counted" with Process = FakeProcess.new() {
  watch = Stopwatch.start()
  Process.time_asleep = 1h
  expect watch.elapsed() == 1h
}
