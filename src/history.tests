const beat = 5s

fn history_of(successes: [Duration], cut_off: [Duration] = []) -> History {
  var history = History.new()
  for length in successes { history.record(length, true) }
  for length in cut_off { history.record(length, false) }
  history
}

fn History.restarts_at(self, age: Elapsed, lifetime: Lifetime = 1h) -> Bool {
  favors_restart(@forecast(age, beat), age, lifetime)
}

test "a quick command that has stalled is restarted" {
  history = history_of([1s, 1s, 1s])
  expect history.forecast(5s, beat) == Forecast { waiting: 4s, restarting: 1s }
  expect history.restarts_at(5s)
}

test "a command that's always slow is waited for, until it's well overdue" {
  history = history_of([11s, 12s, 13s])
  expect history.forecast(5s, beat) == Forecast { waiting: 7s, restarting: none }
  expect not history.restarts_at(each(5s, 10s, 15s, 20s, 25s))
  expect history.restarts_at(30s)
}

test "a run that's a little longer than any before isn't taken for a stall" {
  expect not history_of([4.8s, 4.9s]).restarts_at(5s)
}

test "an occasional slow run is waited for only if it's nearly done" {
  history = history_of([1s, 1s, 1s, 1s, 21s])
  expect history.forecast(5s, beat) == Forecast { waiting: 16s, restarting: 2.25s }
  expect history.restarts_at(5s) and not history.restarts_at(20s)
}

test "replacements that came to nothing count against another" {
  expect history_of([1s, 12s]).restarts_at(5s)
  expect not history_of([1s, 12s], cut_off: [5s, 5s]).restarts_at(5s)
}

test "long stalls in the past don't make it more patient with the next" {
  expect history_of([1s], cut_off: [1h, 1h]).restarts_at(5s)
}

test "the quicker total loses if it would be stale and the slower one wouldn't" {
  history = history_of([4s, 4s, 4s, 16s])
  expect not history.restarts_at(15s, lifetime: 20s)
  expect history.restarts_at(15s, lifetime: 16s)
  expect not history.restarts_at(15s, lifetime: 5s)
}

test "with no success to go on, an attempt is kept until its total would be stale" {
  history = history_of([], cut_off: [1s])
  expect not history.restarts_at(10s, lifetime: 15s) and history.restarts_at(15s, lifetime: 15s)
}

test "only the last twenty runs count" {
  expect history_of([1s], cut_off: List.filled(19, 5s)).forecast(5s, beat) is not none
  expect history_of([1s], cut_off: List.filled(20, 5s)).forecast(5s, beat) is none
}

test "whatever came before, an attempt that hangs is restarted in the end" (
  runs: List<(u16, Bool)>,
) {
  var history = History.new()
  for (ms, gave_total) in runs { history.record(1ms * Int(ms), gave_total) }
  expect history.restarts_at(24h)
}

test "how long an outage lasted doesn't bear on an attempt that's no older than a healthy run" (
  runs: List<(u16, Bool)>,
  age_ms: u16,
  outage_gave_total: Bool,
) {
  age = 1ms * Int(age_ms)
  forecasts = [48h, 480h].map(outage => {
    var history = History.new()
    for (ms, gave_total) in runs { history.record(1ms * Int(ms), gave_total) }
    history.record(age + 1s, true)
    history.record(outage, outage_gave_total)
    history.forecast(age, beat)
  })

  expect forecasts[0] == forecasts[1]
}

test "a past stall counts against waiting, for the beat that it would have cost" {
  expect history_of([2s, 6s]).forecast(5s, beat)?.waiting == 1s
  expect history_of([2s, 6s], cut_off: [1h]).forecast(5s, beat)?.waiting == 6s
}

type Seconds = Int where 0 <= it <= 40
type Recent = List<(Seconds, Bool)> where it.size <= 20

// Plays these seconds of every run, one at a time, and returns the time spent for each total.
fn replay(runs: Recent, first: Int, last: Int) -> Duration? {
  var spent = 0s, totals = 0
  for (length, gave_total) in runs {
    for second in first..=last {
      if 1 <= second <= length { spent += 1s }
      if second == length and gave_total { totals += 1 }
    }
  }

  if totals == 0 { none } else { spent / totals }
}

test "the estimates are what each choice would have cost on the past runs" (
  runs: Recent,
  age: Seconds,
) {
  var history = History.new()
  for (length, gave_total) in runs { history.record(1s * length, gave_total) }
  longest = runs.filter(run => run.1).map(run => run.0).max()
  waits = List.filled_by(9, beats => age + 5 * beats).filter_map(end => replay(runs, age + 1, end))
  expect history.forecast(1s * age, beat) == longest.map(length => Forecast {
    waiting: waits.min() else (1s * (age - length)),
    restarting: replay(runs, 0, min(age, length)),
  })
}
