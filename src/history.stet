// How long recent attempts took, and what that says about one that's overrunning.
import ./beats { Elapsed, Period }
import ./board { Lifetime }

// Enough to remember an occasional stall, and few enough to notice when the command changes pace.
const remembered = 20

data Run { length: Elapsed, gave_total: Bool }

pub type History { runs: List<Run> = [] } where runs.size <= remembered

// How long a total is expected to take from now, either way. `restarting` is none if no attempt
// has succeeded in less time than this one has had already.
pub data Forecast { waiting: Duration, restarting: Duration? }

pub fn History.new() -> History { History {} }

pub fn History.record(edit self, length: Elapsed, gave_total: Bool) {
  claim @runs == (old @runs).last_items(19) + [Run { length, gave_total }]

  if @runs.size == remembered { _ = @runs.remove(0) }
  @runs.push(Run { length, gave_total })
}

// Splits each past run at `age`. The parts before it show what starting over costs, and the parts
// after it what waiting does. Each cost is the time spent for each total delivered, so a run that
// failed or was cut off counts against the part that it used, with no guess at how it would have
// ended. Returns none if no recent run succeeded.
pub fn History.forecast(self, age: Elapsed, period: Period) -> Forecast? {
  // A failure is never a reason to expect a total.
  claim (result is not none) == @runs.any(run => run.gave_total)
  claim if result is some(forecast) {
    (forecast.restarting is not none) == @runs.any(run => run.gave_total and run.length <= age)
  }

  successes = @runs.filter(run => run.gave_total).map(run => run.length)
  longest = try successes.max()

  // Time beyond the longest success is left out. Otherwise each stall that was waited for would
  // make starting over look dearer, and the next would be given longer still.
  split = min(age, longest)
  before = @runs.sum(run => min(run.length, split).micros())
  early = successes.count(length => length <= split)
  restarting = if early > 0 { some(1us * (before / early)) } else { none }

  // The attempt is judged again on each beat, so waiting is costed for the best number of beats,
  // and not to the end of the worst stall.
  costs = successes
    .filter(length => length > age)
    .map(length => @cost_of_waiting(age, (length - age).round_up(period)))

  // An attempt that has outlasted every success is expected to need as long again as it's overdue.
  Forecast { waiting: costs.min() else (age - longest), restarting }
}

// The time spent for each total, had each run that passed `age` been given up to `extra` more. One
// of them has to have succeeded in that time.
fn History.cost_of_waiting(self, age: Elapsed, extra: Duration) -> Duration {
  spent = @runs.sum(run => min(max(run.length - age, 0s), extra).micros())
  totals = @runs.count(run => run.gave_total and age < run.length <= age + extra)
  1us * (spent / totals)
}

// Whether starting over should give a fresh total sooner than waiting for an attempt of this age.
// `lag` is the moment that it took to launch, after its beat.
pub fn favors_restart(
  forecast: Forecast?,
  age: Elapsed,
  lifetime: Lifetime,
  lag: Duration = 0s,
) -> Bool {
  // An attempt isn't thrown away if it should give a fresh total as soon as a new one would.
  claim if forecast is some(known) and age + known.waiting < lifetime {
    result == (known.restarting is some(time) and time < known.waiting)
  }

  // One whose total would be stale is thrown away if a new one's would be fresh, or come sooner.
  claim if forecast is some(known) and age + known.waiting >= lifetime {
    result == (known.restarting is some(time) and time < max(known.waiting, lifetime))
  }

  // With nothing to go on, an attempt is kept for as long as its total could still be fresh. The
  // lag counts, or one that's just short of a lifetime of whole beats would get a whole beat more.
  claim if forecast is none { result == (age + lag >= lifetime) }

  Forecast { waiting, restarting } = forecast else return age + lag >= lifetime
  time = restarting else return false

  // A total's age counts from when its run began, so the quicker one may be stale when it arrives.
  time < waiting or (age + waiting >= lifetime and time < lifetime)
}
