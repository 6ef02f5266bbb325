// Decides what to do on each beat. It's told the time, and touches nothing outside.
import ./beats { Beats, Elapsed, Period, Span }
import ./board { Lifetime }
import ./history { Forecast, History, favors_restart }

pub data Rules { lifetime: Lifetime, max_replacements: Size, timeout: Duration? = none }

// An attempt that's being replaced is `stopping` until all of it is gone.
pub type Attempt = absent | running | stopping

pub type Ending = succeeded | failed | replaced | timed_out

// What to do about an attempt that's still running on a beat.
// - `wait`: hold the beat, and launch it if the attempt ends before the beat closes.
// - `skip`: give the beat up.
// - `replace`: stop the attempt, and launch the beat once it's gone.
pub type Verdict = wait | skip | replace

// `is_capped` means that the attempt would have been replaced, but for the cap.
pub data Overrun {
  beat: Size,
  verdict: Verdict,
  age: Elapsed,
  forecast: Forecast?,
  is_capped: Bool,
}

pub type Action = nothing | launch | overrun(Overrun)

pub type Schedule {
  pub readonly rules: Rules,
  pub readonly beats: Beats,
  pub readonly attempt: Attempt = :absent,
  // How many attempts have been replaced since one last succeeded.
  pub readonly replacements: Size = 0,
  // The time limit for an attempt that's launched with no replacements left.
  pub readonly cap_limit: Duration,
  // The latest beat that had a verdict, so that none has two.
  judged: Size? = none,
  history: History = History.new(),
}
  claim @replacements <= @rules.max_replacements
  claim @attempt is :absent or @beats.last_launch is not none

  // Nothing gets around the cap. It never changes, and the count only starts again at the end of an
  // attempt that wasn't replaced.
  claim every method {
    @rules == old @rules
      and (@replacements >= old @replacements or (old @attempt is :running and @attempt is :absent))
  }

pub fn Schedule.new(period: Period, rules: Rules) -> Schedule {
  claim result.rules == rules and result.beats.period == period and result.beats.next == 0
  claim result.cap_limit == rules.lifetime * 2

  Schedule { rules, beats: Beats.new(period), cap_limit: rules.lifetime * 2 }
}

// How long an attempt that's launched now may run.
pub fn Schedule.time_limit(self) -> Duration {
  claim if @rules.timeout is some(timeout) {
    result == timeout
  } else if @rules.max_replacements > 0 and @replacements == @rules.max_replacements {
    result == @cap_limit
  } else {
    result == forever
  }

  if @has_cap_limit() { @cap_limit } else { @rules.timeout else forever }
}

// An attempt that's launched with this limit can't be replaced, so it stays true until that ends.
pub fn Schedule.has_cap_limit(self) -> Bool {
  @rules.timeout is none and 0 < @rules.max_replacements <= @replacements
}

// Returns the beats that have closed without a launch. Call it before `act`.
pub fn Schedule.expire(edit self, now: Elapsed) -> Span? {
  claim @replacements == old @replacements and @attempt == old @attempt
  claim @beats.last_launch == old @beats.last_launch and @cap_limit == old @cap_limit

  @beats.expire(now)
}

// The caller has to carry out the action that this returns. `time_left` is how long the attempt has
// until it's stopped anyway, and is 0s if that has begun.
pub fn Schedule.act(edit self, now: Elapsed, time_left: Duration) -> Action {
  require if @beats.last_launch is some(began) { began <= now }
  spec replaces = result is :overrun(Overrun { verdict: :replace, .. })

  // A beat is launched exactly when it's open and the last attempt is gone, and never in a burst.
  claim (result is :launch) == ((old @beats).is_open(now) and old @attempt is :absent)
  claim if result is :launch and old @beats.last_launch is some(before) {
    2 * (now - before).micros() > @beats.period.micros()
  }

  claim @beats.last_launch == if result is :launch { some(now) } else { old @beats.last_launch }
  claim @attempt
    == if result is :launch { :running } else if replaces { :stopping } else { old @attempt }

  // An attempt that's running on an open beat gets a verdict, once, and only a skip gives it up.
  claim (result is :overrun(_))
    == ((old @beats).is_open(now)
      and old @attempt is :running
      and time_left > 0s
      and old @judged != old @beats.next)
  claim if result is :overrun(overrun) {
    Schedule.judge returned overrun
      and @judged == old @beats.next
      and @beats.missed == old @beats.missed + if overrun.verdict is :skip { 1 } else { 0 }
  }

  // Each replacement counts toward the cap.
  claim @replacements == old @replacements + if replaces { 1 } else { 0 }
  claim @cap_limit == old @cap_limit

  if not @beats.is_open(now) { return :nothing }
  match @attempt {
    :absent => {
      @beats.launch(now)
      @attempt = :running
      :launch
    }
    :running if time_left > 0s and @judged != @beats.next => {
      overrun = @judge(now, time_left)
      @judged = overrun.beat
      match overrun.verdict {
        :wait => {}
        :skip => @beats.skip()
        :replace => {
          @attempt = :stopping
          @replacements += 1
        }
      }

      :overrun(overrun)
    }
    :running | :stopping => :nothing
  }
}

// Records that the attempt is gone, along with all that it started.
pub fn Schedule.finish(edit self, now: Elapsed, ending: Ending) {
  require @attempt is not :absent
  claim @attempt is :absent and @beats == old @beats
  claim @replacements
    == if old @attempt is :running and ending is :succeeded { 0 } else { old @replacements }

  // The limit at the cap doubles each time that it's reached, and only a total puts it back.
  claim @cap_limit
    == if ending is :succeeded {
      @rules.lifetime * 2
    } else if ending is :timed_out and (old self).has_cap_limit() {
      old @cap_limit * 2
    } else {
      old @cap_limit
    }

  // The estimates learn how long the attempt really ran.
  claim before History.record(_, length, gave_total) {
    (old @beats).last_launch is some(began)
      and length == now - began
      and gave_total == (ending is :succeeded)
  }

  if ending is :succeeded { @cap_limit = @rules.lifetime * 2 }
  if ending is :timed_out and @has_cap_limit() { @cap_limit *= 2 }

  // Being replaced can make a command fail, as it stops or on its next run. If that renewed the
  // allowance, such a command could be replaced forever.
  if @attempt is :running and ending is :succeeded { @replacements = 0 }
  @history.record(now - @began(), ending is :succeeded)
  @attempt = :absent
}

// When the latest attempt began.
pub fn Schedule.began(self) -> Elapsed {
  @beats.last_launch else panic("nothing has been launched")
}

// How long after its beat the latest attempt began, if that was prompt. One that was held up for
// longer has no lag, so that it isn't replaced early.
fn Schedule.lag(self) -> Duration {
  claim 0s <= result <= min(@beats.period / 10, 100ms)

  lateness = @began() - @began().round_down(@beats.period)
  if lateness <= min(@beats.period / 10, 100ms) { lateness } else { 0s }
}

fn Schedule.judge(self, now: Elapsed, time_left: Duration) -> Overrun {
  claim result.beat == @beats.next
  claim @beats.last_launch is some(began) and result.age == now - began
  claim History.forecast(@history, result.age, @beats.period) returned result.forecast

  // An attempt is replaced exactly when starting over is better and the cap allows it.
  claim (result.verdict is :replace)
    == (favors_restart(result.forecast, result.age, @rules.lifetime, @lag())
      and @replacements < @rules.max_replacements)

  claim result.is_capped
    == (favors_restart(result.forecast, result.age, @rules.lifetime, @lag())
      and result.verdict is not :replace)

  // Otherwise its beat is given up only if it's expected to outlast that beat.
  claim if result.verdict is not :replace {
    (result.verdict is :skip)
      == (result.forecast is some(known)
        and known.waiting >= @beats.time_to_change(now)
        and time_left >= @beats.time_to_change(now))
  }

  age: Elapsed = now - @began()
  forecast = @history.forecast(age, @beats.period)
  should_restart = favors_restart(forecast, age, @rules.lifetime, @lag())
  is_capped = should_restart and @replacements >= @rules.max_replacements

  // With no forecast the beat is held, since that costs nothing.
  ends_too_late =
    forecast is some(known) and min(known.waiting, time_left) >= @beats.time_to_change(now)
  verdict: Verdict = if should_restart and not is_capped {
    :replace
  } else if ends_too_late {
    :skip
  } else {
    :wait
  }

  Overrun { beat: @beats.next, verdict, age, forecast, is_capped }
}
