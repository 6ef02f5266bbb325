// What a fake command does on one launch. A hang lasts for longer than any test.
data Run { length: Duration, succeeds: Bool = true }

const hangs = Run { length: 1000h }

fn takes(length: Duration) -> Run { Run { length } }

data Trace { launches: List<Duration> = [], missed: List<Int> = [], verdicts: List<Verdict> = [] }

// Plays the runs in turn on a beat of 10 s, repeating the last. A replaced one takes `stop_time` to
// go. The wrapper looks every half second, apart from the ticks in `asleep`.
fn play(
  runs: [Run],
  until: Duration,
  cap: Size = 2,
  stop_time: Duration = 0.5s,
  asleep: [Int] = [],
) -> Trace {
  var schedule = Schedule.new(10s, Rules { lifetime: 30s, max_replacements: cap })
  var trace = Trace {}, end: (Duration, Ending)? = none, in_a_row = 0
  for tick in 0..until / 0.5s {
    if asleep.has(tick) { continue }
    now = 0.5s * tick
    if end is some((at, ending)) and at <= now {
      schedule.finish(now, ending)
      end = none
      if ending is :succeeded { in_a_row = 0 }
    }

    if schedule.expire(now) is some(span) {
      for beat in span.first..=span.last { trace.missed.push(beat) }
    }

    match schedule.act(now, forever) {
      :nothing => {}
      :launch => {
        expect end is none
        run = runs[min(trace.launches.size, runs.size - 1)]
        end = (now + run.length, if run.succeeds { Ending.succeeded } else { Ending.failed })
        trace.launches.push(now)
      }
      :overrun(overrun) => {
        trace.verdicts.push(overrun.verdict)
        if overrun.verdict is :skip { trace.missed.push(overrun.beat) }
        if overrun.verdict is :replace {
          end = (now + stop_time, Ending.replaced)
          in_a_row += 1
          expect in_a_row <= cap
        }
      }
    }
  }

  trace
}

test "a slow command is waited for while it can make its beat, and otherwise skips it" {
  expect play([takes(12s)], 60s) == Trace {
    launches: [0s, 12s, 24s, 40s, 52s],
    missed: [3],
    verdicts: [:wait, :wait, :skip, :wait],
  }
}

test "a stall is replaced on the same beat" {
  expect play([takes(1s), hangs, takes(1s)], 40s)
    == Trace { launches: [0s, 10s, 20.5s, 30s], verdicts: [:replace] }
}

test "a replacement that's slow to stop misses its beat" {
  expect play([takes(1s), hangs, takes(1s)], 40s, stop_time: 7s)
    == Trace { launches: [0s, 10s, 30s], missed: [2], verdicts: [:replace] }
}

test "a first attempt that hangs is replaced once its total would be stale" {
  expect play([hangs, takes(1s)], 40s)
    == Trace { launches: [0s, 30.5s], missed: [1, 2], verdicts: [:wait, :wait, :replace] }
}

test "replacements stop at the cap" {
  cap = each(0..4)
  trace = play([takes(1s), hangs], 10m, cap)
  expect trace.verdicts.count(verdict => verdict is :replace) == cap
  expect trace.launches.size == cap + 2
}

test "an attempt that succeeds renews the allowance, and one that fails doesn't" {
  between = Run { length: 1s, succeeds: each(true, false) }
  trace = play([takes(1s), hangs, between, hangs, takes(1s)], 1m, cap: 1)
  if between.succeeds {
    expect trace.verdicts == [:replace, :replace]
  } else {
    expect trace.verdicts == [:replace, :skip, :skip]
  }
}

test "a replaced attempt doesn't renew the allowance, however it ends" {
  var schedule = Schedule.new(10s, Rules { lifetime: 10s, max_replacements: 1 })
  _ = schedule.act(0s, forever)
  expect schedule.act(10s, forever) is :overrun(Overrun { verdict: :replace, .. })
  schedule.finish(11s, each(Ending.all))
  expect schedule.replacements == 1
}

test "a command that has become slow for good stops being replaced" {
  runs = List.filled(20, takes(1s)) + [takes(each(12s, 18s, 24s))]
  trace = play(runs, 30m)
  expect trace.verdicts.has(:replace) and not trace.verdicts.last_items(60).has(:replace)
}

type Halves = Int where 0 <= it <= 80
type Tick = Int where 0 <= it < 400

test "every beat is launched or reported, once, whatever stalls" (
  lengths: List<(Halves, Bool)>,
  stop_time: Halves,
  naps: List<(Tick, Halves)>,
  cap: u8,
) {
  runs = lengths.map(((halves, succeeds)) => Run { length: 0.5s * halves, succeeds }) + [hangs]
  var asleep = List<Int>()
  for (first, length) in naps.first_items(4) {
    for tick in first..first + length { asleep.push(tick) }
  }

  trace = play(runs, 300s, Int(cap) % 4, 0.5s * stop_time, asleep)
  expect (trace.launches.map(at => at / 10s) + trace.missed).sorted()
    == List.filled_by(30, beat => beat)
  expect trace.launches.all(at => at - at.round_down(10s) < 5s)
}

type Lag = Int where 0 <= it <= 100_000
type Lifespan = Int where 1 <= it <= 80

// The beat on which a first attempt that hangs is replaced.
fn first_replacement(lifetime: Lifetime, launch_lag: Duration, look_lag: Duration) -> Int {
  var schedule = Schedule.new(10s, Rules { lifetime, max_replacements: 1 })
  expect schedule.act(launch_lag, forever) is :launch
  var beat = 0
  while schedule.replacements == 0 {
    beat += 1
    _ = schedule.expire(10s * beat + look_lag)
    _ = schedule.act(10s * beat + look_lag, forever)
  }

  beat
}

test "with nothing to go on, a small lag doesn't change which beat replaces a hang" (
  halves: Lifespan,
  launch_micros: Lag,
  look_micros: Lag,
) {
  lifetime = 0.5s * halves
  expect 10s * first_replacement(lifetime, 1us * launch_micros, 1us * look_micros)
    == lifetime.round_up(10s)
}

test "an attempt that was held up, and launched late, is still given all of --stale-after" {
  expect first_replacement(30s, each(101ms, 4s), 0s) == 4
}
