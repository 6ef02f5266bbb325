// The time since the start. It ignores changes to the date, and counts the time that the machine
// spends suspended, since a total gets older then too.
import unix { Process }
import ./beats { Elapsed }
import ./board { Instant }

pub type Stopwatch { start_nanos: Int }

pub fn Stopwatch.start() -> Stopwatch { Stopwatch { start_nanos: Process.read_clock(:since_boot) } }

pub fn Stopwatch.elapsed(self) -> Elapsed {
  claim last Process.read_clock(:since_boot) returned nanos
    and result.micros() == (nanos - @start_nanos) / 1000

  1us * ((Process.read_clock(:since_boot) - @start_nanos) / 1000)
}

pub fn Stopwatch.now(self) -> Instant {
  // The date is read first, so that a pause between the readings makes a total's dates too early
  // and not too late.
  claim before Stopwatch.elapsed(_) { Clock.now returned _ }
  claim last Clock.now returned date
    and result.date == date
    and Stopwatch.elapsed returned result.elapsed

  date = Clock.now()
  Instant { elapsed: @elapsed(), date }
}
