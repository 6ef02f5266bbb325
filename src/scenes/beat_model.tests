// Compares tote with a model of its beat, its cap and the age of its totals.
import exec
import server/scenarios { wait }
import ./helpers { missed_beats, page, start_tote, with_sum }
import ./inputs { Cap, Run }

with scenarios

type ModeledRun = Run where it.behavior is :succeeds | :errs
type Runs = List<ModeledRun> where it.size <= 8

// Watches tote from outside, every half second. It checks the total and its age, each launch and
// missed beat, the cap and the limit at the cap. It doesn't judge whether a replacement or a skip
// was wise. Each run prints its own number.
fn check_rules(first_runs: [ModeledRun], cap: Cap, lifetime: Duration) {
  slow: ModeledRun = Run { behavior: :succeeds, halves: 60, ignores_signals: false }
  runs = first_runs + List.filled(10, slow)
  with_sum(List.filled_by(runs.size, number => runs[number].script(number)), () => {
    start = Clock.now()
    tote = start_tote("--every 10s --stale-after {lifetime} --max-replacements {cap}")
    var launches = List<Duration>(), ends_at: Duration? = none, is_cut_off = false
    var stops = 0, in_a_row = 0, shown: Int? = none
    var limit = lifetime * 2, times_out_at: Duration? = none
    wait(250ms)
    for tick in 0..=190 {
      now = 0.5s * tick
      latest = launches.size - 1
      is_stopped = Exec.signals.count(signal => signal is :term) > stops
      if times_out_at == now {
        expect is_stopped
        limit *= 2
      } else if is_stopped {
        in_a_row += 1
        expect in_a_row <= cap and now % 10s == 0s
      }

      if is_stopped {
        stops += 1
        is_cut_off = true
        ends_at =
          ends_at.map(end => min(end, if runs[latest].ignores_signals { now + 1s } else { now }))
      }

      if ends_at is some(end) and end <= now {
        if not is_cut_off and runs[latest].behavior is :succeeds {
          in_a_row = 0
          shown = latest
          limit = lifetime * 2
        }

        ends_at = none
        is_cut_off = false
      }

      // A beat is launched as soon as the last attempt is gone, unless it has been given up.
      beats = launches.map(at => at / 10s) + missed_beats(tote.stderr())
      if ends_at is none and now % 10s < 5s and not beats.has(now / 10s) {
        length = 0.5s * runs[launches.size].halves
        ends_at = now + length
        times_out_at = if 0 < cap and in_a_row == cap and length > limit {
          now + limit
        } else {
          none
        }

        launches.push(now)
      }

      expect Exec.calls.size == launches.size
      if now % 10s == 5s {
        expect beats.sorted() == List.filled_by(now / 10s + 1, beat => beat)
      }

      board = page()
      expect board.total == shown.map(number => "${number}")
        and board.beats_launched == launches.size
      expect board.beats_missed == missed_beats(tote.stderr()).size
      expect board.stale == (shown.map(number => now - launches[number] >= lifetime) else true)
      if shown is some(number) {
        expect board.began_at is some(began)
          and (began - start).round_down(0.5s) == launches[number]
      }

      wait(0.5s)
    }
  })
}

test "whatever the command does, tote keeps its rules" (runs: Runs, cap: Cap) {
  check_rules(runs, cap, each(15s, 6s))
}

test "tote keeps its rules through stalls that reach the cap" {
  quick = Run { behavior: :succeeds, halves: 2, ignores_signals: false }
  slow = Run { behavior: each(:succeeds, :errs), halves: 34, ignores_signals: each(true, false) }
  check_rules([quick, slow, slow, slow, quick, slow], each(0..=2), each(15s, 4s))
}
