// --timeout and --max-output.
import exec { Script }
import server/scenarios { wait }
import /src/board { Page }
import ./helpers { missed_beats, page, replaced_beats, start_tote, watch_launches, with_sum }
import ./inputs { Halves, hangs, prints, quick_run, stalls }

with scenarios

fn prints_letters(count: Size) -> Script { Script { steps: [:stdout("a".repeat(count))] } }

test "an attempt that has timed out isn't also replaced" {
  with_sum([prints("$1", 1s), stalls(ignores_signals: true), stalls(), prints("$4", 1s)], () => {
    tote = start_tote("--every 10s --max-replacements 1 --timeout 9.8s")
    wait(32s)
    expect tote.stderr().starts_with("tote: the attempt timed out\ntote: beat 3: replacing")
    expect page().total == "$4"
  })
}

test "a beat isn't skipped for an attempt that's about to time out" {
  with_sum([prints("$1", 1s), stalls(), prints("$3", 1s)], () => {
    _ = start_tote("--every 10s --max-replacements 0 --timeout 21s")
    wait(33s)
    expect page() is Page { total: some("$3"), stale: false, beats_missed: 1, .. }
  })
}

test "an attempt that prints too much fails, even if it then succeeds" {
  with_sum([prints("$1", 1s), prints("$22", 1s), prints("$3", 1s)], () => {
    tote = start_tote("--every 10s --max-output 3")
    wait(12s)
    expect page().total == "$1"
      and tote.stderr() == "tote: the attempt failed: it printed too much\n"
    wait(10s)
    expect page().total == "$3"
  })
}

test "by default, a run may print 1048576 bytes and no more" {
  with_sum([prints_letters(1_048_576), prints_letters(1_048_577)], () => {
    tote = start_tote("--every 10s")
    wait(11s)
    expect tote.stderr() == "tote: the attempt failed: it printed too much\n"
    expect page().total?.size == 1_048_576
  })
}

test "--max-output can be set higher than its default" {
  with_sum([prints_letters(1_048_577)], () => {
    tote = start_tote("--every 10s --max-output 2000000")
    wait(1s)
    expect page().total?.size == 1_048_577 and tote.stderr() == ""
  })
}

test "an attempt that times out, and prints too much as it stops, has still timed out" {
  protests = Script {
    steps: [:sleep(6.1s), :stdout("interrupted"), :sleep(24h)],
    ignores_signals: true,
  }

  with_sum([quick_run, quick_run][..] + hangs(2) + [protests, stalls(), quick_run], () => {
    tote = start_tote("--every 1s --max-output 3 --grace 200ms")
    expect watch_launches(22.2s) == [0s, 1s, 2s, 3s, 4s, 10.2s, 22.2s]
    expect replaced_beats(tote.stderr()) == [3, 4]
  })
}

test "an attempt that prints too much, and reaches its time limit as it stops, has still failed" {
  floods = Script { steps: [:sleep(1s), :stdout("too much"), :sleep(24h)], ignores_signals: true }
  with_sum([floods], () => {
    tote = start_tote("--every 10s --max-output 3 --timeout 1.5s")
    wait(3s)
    expect tote.stderr() == "tote: the attempt failed: it printed too much\n"
  })
}

test "an attempt that reaches a limit gets no more verdicts, and costs no beat that it needn't" (
  limit_halves: Halves,
  grace_halves: Halves,
  is_timeout: Bool,
  ignores_signals: Bool,
) {
  limit = 0.5s * limit_halves - 250ms
  grace = 0.5s * grace_halves
  stall = Script { steps: [:sleep(limit), :stdout("too much"), :sleep(24h)], ignores_signals }
  option = if is_timeout { "--timeout {limit}" } else { "--max-output 3" }
  with_sum([prints("$1", 100ms), stall, prints("$3", 100ms)], () => {
    tote = start_tote("--every 10s {option} --grace {grace} --max-replacements 0")
    stopped_at = 10s + limit
    gone_at = if ignores_signals { stopped_at + grace } else { stopped_at }
    wait(gone_at + 10s)
    expect page().total == "$3"
    for beat in 2..=gone_at / 10s {
      due = 10s * beat
      expect tote.stderr().contains("tote: beat {beat}:") == (due < stopped_at)

      // tote can see a timeout coming, but not too much output.
      if is_timeout or stopped_at < due {
        expect missed_beats(tote.stderr()).has(beat) == (due + 5s < gone_at)
      }
    }
  })
}
