// The cap on replacements, what renews them, and the time limit at the cap.
import exec { Script }
import server/scenarios { wait }
import /src/board { Page }
import ./helpers { missed_beats, page, replaced_beats, start_tote, watch_launches, with_sum }
import ./inputs {
  Behavior, Cap, Halves, Run, fails_after, hangs, printing, prints, quick_run, stalls,
}

with scenarios

type EarlierRun = Run where it.behavior is :succeeds | :errs | :hangs
type EarlierRuns = List<EarlierRun> where it.size <= 6

// Every way for a run to give no total, under `--amount --max-output 8`.
type Unsuccessful = Behavior where it is not :succeeds

// Two outages that reach the cap, with one run between them, at 22 s.
fn between_outages(total: Str) -> List<Script> {
  printing(["$500", "$500"]) + hangs(4) + printing([total]) + hangs(3) + printing(["$400"])
}

test "the cap is two replacements by default, and can be none" {
  (options, cap, timeouts) = each(("", 2, 1), ("--max-replacements 0", 0, 0))
  with_sum([prints("$1", 1s), stalls()], () => {
    tote = start_tote("--every 10s {options}")
    wait(2m)
    expect tote.stderr().count("replacing") == cap and Exec.calls.size == cap + timeouts + 2
  })
}

test "at the cap, a stall is left to run up to its limit while the total goes stale" {
  with_sum([prints("$1", 1s), stalls()], () => {
    tote = start_tote("--every 10s --max-replacements 3")
    wait(99s)
    expect Exec.calls.size == 5 and tote.stderr().count("no replacements left") == 5
    expect page() is Page { total: some("$1"), stale: true, beats_launched: 5, beats_missed: 5, .. }
    wait(8s)
    expect Exec.calls.size == 6 and tote.stderr().count("replacing") == 3
  })
}

test "a new total or a held amount renews the allowance of replacements" {
  between = prints(each("$3", "$0"), 1s)
  with_sum([prints("$1", 1s), stalls(), between, stalls(), prints("$5", 1s)], () => {
    tote = start_tote("--every 10s --max-replacements 1 {each("", "--amount")}")
    wait(42s)
    expect tote.stderr().count("replacing") == 2 and page().total == "$5"
  })
}

test "a failure neither uses nor renews the allowance of replacements" {
  between = each(fails_after(1s), prints("", 1s), Script { runnable: false })
  with_sum([prints("$1", 1s), stalls(), between, stalls()], () => {
    tote = start_tote("--every 10s")
    wait(2m)
    expect replaced_beats(tote.stderr()) == [2, 4]
  })
}

test "a replaced attempt that prints too much as it stops doesn't renew the allowance" {
  protests = Script {
    steps: [:sleep(10.5s), :stdout("interrupted"), :sleep(24h)],
    ignores_signals: true,
  }

  with_sum([prints("$1", 1s), protests], () => {
    tote = start_tote("--every 10s --max-replacements 1 --max-output 3")
    wait(35s)
    expect tote.stderr().count("replacing") == 1 and tote.stderr().contains("no replacements left")
  })
}

test "a timeout ends a stall at the cap, and doesn't renew the allowance" {
  with_sum([prints("$1", 1s), stalls(), stalls(), stalls(), prints("$5", 1s)], () => {
    tote = start_tote("--every 10s --max-replacements 1 --timeout 37s")
    wait(102s)
    expect page().total == "$5" and Exec.calls.size == 5
    expect tote.stderr().count("replacing") == 1 and tote.stderr().count("timed out") == 2
  })
}

test "a slow command gets through, even if being replaced makes its next run fail" {
  slow = prints("5", 1.7s)
  finds_lock_file = Script { code: 1 }
  with_sum([slow, finds_lock_file, slow, finds_lock_file, slow], () => {
    tote = start_tote("--every 1s --stale-after 1s")
    wait(5.9s)
    expect replaced_beats(tote.stderr()) == [1, 3] and tote.stderr().count("exited with 1") == 2
    expect page() is Page { total: some("5"), stale: true, age_ms: some(1700..=1900), .. }
  })
}

test "output that isn't an amount doesn't let another hang be replaced" {
  with_sum(hangs(2) + printing(["oops"]) + hangs(1) + printing(["$500"]), () => {
    tote = start_tote("--every 1s --stale-after 1s --amount")
    expect watch_launches(5.5s) == [0s, 1s, 2s, 3s, 5s]
    expect replaced_beats(tote.stderr()) == [1, 2] and tote.stderr().contains("timed out after 2s")
    expect page() is Page { total: some("$500"), stale: false, .. }
  })
}

test "whatever comes between hangs, no more than the cap are replaced until there's a total" (
  between: [Unsuccessful; 3],
  cap: Cap,
) {
  outage = between.flat_map(behavior => hangs(1) + [behavior.script(0, 100ms)])
  with_sum(outage + [prints("$5", 1.7s)], () => {
    tote = start_tote(
      "--every 1s --amount --max-output 8 --stale-after 1s --timeout 2s --max-replacements {cap}"
    )
    wait(50ms)
    for _ in 0..200 {
      if page().total is not none { break }
      wait(100ms)
    }

    expect replaced_beats(tote.stderr()).size == cap and page().total == "$5"
  })
}

test "by default, an attempt has no time limit until the cap is reached" {
  with_sum([prints("$1", 23h)], () => {
    _ = start_tote("--every 24h")
    wait(23h + 1m)
    expect page().total == "$1" and Exec.signals.is_empty()
  })
}

test "a hang at the cap times out after twice --stale-after" {
  with_sum([quick_run, quick_run][..] + hangs(3) + [prints("$6", 100ms)], () => {
    tote = start_tote("--every 1s")
    expect watch_launches(10.1s) == [0s, 1s, 2s, 3s, 4s, 10s]
    expect page() is Page { total: some("$6"), stale: false, .. }
    wait(1s)
    expect Exec.calls.size == 7 and missed_beats(tote.stderr()) == [5, 6, 7, 8, 9]
    expect replaced_beats(tote.stderr()) == [3, 4]
    expect tote.stderr().ends_with("tote: the attempt timed out after 6s\n")
  })
}

test "the limit at the cap doubles when it's reached, and a total puts it back" {
  with_sum([quick_run, quick_run][..] + hangs(4) + [quick_run] + hangs(3) + [quick_run], () => {
    tote = start_tote("--every 1s")
    expect watch_launches(31s) == [0s, 1s, 2s, 3s, 4s, 10s, 22s, 23s, 24s, 25s, 31s]
    expect tote.stderr().lines().filter_map(line => line.cut_text("timed out after ").1)
      == ["6s", "12s", "6s"]
  })
}

test "a failure leaves the replacements and the limit at the cap as they were" {
  with_sum(
    [quick_run, quick_run][..] + hangs(3) + [fails_after(100ms)] + hangs(3) + [quick_run],
    () => {
      _ = start_tote("--every 1s")
      expect watch_launches(95s) == [0s, 1s, 2s, 3s, 4s, 10s, 11s, 23s, 47s, 95s]
    },
  )
}

test "output that isn't an amount leaves the replacements and the limit at the cap" {
  with_sum(between_outages("oops"), () => {
    _ = start_tote("--every 1s --amount")
    expect watch_launches(49s) == [0s, 1s, 2s, 3s, 4s, 10s, 22s, 23s, 47s]
  })
}

test "a held run puts back the limit at the cap, and its hold outlasts an outage" {
  with_sum(between_outages("$400"), () => {
    _ = start_tote("--every 1s --amount")
    expect watch_launches(32s) == [0s, 1s, 2s, 3s, 4s, 10s, 22s, 23s, 24s, 25s, 31s, 32s]
    expect page() is Page { total: some("$500"), held_runs: 2, .. }
    wait(100ms)
    expect page() is Page { total: some("$400"), held: none, .. }
  })
}

test "an approval leaves the beat and the limit at the cap alone" {
  with_sum(printing(["$500", "$400"]) + hangs(1), () => {
    tote = start_tote("--every 1s --amount")
    wait(11s)
    tote.signal(:usr1)
    expect watch_launches(35s)[6..] == [22s - 11s, 46s - 11s] and page().total == "$400"
  })
}

test "--timeout takes the place of the limit at the cap, and never doubles" {
  with_sum([quick_run, quick_run][..] + hangs(4) + [quick_run], () => {
    _ = start_tote("--every 1s --timeout 9.2s")
    expect watch_launches(23s) == [0s, 1s, 2s, 3s, 4s, 13.2s, 22.4s, 23s]
  })
}

test "with --max-replacements 0, there's no limit at the cap" {
  with_sum([quick_run, quick_run][..] + hangs(4) + [quick_run], () => {
    _ = start_tote("--every 1s --max-replacements 0")
    expect watch_launches(100s) == [0s, 1s, 2s] and Exec.signals.is_empty()
  })
}

test "a command that's always slow gets through, once the limit at the cap has doubled enough" {
  // A real process takes a few milliseconds to go, which makes the next launch that much late.
  slow = Script { ..prints("$1", 20.2s), ignores_signals: each(false, true) }
  with_sum([slow], () => {
    tote = start_tote("--every 1s --grace 5ms")
    expect watch_launches(44.1s) == [0s, 3s, 6s, 12s, 24s] and page().total is none
    expect replaced_beats(tote.stderr()) == [3, 6]
    wait(100ms)
    expect page() is Page { total: some("$1"), stale: true, age_ms: some(20_200..=20_220), .. }
  })
}

test "whatever came before, a command that succeeds in a fixed time is published in the end" (
  earlier: EarlierRuns,
  halves: Halves,
) {
  with_sum(earlier.map(run => run.script(0)) + [prints("settled", 0.5s * halves)], () => {
    _ = start_tote("--every 1s")
    wait(1s)
    for _ in 0..60 {
      if page().total == "settled" { break }
      wait(10s)
    }

    expect page().total == "settled"
  })
}
