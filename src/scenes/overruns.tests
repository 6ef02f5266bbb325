// Keeping the beat, and the choice to wait, skip or replace.
import exec
import server/scenarios { becomes_true, main_host, set_disk_fault, wait }
import /src/board { Page }
import ./helpers { page, start_tote, with_sum }
import ./inputs { fails_after, prints, stalls }

with scenarios

test "a pause ages the total and misses its beats, with no burst afterward" {
  with_sum([prints("$1", 1s)], () => {
    tote = start_tote("--every 10s")
    expect becomes_true(1s, () => Exec.calls.size == 1)
    wait(2s)
    main_host().pause(1m)
    wait(60.5s)
    expect page() is Page { stale: true, age_ms: some(62_000..=62_500), .. }
    expect tote.stderr().contains("tote: missed beats 1 to 5\n") and Exec.calls.size == 2
    wait(7s)
    expect Exec.calls.size == 2
    wait(1s)
    expect Exec.calls.size == 3
  })
}

test "a slow disk doesn't cost a beat" {
  with_sum([prints("$1", 1s)], () => {
    tote = start_tote("--every 10s")
    wait(2s)
    set_disk_fault(:slow(8s))
    wait(59s)
    expect Exec.calls.size == 7 and not tote.stderr().contains("missed")
  })
}

test "a stall is replaced, and what it had printed is dropped" {
  with_sum([prints("$1", 2s), stalls(each(false, true)), prints("$3", 2s)], () => {
    tote = start_tote("--every 10s")
    wait(21.5s)
    expect page().total == "$1" and Exec.calls.size == 3
    wait(2s)
    expect page() is Page { total: some("$3"), beats_launched: 3, beats_missed: 0, .. }
    expect tote.stderr()
      == "tote: beat 2: replacing (running for 10s; about 8s to go, or 2s to start over)\n"
  })
}

test "nothing is launched until a replaced attempt is gone" {
  with_sum([prints("$1", 1s), stalls(ignores_signals: true), prints("$3", 1s)], () => {
    tote = start_tote("--every 10s --grace 17s")
    wait(39s)
    expect Exec.calls.size == 2 and tote.stderr().count("missed beat") == 2
    wait(3s)
    expect page().total == "$3"
  })
}

test "by default, the grace period is a quarter beat, up to 1s" {
  (period, grace) = each((2s, 500ms), (10s, 1s))
  with_sum([prints("$1", 100ms), stalls(ignores_signals: true)], () => {
    _ = start_tote("--every {period}")
    wait(period * 2 + grace - 50ms)
    expect Exec.signals.has(:term) and not Exec.signals.has(:kill)
    wait(100ms)
    expect Exec.signals.has(:kill) and Exec.calls.size == 3
  })
}

test "a slow command's beats are held or skipped, and the missed ones are reported" {
  with_sum([prints("$1", 13s)], () => {
    tote = start_tote("--every 10s")
    wait(35s)
    expect tote.stderr().lines() == [
      "tote: beat 1: waiting (running for 10s; no recent success to go on)",
      "tote: beat 2: skipping (running for 7s; about 6s to go, and none has been quicker)",
      "tote: missed beat 2",
    ]
    expect page() is Page { beats_launched: 3, beats_missed: 1, .. } and Exec.signals.is_empty()
  })
}

test "--stale-after decides when an attempt with nothing to go on is replaced" {
  (options, beat) = each(("--stale-after 10s", 1), ("", 3), ("--stale-after 45s", 5))
  with_sum([stalls(), prints("$2", 1s)], () => {
    tote = start_tote("--every 10s {options}")
    wait(10s * beat - 1s)
    expect Exec.signals.is_empty()
    wait(3s)
    expect tote.stderr().contains("tote: beat {beat}: replacing") and page().total == "$2"
  })
}

test "--stale-after decides whether a total that's nearly done is worth waiting for" {
  // On beat 4 the attempt has about 1 s to go, for a total that would then be 11 s old.
  (options, verb) = each(("--stale-after 10.5s", "replacing"), ("--stale-after 12s", "waiting"))
  with_sum([prints("$1", 11s), prints("$2", 4s), prints("$3", 4s), prints("$4", 11s)], () => {
    tote = start_tote("--every 10s {options}")
    wait(41s)
    expect tote.stderr().contains("tote: beat 4: {verb}")
  })
}

test "a quick failure doesn't pass for a quick total" {
  with_sum([each(fails_after(1s), prints("", 1s)), prints("$2", 12s)], () => {
    tote = start_tote("--every 10s")
    wait(22.1s)
    expect tote.stderr().lines()[1..]
      == ["tote: beat 2: waiting (running for 10s; no recent success to go on)"]
    expect page().total == "$2"
  })
}

test "output that isn't an amount doesn't pass for a quick total" {
  with_sum([prints("oops", 1s), prints("$2", 12s)], () => {
    tote = start_tote("--every 10s --amount")
    wait(22.1s)
    expect tote.stderr().contains("no recent success to go on") and page().total == "$2"
  })
}

test "after an outage, an attempt that's nearly done is still waited for" {
  usual = [prints("$1", 8s), prints("$2", 11s), prints("$3", 8s), prints("$4", 11s)]
  outage = [stalls(), each(prints("$5", 5m), fails_after(5m))]
  with_sum(usual[..] + outage + [prints("$6", 8s), prints("$7", 11s), prints("$8", 8s)], () => {
    tote = start_tote("--every 10s --max-replacements 1")
    wait(7m)
    expect page().total == "$8" and tote.stderr().count("replacing") == 1
  })
}
