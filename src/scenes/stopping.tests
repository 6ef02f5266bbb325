// What becomes of the attempt, the board and the caption when tote stops.
import exec
import io
import unix { SignalKind }
import server/scenarios { HostProcess, main_host, remove_file, set_disk_fault, wait, write_file }
import /src/board { Page }
import ./helpers {
  on_air, page, remove_folder, start_on_slow_disk, start_rival, start_tote, with_sum,
}
import ./inputs { Halves, Seconds, hangs, printing, prints, quick_run, stalls }

with scenarios

// The lines of the log that aren't about a beat.
fn complaints(tote: HostProcess) -> List<Text> {
  tote.stderr().lines().filter(line => not line.contains(" beat")).map(line => copy line)
}

// `io.lock` would sync the file's name.
fn lock_at_once(path: Path) -> io.File {
  {
    file = io.open_to_write(path, durable: false)
    file.lock()
    file
  } catch e {
    panic("can't lock it: {e}")
  }
}

test "a signal marks the total as stale, and stops the attempt" {
  with_sum([prints("$1", 1s), prints("$2", 9s)], () => {
    tote = start_tote("--every 10s")
    wait(11s)
    tote.signal(:term)
    expect tote.wait_for_exit(1s) == 143 and Exec.signals.has(:term)
    expect page() is Page { total: some("$1"), stale: true, .. }
  })
}

test "Ctrl-C and a hangup also mark the total as stale" {
  (signal, exit_code) = each((SignalKind.int, 130), (SignalKind.hup, 129))
  with_sum([prints("$1", 1s)], () => {
    tote = start_tote("--every 10s")
    wait(2s)
    tote.signal(signal)
    expect tote.wait_for_exit(1s) == exit_code and page().stale
  })
}

test "when tote stops, the attempt has its whole grace period and is then killed" {
  with_sum([stalls(ignores_signals: true)], () => {
    tote = start_tote("--every 10s --grace 20s")
    wait(1s)
    tote.signal(:term)
    wait(19.9s)
    expect tote.exit_code() is none and not Exec.signals.has(:kill)
    expect tote.wait_for_exit(200ms) == 143 and Exec.signals.has(:kill)
  })
}

test "when tote stops, it waits for a slow disk to mark the total as stale" {
  with_sum([prints("$1", 1s)], () => {
    tote = start_tote("--every 10s")
    wait(2.5s)
    set_disk_fault(:slow(400ms))
    tote.signal(:term)
    expect tote.wait_for_exit(10s) == 143 and tote.stderr() == ""
    set_disk_fault(:ok)
    expect page() is Page { total: some("$1"), stale: true, .. }
  })
}

test "when tote is stopped on a slow disk, the attempt gets SIGTERM and the total is marked stale" {
  sync_time = each(4s, 3s, 6s)
  with_sum(printing(["500"]) + hangs(1), () => {
    tote =
      start_on_slow_disk(sync_time, "--every 1s --caption --stale-after 1m --max-replacements 0")
    wait(each(5.5s, 19s, 25s, 43s))
    tote.signal(:term)
    wait(1s)
    expect Exec.signals.has(:term)
    expect tote.wait_for_exit(1m) == 143 and on_air() == ""
    expect page() is Page { total: some("500"), stale: true, .. }
    expect complaints(tote).is_empty()
  })
}

test "however slow the syncs are, and whenever and why tote stops, it stops in good order" (
  sync_seconds: Seconds,
  stopped_at: Halves,
  grace_halves: Halves,
  has_rival: Bool,
) {
  grace = 0.5s * grace_halves
  with_sum(printing(["500"]) + [stalls(ignores_signals: true)], () => {
    tote = start_tote("--every 1s --caption --stale-after 1h --max-replacements 0 --grace {grace}")
    wait(50ms)
    set_disk_fault(:slow(1s * sync_seconds))
    wait(1.1s + 0.5s * stopped_at)
    start = Clock.now()
    _rival_lock = if has_rival {
      remove_file("out/board.lock")
      some(main_host().run_function(() => lock_at_once("out/board.lock")))
    } else {
      tote.signal(:term)
      none
    }

    while not Exec.signals.has(:term) and Clock.now() - start < 1s { wait(10ms) }
    expect Exec.signals.has(:term)
    wait(grace - 20ms)
    expect not Exec.signals.has(:kill) and tote.exit_code() is none
    wait(40ms)
    expect Exec.signals.has(:kill)

    expect tote.wait_for_exit(1m) == if has_rival { 1 } else { 143 }
    expect Clock.now() - start < max(grace, min(2s * sync_seconds, 20s)) + 1s
    if has_rival { return }

    // Only a slower disk than this may be given up on, and the log then says so.
    expect on_air() == ""
    is_marked = page() is Page { total: some("500"), stale: true, .. }
    expect is_marked != tote.stderr().contains("can't mark the total as stale")
    expect complaints(tote).size <= if sync_seconds <= 6 { 0 } else { 1 }
  })
}

test "the caption goes blank as soon as tote is stopped, even if a save is waiting for the disk" {
  signal = each(SignalKind.int, SignalKind.term, SignalKind.hup)
  with_sum([quick_run], () => {
    tote = start_tote("--every 10s --caption")
    wait(500ms)
    set_disk_fault(:slow(1s))
    wait(700ms)
    expect on_air() == "$1"
    tote.signal(signal)
    wait(20ms)
    expect on_air() == ""
    _ = tote.wait_for_exit(10s)
    expect on_air() == "" and page() is Page { total: some("$1"), stale: true, .. }
    expect tote.stderr() == ""
  })
}

test "a caption that can't be blanked doesn't stop the total from being marked as stale" {
  with_sum([quick_run], () => {
    write_file("out/caption.txt/file", "")
    tote = start_tote("--every 10s --caption")
    wait(1s)
    tote.signal(:term)
    expect tote.wait_for_exit(1s) == 143 and page() is Page { total: some("$1"), stale: true, .. }
    expect tote.stderr().count("can't blank caption.txt") == 1
  })
}

test "a tote that's stopped just after it loses the lock only signs off if the folder is free" {
  has_rival = each(false, true)
  with_sum([quick_run], () => {
    first = start_tote("--every 10s")
    wait(2.2s)
    first.signal(:stop)
    remove_folder()
    if has_rival { _ = start_rival("--every 1s") }
    wait(200ms)
    first.signal(:term)
    first.signal(:cont)
    expect first.wait_for_exit(100ms) == 143
    expect page().total == (if has_rival { "rival" } else { "$1" }) and page().stale != has_rival
  })
}

test "a signal ends tote at once while it's syncing a new folder" {
  with_sum([quick_run], () => {
    set_disk_fault(:slow(1m))
    tote = start_tote("--every 1s")
    wait(1s)
    tote.signal(:term)
    expect tote.wait_for_exit(1s) == 143 and tote.stderr() == "" and Exec.calls.is_empty()
  })
}
