// Keeping a second tote out, and what happens when the lock is lost.
import exec
import io
import server/scenarios { main_host, read_file, remove_file, set_disk_fault, wait, write_file }
import /src/board { Page }
import ./helpers { on_air, page, remove_folder, start_rival, start_tote, stays_on_air, with_sum }
import ./inputs { Tenths, Twentieths, printing, prints, quick_run }

with scenarios

const relocked = "tote: board.lock was deleted or replaced, so out has been locked again\n"
const evicted = "tote: another tote has taken over out, so this one is stopping\n"

type Loss = lock_deleted | lock_replaced | folder_removed

fn Loss.cause(self) {
  if self is :folder_removed { remove_folder() } else { remove_file("out/board.lock") }
  if self is :lock_replaced { write_file("out/board.lock", "") }
}

fn launches_of_sum() -> Int { Exec.calls.count(words => words[0] == "sum") }

test "of two copies that start together, only one launches anything" {
  with_sum([prints("$1", 1s)], () => {
    copies = simulate(only: [], () => {
      started = [start_tote("--every 10s"), start_tote("--every 10s")]
      wait(5s)
      started
    })

    refused = copies.filter(tote => tote.exit_code() is not none)
    expect refused.size == 1 and refused[0].exit_code() == 1
    expect refused[0].stderr().contains("another tote")
    expect Exec.calls.size == 1 and page().total == "$1"
  })
}

test "a second tote waits 2 s for the folder" {
  with_sum([prints("$1", 1s)], () => {
    first = start_tote("--every 10s")
    wait(1s)
    refused = start_tote("--every 10s")
    wait(1.9s)
    expect refused.exit_code() is none
    wait(200ms)
    expect refused.exit_code() == 1

    next = start_tote("--every 10s")
    wait(1s)
    first.signal(:term)
    wait(2s)
    expect next.exit_code() is none and Exec.calls.size == 2
  })
}

test "a folder that's removed is made and locked again" {
  with_sum([quick_run], () => {
    tote = start_tote("--every 1s")
    wait(2.5s)
    remove_folder()
    wait(1s)
    expect page()
      is Page { total: some("$1"), stale: false, beats_launched: 4, beats_missed: 0, .. }
    wait(500ms)
    expect start_rival("--every 1s").wait_for_exit(3s) == 1
    expect tote.stderr() == relocked and tote.exit_code() is none
  })
}

test "the total keeps its age when the folder is made again" {
  with_sum([prints("$1", 1s)], () => {
    _ = start_tote("--every 10s")
    wait(4.5s)
    before = page()
    remove_folder()
    wait(1s)
    expect page() is Page { total: some("$1"), stale: false, age_ms: some(4500..=5500), .. }
    expect page().began_at is some(began)
      and (began - (before.began_at else began - 1h)).abs() < 1ms
  })
}

test "a hold survives a lost lock that's regained" {
  with_sum(printing(["$500", "$400"]), () => {
    _ = start_tote("--every 10s --amount")
    wait(11s)
    each(Loss.all).cause()
    wait(1s)
    expect page() is Page { total: some("$500"), held: some("$400"), held_runs: 1, .. }
    wait(9s)
    expect page().held_runs == 2
  })
}

test "the caption comes back with the folder, however the lock was lost" {
  with_sum([quick_run], () => {
    tote = start_tote("--every 10s --caption")
    wait(1.2s)
    each(Loss.all).cause()
    wait(900ms)
    expect on_air() == "$1" and tote.stderr() == relocked
  })
}

test "while the folder can't be made or locked, tote keeps the beat and keeps trying" {
  obstacle = each("out", "out/board.lock/file")
  with_sum([quick_run], () => {
    tote = start_tote("--every 1s")
    wait(2.2s)
    remove_folder()
    write_file(obstacle, "in the way")
    wait(5s)
    expect Exec.calls.size == 8 and read_file("out/board.json") is none
    expect tote.stderr().starts_with("tote: can't publish") and tote.stderr().lines().size == 1
    remove_folder()
    wait(1s)
    expect page() is Page { stale: false, beats_launched: 9, beats_missed: 0, .. }
    expect tote.stderr().ends_with("{relocked}tote: publishing again\n")
  })
}

test "tote's own tasks don't take each other for a rival" {
  with_sum([quick_run], () => {
    tote = simulate(only: [], () => {
      started = start_tote("--every 1s")
      wait(1.9s)
      started.signal(:stop)
      remove_folder()
      wait(1.1s)
      started.signal(:cont)
      wait(2s)
      started
    })

    expect tote.exit_code() is none and tote.stderr().count(relocked) == 1 and not page().stale
  })
}

test "a tote that finds another in its folder launches and writes nothing more" {
  with_sum([quick_run], () => {
    first = start_tote("--every 1s")
    wait(2.5s)
    first.signal(:stop)
    remove_file("out/board.lock")
    second = start_rival("--every 1s")
    wait(each(1.2s, 1.6s, 5s))
    first.signal(:cont)
    for _ in 0..300 {
      wait(10ms)
      expect page().total == "rival"
    }

    expect first.exit_code() == 1 and first.stderr().count(evicted) == 1 and launches_of_sum() == 3
    expect second.exit_code() is none and second.stderr() == ""
  })
}

test "a save that's waiting for the disk is dropped once another tote is found" {
  with_sum([quick_run], () => {
    first = start_tote("--every 10s")
    wait(2.5s)
    saved = read_file("out/board.json")
    set_disk_fault(:slow(8s))
    wait(1.2s)
    remove_file("out/board.lock")
    _rival_lock = main_host().run_function(() => io.lock("out/board.lock") catch e { panic("{e}") })
    wait(1s)
    expect first.stderr() == evicted
    expect first.wait_for_exit(1m) == 1 and read_file("out/board.json") == saved
  })
}

test "a tote that gives way drops its hold" {
  with_sum(printing(["$500", "$400"]), () => {
    first = start_tote("--every 1s --amount")
    wait(1.2s)
    remove_file("out/board.lock")
    _ = start_rival("--every 1s")
    expect first.wait_for_exit(1s) == 1
    expect first.stderr().ends_with("{evicted}tote: dropped the hold on $400\n")
    expect page() is Page { total: some("rival"), held: none, .. }
  })
}

test "a tote that's refused, or gives way, leaves the other's caption alone" {
  with_sum([quick_run], () => {
    first = start_tote("--every 1s --caption")
    wait(200ms)
    refused = start_tote("--every 1s --caption")
    expect stays_on_air("$1", 2.3s) and refused.exit_code() == 1

    first.signal(:stop)
    remove_file("out/board.lock")
    _ = start_rival("--every 1s --caption")
    wait(1.2s)
    if each(false, true) { first.signal(:term) }
    first.signal(:cont)
    expect stays_on_air("rival", 2s) and first.exit_code() is not none
  })
}

test "however the lock is lost, and whenever a rival comes, one tote is left with the folder" (
  loss: Loss,
  lost_at: Tenths,
  rival_after: Twentieths,
  has_long_beat: Bool,
  is_running: Bool,
) {
  with_sum([if is_running { prints("$1", 1h) } else { quick_run }], () => {
    period = if has_long_beat { 1m } else { 300ms }
    first = start_tote("--every {period} --stale-after 1h")
    wait(100ms * lost_at + 50ms)
    loss.cause()
    launched = launches_of_sum()
    delay = 50ms * rival_after
    wait(delay)
    second = start_rival("--every 1s")

    // Within a second, the first has either got the folder back or given it up.
    wait(max(1s - delay, 0s))
    is_evicted = first.stderr().contains(evicted)
    expect is_evicted != first.stderr().contains(relocked)
    wait(3s)
    if is_evicted {
      expect first.exit_code() == 1 and launches_of_sum() == launched and delay < 1s
      expect Exec.signals.has(:term) or not is_running
      expect second.exit_code() is none
        and page() is Page { total: some("rival"), stale: false, .. }
    } else {
      expect first.exit_code() is none and first.stderr().count(relocked) == 1
      expect second.exit_code() == 1 and Exec.calls.size == launches_of_sum()
      expect page().total == if is_running { none } else { some("$1") }
    }
  })
}
