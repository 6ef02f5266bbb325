// Which runs give a total, how old it is, and how it's saved.
import exec { Script }
import file_details
import io
import server/scenarios {
  becomes_true, consistently, main_host, move_clock, read_file, set_disk_fault, start_command, wait,
  write_file,
}
import /src/board { Page }
import ./helpers { page, start_tote, with_sum }
import ./inputs { fails_after, prints, quick_run }

with scenarios

// The simulated machine takes a few milliseconds to start tote, and to see that a child has ended.
fn is_just_after(time: Duration, expected: Duration) -> Bool { expected <= time < expected + 20ms }

// Makes board.json a link to `target`. out/latest is a link to out/sub/board.json.
fn link_board(target: Path) {
  io.make_folders("out/sub")
  file_details.make_symlink("sub/board.json", "out/latest")
  file_details.make_symlink(target, "out/board.json")
  io.sync("out")
}

test "each total is published, and the beat doesn't wait for the command" {
  with_sum([prints("$1", 2s), prints("$2", 4s)], () => {
    tote = start_tote("--every 10s")
    wait(3s)
    expect page() is Page { total: some("$1"), stale: false, .. }
    wait(12s)
    expect page().total == "$2"
    wait(86s)
    expect Exec.calls.size == 11 and tote.stderr() == ""
  })
}

test "a failed attempt leaves the last total in place" {
  with_sum([prints("$1", 1s), Script { steps: [:stdout("$9")], code: 3 }, prints("", 1s)], () => {
    tote = start_tote("--every 10s")
    wait(25s)
    expect page().total == "$1"
    expect tote.stderr().lines() == [
      "tote: the attempt failed: it exited with 3",
      "tote: the attempt failed: it printed nothing",
    ]
  })
}

test "an attempt fails if it can't be given a lifeline, and the beat goes on" {
  with_sum([prints("$1", 1s)], () => {
    Exec.pipe.answer_next(:failed(:full))
    tote = start_tote("--every 10s")
    wait(12s)
    expect tote.stderr().count("couldn't be run") == 1
    expect Exec.calls.size == 1 and page().total == "$1"
  })
}

test "a total goes stale on time, counting from when its run began" {
  with_sum([prints("$1", 4s), Script { code: 1 }, prints("$2", 1s)], () => {
    tote = start_tote("--every 10s --stale-after 15.5s")
    wait(1s)
    expect page() is Page { total: none, stale: true, .. }
    wait(3.1s)
    expect page() is Page { total: some("$1"), stale: false, age_ms: some(4000..=4100), .. }
    wait(11.3s)
    expect not page().stale
    wait(200ms)
    expect page() is Page { total: some("$1"), stale: true, .. }
    expect tote.stderr().ends_with("tote: the total is stale\n")
    wait(6s)
    expect page() is Page { total: some("$2"), stale: false, .. }
  })
}

test "by default, a total is stale after three beats" {
  period = each(2s, 10s)
  with_sum([prints("$1", 1s), fails_after(1s)], () => {
    _ = start_tote("--every {period}")
    wait(period * 3 - 100ms)
    expect not page().stale
    wait(200ms)
    expect page() is Page { total: some("$1"), stale: true, .. }
  })
}

test "a total that took too long is stale when it arrives" {
  with_sum([prints("$1", 4s)], () => {
    _ = start_tote("--every 10s --stale-after 3s")
    expect consistently(30s, () => read_file("out/board.json") is none or page().stale)
    expect page().total == "$1"
  })
}

test "a total whose run outlasted a missed beat is as old as that run" {
  with_sum([prints("$1", 17s)], () => {
    start = Clock.now()
    tote = start_tote("--every 10s --stale-after 15s")
    wait(17.1s)
    expect tote.stderr().contains("tote: missed beat 1\n")
    expect page() is Page { total: some("$1"), stale: true, age_ms: some(17_000..=17_100), .. }
    expect page().began_at is some(began) and is_just_after(began - start, 0s)
  })
}

test "a total whose run was launched late is dated from the launch, and not from its beat" {
  with_sum([prints("$1", 13s), prints("$2", 1s)], () => {
    start = Clock.now()
    _ = start_tote("--every 10s")
    wait(14.1s)
    expect page() is Page { total: some("$2"), age_ms: some(1000..=1100), .. }
    expect page().began_at is some(began) and is_just_after(began - start, 13s)
  })
}

test "setting the date doesn't move the beat or change an age" {
  with_sum([prints("$1", 1s)], () => {
    _ = start_tote("--every 10s")
    wait(2s)
    move_clock(each(-1h, 1h))
    wait(3.5s)
    expect page() is Page { stale: false, age_ms: some(4500..=5500), beats_missed: 0, .. }
    expect Exec.calls.size == 1
  })
}

test "the board is saved every second, even when nothing happens" {
  with_sum([prints("$1", 1s)], () => {
    _ = start_tote("--every 10s --stale-after 4s")
    wait(2s)
    expect consistently(7s, () => Clock.now() - page().written_at < 1.02s)
  })
}

test "a full disk is reported once, and outlasted" {
  with_sum([prints("$1", 1s), prints("$2", 1s)], () => {
    tote = start_tote("--every 10s")
    wait(2s)
    set_disk_fault(:full)
    wait(12s)
    expect page().total == "$1" and tote.stderr().count("can't publish") == 1
    set_disk_fault(:ok)
    wait(1.1s)
    expect page().total == "$2" and tote.stderr().ends_with("tote: publishing again\n")
  })
}

test "a disk that can't sync a folder still takes the board" {
  with_sum([quick_run], () => {
    main_host().edit_disk(disk => { disk.can_sync_folders = false })
    tote = start_tote("--every 1s")
    wait(500ms)
    expect page().total == "$1" and tote.stderr() == ""
  })
}

test "each save outlasts a power cut, even if board.json is a link into a subfolder" {
  target: Path? =
    each(none, "sub/board.json", "/here/out/sub/board.json", "../out/sub/board.json", "latest")
  is_stopped = each(false, true)
  with_sum([quick_run], () => {
    if target is some(path) {
      main_host().run_function(() => link_board(path) catch e { panic("{e}") })
    }

    tote = start_tote("--every 1s")
    wait(500ms)
    if is_stopped { tote.signal(:term) }
    wait(100ms)
    expect tote.stderr() == ""
    main_host().edit_disk(disk => disk.restart(each(0..10)))

    // A scene's `read_file` follows no link.
    kept = if target is none { page() } else { page("out/sub/board.json") }
    expect kept.total == "$1" and kept.stale == is_stopped
  })
}

test "--out may end in /." {
  with_sum([quick_run], () => {
    write_file("out/board.json", "")
    tote = start_command("--every 1s --out out/. sum")
    wait(500ms)
    expect page().total == "$1" and tote.stderr() == ""
  })
}

test "whatever fails, the board is whole, and the next tote carries on" {
  halves = Script { steps: [:stdout("$1,"), :sleep(500ms), :stdout("200")] }
  with_sum([halves], () => {
    simulate(() => {
      tote = start_tote("--every 10s")
      wait(2s)
      tote.signal(:term)
      _ = tote.wait_for_exit(1m)
    })

    expect read_file("out/board.json") is none or (page().total else "$1,200") == "$1,200"
    _ = start_tote("--every 10s")
    expect becomes_true(5s, () => read_file("out/board.json") is not none and not page().stale)
    expect page().total == "$1,200"
  })
}
