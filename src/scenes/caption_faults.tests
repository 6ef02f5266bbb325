// The caption on a disk that's slow, full or failing.
import exec { Script }
import io
import server/scenarios {
  DiskFault, current_failure, main_host, read_file, remove_file, set_disk_fault, wait, write_file,
}
import /src/board { Page }
import ./helpers { on_air, page, start_on_slow_disk, start_tote, stays_on_air, with_sum }
import ./inputs { Halves, Tenths, Twentieths, printing, prints, quick_run }

with scenarios

// What the disk's syncs do for a while.
type Spell = slow(Tenths) | failing_after(SyncCount)
type SyncCount = Int where 0 <= it <= 2
type Spells = List<Spell> where 1 <= it.size <= 3

// Run n prints n, counting from 1.
fn counting(runs: Size) -> List<Script> { List.filled_by(runs, run => prints("{run + 1}", 100ms)) }

// What a reader of board.json would put on the air.
fn fresh_total() -> Text {
  if read_file("out/board.json") is none { return "" }
  Page { total: some(total), stale_at: some(stale_at), .. } = page() else return ""
  if Clock.now() < stale_at { total } else { "" }
}

test "a caption that can't be written is reported once, and holds nothing up" {
  with_sum(printing(["$500"]), () => {
    write_file("out/caption.txt/file", "")
    remove_file("out/caption.txt/file")
    tote = start_tote("--every 1s --caption")
    wait(2.4s)
    expect page() is Page { total: some("$500"), beats_launched: 3, beats_missed: 0, .. }
    expect tote.stderr().starts_with("tote: can't write caption.txt, but will keep trying: ")
    expect tote.stderr().lines().size == 1
    wait(100ms)
    main_host().run_function(() => io.remove("out/caption.txt") catch e { panic("{e}") })
    wait(1s)
    expect on_air() == "$500" and tote.stderr().lines()[1..] == ["tote: writing caption.txt again"]
  })
}

test "while board.json can't be saved, the caption doesn't get ahead of it, and goes blank on time" {
  with_sum(printing(["$1", "$2"]), () => {
    _ = start_tote("--every 1s --caption")
    wait(500ms)
    remove_file("out/board.json")
    write_file("out/board.json/file", "in the way")
    expect stays_on_air("$1", 2.48s)
    wait(40ms)
    expect stays_on_air("", 1.5s)
    main_host().run_function(() => io.remove_tree("out/board.json") catch e { panic("{e}") })
    wait(600ms)
    expect on_air() == "$2" and page().total == "$2"
  })
}

test "if newer totals can't be written to the caption, the old one still goes when it's stale" {
  with_sum(printing(["$1", "x".repeat(5000)]), () => {
    tote = start_tote("--every 1s --caption")
    wait(500ms)

    // board.json has room for the long total, and then there's none for a second copy.
    main_host().edit_disk(disk => { disk.free_bytes = 6000 })
    expect stays_on_air("$1", 2.48s) and page().total?.size == 5000
    wait(40ms)
    expect stays_on_air("", 3s) and tote.stderr().count("can't write caption.txt") == 1
  })
}

test "on a full disk, the caption still goes blank" {
  with_sum(printing(["$1", "$2"]), () => {
    tote = start_tote("--every 1s --caption")
    wait(500ms)
    main_host().edit_disk(disk => { disk.free_bytes = 0 })
    expect stays_on_air("$1", 2.48s) and page().total == "$1"
    wait(40ms)
    expect on_air() == "" and not tote.stderr().contains("caption")
  })
}

test "while board.json waits for the disk, the caption still goes blank on time" {
  with_sum([quick_run], () => {
    _ = start_tote("--every 1s --caption")
    wait(500ms)
    set_disk_fault(:slow(8s))
    expect stays_on_air("$1", 2.48s)
    wait(40ms)
    expect stays_on_air("", 3s) and Exec.calls.size == 7
  })
}

test "with syncs of 0.7 s, each total is in the caption within 0.2 s of board.json, and no sooner" {
  with_sum(counting(9), () => {
    tote = start_on_slow_disk(700ms, "--every 1s --caption")
    var published = "", since = 0s, totals = 0
    for tick in 1..=800 {
      wait(10ms)
      if read_file("out/board.json") is not none
          and page().total is some(total)
          and total != published {
        published = total
        since = 10ms * tick
        totals += 1
      }

      expect (on_air()?.to_int() else 0) <= (published.to_int() else 0)
      if 10ms * tick - since >= 200ms { expect on_air() == published }
    }

    expect totals == 5 and tote.stderr() == ""
  })
}

// Run n begins after n seconds, and prints n.
test "however slow the disk is, the caption is never stale, or ahead of board.json" (
  sync_time: Twentieths,
  deleted_at: Tenths,
) {
  with_sum(List.filled_by(10, run => prints("{run}", 100ms)), () => {
    start = Clock.now()
    tote = start_tote("--every 1s --caption")
    wait(500ms)
    set_disk_fault(:slow(50ms * sync_time))
    for tick in 0..160 {
      before = Clock.now()
      wait(50ms)

      // A sync that held up the whole machine would delay the beat.
      expect Clock.now() - before < 60ms
      if tick == deleted_at * 2 { remove_file("out/caption.txt") }
      if on_air()?.to_int() is some(run) {
        expect Clock.now() - start < 1s * run + 3.02s
        expect page().total?.to_int() is some(saved) and run <= saved
      } else {
        expect sync_time > 4 or on_air() is none
      }
    }

    expect not tote.stderr().contains("caption") and Exec.calls.size == 9
  })
}

test "whatever the syncs do, the caption keeps up with the fresh total in board.json" (
  spells: Spells,
  lifetime: Halves,
) {
  with_sum(counting(13), () => {
    tote = start_tote("--every 1s --caption --stale-after {0.5s * lifetime}")
    wait(25ms)
    var was_right = true
    for spell in spells {
      fault: DiskFault = match spell {
        :slow(tenths) => :slow(100ms * tenths)
        :failing_after(syncs) => :error_after(syncs)
      }

      set_disk_fault(fault, optional: true)
      for _ in 0..80 {
        wait(50ms)
        is_right = on_air() == fresh_total()
        expect is_right or was_right
        was_right = is_right
      }
    }

    expect not tote.stderr().contains("missed")
  })
}

test "whatever fails but the power, the caption is a whole total that's on the board, or blank" {
  halves = Script { steps: [:stdout("$1,"), :sleep(500ms), :stdout("200")] }
  with_sum([halves, prints("$5", 100ms)], () => {
    simulate(() => {
      tote = start_tote("--every 1s --caption --amount --confirm 1000")
      for _ in 0..5 {
        wait(300ms)
        if current_failure() is some(:power_loss(_)) { break }
        expect (on_air() else "") == "" or on_air() == page().total
      }

      tote.signal(:term)
      _ = tote.wait_for_exit(1m)
    })

    // A restart clears whatever a power cut left.
    _ = start_tote("--every 1s --caption")
    wait(50ms)
    expect on_air() == ""
  })
}

test "once it's synced, a power cut leaves a whole total in the caption, or the blank from before it" {
  with_sum([prints("$1,200", 100ms)], () => {
    _ = start_tote("--every 1s --caption")
    wait(500ms)
    main_host().edit_disk(disk => disk.restart(each(0..10)))
    expect on_air() is some("$1,200" | "")
  })
}
