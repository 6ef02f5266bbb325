// What --caption shows, and when.
import exec { Script }
import file_details
import io
import server/scenarios { main_host, remove_file, wait, write_file }
import /src/board { Page }
import ./helpers { on_air, page, remove_folder, start_tote, stays_on_air, watch_pages, with_sum }
import ./inputs { fails_after, hangs, printing, prints, quick_run }

with scenarios

// This changes whenever the file is written or replaced.
fn caption_stat() -> io.Stat? {
  main_host().run_function(() => io.stat("out/caption.txt") catch e { panic("{e}") })
}

// The pages that a tote saves, with their dates counted from its start.
fn pages_with(options: Str) -> List<Page> {
  start = Clock.now()
  tote = start_tote("--every 1s --amount {options}")
  pages = watch_pages(8)
  tote.signal(:term)
  expect tote.wait_for_exit(1s) == 143 and page() is Page { total: some("$700"), stale: true, .. }
  remove_folder()
  shift = start - Moment.epoch()
  pages.map(shown => Page {
    ..shown,
    began_at: shown.began_at.map(date => date - shift),
    stale_at: shown.stale_at.map(date => date - shift),
    written_at: shown.written_at - shift,
  })
}

test "with --caption, caption.txt holds each total as it was printed" {
  with_sum(printing(["$1,200", "$1,350"]), () => {
    tote = start_tote("--every 1s --caption")
    for total in ["$1,200", "$1,350"] {
      wait(150ms)
      expect on_air() == total and page().total == total
      wait(350ms)
      expect on_air() == total and page().total == total
      wait(500ms)
    }

    expect tote.stderr() == ""
  })
}

test "the caption has no quotes, escapes or newline of its own" {
  with_sum(printing(["  £5 \"so far\"\nThank you!"]), () => {
    _ = start_tote("--every 1s --caption")
    wait(500ms)
    expect on_air() == "£5 \"so far\"\nThank you!" and on_air()?.size == 23
  })
}

test "the caption is blank until there's a total, whatever a rehearsal left in it" {
  with_sum([prints("$500", 700ms)], () => {
    write_file("out/caption.txt", "rehearsal")
    _ = start_tote("--every 1s --caption")
    wait(20ms)
    expect stays_on_air("", 280ms)
    wait(600ms)
    expect on_air() == "$500"
  })
}

test "a failed attempt leaves the caption alone" {
  with_sum(
    [prints("$500", 100ms), Script { ..prints("$9", 100ms), code: 1 }, prints("$600", 100ms)],
    () => {
      _ = start_tote("--every 1s --caption")
      wait(1.5s)
      expect on_air() == "$500"
      wait(1s)
      expect on_air() == "$600"
    },
  )
}

test "a held amount only reaches the caption once it's confirmed or approved" {
  is_approved = each(false, true)
  with_sum(printing(["$500", "$400", "$410"]), () => {
    tote = start_tote("--every 1s --caption --amount --confirm 2")
    wait(1.3s)
    expect on_air() == "$500" and page().held == "$400"
    wait(200ms)
    if is_approved { tote.signal(:usr1) }
    for time in [20ms, 180ms] {
      wait(time)
      expect on_air() == if is_approved { "$400" } else { "$500" }
    }

    wait(800ms)
    expect on_air() == "$410"
  })
}

test "the caption is blank for as long as the total is stale" {
  with_sum([prints("$1", 1s), prints("$2", 5s), prints("$3", 1s)], () => {
    _ = start_tote("--every 10s --caption --stale-after 4.2s")
    wait(4.19s)
    expect on_air() == "$1"
    wait(30ms)

    // The second total is stale when it arrives.
    expect stays_on_air("", 16s) and page().total == "$2"
    wait(1s)
    expect on_air() == "$3"
  })
}

test "a total that's kept across a restart stays off the caption" {
  with_sum([quick_run, prints("$2", 2s)], () => {
    first = start_tote("--every 10s --caption")
    wait(1s)
    first.signal(:kill)
    wait(100ms)
    expect on_air() == "$1"
    _ = start_tote("--every 10s --caption")
    wait(20ms)
    expect stays_on_air("", 1.9s) and page().total == "$1"
    wait(200ms)
    expect on_air() == "$2"
  })
}

test "a caption that's deleted is back within a second" {
  with_sum(printing(["$500"]), () => {
    _ = start_tote("--every 5s --caption")
    wait(each(1.3s, 1.12s))
    remove_file("out/caption.txt")
    wait(900ms)
    expect on_air() == "$500"
  })
}

test "whatever someone else writes in the caption is gone within 0.6 s" {
  with_sum(printing(["$500"]), () => {
    tote = start_tote("--every 1m --caption")
    wait(1.7s)
    for _ in 0..3 {
      write_file("out/caption.txt", "$5000")
      wait(600ms)
      expect on_air() == "$500"
      wait(900ms)
    }

    expect tote.stderr() == ""
  })
}

test "a caption that's right already isn't written again" {
  with_sum(printing(["$500"]), () => {
    _ = start_tote("--every 1s --caption")
    wait(500ms)
    first = caption_stat()
    for _ in 0..50 {
      wait(100ms)
      expect caption_stat() == first
    }

    expect page().beats_launched == 6 and on_air() == "$500"
  })
}

test "a read-only caption that takes a total can also be blanked" {
  with_sum([quick_run, fails_after(100ms)], () => {
    write_file("out/caption.txt", "")
    main_host()
      .run_function(() => file_details.chmod("out/caption.txt", 0o444) catch e { panic("{e}") })
    _ = start_tote("--every 1s --caption")
    wait(500ms)
    expect on_air() == "$1"
    wait(2.6s)
    expect on_air() == ""
  })
}

test "without --caption, caption.txt is neither made nor touched" {
  before: Text? = each(none, some("mine"))
  with_sum(printing(["$500"]), () => {
    if before is some(text) { write_file("out/caption.txt", text) }
    tote = start_tote("--every 1s")
    wait(500ms)
    expect page().total == "$500" and on_air() == before
    tote.signal(:term)
    expect tote.wait_for_exit(1s) == 143 and on_air() == before
  })
}

test "--caption changes nothing in board.json, whether or not it can be written" {
  runs = printing(["$500", "$400", "oops", "$0", "$0", "$600"]) + hangs(1) + printing(["$700"])
  with_sum(runs + runs, () => {
    plain = pages_with("")
    if each(false, true) { write_file("out/caption.txt/file", "") }
    expect pages_with("--caption") == plain
  })
}
