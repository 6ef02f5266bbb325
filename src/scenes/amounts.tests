// --amount: holding, confirming and approving.
import exec
import json
import unix { SignalKind }
import server/scenarios { wait, write_file }
import /src/board { Page }
import ./helpers { page, start_tote, watch_pages, with_sum }
import ./inputs { fails_after, printing, prints, quick_run, stalls }

with scenarios

const not_an_amount = "tote: the attempt failed: its output is not an amount\n"

const rises: List<Str> = ["$500", "$1,500", "$2,500.01", "$9,000", "$9,000", "$10,000"]

const nothing_held = "tote: got SIGUSR1, but nothing is held\n"

fn counts_of(pages: [Page]) -> List<Int> { pages.map(shown => shown.held_runs) }

fn totals_of(pages: [Page]) -> List<Text> { pages.map(shown => copy shown.total else "") }

// Starts a tote whose runs all print $400, on a board of $500.
fn check_kept_amount_counts() {
  _ = start_tote("--every 1s --amount")
  pages = watch_pages(3)
  expect counts_of(pages) == [1, 2, 0] and totals_of(pages) == ["$500", "$500", "$400"]
  expect pages[..2].all(shown => shown.stale and shown.amount_cents == 50_000)
}

// A board as tote wrote it before there were amounts.
fn write_old_board(total: Str) {
  write_file(
    "out/board.json",
    `{"total":`
      + json.quote(total)
      + `,"stale":false,"age_ms":804,`
      + `"began_at":"2020-01-07T19:23:54.022956Z","stale_at":"2020-01-07T19:24:00.022956Z",`
      + `"written_at":"2020-01-07T19:23:54.826880Z","beats_launched":3,"beats_missed":1}`,
  )
}

test "with --amount, an amount is published as printed, and anything else fails" {
  amounts = ["$1,200", "1200.5", "£0", "€007", "9,999,999,999,999.99"]
  others = [
    "<html>502</html>", "null", "-5", "$ 5", "1,20", "1234,567", "1.200", "5.", ".5", "1e3",
    "10000000000000", "5\n6",
  ]

  with_sum(printing(amounts) + printing(others), () => {
    tote = start_tote("--every 1s --amount --confirm 1")
    pages = watch_pages(17)
    expect pages[..5].map(shown => shown.amount_cents else -1)
      == [120_000, 120_050, 0, 700, 999_999_999_999_999]
    for run, shown in pages {
      expect shown.total == amounts[min(run, 4)] and shown.held is none
    }

    expect tote.stderr().count(not_an_amount) == 12
  })
}

test "without --amount, any text is a total, and none has an amount" {
  totals = ["$500", "$0", "null"]
  with_sum(printing(totals), () => {
    tote = start_tote("--every 1s")
    for run, shown in watch_pages(3) {
      expect shown.total == totals[run] and shown.amount_cents is none
    }

    expect tote.stderr() == ""
  })
}

test "a fall is held, and dropped when the next run recovers" {
  with_sum(printing(["$500", "$0", "500.00"]), () => {
    tote = start_tote("--every 1s --amount")
    pages = watch_pages(3)
    expect totals_of(pages) == ["$500", "$500", "500.00"] and counts_of(pages) == [0, 1, 0]
    expect pages[1] is Page { held: some("$0"), age_ms: some(1090..=1120), .. }
    expect pages[2] is Page { held: none, age_ms: some(100..=120), .. }
    expect tote.stderr().lines()
      == ["tote: held $0, which fell from $500 (1 of 3)", "tote: dropped the hold on $0"]
  })
}

test "a fall is confirmed by three runs, whatever fails between them" {
  with_sum(
    printing(["$500", "$400"]) + [fails_after(100ms)] + printing(["oops", "$410", "$420"]),
    () => {
      tote = start_tote("--every 1s --amount")
      pages = watch_pages(6)
      expect counts_of(pages) == [0, 1, 1, 1, 2, 0]
      expect pages.map(shown => shown.stale) == [false, false, false, true, true, false]
      expect pages[5] is Page { total: some("$420"), age_ms: some(100..=120), .. }
      expect tote.stderr().lines().last_items(2) == [
        "tote: held $410, which fell from $500 (2 of 3)",
        "tote: confirmed $420 in place of $500",
      ]
    },
  )
}

test "an amount that doesn't follow the held one starts the count again" {
  with_sum(printing(["$500", "$400", "$410", "$0", "$0", "$600", "$0"]), () => {
    _ = start_tote("--every 1s --amount")
    pages = watch_pages(7)
    expect counts_of(pages) == [0, 1, 2, 1, 2, 0, 1]
    expect totals_of(pages) == ["$500", "$500", "$500", "$500", "$500", "$600", "$600"]
  })
}

test "a rise of more than --max-rise is held" {
  with_sum(printing(rises), () => {
    tote = start_tote("--every 1s --amount --max-rise 1,000")
    pages = watch_pages(6)
    expect counts_of(pages) == [0, 0, 1, 1, 2, 0]
    expect totals_of(pages) == ["$500", "$1,500", "$1,500", "$1,500", "$1,500", "$10,000"]
    expect tote.stderr().starts_with("tote: held $2,500.01, which jumped from $1,500 (1 of 3)\n")
  })
}

test "with --max-rise 0, an equal amount follows, and --confirm 1 confirms a jump at once" {
  with_sum(printing(["$500", "£500.00", "$500.01"]), () => {
    tote = start_tote("--every 1s --amount --max-rise 0 --confirm 1")
    wait(1.5s)
    expect page() is Page { total: some("£500.00"), held: none, .. }
    wait(1s)
    expect page() is Page { total: some("$500.01"), held: none, held_runs: 0, .. }
    expect tote.stderr() == "tote: confirmed $500.01 in place of £500.00\n"
  })
}

test "by default, there's no limit on a rise" {
  with_sum(printing(rises), () => {
    tote = start_tote("--every 1s --amount")
    for run, shown in watch_pages(6) { expect shown.total == rises[run] }
    expect tote.stderr() == ""
  })
}

test "a restart keeps the board's amount, and never the hold" {
  signal = each(SignalKind.term, SignalKind.kill)
  with_sum(printing(["$500", "$400"]), () => {
    first = start_tote("--every 1s --amount")
    expect watch_pages(2)[1].held == "$400"
    first.signal(signal)
    wait(100ms)
    if signal is :term {
      expect page() is Page { total: some("$500"), stale: true, held: none, held_runs: 0, .. }
      expect first.stderr().ends_with("tote: dropped the hold on $400\n")
    }

    check_kept_amount_counts()
  })
}

test "the amount on a board from before --amount counts too" {
  with_sum(printing(["$400"]), () => {
    write_old_board("$500")
    check_kept_amount_counts()
  })
}

test "a kept total that isn't an amount is shown, and holds nothing back" {
  with_sum(printing(["$400"]), () => {
    write_old_board("hello")
    _ = start_tote("--every 1s --amount --max-rise 0")
    wait(50ms)
    expect page() is Page { total: some("hello"), stale: true, amount_cents: none, .. }
    wait(100ms)
    expect page() is Page { total: some("$400"), amount_cents: some(40_000), .. }
  })
}

test "SIGUSR1 publishes the held amount at once, as old as its own run" {
  approved_at = each(2.5s, 5s)
  with_sum(printing(["$500", "$400"]) + [prints("$450", 10.2s)], () => {
    tote = start_tote("--every 1s --amount --max-replacements 0")
    wait(500ms)
    tote.signal(:usr1)
    wait(650ms)
    expect tote.stderr().starts_with(nothing_held) and page().held == "$400"
    wait(approved_at - 1.15s)
    tote.signal(:usr1)
    wait(20ms)
    expect page() is Page { total: some("$400"), held: none, held_runs: 0, .. }
    expect page().age_ms is some(age) and (age - (approved_at - 1s).ms()).abs() < 20
    expect tote.stderr().contains("tote: approved $400 in place of $500\n")
    for tick in approved_at / 100ms..122 {
      expect page().total == "$400" and page().stale == (tick >= 40)
      wait(100ms)
    }

    expect page().total == "$450" and Exec.signals.is_empty()
  })
}

test "without --amount, SIGUSR1 is only logged" {
  with_sum([quick_run], () => {
    tote = start_tote("--every 1s")
    wait(500ms)
    tote.signal(:usr1)
    wait(2s)
    expect tote.exit_code() is none and tote.stderr() == nothing_held and Exec.calls.size == 3
  })
}

test "SIGUSR1 approves nothing while tote is stopping, or waiting for the folder" {
  with_sum(
    printing(["$500", "$400"]) + [stalls(ignores_signals: true)] + printing(["$400"]),
    () => {
      first = start_tote("--every 1s --amount --grace 1s")
      wait(2.5s)
      first.signal(:term)
      next = start_tote("--every 1s --amount")
      wait(500ms)
      first.signal(:usr1)
      next.signal(:usr1)
      expect first.wait_for_exit(1s) == 143 and not first.stderr().contains("approved")
      wait(900ms)
      expect next.stderr().starts_with(nothing_held)
      expect page() is Page { total: some("$500"), held_runs: 1, .. }
    },
  )
}

test "a signal that comes during a pause doesn't approve a run that ends after it" {
  with_sum(printing(["$500", "$400", "$0"]), () => {
    simulate(only: [], () => {
      tote = start_tote("--every 1s --amount")
      wait(2.05s)
      tote.signal(:stop)
      tote.signal(:usr1)
      wait(300ms)
      tote.signal(:cont)
      wait(100ms)
    })

    expect page() is Page { total: some("$400"), held: some("$0"), held_runs: 1, .. }
  })
}
