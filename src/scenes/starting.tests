// The command line, and what tote makes of the folder that it finds.
import exec
import server/scenarios { CommandResult, read_file, run_command, start_command, wait, write_file }
import /src/board { Page }
import ./helpers { page, start_tote, with_sum }
import ./inputs { prints, quick_run }

with scenarios

test "the command's own options are passed on" {
  with_sum([prints("$1", 1s)], () => {
    _ = start_command("--every 10s --out out sum --every -x")
    wait(1s)
    expect Exec.calls == [["sum", "--every", "-x"]]
  })
}

test "a missing command is refused at the start" {
  with_sum([], () => {
    Exec.only_scripts = true
    expect run_command("--every 10s --out out sum")
      == CommandResult { exit_code: 1, stderr: "tote: can't run sum: no such file or folder\n" }
  })
}

test "a wrong command line is refused" {
  with_sum([], () => {
    expect run_command(
      each("--every 0s --out out sum", "--out out sum", "--every 1s --out out")
    ).exit_code == 2
  })
}

test "--max-rise and --confirm need --amount, and a good value" {
  options = each(
    "--amount --confirm 0",
    "--amount --confirm 1.5",
    "--amount --max-rise lots",
    "--amount --max-rise -5",
    "--confirm 3",
    "--max-rise 5",
  )

  with_sum([quick_run], () => {
    expect start_tote("--every 1s {options}").wait_for_exit(1s) == 2 and Exec.calls.is_empty()
  })
}

test "after a restart, the last total stays up as stale until there's a new one" {
  with_sum([prints("$1", 1s), prints("$2", 5s)], () => {
    first = start_tote("--every 10s")
    wait(2s)
    first.signal(each(:term, :kill))
    wait(3s)
    _ = start_tote("--every 10s")
    wait(500ms)
    expect page() is Page { total: some("$1"), stale: true, age_ms: some(5000..=5500), .. }
    wait(5s)
    expect page() is Page { total: some("$2"), stale: false, beats_launched: 1, .. }
  })
}

test "an empty board.json is taken for no board" {
  with_sum([prints("$1", 1s)], () => {
    write_file("out/board.json", "")
    _ = start_tote("--every 10s")
    wait(2s)
    expect page().total == "$1"
  })
}

test "a file that isn't a board is left alone" {
  with_sum([prints("$1", 1s)], () => {
    write_file("out/board.json", `{"donors":["Ann"]}`)
    refused = run_command("--every 10s --out out sum")
    expect refused.exit_code == 1 and refused.stderr.contains("isn't a tote board")
    expect read_file("out/board.json") == `{"donors":["Ann"]}` and Exec.calls.is_empty()
  })
}

test "a board.json that can't be read isn't taken for no board" {
  with_sum([prints("$1", 1s)], () => {
    write_file("out/board.json/donors", "Ann")
    refused = start_tote("--every 10s")
    expect refused.wait_for_exit(1s) == 1 and Exec.calls.is_empty()
  })
}
