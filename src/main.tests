// These tests run the real main on a simulated machine. The scripts in test/ use real processes.
import exec { Script }
import json
import sim
import server/scenarios { CommandResult, HostProcess, read_file, run_command, start_command, wait }
import ./board { Page }

with scenarios

fn prints(total: Str, after: Duration) -> Script {
  Script { steps: [:sleep(after), :stdout("{total}\n")] }
}

// The command `sum` plays these scripts in turn, and then goes on playing the last.
fn with_sum(scripts: [Script], scene: fn()) {
  sim.set_max_delay(0ms)
  scenarios.run(main, autostart: false, () => {
    for script in scripts { Exec.register_once("sum", script) }
    if scripts.last() is some(script) { Exec.register("sum", script) }
    scene()
  })
}

fn start_tote(options: Str = "") -> HostProcess {
  start_command("--every 10s --out out {options} sum")
}

fn page() -> Page {
  text = read_file("out/board.json") else panic("there's no board")
  json.decode<Page>(text) catch e { panic("the board is damaged: {e}") }
}

test "each total is published, and the beat doesn't wait for the command" {
  with_sum([prints("$1", 2s), prints("$2", 4s)], () => {
    tote = start_tote()
    wait(3s)
    expect page() is Page { total: some("$1"), stale: false, .. }
    wait(12s)
    expect page().total == "$2"
    wait(86s)
    expect Exec.calls.size == 11 and tote.stderr() == ""
  })
}

test "a failed attempt leaves the last total in place" {
  with_sum([prints("$1", 1s), Script { steps: [:stdout("$9")], code: 3 }, prints("", 1s)], () => {
    tote = start_tote()
    wait(25s)
    expect page().total == "$1"
    expect tote.stderr().lines() == [
      "tote: the attempt failed: it exited with 3",
      "tote: the attempt failed: it printed nothing",
    ]
  })
}

test "the command's own options are passed on" {
  with_sum([prints("$1", 1s)], () => {
    _ = start_command("--every 10s --out out sum --every -x")
    wait(1s)
    expect Exec.calls == [["sum", "--every", "-x"]]
  })
}

test "a missing command is refused at the start" {
  with_sum([], () => {
    Exec.only_scripts = true
    expect run_command("--every 10s --out out sum")
      == CommandResult { exit_code: 1, stderr: "tote: can't run sum: no such file or folder\n" }
  })
}

test "a wrong command line is refused" {
  with_sum([], () => {
    expect run_command(
      each("--every 0s --out out sum", "--out out sum", "--every 1s --out out")
    ).exit_code == 2
  })
}
