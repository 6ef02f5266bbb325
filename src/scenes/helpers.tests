// The tests in this folder run the real main on a simulated machine, and these helpers start and
// watch it. The scripts in test/ use real processes.
import exec { Script }
import io
import json
import sim
import server/scenarios { HostProcess, main_host, read_file, set_disk_fault, start_command, wait }
import /src/board { Page }
import /src/main
import ./inputs { prints }

with scenarios

// The command `sum` plays these scripts in turn, and then goes on playing the last.
pub fn with_sum(scripts: [Script], scene: fn()) {
  sim.set_max_delay(0ms)
  scenarios.run(main.main, autostart: false, () => {
    for script in scripts { Exec.register_once("sum", script) }
    if scripts.last() is some(script) { Exec.register("sum", script) }
    scene()
  })
}

pub fn start_tote(options: Str) -> HostProcess { start_command("{options} --out out sum") }

// A second tote, whose command is `rival`, and prints that.
pub fn start_rival(options: Str) -> HostProcess {
  Exec.register("rival", prints("rival", 100ms))
  start_command("{options} --out out rival")
}

// Returns at the first launch, which comes after the folder has been synced.
pub fn start_on_slow_disk(sync_time: Duration, options: Str) -> HostProcess {
  set_disk_fault(:slow(sync_time))
  tote = start_tote(options)
  while Exec.calls.is_empty() { wait(10ms) }
  tote
}

pub fn remove_folder() {
  main_host().run_function(() => io.remove_tree("out") catch e { panic("can't remove it: {e}") })
}

pub fn page(file: Str = "out/board.json") -> Page {
  text = read_file(file) else panic("there's no board")
  json.decode<Page>(text) catch e { panic("the board is damaged: {e}") }
}

// Watches a tote that has just been started with `--every 1s`, and returns its page 50 ms after
// each run of 100 ms.
pub fn watch_pages(runs: Size) -> List<Page> {
  var pages = List<Page>()
  for run in 0..runs {
    wait(if run == 0 { 150ms } else { 1s })
    pages.push(page())
  }

  pages
}

pub fn on_air() -> Text? { read_file("out/caption.txt") }

// `consistently` only looks every 0.4 s, which could miss a flash, and runs past its time.
pub fn stays_on_air(text: Str, time: Duration) -> Bool {
  for _ in 0..time / 10ms {
    wait(10ms)
    if on_air() != text { return false }
  }

  true
}

// Watches a tote that has just been started, and returns when each run was launched, in tenths of a
// second. It ends 50 ms after `time`.
pub fn watch_launches(time: Duration) -> List<Duration> {
  var launches = List<Duration>()
  for tick in 0..=time / 100ms {
    wait(if tick == 0 { 50ms } else { 100ms })
    launches.grow_to(Exec.calls.size, 100ms * tick)
  }

  launches
}

pub fn missed_beats(log: Str) -> List<Int> {
  log.lines().filter_map(line => line.strip_prefix("tote: missed beat ")?.to_int())
}

pub fn replaced_beats(log: Str) -> List<Int> {
  log.lines()
    .filter(line => line.contains("replacing"))
    .filter_map(line => line.trim_prefix("tote: beat ").cut(':').0.to_int())
}
