// tote --every DURATION --out FOLDER [OPTION...] COMMAND [ARGUMENT...]
//
// Runs COMMAND on a fixed beat, and publishes what it prints in FOLDER/board.json.
import cli
import exec
import io
import sockets { SignalQueue }
import unix { FileControl }
import ./amount { Amount }
import ./approval
import ./attempt { Recipe, Slot }
import ./beats { Period }
import ./board { Board, Lifetime, Page }
import ./caption { Saved, Snapshot }
import ./hold { Policy, RunCount }
import ./lease { FolderLock, Lease }
import ./lifecycle { Outlet }
import ./log { Backlog, Outbox }
import ./orphans { Lookout }
import ./publisher { Display, LiveBoard }
import ./runner { Runner }
import ./schedule { Rules, Schedule }
import ./stopwatch { Stopwatch }

// Runs a command on a fixed beat, and publishes the total that it prints.
data Options {
  period: Period,  // the time between beats, such as 5s
  out: cli.File,  // the folder to keep board.json in
  stale_after: Lifetime?,  // the age at which a total is stale (default: three beats)
  max_replacements: Size = 2,  // how many attempts may be replaced between totals
  grace: Grace?,  // the time from SIGTERM to SIGKILL (default: a quarter beat, up to 1s)
  timeout: Timeout?,  // give up on any attempt that runs this long (default: only at the cap)
  max_output: Size = 1_048_576,  // fail an attempt that prints more bytes than this
  amount: Bool,  // only accept an amount, such as $1,200.50, and hold one that falls
  max_rise: Amount?,  // hold an amount that rises by more than this (default: no limit)
  confirm: RunCount?,  // publish a held amount once this many runs agree (default: 3)
  caption: Bool,  // also keep the total in caption.txt, as plain text, while it's fresh
  command: cli.Setting,  // the program that prints the total
  arguments: cli.Rest,
}

Options is cli.Cli {
  period as "--every DURATION"
  out as "--out FOLDER"
  stale_after as "--stale-after DURATION"
  grace as "--grace DURATION"
  timeout as "--timeout DURATION"
  max_output as "--max-output BYTES"
  max_rise as "--max-rise AMOUNT"
  command as "COMMAND"
  arguments as "ARGUMENT"
}

type Timeout = Duration where it > 0s
type Grace = Duration where it >= 0s

// A total only reaches the board by way of the functions whose claims say how it's dated.
claim never uses Display.offer except [Runner.finish]
claim never uses Board.offer except [LiveBoard.offer]
claim never uses Display.approve except [approval.answer]
claim never uses Board.approve except [LiveBoard.approve]
claim never uses Board.show except [Board.offer, Board.approve]

// The board and the caption are only written by atomic saves of the whole file.
claim never uses files except [
  files.read,
  io.make_folders,
  lease.open_lock_file,
  io.File.lock,
  FileControl.flock,
  exec.start,
  publisher.save,
  publisher.sync_folder,
  caption.show,
  caption.blank,
  caption.sync,
]

claim never uses publisher.save except [publisher.keep_current, publisher.sign_off]

// The caption only gets a total from a board that has been saved, and only with --caption.
claim never uses Saved.record except [publisher.keep_current]
claim never uses caption.show except [caption.keep_current]
claim never uses caption.blank except [caption.keep_current, caption.sign_off]

spec fn has_caption() -> Bool {
  any cli.read<Options>(_, _, _, _, _) returned options { options.caption }
}

claim before publisher.keep_current(_, _, tells_caption) { tells_caption == has_caption() }
claim before caption.keep_current(_, _) { has_caption() }
claim before caption.sign_off(_) { has_caption() }

// There's only one way to start an attempt, and only one to replace it.
claim never uses exec.start except [Slot.start]
claim never uses Slot.start except [Runner.keep_beat]
claim never uses Slot.stop except [Runner.keep_beat]
claim never uses attempt.Attempt.stop except [Slot.stop, attempt.Attempt.find_exit]
claim never uses Lookout.orphans except [attempt.Attempt.stop_orphans]

// Only the function that has seen what the board made of a total can renew the replacements.
claim never uses Schedule.finish except [Runner.finish]

// The start time is taken once, and there's only one count of beats and of replacements.
claim before Stopwatch.start { not Stopwatch.start called }
claim before Schedule.new(_, _) { not Schedule.new called }
claim before Slot.new(_) { not Slot.new called and FolderLock.acquire returned _ }

// The lock is only waited for at the start, so a tote that has lost it can't start afresh.
claim before FolderLock.acquire(_) { not FolderLock.acquire called }

spec fn lifetime_for(options: Options) -> Duration { options.stale_after else options.period * 3 }

// The board, the schedule and the attempts all go by the command line, and README.md's defaults.
claim before Board.new(lifetime, policy) {
  any cli.read<Options>(_, _, _, _, _) returned options {
    lifetime == lifetime_for(options)
      and (policy is not none) == options.amount
      and if policy is some(given) {
        given.max_rise == options.max_rise?.cents and given.confirm == (options.confirm else 3)
      }
  }
}

claim before Schedule.new(period, rules) {
  any cli.read<Options>(_, _, _, _, _) returned options {
    period == options.period
      and rules.lifetime == lifetime_for(options)
      and rules.max_replacements == options.max_replacements
      and rules.timeout == options.timeout
  }
}

claim before Slot.new(recipe) {
  any cli.read<Options>(_, _, _, _, _) returned options {
    recipe.grace == (options.grace else min(options.period / 4, 1s))
      and recipe.max_output_bytes == options.max_output
  }
}

fn Options.lifetime(self) -> Lifetime { @stale_after else @period * 3 }

fn Options.policy(self) -> Policy? {
  if @amount {
    Policy { max_rise: @max_rise?.cents, confirm: @confirm else 3 }
  } else {
    none
  }
}

fn Options.rules(self) -> Rules {
  Rules { lifetime: @lifetime(), max_replacements: @max_replacements, timeout: @timeout }
}

fn Options.recipe(self) -> Recipe {
  Recipe {
    program: @command.setting(),
    arguments: @arguments.texts(),
    // By default, even an attempt that ignores SIGTERM is gone before its beat closes.
    grace: @grace else min(@period / 4, 1s),
    max_output_bytes: @max_output,
  }
}

// Returns the exit code. A command that can't be run is refused before the folder is touched.
fn start(options: Options, approvals: SignalQueue) -> u8 {
  options.recipe().check() catch e {
    return io.report(1, "tote: can't run {options.command.text()}: {e}")
  }

  folder = options.out.path()
  lock = FolderLock.acquire(folder) catch io.Error { reason: :busy, .. } {
    return io.report(1, "tote: another tote, or its attempt, is using {folder.display()}")
  }

  earlier = publisher.load(folder)
  with Outbox = Backlog.new(), Lease = lock {
    serve(folder, options, earlier, approvals)
    if Lease.is_lost() { 1 } else { 0 }
  }
}

// Starts the clock, and keeps the board from then on. `earlier` is the page that was in the folder.
fn serve(folder: Path, options: Options, earlier: Page?, approvals: SignalQueue) {
  slot = Slot.new(options.recipe())
  watch = Stopwatch.start()
  var board = Board.new(options.lifetime(), options.policy())
  if earlier is some(page) { board.inherit(page, watch.now()) }

  var runner = Runner.new(watch, Schedule.new(options.period, options.rules()), slot)
  outlet = Outlet { folder, has_caption: options.caption, watch }
  with Display = LiveBoard.new(board), Saved = Snapshot.new() {
    lifecycle.run(edit runner, outlet, options.recipe().grace, approvals)
  }
}

fn main() -> u8 {
  options = cli.read<Options>("tote") catch e { return cli.report(e) }

  // As a `where` on Options, this would stop `stet needs` from tracing the folder to --out.
  if not options.amount and (options.max_rise is not none or options.confirm is not none) {
    return cli.report(cli.invalid("tote", "--max-rise and --confirm need --amount"))
  }

  // SIGUSR1 is caught for the whole run, or it would kill a tote that's starting or stopping.
  sockets.receive_signals([:usr1], approvals => {
    start(options, approvals) catch e { io.report(1, "tote: {e}") }
  })
}
