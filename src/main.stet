// tote --every DURATION --out FOLDER [OPTION...] COMMAND [ARGUMENT...]
//
// Runs COMMAND on a fixed beat, and publishes what it prints in FOLDER/board.json.
import cli
import exec
import io
import sockets { SignalQueue }
import tasks
import unix { FileControl }
import ./amount { Amount }
import ./approval
import ./attempt { Recipe, Slot }
import ./beats { Period }
import ./board { Board, Lifetime }
import ./caption { Saved, Snapshot }
import ./hold { Policy, RunCount }
import ./lease { FolderLock, Lease }
import ./log { Backlog, Outbox }
import ./orphans { Lookout }
import ./publisher { Display, LiveBoard }
import ./runner { Runner }
import ./schedule { Rules, Schedule }
import ./stopwatch { Stopwatch }

// Runs a command on a fixed beat, and publishes the total that it prints.
data Options {
  period: Period,  // the time between beats, such as 5s
  out: cli.File,  // the folder to keep board.json in
  stale_after: Lifetime?,  // the age at which a total is stale (default: three beats)
  max_replacements: Size = 2,  // how many attempts may be replaced between totals
  grace: Grace?,  // the time from SIGTERM to SIGKILL (default: a quarter beat, up to 1s)
  timeout: Timeout?,  // give up on any attempt that runs this long (default: only at the cap)
  max_output: Size = 1_048_576,  // fail an attempt that prints more bytes than this
  amount: Bool,  // only accept an amount, such as $1,200.50, and hold one that falls
  max_rise: Amount?,  // hold an amount that rises by more than this (default: no limit)
  confirm: RunCount?,  // publish a held amount once this many runs agree (default: 3)
  caption: Bool,  // also keep the total in caption.txt, as plain text, while it's fresh
  command: cli.Setting,  // the program that prints the total
  arguments: cli.Rest,
}

Options is cli.Cli {
  period as "--every DURATION"
  out as "--out FOLDER"
  stale_after as "--stale-after DURATION"
  grace as "--grace DURATION"
  timeout as "--timeout DURATION"
  max_output as "--max-output BYTES"
  max_rise as "--max-rise AMOUNT"
  command as "COMMAND"
  arguments as "ARGUMENT"
}

type Timeout = Duration where it > 0s
type Grace = Duration where it >= 0s

// A total only reaches the board by way of the functions whose claims say how it's dated.
claim never uses Display.offer except [Runner.finish]
claim never uses Board.offer except [LiveBoard.offer]
claim never uses Display.approve except [approval.answer]
claim never uses Board.approve except [LiveBoard.approve]
claim never uses Board.show except [Board.offer, Board.approve]

// The board and the caption are only written by atomic saves of the whole file.
claim never uses files except [
  files.read,
  io.make_folders,
  lease.open_lock_file,
  io.File.lock,
  FileControl.flock,
  exec.start,
  publisher.save,
  publisher.sync_folder,
  caption.show,
  caption.blank,
  caption.sync,
]

claim never uses publisher.save except [publisher.keep_current, publisher.sign_off]

// The caption only gets a total from a board that has been saved, and only with --caption.
claim never uses Saved.record except [publisher.keep_current]
claim never uses caption.show except [caption.keep_current]
claim never uses caption.blank except [caption.keep_current, caption.sign_off]

spec fn has_caption() -> Bool {
  any cli.read<Options>(_, _, _, _, _) returned options { options.caption }
}

claim before publisher.keep_current(_, _, tells_caption) { tells_caption == has_caption() }
claim before caption.keep_current(_, _) { has_caption() }
claim before caption.sign_off(_) { has_caption() }

// There's only one way to start an attempt, and only one to replace it.
claim never uses exec.start except [Slot.start]
claim never uses Slot.start except [Runner.keep_beat]
claim never uses Slot.stop except [Runner.keep_beat]
claim never uses attempt.Attempt.stop except [Slot.stop, attempt.Attempt.find_exit]
claim never uses Lookout.orphans except [attempt.Attempt.stop_orphans]

// Only the function that has seen what the board made of a total can renew the replacements.
claim never uses Schedule.finish except [Runner.finish]

// The start time is taken once, and there's only one count of beats and of replacements.
claim before Stopwatch.start { not Stopwatch.start called }
claim before Schedule.new(_, _) { not Schedule.new called }
claim before Slot.new(_) { not Slot.new called and FolderLock.acquire returned _ }

// The lock is only waited for at the start, so a tote that has lost it can't start afresh.
claim before FolderLock.acquire(_) { not FolderLock.acquire called }

spec fn lifetime_for(options: Options) -> Duration { options.stale_after else options.period * 3 }

// The board, the schedule and the attempts all go by the command line, and README.md's defaults.
claim before Board.new(lifetime, policy) {
  any cli.read<Options>(_, _, _, _, _) returned options {
    lifetime == lifetime_for(options)
      and (policy is not none) == options.amount
      and if policy is some(given) {
        given.max_rise == options.max_rise?.cents and given.confirm == (options.confirm else 3)
      }
  }
}

claim before Schedule.new(period, rules) {
  any cli.read<Options>(_, _, _, _, _) returned options {
    period == options.period
      and rules.lifetime == lifetime_for(options)
      and rules.max_replacements == options.max_replacements
      and rules.timeout == options.timeout
  }
}

claim before Slot.new(recipe) {
  any cli.read<Options>(_, _, _, _, _) returned options {
    recipe.grace == (options.grace else min(options.period / 4, 1s))
      and recipe.max_output_bytes == options.max_output
  }
}

fn serve(folder: Path, options: Options, recipe: Recipe, signals: SignalQueue) -> u8 {
  recipe.check() catch e {
    return io.report(1, "tote: can't run {options.command.text()}: {e}")
  }

  lock = FolderLock.acquire(folder) catch io.Error { reason: :busy, .. } {
    return io.report(1, "tote: another tote, or its attempt, is using {folder.display()}")
  }

  grace = recipe.grace
  slot = Slot.new(recipe)
  file: Path = "{folder}/board.json"
  earlier = publisher.load(file)
  watch = Stopwatch.start()
  lifetime = options.stale_after else options.period * 3
  policy = Policy { max_rise: options.max_rise?.cents, confirm: options.confirm else 3 }
  var board = Board.new(lifetime, if options.amount { policy } else { none })
  if earlier is some(page) { board.inherit(page, watch.now()) }

  rules = Rules { lifetime, max_replacements: options.max_replacements, timeout: options.timeout }
  var runner = Runner.new(watch, Schedule.new(options.period, rules), slot)
  with Display = LiveBoard.new(board),
      Saved = Snapshot.new(),
      Outbox = Backlog.new(),
      Lease = lock {
    until_stopped(grace, () => log.while_writing(() => {
      _ = tasks.race(
        () => {
          runner.run(signals)

          // A save that's under way is dropped. The attempt and the disk don't wait for each other.
          tasks.cancel_siblings()
          _ = tasks.all(() => runner.shut_down(), () => publisher.sign_off(file, watch))
        },
        () => publisher.keep_current(file, watch, options.caption),
        () => approval.keep_answering(signals),
        () => if options.caption {
          tasks.cancel_when(
            () => caption.keep_current(folder, watch),
            () => caption.keep_synced(folder),
          )
          caption.sign_off(folder)  // This is inside the race, so it doesn't wait for a slow sync.
        } else {
          _ = tasks.sleep(forever)
        },
      )
    }))

    if Lease.is_lost() { 1 } else { 0 }
  }
}

// Runs `work`, and cancels it on a signal, by which tote then ends. Before this, a signal ends tote
// at once, since there's nothing to clean up and a new folder's sync can't be canceled.
fn until_stopped(grace: Duration, work: fn()) {
  // This is only a backstop. It's longer than the attempt, the disk and the log may take.
  time_to_stop = grace + publisher.sign_off_time + 10s
  (_, received) = sockets.until_signal([:int, :term, :hup], time_to_stop, work)
  if received is some(signal) { Signals.exit_with_signal(signal) }
}

fn main() -> u8 {
  options = cli.read<Options>("tote") catch e { return cli.report(e) }

  // As a `where` on Options, this would stop `stet needs` from tracing the folder to --out.
  if not options.amount and (options.max_rise is not none or options.confirm is not none) {
    return cli.report(cli.invalid("tote", "--max-rise and --confirm need --amount"))
  }

  recipe = Recipe {
    program: options.command.setting(),
    arguments: options.arguments.texts(),
    // By default, even an attempt that ignores SIGTERM is gone before its beat closes.
    grace: options.grace else min(options.period / 4, 1s),
    max_output_bytes: options.max_output,
  }

  // SIGUSR1 is caught for the whole run, or it would kill a tote that's starting or stopping.
  sockets.receive_signals([:usr1], signals => {
    serve(options.out.path(), options, recipe, signals) catch e { io.report(1, "tote: {e}") }
  })
}
