// tote --every DURATION --out FOLDER [OPTION...] COMMAND [ARGUMENT...]
//
// Runs COMMAND on a fixed beat, and publishes what it prints in FOLDER/board.json.
import cli
import io
import sockets
import ./attempt { Recipe, Slot }
import ./beats { Beats, Period }
import ./board { Board }
import ./runner

// Runs a command on a fixed beat, and publishes the total that it prints.
data Options {
  period: Period,        // the time between beats, such as 5s
  out: cli.File,         // the folder to keep board.json in
  command: cli.Setting,  // the program that prints the total
  arguments: cli.Rest,
}

Options is cli.Cli {
  period as "--every DURATION"
  out as "--out FOLDER"
  command as "COMMAND"
  arguments as "ARGUMENT"
}

fn serve(folder: Path, options: Options, recipe: Recipe) -> u8 {
  recipe.check() catch e {
    return io.report(1, "tote: can't run {options.command.text()}: {e}")
  }

  io.make_folders(folder)
  runner.run(
    "{folder}/board.json",
    Beats.new(options.period),
    Board.new(options.period * 3),
    Slot.new(recipe),
  )
  0
}

fn main() -> u8 {
  options = cli.read<Options>("tote") catch e { return cli.report(e) }
  recipe = Recipe {
    program: options.command.setting(),
    arguments: options.arguments.texts(),
    grace: options.period / 4,
  }

  // A signal cancels the work, which then needs long enough to stop the attempt.
  (exit_code, received) = sockets.until_signal([:int, :term, :hup], recipe.grace + 10s, () => {
    serve(options.out.path(), options, recipe) catch e { io.report(1, "tote: {e}") }
  })

  if received is some(signal) { Signals.exit_with_signal(signal) }
  exit_code
}
