// The event loop. It waits for the next beat and for the attempt at the same time.
import io
import tasks
import ./attempt { Outcome, Slot }
import ./beats { Beats, Elapsed, Span }
import ./board { Board, Counts }
import ./stopwatch { Stopwatch }

type Runner {
  file: Path,
  watch: Stopwatch,
  beats: Beats,
  board: Board,
  slot: Slot,
  is_running: Bool = false,
}

// Launches attempts until the task is canceled, and then stops the one that's running.
pub fn run(file: Path, take beats: Beats, take board: Board, take slot: Slot) {
  var runner = Runner { file, watch: Stopwatch.start(), beats, board, slot }
  while not tasks.is_canceled() {
    runner.keep_beat()
    runner.slot.wait(runner.beats.time_to_change(runner.watch.elapsed()))
    if runner.slot.outcome() is some(outcome) { runner.finish(outcome) }
  }

  runner.slot.shut_down()
}

fn Runner.keep_beat(edit self) {
  now = @watch.elapsed()
  missed = @beats.expire(now)
  if not @is_running and @beats.is_open(now) {
    @beats.launch(now)
    @slot.start()
    @is_running = true
  }

  if missed is some(span) { Log.line("tote: missed {describe(span)}") }
  @board.counts = Counts { launched: @beats.launched, missed: @beats.missed }
}

fn Runner.finish(edit self, outcome: Outcome) {
  @is_running = false
  began = @beats.last_launch else panic("an attempt that ends was launched")
  match outcome {
    :total(text) => {
      @board.show(text, began)
      io.save(@file, @board.page(@watch.now()).encode())
    }
    :failed(reason) => Log.line("tote: the attempt failed: {reason}")
    :cut_off => {}
  }
}

fn describe(span: Span) -> LogLine {
  if span.first == span.last { "beat {span.first}" } else { "beats {span.first} to {span.last}" }
}
