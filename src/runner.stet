// The event loop. It waits for the next beat and for the attempt at the same time.
import tasks
import ./attempt { Outcome, Slot }
import ./beats { Beats, Span }
import ./board { Counts }
import ./publisher { Display }
import ./stopwatch { Stopwatch }

pub type Runner { watch: Stopwatch, beats: Beats, slot: Slot, is_running: Bool = false }

pub fn Runner.new(watch: Stopwatch, take beats: Beats, take slot: Slot) -> Runner {
  Runner { watch, beats, slot }
}

// Launches attempts until the task is canceled.
pub fn Runner.run(edit self) {
  while not tasks.is_canceled() {
    @keep_beat()
    @slot.wait(@beats.time_to_change(@watch.elapsed()))
    if @slot.outcome() is some(outcome) { @finish(outcome) }
  }
}

pub fn Runner.shut_down(edit self) { @slot.shut_down() }

fn Runner.keep_beat(edit self) {
  now = @watch.elapsed()
  missed = @beats.expire(now)
  if not @is_running and @beats.is_open(now) {
    @beats.launch(now)
    @slot.start()
    @is_running = true
  }

  if missed is some(span) { Log.line("tote: missed {describe(span)}") }
  Display.count(Counts { launched: @beats.launched, missed: @beats.missed })
}

fn Runner.finish(edit self, outcome: Outcome) {
  @is_running = false
  began = @beats.last_launch else panic("an attempt that ends was launched")
  match outcome {
    :total(text) => Display.show(text, began)
    :failed(reason) => Log.line("tote: the attempt failed: {reason}")
    :cut_off => {}
  }
}

fn describe(span: Span) -> LogLine {
  if span.first == span.last { "beat {span.first}" } else { "beats {span.first} to {span.last}" }
}
