// The event loop. It waits for the next beat and for the attempt at the same time.
import sockets { SignalQueue }
import tasks
import ./approval
import ./attempt { Slot }
import ./beats { Beats, Elapsed, has_closed }
import ./board { Counts }
import ./history { History }
import ./lease
import ./log
import ./outcome { Finished, Outcome }
import ./publisher { Display }
import ./report
import ./schedule { Schedule }
import ./stopwatch { Stopwatch }

// A sleep doesn't count the time that the machine is suspended, so a long one could outlast a beat.
// A lost lock also has to be noticed within a second, even while the publisher waits for the disk.
const longest_sleep = 500ms

pub type Runner { watch: Stopwatch, schedule: Schedule, slot: Slot }
  // The schedule never takes an attempt for gone while its processes may be running.
  claim if @slot.is_busy() { @schedule.attempt is not :absent }

pub fn Runner.new(watch: Stopwatch, take schedule: Schedule, take slot: Slot) -> Runner {
  proved require not slot.is_busy()

  Runner { watch, schedule, slot }
}

// Whether a call so far has put these beats' counts on the board.
spec fn was_counted(beats: Beats) -> Bool {
  Display.count(Counts { launched: beats.launched, missed: beats.missed }) called
}

// Launches attempts until the task is canceled, or another tote has the folder.
pub fn Runner.run(edit self, signals: SignalQueue) {
  // Each beat is judged by a fresh reading of the clock, and each outcome is passed on as it came.
  claim before Runner.keep_beat(_, now) { last Stopwatch.elapsed returned read and read == now }
  claim before Runner.expire(_, _) {
    after Slot.wait returned _ { Stopwatch.elapsed called }
  }

  claim before Runner.finish(_, outcome) {
    last Slot.tend returned some(finished)
      and last Finished.outcome(judged) returned found
      and judged == finished
      and found == outcome
  }

  claim after Slot.tend returned some(_) { Runner.finish called }

  // A signal that's waiting is answered first, or it could approve an amount that nobody has seen.
  claim before Runner.finish(_, _) {
    after Slot.wait returned _ { approval.answer called }
  }

  // Nothing is launched until the lock has been renewed since the last sleep, or if it's lost.
  claim before Runner.keep_beat(_, _) {
    last lease.renew returned standing
      and standing is not :lost
      and after Slot.wait returned _ { lease.renew called }
  }

  // The clock is read after that, since a slow disk would put the reading out of date.
  claim before Runner.keep_beat(_, _) {
    after lease.renew returned _ { Stopwatch.elapsed called }
  }

  // That would stop an attempt without counting it toward the cap.
  claim never uses Slot.shut_down

  // It never asks to sleep past the time when the next beat opens or closes.
  claim before Slot.wait(_, time) {
    last Runner.keep_beat(runner, now) returned _
      and last Stopwatch.elapsed returned later
      and later + time <= now + runner.schedule.beats.time_to_change(now)
  }

  // When it stops, every beat that has closed has been launched or reported as missed.
  claim last Stopwatch.elapsed returned now
    and not has_closed(@schedule.beats.period, @schedule.beats.next, now)
  claim Slot.start.calls.size == @schedule.beats.launched - old @schedule.beats.launched
  claim every beat in old @schedule.beats.next..@schedule.beats.next {
    report.was_missed(beat) or any Beats.launch(beats, _) returned _ { beats.next == beat + 1 }
  }

  claim was_counted(@schedule.beats)

  while lease.renew() is not :lost and not tasks.is_canceled() {
    now = @watch.elapsed()
    @keep_beat(now)

    // This counts from `now`, or a beat that has opened since then would be slept through.
    wake_at = now + min(@schedule.beats.time_to_change(now), longest_sleep)
    @slot.wait(wake_at - @watch.elapsed())
    if @slot.tend() is some(finished) {
      _ = approval.answer(signals, 0s)
      @finish(finished.outcome())
    }
  }

  // The signal may have come during a pause, whose beats are still to be reported.
  @expire(@watch.elapsed())
  @show_counts()
}

pub fn Runner.shut_down(edit self) { @slot.shut_down() }

fn Runner.keep_beat(edit self, now: Elapsed) {
  spec period = (old @schedule).beats.period
  spec is_first_half = 2 * (now.micros() % period.micros()) < period.micros()

  // A process is started for each beat that's counted as launched, and its start is noted as `now`.
  claim Slot.start.calls.size == @schedule.beats.launched - old @schedule.beats.launched
  claim @schedule.beats.last_launch
    == if Slot.start called { some(now) } else { old @schedule.beats.last_launch }

  // Each beat that it moves past is either the one that it launched, or reported as missed.
  claim every beat in old @schedule.beats.next..@schedule.beats.next {
    report.was_missed(beat) != (Slot.start called and beat == @schedule.beats.next - 1)
  }

  // No beat that has closed is left over, and the board is told the counts.
  claim not has_closed(@schedule.beats.period, @schedule.beats.next, now)
  claim was_counted(@schedule.beats)

  // Whatever came before, a process only starts in the first half of a period. It always does then,
  // if the last attempt is gone and that period's beat is still to be launched.
  claim before Slot.start(_) { is_first_half }
  claim (Slot.start called)
    == (is_first_half
      and old @schedule.attempt is :absent
      and now / period >= old @schedule.beats.next)
  claim Schedule.act called
  claim before Schedule.act(_, _, time_left) { Slot.time_left returned time_left }

  // An attempt is given the time limit that the schedule has for it.
  claim before Slot.start(_, limit) { limit == (old @schedule).time_limit() }
  claim @schedule.cap_limit == old @schedule.cap_limit

  // An attempt is stopped for each replacement that's counted toward the cap, and at no other time.
  claim Slot.stop.calls.size == @schedule.replacements - old @schedule.replacements

  @expire(now)
  match @schedule.act(now, @slot.time_left()) {
    :nothing => {}
    :launch => @slot.start(@schedule.time_limit())
    :overrun(overrun) => {
      if overrun.verdict is :replace { @slot.stop() }
      report.overrun(overrun)
    }
  }

  @show_counts()
}

fn Runner.expire(edit self, now: Elapsed) {
  claim every beat: Int {
    report.was_missed(beat) == (old @schedule.beats.next <= beat < @schedule.beats.next)
  }

  if @schedule.expire(now) is some(span) { report.missed(span) }
}

fn Runner.show_counts(self) {
  Display.count(Counts { launched: @schedule.beats.launched, missed: @schedule.beats.missed })
}

// Whether a call so far has offered the board a total that it didn't refuse. A held one counts.
spec fn has_done_its_job() -> Bool {
  any Display.offer returned ruling { ruling is not :not_an_amount }
}

fn Runner.finish(edit self, outcome: Outcome) {
  proved require not @slot.is_busy()

  // Every total is offered to the board, and nothing else is. It's dated from its own launch.
  claim Display.offer.calls.size == if outcome is :total(_) { 1 } else { 0 }
  claim before Display.offer(text, began) {
    outcome is :total(total) and text == total and (old @schedule).beats.last_launch == began
  }

  // Only a total counts as one in the estimates.
  claim History.record.calls.size == 1
  claim before History.record(_, _, gave_total) { gave_total == has_done_its_job() }

  // The allowance is renewed by an attempt that gives a total or a held amount, and by no other.
  claim @schedule.replacements
    == if old @schedule.attempt is :running and has_done_its_job() {
      0
    } else {
      old @schedule.replacements
    }

  // A slow command can't be starved: no replacement is given back until the board has had a total.
  claim @schedule.replacements >= old @schedule.replacements or has_done_its_job()

  // The limit at the cap goes by how the attempt really ended.
  claim Schedule.finish.calls.size == 1
  claim before Schedule.finish(_, _, ending) {
    (ending is :succeeded) == has_done_its_job()
      and (ending is :timed_out) == (outcome is :timed_out)
  }

  now = @watch.elapsed()
  match outcome {
    :total(text) => {
      ruling = Display.offer(text, @schedule.began())
      report.ruling(ruling)
      @schedule.finish(now, if ruling is :not_an_amount { :failed } else { :succeeded })
    }
    :failed(reason) => {
      log.line("the attempt failed: {reason}")
      @schedule.finish(now, :failed)
    }
    :timed_out => {
      limit: LogLine = if @schedule.has_cap_limit() { " after {@schedule.cap_limit}" } else { "" }
      log.line("the attempt timed out{limit}")
      @schedule.finish(now, :timed_out)
    }
    :replaced => @schedule.finish(now, :replaced)
  }
}
