// One run of the refresh command, as a process.
import children
import exec
import net { Net }
import system
import tasks
import ./lease { Lease }
import ./log
import ./orphans { Orphans }
import ./outcome { Finished, Output }

pub data Recipe {
  program: Setting,
  arguments: List<Text>,
  // How long an attempt has to clean up, between SIGTERM and SIGKILL.
  grace: Duration,
  max_output_bytes: Size,
}

// Holds the attempt that's running, if there is one.
pub type Slot {
  recipe: Recipe,
  processes: children.Children<Bool>,
  output: Output,
  // When the latest attempt times out, or when it began to be stopped, if that was sooner.
  deadline: MonotonicTime? = none,
  // A pipe whose other end the attempt's processes inherit, so it closes when the last has gone.
  // That shows one that couldn't be killed, which a tree gives up on.
  lifeline: net.Conn? = none,
  // How the command exited, until the lifeline closes too.
  exit: exec.RunResult? = none,
  orphans: Orphans? = none,
  // Whether the log has said that a process of this attempt couldn't be stopped.
  is_stuck: Bool = false,
  // Whether an attempt has been started and not yet seen to end.
  pub readonly is_busy: ProofOnly<Bool> = proof_only(false),
}
  claim @output.max_bytes == @recipe.max_output_bytes

// There's only ever one child, so its key means nothing.
const only_child = true

// Nothing says when an orphan exits, so they're checked this often while they're being stopped.
const orphan_poll = 10ms

fn Recipe.command(self) -> Command { exec.any_program(@program, @arguments) }

// Fails if the program can't be found or run.
pub fn Recipe.check(self) { exec.check_exists(@command()) }

pub fn Slot.new(take recipe: Recipe) -> Slot {
  claim not result.is_busy

  output = Output.new(recipe.max_output_bytes)

  // The command isn't sent any input, so it needs no room to queue it.
  Slot { recipe, processes: children.Children<Bool>.new(0), output }
}

// A start that fails comes back from `tend`, like any other failure.
pub fn Slot.start(edit self, time_limit: Duration) {
  // Two attempts never run at once.
  proved require not @is_busy
  claim @is_busy
  claim exec.start.calls.size
    == if Lease.share failed _ or Exec.pipe returned :failed(_) { 0 } else { 1 }
  claim if last Exec.pipe returned :ok(reader, _) {
    @lifeline is some(kept) and kept.id() == reader.id()
  }

  // The attempt is tracked with all that it starts, and holds the lock until they're gone.
  claim before exec.start(_, start) {
    start.group is :tree(_)
      and last Lease.share returned lock
      and start.extra_fds.has(lock.id())
      and last Exec.pipe returned :ok(_, writer)
      and start.extra_fds.has(writer.id())
  }

  // The attempt is stopped at its limit, and the schedule is told of the same one.
  claim children.Children<Bool>.add called
  claim before children.Children<Bool>.add(_, _, _, timeout) { timeout == time_limit }
  claim any Clock.monotonic returned now { @deadline == now + time_limit }

  started = @spawn()
  stop = exec.StopOptions { grace: @recipe.grace }
  @deadline = Clock.monotonic() + time_limit
  if not @processes.add(only_child, started, time_limit, stop) {
    panic("an attempt is still running")
  }

  @is_busy = proof_only(true)
}

fn Slot.spawn(edit self) -> exec.StartResult {
  // Each attempt holds a copy of the lock. So if this program is killed, the next can't launch an
  // attempt until the last one's processes are gone.
  lock = Lease.share() catch cause { return :failed(cause) }
  (reader, writer) = match Exec.pipe() {
    :ok(near, far) => (near, far)
    :failed(cause) => return :failed(cause)
  }

  // In a tree, all that the command started is killed when it ends. A process that outlives the
  // command, such as a tee, has the grace period to finish.
  options = exec.Start {
    output: :pipe,
    error: :inherit,
    group: :tree(@recipe.grace),
    extra_fds: [lock.id(), writer.id()],
  }

  @lifeline = reader
  var expected = Orphans.new()
  started = exec.start(@recipe.command(), options)
  if started is :started(child) { expected.command = Exec.pid(child) }
  @orphans = expected
  started
}

// Begins to stop the attempt. It has ended once `tend` says so.
pub fn Slot.stop(edit self) {
  _ = @begin_grace()
  @processes.stop(only_child)
}

// Returns when the attempt's grace period ends. One that has begun already isn't started again.
fn Slot.begin_grace(edit self) -> MonotonicTime {
  now = Clock.monotonic()
  began = min(@deadline else now, now)
  @deadline = began
  began + @recipe.grace
}

// Goes on stopping what's left of the attempt, if it has lost its helper.
fn Slot.stop_orphans(edit self) -> orphans.Status {
  // This is no way around the cap, and orphans only count as gone once they've been seen to go.
  claim before Orphans.stop(_, _) { last Orphans.were_left returned true }
  claim after Orphans.were_left returned true { Orphans.stop returned result }

  if @processes.child(only_child) is some(child) and not Exec.has_ended(child) { return :gone }
  if not (@orphans?.were_left() else false) { return :gone }

  kill_at = @begin_grace()
  if edit @orphans is some(left) { left.stop(kill_at) } else { :gone }
}

// How much longer the attempt will be let run, which is 0s once it has exited or reached a limit.
pub fn Slot.time_left(self) -> Duration {
  // The schedule gives no verdict on an attempt that has none left, so this decides which get one.
  claim if @exit is none and not @output.has_overflowed() and @deadline is some(deadline) {
    last Clock.monotonic returned now and result == max(deadline - now, 0s)
  } else {
    result == 0s
  }

  deadline = @deadline else return 0s
  if @exit is not none or @output.has_overflowed() {
    0s
  } else {
    max(deadline - Clock.monotonic(), 0s)
  }
}

// Waits for at most `time`, and less if the attempt prints something or ends.
pub fn Slot.wait(edit self, time: Duration) {
  has_orphans = @orphans?.are_being_stopped() else false
  tasks.limit_waits(if has_orphans { min(time, orphan_poll) } else { time }, () => {
    if @exit is none {
      @processes.wait()
    } else if not has_orphans and @lifeline is some(lifeline) {
      _ = Net.wait_for_close(lifeline)
    } else {
      _ = tasks.sleep(forever)
    }
  })
}

// Takes in what `wait` found. Returns none unless the attempt has just ended.
pub fn Slot.tend(edit self) -> Finished? {
  claim @is_busy == (old @is_busy and result is none)
  claim if result is not none { last Slot.find_exit returned some(_) and @exit is none }

  // However it ended, a report of its exit isn't enough: the system has to have closed its files.
  claim if result is not none and (old self).lifeline is some(lifeline) {
    last Net.read_some(pipe, _, _) returned :closed and pipe.id() == lifeline.id()
  }

  // A process may have closed those itself, so any that tote adopted have to be gone too.
  claim if result is not none { last Slot.stop_orphans returned :gone }

  // An exit is passed on as it was reported, and is only held back for a process that's still
  // there.
  claim if result is some(finished) {
    last Slot.find_exit(slot) returned some(run)
      and finished.exit == run
      and finished.output == slot.output
      and finished.output.max_bytes == (old self).recipe.max_output_bytes
  }

  claim if result is none {
    last Slot.find_exit returned none
      or last Net.read_some returned :ok(0)
      or last Slot.stop_orphans returned :stopping | :unstoppable
  }

  exit = @find_exit()
  left = @stop_orphans()
  if left is :stopping { return none }
  if left is :unstoppable
      or (exit is not none and @lifeline is some(lifeline) and is_held_open(lifeline)) {
    if not @is_stuck {
      log.line("waiting for a process of the attempt that couldn't be stopped")
    }

    @is_stuck = true
    return none
  }

  run = try exit
  @orphans = none
  @is_stuck = false
  @lifeline = none
  @exit = none
  @is_busy = proof_only(false)
  Finished { exit: run, output: replace(edit @output, Output.new(@recipe.max_output_bytes)) }
}

// Gathers the output so far, and returns how the command exited, if it has.
fn Slot.find_exit(edit self) -> exec.RunResult? {
  claim result == @exit
  claim @exit == old @exit
    or (last children.Children<Bool>.next returned some(:exited(_, run)) and @exit == run)
  claim every children.Children<Bool>.next returned event {
    if event is some(:exited(_, run)) { @exit == run }
  }

  while @processes.next() is some(event) {
    invariant not children.Children<Bool>.next returned some(:exited(_, _))

    match event {
      :output(_, bytes) => if not @output.has_overflowed() {
        @output.add(bytes)
        if @output.has_overflowed() { @stop() }
      }
      :exited(_, run) => {
        @exit = run
        break
      }
      :error(_, _) | :writable(_) => panic("only the output is a pipe")
    }
  }

  @exit
}

// Whether any process has the pipe's other end. Whatever one wrote to it is dropped.
fn is_held_open(pipe: net.Conn) -> Bool {
  loop {
    var dropped = List<u8>()
    match Net.read_some(pipe, edit dropped, 4096) {
      :ok(0) => return true
      :ok(_) => {}
      :closed => return false
      :broken => panic("only a socket can break")
    }
  }
}

// Stops the attempt and waits until it's gone, even in a canceled task.
pub fn Slot.shut_down(edit self) {
  _ = @begin_grace()
  @wait_for_orphans()  // This comes first, or their output would be closed as they clean up.
  @processes.stop_all()
  @wait_for_orphans()  // The helper may have been killed meanwhile.
}

fn Slot.wait_for_orphans(edit self) {
  tasks.uncanceled(forever, () => {
    while @stop_orphans() is :stopping { _ = tasks.sleep(orphan_poll) }
  })
}
