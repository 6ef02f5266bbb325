// One run of the refresh command, with all the processes that it starts.
//
// tote's child isn't the command itself, but a helper that `exec` puts between them. The helper
// tracks all that the command starts, and stops it when it's told to or when tote dies. If the
// helper itself is killed, those processes become orphans, which tote has to stop (see
// orphans.stet).
import children
import exec
import net { Net }
import system
import tasks
import ./lease { Lease }
import ./log
import ./orphans { Lookout, Orphans }
import ./outcome { Finished, Output }

pub data Recipe {
  program: Setting,
  arguments: List<Text>,
  // How long an attempt has to clean up, between SIGTERM and SIGKILL.
  grace: Duration,
  max_output_bytes: Size,
}

// Holds an attempt from its start until all of its processes are gone.
pub type Slot { recipe: Recipe, attempt: Attempt? = none }
  claim if @attempt is some(attempt) {
    attempt.grace == @recipe.grace and attempt.output.max_bytes == @recipe.max_output_bytes
  }

type Attempt {
  helper: children.Children<Bool>,
  custody: Custody,
  // A pipe whose other end the attempt's processes inherit, so it closes when the last has gone.
  // That shows one that couldn't be killed, which the helper gives up on.
  lifeline: net.Conn?,
  grace: Duration,
  phase: Phase,
  output: Output,
  // How the command exited, if it has. Other processes may still be there.
  exit: exec.RunResult? = none,
  has_reported_survivor: Bool = false,
}

type Phase = running(times_out_at: MonotonicTime) | stopping(kill_at: MonotonicTime)

// Who has to stop the attempt's processes. It's nobody if starting them wasn't even tried.
type Custody = nobody | helper(Lookout) | tote(Orphans)

data Launch { started: exec.StartResult, custody: Custody = :nobody, lifeline: net.Conn? = none }

// There's only ever one child, so its key means nothing.
const only_child = true

// Nothing says when an orphan exits, so they're checked this often.
const orphan_poll = 10ms

fn Recipe.command(self) -> Command { exec.any_program(@program, @arguments) }

// Fails if the program can't be found or run.
pub fn Recipe.check(self) { exec.check_exists(@command()) }

pub fn Slot.new(take recipe: Recipe) -> Slot {
  claim not result.is_busy()

  Slot { recipe }
}

// Whether an attempt has been started and not yet seen to end.
pub spec fn Slot.is_busy(self) -> Bool { @attempt is not none }

// A start that fails comes back from `tend`, like any other failure.
pub fn Slot.start(edit self, time_limit: Duration) {
  // Two attempts never run at once.
  proved require not @is_busy()
  claim @is_busy()
  claim exec.start.calls.size
    == if Lease.share failed _ or Exec.pipe returned :failed(_) { 0 } else { 1 }
  claim if last Exec.pipe returned :ok(reader, _) {
    @attempt is some(attempt) and attempt.lifeline is some(kept) and kept.id() == reader.id()
  }

  // The attempt is tracked with all that it starts, and holds the lock until they're gone.
  claim before exec.start(_, start) {
    start.group is :tree(_)
      and last Lease.share returned lock
      and start.extra_fds.has(lock.id())
      and last Exec.pipe returned :ok(_, writer)
      and start.extra_fds.has(writer.id())
  }

  // The attempt is stopped at its limit, and the schedule is told of the same one.
  claim children.Children<Bool>.add called
  claim before children.Children<Bool>.add(_, _, _, timeout) { timeout == time_limit }
  claim any Clock.monotonic returned now { @attempt?.phase == Phase.running(now + time_limit) }

  Launch { started, custody, lifeline } = @recipe.launch()
  grace = @recipe.grace
  phase = Phase.running(Clock.monotonic() + time_limit)

  // The command isn't sent any input, so it needs no room to queue it.
  var helper = children.Children<Bool>.new(0)
  _ = helper.add(only_child, started, time_limit, exec.StopOptions { grace })
  output = Output.new(@recipe.max_output_bytes)
  @attempt = Attempt { helper, custody, lifeline, grace, phase, output }
}

// Begins to stop the attempt. It has ended once `tend` says so.
pub fn Slot.stop(edit self) {
  if edit @attempt is some(attempt) { attempt.stop() }
}

// How much longer the attempt will be let run, which is 0s once it has exited or reached a limit.
pub fn Slot.time_left(self) -> Duration {
  // The schedule gives no verdict on an attempt that has none left, so this decides which get one.
  claim if @attempt is some(attempt)
      and attempt.exit is none
      and not attempt.output.has_overflowed()
      and attempt.phase is :running(times_out_at) {
    last Clock.monotonic returned now and result == max(times_out_at - now, 0s)
  } else {
    result == 0s
  }

  attempt = @attempt else return 0s
  :running(times_out_at) = attempt.phase else return 0s
  if attempt.exit is not none or attempt.output.has_overflowed() { return 0s }
  max(times_out_at - Clock.monotonic(), 0s)
}

// Waits for at most `time`, and less if the attempt prints something or ends.
pub fn Slot.wait(edit self, time: Duration) {
  tasks.limit_waits(time, () => {
    if edit @attempt is some(attempt) { attempt.wait() } else { _ = tasks.sleep(forever) }
  })
}

// Looks after the attempt, and gives it up once it has finished. Call it after each `wait`.
pub fn Slot.tend(edit self) -> Finished? {
  claim @is_busy() == ((old self).is_busy() and result is none)

  // However it ended, a report of its exit isn't enough: the system has to have closed its files.
  claim if result is not none
      and (old self).attempt is some(attempt)
      and attempt.lifeline is some(lifeline) {
    last Net.read_some(pipe, _, _) returned :closed and pipe.id() == lifeline.id()
  }

  // A process may have closed those itself, so any that tote adopted have to be gone too.
  claim if result is not none { last Attempt.stop_orphans returned none | some(:gone) }

  // An exit is passed on as it was reported, and is only held back for a process that's still
  // there.
  claim if result is some(finished) {
    last Attempt.find_exit(attempt) returned some(run)
      and finished.exit == run
      and finished.output == attempt.output
      and finished.output.max_bytes == (old self).recipe.max_output_bytes
  }

  claim if result is none and (old self).is_busy() {
    last Attempt.find_exit returned none
      or last Net.read_some returned :ok(0)
      or last Attempt.stop_orphans returned some(:stopping | :unstoppable)
  }

  edit attempt = @attempt else return none
  exit = try attempt.tend()
  gone = try @attempt.take()
  Finished { exit, output: take gone.output }
}

// Stops the attempt and waits until it's gone, even in a canceled task.
pub fn Slot.shut_down(edit self) {
  if edit @attempt is some(attempt) { attempt.shut_down() }
}

fn Recipe.launch(self) -> Launch {
  // Each attempt holds a copy of the lock. So if this program is killed, the next can't launch an
  // attempt until the last one's processes are gone.
  lock = Lease.share() catch cause { return Launch { started: :failed(cause) } }
  (reader, writer) = match Exec.pipe() {
    :ok(near, far) => (near, far)
    :failed(cause) => return Launch { started: :failed(cause) }
  }

  // A tree has a helper, which kills all that the command started when it ends. A process that
  // outlives the command, such as a tee, has the grace period to finish.
  options = exec.Start {
    output: :pipe,
    error: :inherit,
    group: :tree(@grace),
    extra_fds: [lock.id(), writer.id()],
  }

  var lookout = Lookout.new()
  started = exec.start(@command(), options)
  if started is :started(child) { lookout.command = Exec.pid(child) }
  Launch { started, custody: :helper(lookout), lifeline: reader }
}

fn Attempt.wait(edit self) {
  has_orphans = @custody is :tote(_)
  tasks.limit_waits(if has_orphans { orphan_poll } else { forever }, () => {
    if @exit is none {
      @helper.wait()
    } else if not has_orphans and @lifeline is some(lifeline) {
      _ = Net.wait_for_close(lifeline)
    } else {
      _ = tasks.sleep(forever)
    }
  })
}

// Takes in what `wait` found, and deals with any process that's left. Returns how the command
// exited, once they're all gone.
fn Attempt.tend(edit self) -> exec.RunResult? {
  exit = @find_exit()
  has_survivor = match @stop_orphans() {
    some(:stopping) => return none
    some(:unstoppable) => true
    some(:gone) | none => exit is not none and @lifeline is some(pipe) and is_held_open(pipe)
  }

  if not has_survivor { return exit }
  @report_survivor()
  none
}

// Gathers the output so far, and returns how the command exited, if it has.
fn Attempt.find_exit(edit self) -> exec.RunResult? {
  claim result == @exit
  claim @exit == old @exit
    or (last children.Children<Bool>.next returned some(:exited(_, run)) and @exit == run)
  claim every children.Children<Bool>.next returned event {
    if event is some(:exited(_, run)) { @exit == run }
  }

  while @helper.next() is some(event) {
    invariant not children.Children<Bool>.next returned some(:exited(_, _))

    match event {
      :output(_, bytes) => if not @output.has_overflowed() {
        @output.add(bytes)
        if @output.has_overflowed() { @stop() }
      }
      :exited(_, run) => {
        @exit = run
        break
      }
      :error(_, _) | :writable(_) => panic("only the output is a pipe")
    }
  }

  @exit
}

fn Attempt.report_survivor(edit self) {
  if @has_reported_survivor { return }
  log.line("waiting for a process of the attempt that couldn't be stopped")
  @has_reported_survivor = true
}

fn Attempt.stop(edit self) {
  _ = @phase.begin_grace(@grace)
  @helper.stop(only_child)
}

fn Attempt.shut_down(edit self) {
  _ = @phase.begin_grace(@grace)
  @wait_for_orphans()  // This comes first, or their output would be closed as they clean up.
  @helper.stop_all()
  @wait_for_orphans()  // The helper may have been killed meanwhile.
}

// Returns when the grace period ends. One that has begun, as it does at the time limit, isn't
// started again.
fn Phase.begin_grace(edit self, grace: Duration) -> MonotonicTime {
  kill_at = match self {
    :running(times_out_at) => min(times_out_at, Clock.monotonic()) + grace
    :stopping(at) => at
  }

  self = :stopping(kill_at)
  kill_at
}

// Returns none unless the attempt has lost its helper. Then it goes on stopping what's left.
fn Attempt.stop_orphans(edit self) -> orphans.Status? {
  // This is no way around the cap, and orphans only count as gone once they've been seen to go.
  claim before Orphans.stop(_) {
    (old self).custody is :tote(_) or last Lookout.sees_orphans returned true
  }

  claim (@custody is :tote(_))
    == ((old self).custody is :tote(_) or Lookout.sees_orphans returned true)
  claim (result is not none) == (@custody is :tote(_))
  claim if result is some(status) { Orphans.stop returned status }

  if @custody is :helper(lookout) and @has_helper_ended() and lookout.sees_orphans() {
    @custody = :tote(lookout.orphans(kill_at: @phase.begin_grace(@grace)))
  }

  if edit @custody is :tote(left) { left.stop() } else { none }
}

fn Attempt.has_helper_ended(self) -> Bool {
  child = @helper.child(only_child) else return true
  Exec.has_ended(child)
}

fn Attempt.wait_for_orphans(edit self) {
  tasks.uncanceled(forever, () => {
    while @stop_orphans() is some(:stopping) { _ = tasks.sleep(orphan_poll) }
  })
}

// Whether any process has the pipe's other end. Whatever one wrote to it is dropped.
fn is_held_open(pipe: net.Conn) -> Bool {
  loop {
    var dropped = List<u8>()
    match Net.read_some(pipe, edit dropped, 4096) {
      :ok(0) => return true
      :ok(_) => {}
      :closed => return false
      :broken => panic("only a socket can break")
    }
  }
}
