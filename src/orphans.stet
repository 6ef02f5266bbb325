// What's left of an attempt whose helper was killed. The helper would have stopped those processes,
// so tote adopts them, and does it instead.
import exec { Exec }
import io
import tasks
import unix { ProcessControl, SignalKind }

// A process that's still there this long after SIGKILL is taken for one that can't be killed.
const time_to_die = 1s

pub type Status = gone | stopping | unstoppable

// What it takes to tell an attempt's orphans from other processes, in case it ever has any.
pub type Lookout {
  // tote's other children, such as the `tee` that a shell leaves it for `2> >(tee log)`.
  bystanders: List<Int>,
  // The command's process id, once it has started.
  pub command: Int? = none,
}

pub type Orphans { bystanders: List<Int>, kill_at: MonotonicTime, stage: Stage = :found }

type Stage = found | warned | killed(at: MonotonicTime)

// Call this just before an attempt starts.
pub fn Lookout.new() -> Lookout {
  // Where this fails, so does the helper, and no attempt starts.
  _ = Exec.adopt_orphans()
  _ = reap()
  Lookout { bystanders: adopted() }
}

// Whether the helper ended before its job was done. It reaps the command last of all, so only then
// does that pass to tote.
pub fn Lookout.sees_orphans(self) -> Bool {
  // If the helper was killed before it could report the start, the command may still have run.
  command = @command else return not adopted_except(@bystanders).is_empty()
  adopted().has(command) or (Exec.unreaped() is :ok(exited) and exited.has(command))
}

pub fn Lookout.orphans(self, kill_at: MonotonicTime) -> Orphans {
  Orphans { bystanders: @bystanders, kill_at }
}

// Sends them SIGTERM the first time, and SIGKILL from `kill_at` on. Call it until they're gone.
pub fn Orphans.stop(edit self) -> Status {
  running = adopted_except(@bystanders)
  now = Clock.monotonic()
  if @stage is :found {
    send(running, [:term, :cont])
    @stage = :warned
  }

  if now >= @kill_at {
    send(running, [:kill])
    if @stage is :warned { @stage = :killed(now) }
  }

  // One that has just exited may have left a child that wasn't listed.
  if not reap() and running.is_empty() { return :gone }
  is_overdue = @stage is :killed(at) and now - at >= time_to_die
  if is_overdue and not running.is_empty() { :unstoppable } else { :stopping }
}

// A signal fails for a process that has just gone, or can't be killed. The next `stop` sees which.
fn send(orphans: [Int], signals: [SignalKind]) {
  // These are found first, since a process that exits hands its children on.
  below = tasks.uncanceled(forever, () => orphans.flat_map(pid => descendants_of(pid)))
  for signal in signals {
    for pid in orphans { _ = Exec.signal_adopted(pid, signal) }
    for pid in below { _ = ProcessControl.signal(pid, signal) }
  }
}

// One that's missed, as when /proc hides its parent, is still killed once it has been adopted.
fn descendants_of(pid: Int) -> List<Int> {
  var found = List<Int>()
  threads = io.list_names("/proc/{pid}/task") catch _ { return found }
  for thread in threads {
    listed = io.read_text("/proc/{pid}/task/{thread}/children") catch _ { continue }
    for child in listed.words().filter_map(word => word.to_int()) {
      found += [child] + descendants_of(child)
    }
  }

  found
}

// If they can't be listed for now, the attempt's lifeline still shows that they're there.
fn adopted() -> List<Int> {
  if Exec.adopted() is :ok(pids) { pids } else { [] }
}

fn adopted_except(bystanders: [Int]) -> List<Int> {
  adopted().filter(pid => not bystanders.has(pid))
}

// Returns whether any adopted process had exited.
fn reap() -> Bool {
  var has_reaped = false
  while Exec.reap() is :exited(..) | :killed(..) { has_reaped = true }
  has_reaped
}
