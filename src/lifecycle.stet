// tote's tasks, and the order in which they stop.
//
// tote stops on a signal, or when it finds another tote in its folder. Then:
// 1. Its work is canceled, so nothing more is launched or approved, and a save that's under way
//    is dropped.
// 2. The attempt is stopped, the total is marked stale and any caption is blanked. These run side
//    by side, so that a slow sync holds up neither the attempt nor the caption.
// 3. The log is given time to catch up.
// 4. If there was a signal, tote ends by it.
import sockets { SignalQueue }
import tasks
import ./approval
import ./caption
import ./log
import ./publisher
import ./runner { Runner }
import ./stopwatch { Stopwatch }

// Where totals are published, and the clock that their ages go by.
pub data Outlet { folder: Path, has_caption: Bool, watch: Stopwatch }

// Only returns if another tote has taken over.
pub fn run(edit runner: Runner, outlet: Outlet, grace: Duration, approvals: SignalQueue) {
  until_signal(grace, () => log.while_writing(() => run_tasks(edit runner, outlet, approvals)))
}

// Runs `work`, and cancels it on a signal, by which tote then ends. Before this, a signal ends tote
// at once, since there's nothing to clean up and a new folder's sync can't be canceled.
fn until_signal(grace: Duration, work: fn()) {
  // This is only a backstop. It's longer than the attempt, the disk and the log may take.
  time_to_stop = grace + publisher.sign_off_time + 10s
  (_, received) = sockets.until_signal([:int, :term, :hup], time_to_stop, work)
  if received is some(signal) { Signals.exit_with_signal(signal) }
}

// Either side may be the first to find another tote, and then it cancels the other.
fn run_tasks(edit runner: Runner, outlet: Outlet, approvals: SignalQueue) {
  tasks.cancel_when(
    () => {
      runner.run(approvals)

      // Stopping begins here and not after `cancel_when`, which may have to wait for a slow sync.
      tasks.cancel_siblings()
      stop(edit runner, outlet)
    },
    () => keep_publishing(outlet, approvals),
  )
}

fn stop(edit runner: Runner, outlet: Outlet) {
  _ = tasks.all(() => runner.shut_down(), () => publisher.sign_off(outlet.folder, outlet.watch))
}

// Runs until it's canceled, or a save finds another tote.
fn keep_publishing(outlet: Outlet, approvals: SignalQueue) {
  _ = tasks.all(
    () => {
      publisher.keep_current(outlet.folder, outlet.watch, outlet.has_caption)
      tasks.cancel_siblings()
    },
    () => approval.keep_answering(approvals),
    () => if outlet.has_caption { keep_caption(outlet) },
  )
}

// The task that writes the caption also blanks it, so that no total can come after the blank.
fn keep_caption(outlet: Outlet) {
  tasks.cancel_when(
    () => caption.keep_current(outlet.folder, outlet.watch),
    () => caption.keep_synced(outlet.folder),
  )

  caption.sign_off(outlet.folder)
}
