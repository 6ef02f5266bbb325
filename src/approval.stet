// SIGUSR1 publishes the held amount. It has a task of its own, so that it doesn't wait for the
// attempt, or disturb it.
import sockets { SignalQueue }
import ./publisher { Display }
import ./report

// Answers each signal, until the task is canceled.
pub fn keep_answering(signals: SignalQueue) {
  while answer(signals, forever) {}
}

// Returns false if no signal comes within `wait`.
pub fn answer(signals: SignalQueue, wait: Duration) -> Bool {
  // A signal is used up at once, so it can't approve anything later.
  claim result == (SignalQueue.next returned some(_))
  claim Display.approve.calls.size == if result { 1 } else { 0 }

  if signals.next(wait) is none { return false }
  report.approval(Display.approve())
  true
}
