// Keeps caption.txt up to date. It has a task of its own, so that it goes blank on time and comes
// back if it's deleted, whatever holds up board.json.
import io
import tasks
import ./board { Board }
import ./lease
import ./log
import ./stopwatch { Stopwatch }

// The file is written at least this often, so one that's deleted is back well within a second.
const heartbeat = 500ms

const changed = tasks.Notify.new()

pub shared port Saved = Snapshot { record, collect, has_new_total }

// The board as it was last saved in board.json. The caption goes by this, so it's never ahead.
pub type Snapshot { board: Board? = none, is_total_new: Bool = false }

pub fn Snapshot.new() -> Snapshot { Snapshot {} }

fn Snapshot.record(edit self, take board: Board) {
  if board.total != @board?.total {
    @is_total_new = true
    changed.wake_all()
  }

  @board = board
}

fn Snapshot.collect(edit self) -> Board? {
  @is_total_new = false
  @board
}

fn Snapshot.has_new_total(self) -> Bool { @is_total_new }

// Writes the caption whenever the saved total changes or goes stale, until the task is canceled or
// another tote has the folder.
pub fn keep_current(folder: Path, watch: Stopwatch) {
  var is_failing = false
  while not tasks.is_canceled() {
    standing = lease.renew()
    board = Saved.collect()
    now = watch.elapsed()
    failure = match standing {
      :held => save(folder, board?.caption(now) else "")
      :unavailable(cause) => some(cause)
      :lost => return
    }

    if failure is some(cause) {
      if tasks.is_canceled() { return }
      if not is_failing {
        log.line("can't write caption.txt, but will keep trying: {cause}")
      }

      is_failing = true
    } else {
      if is_failing { log.line("writing caption.txt again") }
      is_failing = false
    }

    next_save = now + min(heartbeat, board?.time_to_stale(now) else heartbeat)
    wait_for_change(next_save - watch.elapsed())
  }
}

fn wait_for_change(time: Duration) { _ = changed.wait_until(time, () => Saved.has_new_total()) }

// Blanks the caption, since nobody will be there to do it when the total goes stale.
pub fn sign_off(folder: Path) {
  failure = tasks.uncanceled(5s, () => match lease.renew() {
    :held => save(folder, "")
    :unavailable(cause) => some(cause)
    :lost => none
  })

  if failure is some(cause) { log.line("can't blank caption.txt: {cause}") }
}

// Returns the error, if there was one.
fn save(folder: Path, text: Str) -> io.Error? {
  // This way a link is refused. One that led to board.json would have it written over.
  file = folder.inside("caption.txt") else panic("a folder that was locked has a name")

  // This isn't synced, since a slow disk would then keep a total on the air after it went stale.
  io.save(file, text, durable: false) catch e { return e }
  none
}
