// Keeps caption.txt up to date. It has a task of its own, so that it goes blank on time and comes
// back if it's deleted, whatever holds up board.json.
import io
import tasks
import ./board { Board }
import ./lease
import ./log
import ./outage { Outage }
import ./stopwatch { Stopwatch }

const file_name = "caption.txt"
const draft_name = ".caption.txt.new"

// The file is checked at least this often, so one that's deleted is back well within a second.
const heartbeat = 500ms

// How long the last blank has once tote is stopping. It waits for no sync, so this is ample, and
// it's well within the time that the board's last save may take.
const sign_off_time = 5s

const changed = tasks.Notify.new()
const written = tasks.Notify.new()

pub shared port Saved = Snapshot { record, collect, has_new_total }

// The board as it was last saved in board.json. The caption goes by this, so it's never ahead.
pub type Snapshot { pub readonly board: Board? = none, is_total_new: Bool = false }

pub fn Snapshot.new() -> Snapshot {
  claim result.board is none

  Snapshot {}
}

fn Snapshot.record(edit self, take board: Board) {
  claim @board == old board
  claim if (old board).total != (old @board)?.total { @is_total_new }

  if board.total != @board?.total {
    @is_total_new = true
    changed.wake_all()
  }

  @board = board
}

fn Snapshot.collect(edit self) -> Board? {
  claim result == old @board and @board == old @board

  @is_total_new = false
  @board
}

fn Snapshot.has_new_total(self) -> Bool { @is_total_new }

// Writes the caption whenever the saved total changes or goes stale, until the task is canceled.
pub fn keep_current(folder: Path, watch: Stopwatch) {
  // Only the total that was last saved is shown, and it goes stale when that board says so.
  claim before show(_, text, stale_at, _) {
    last Saved.collect returned latest
      and latest is some(board)
      and board.total is some(total)
      and text == total.text
      and stale_at == total.stale_at
      and stale_at <= total.began + board.lifetime
  }

  claim before show(_, _, _, _) {
    after wait_for_change returned _ { Saved.collect called }
  }

  // `fresh_until` is when the total that's in the file goes stale.
  var fresh_until = forever
  var outage = Outage.new("can't write caption.txt", "writing caption.txt again")
  while not tasks.is_canceled() {
    board = Saved.collect()
    now = watch.elapsed()
    text = board?.caption(now) else ""
    stale_at = now + (board?.time_to_stale(now) else forever)
    {
      if text.is_empty() { blank(folder) } else { show(folder, text, stale_at, watch) }
      outage.note_success()
      fresh_until = stale_at
    } catch e {
      if tasks.is_canceled() { return }
      outage.note_failure(e)
    }

    wait_for_change(min(now + heartbeat, fresh_until) - watch.elapsed())

    // A blank may get through where a newer total hasn't, as on a full disk.
    if watch.elapsed() >= fresh_until {
      blank(folder) catch _ {}  // The next pass reports a file that can't be written.
      fresh_until = forever
    }
  }
}

fn wait_for_change(time: Duration) { _ = changed.wait_until(time, () => Saved.has_new_total()) }

// Syncs each caption once it's on the air, until the task is canceled. That has a task of its own,
// so that the next caption never waits for it.
pub fn keep_synced(folder: Path) {
  var wake = written.wait()
  while wake is :woke {
    wake = written.watch(writes => {
      sync(folder) catch _ {}  // Viewers have the caption, and board.json reports a failing disk.
      writes.wait()
    })
  }
}

fn sync(folder: Path) {
  claim never uses files except [io.Folder.open_to_edit, io.Folder.sync]

  io.Folder.open_to_edit(folder).sync(file_name)
}

// Blanks the caption, since nobody will be there to do it when the total goes stale.
pub fn sign_off(folder: Path) {
  tasks.uncanceled(sign_off_time, () => blank(folder)) catch e {
    log.line("can't blank caption.txt: {e}")
  }
}

fn blank(folder: Path) {
  claim before write_draft(_, text) { text.is_empty() }
  claim before put_on_air(_) { io.Folder.stage returned _ }
  claim before discard(_) { last lease.renew returned :held }
  claim never uses files except [write_draft, put_on_air]

  if write_draft(folder, "") is some(out) { put_on_air(out) }
}

fn show(folder: Path, text: Str, stale_at: Duration, watch: Stopwatch) {
  claim before write_draft(_, written_text) { written_text == text }

  // Only a whole draft goes on the air, and only if it's fresh and the lock is held by then.
  claim before put_on_air(_) {
    io.Folder.stage returned _
      and last lease.renew returned :held
      and last Stopwatch.elapsed returned now
      and now < stale_at
      and after io.Folder.stage returned _ { lease.renew called and Stopwatch.elapsed called }
  }

  claim before discard(_) { last lease.renew returned :held }
  claim never uses files except [write_draft, lease.renew, put_on_air, discard]

  out = write_draft(folder, text) else return

  // The lock may have been lost during a slow write, or the total may have gone stale.
  if not lease.renew().allows_writing() { return }
  if watch.elapsed() >= stale_at { return discard(out) }
  put_on_air(out)
}

// Returns the folder that has the draft, or none if the caption is right already or another tote
// has taken over. Even a blank goes by way of a draft, since `save` refuses a read-only file.
fn write_draft(folder: Path, text: Str) -> io.Folder? {
  claim before io.Folder.stage(_, _, bytes, name) {
    name == draft_name and bytes == text.bytes and last lease.renew returned :held
  }

  claim never uses files except [
    files.read,
    lease.renew,
    io.Folder.open_to_edit,
    io.Folder.stage,
    discard,
  ]

  if not lease.renew().allows_writing() { return none }

  // A Folder follows no link. One that led to board.json would have it written over.
  out = io.Folder.open_to_edit(folder)
  if holds(out, text) { return none }

  discard(out)
  out.stage(file_name, text, at: draft_name, durable: false)
  out
}

fn put_on_air(out: io.Folder) {
  claim before io.Folder.rename(_, from, to) { from == draft_name and to == "caption.txt" }
  claim never uses files except [io.Folder.rename, discard]

  out.rename(draft_name, file_name, durable: false) catch e {
    discard(out)
    fail e
  }

  written.wake_all()
}

fn discard(out: io.Folder) { out.remove(draft_name, durable: false) }

// A file that can't be read, for whatever reason, has to be written again.
fn holds(out: io.Folder, text: Str) -> Bool {
  (out.read(file_name, max_bytes: text.size) == text.bytes) catch _ { false }
}
