// Keeps board.json up to date. It has a task of its own, so that a slow sync doesn't delay a beat.
import error
import file_changes { Writer, save_by_writer }
import file_details
import io
import json
import tasks
import ./beats { Elapsed }
import ./board { Approval, Board, Counts, Page, Ruling }
import ./caption { Saved }
import ./lease
import ./log
import ./outage { Outage }
import ./report
import ./stopwatch { Stopwatch }

// The page is saved at least this often. That keeps its age current, retries a save that failed,
// and catches up after a suspend, which a sleep doesn't count.
const heartbeat = 1s

// How long the disk has once tote is stopping. With syncs of 6 s, that covers the last save's two,
// even behind one that was under way.
pub const sign_off_time = 20s

const changed = tasks.Notify.new()

pub shared port Display = LiveBoard { offer, approve, count, collect, has_changed }

// The board as it should be. Changes that come during a save are all covered by the next one.
pub type LiveBoard { board: Board, is_collected: Bool = false }
  claim every method {
    @board.lifetime == old @board.lifetime and @board.policy == old @board.policy
  }

pub fn LiveBoard.new(take board: Board) -> LiveBoard { LiveBoard { board } }

fn LiveBoard.offer(edit self, text: Str, began: Elapsed) -> Ruling {
  claim Board.offer.calls.size == 1 and not @is_collected
  claim before Board.offer(board, offered, dated) {
    board == old @board and offered == text and dated == began
  }

  claim last Board.offer(left, _, _) returned ruling and left == @board and ruling == result

  @is_collected = false
  changed.wake_all()
  @board.offer(text, began)
}

fn LiveBoard.approve(edit self) -> Approval? {
  claim Board.approve.calls.size == 1 and (result is none or not @is_collected)
  claim before Board.approve(board) { board == old @board }
  claim last Board.approve(left) returned approval and left == @board and approval == result

  approval = try @board.approve()
  @is_collected = false
  changed.wake_all()
  approval
}

fn LiveBoard.count(edit self, counts: Counts) {
  claim @board.counts == counts and @board.total == old @board.total
  claim @board.held == old @board.held

  if counts == @board.counts { return }
  @board.counts = counts
  @is_collected = false
  changed.wake_all()
}

fn LiveBoard.collect(edit self) -> Board {
  claim result == old @board and @board == old @board

  @is_collected = true
  @board
}

fn LiveBoard.has_changed(self) -> Bool { not @is_collected }

fn board_path(folder: Path) -> Path { "{folder}/board.json" }

// Returns the page that an earlier run left, if any. Any other file fails, so it isn't overwritten.
pub fn load(folder: Path) -> Page? {
  file = board_path(folder)
  saved = io.read(file) catch io.Error { reason: :missing, .. } { return none }
  if saved.is_empty() { return none }
  json.decode<Page>(saved) catch e { fail error.other("{file.display()} isn't a tote board: {e}") }
}

// Saves the Display whenever it changes or goes stale, until the task is canceled or another tote
// has the folder.
pub fn keep_current(folder: Path, watch: Stopwatch, has_caption: Bool) {
  // Each save is of the latest board, as of a new reading of the clock.
  claim before save(_, page) { last Board.page returned made and made == page }
  claim before Board.page(board, now) {
    last Display.collect returned latest
      and latest == board
      and last Stopwatch.now returned read
      and read == now
  }

  claim before save(_, _) {
    after save returned _ { Display.collect called and Stopwatch.now called }
      and after save failed _ { Display.collect called and Stopwatch.now called }
  }

  // Nothing that's saved was worked out before the last sleep.
  claim before save(_, _) {
    after wait_for_change returned _ { Board.page called }
  }

  claim before Board.page(_, _) {
    after wait_for_change returned _ { Display.collect called and Stopwatch.now called }
  }

  // However long a save took, it never asks to sleep past the time when a fresh page goes stale.
  claim before wait_for_change(time) {
    last Board.page(saved, now) returned _
      and last Stopwatch.elapsed returned later
      and if saved.total is some(total) and now.elapsed < total.stale_at {
        later + time <= total.stale_at
      }
  }

  claim before wait_for_change(_) {
    after save returned _ { Stopwatch.elapsed called }
      and after save failed _ { Stopwatch.elapsed called }
  }

  // Nothing is saved without a lock that has been renewed since the last sleep.
  claim before save(_, _) {
    last lease.renew returned :held and after wait_for_change returned _ { lease.renew called }
  }

  // If there's a caption, it's told of each board that has been saved, and of no other.
  claim before Saved.record(board) {
    last save returned _
      and last Board.page(saved, _) returned _
      and saved == board
      and after Board.page returned _ { save called }
  }

  claim after save returned _ { not has_caption or Saved.record called }

  // Each save is then synced, and the caption doesn't wait for that.
  claim after save returned _ { sync_folder called }
  claim before sync_folder {
    after save returned _ { not has_caption or Saved.record called }
  }

  var was_stale = true, outage = Outage.new("can't publish", "publishing again")
  while not tasks.is_canceled() {
    standing = lease.renew()
    board = Display.collect()
    now = watch.now()
    page = board.page(now)
    {
      if not standing.allows_writing() { return }
      save(folder, page)
      if has_caption { Saved.record(board) }
      sync_folder(folder)
      outage.note_success()
    } catch e {
      if tasks.is_canceled() { return }
      outage.note_failure(e)
    }

    if page.stale and not was_stale { log.line("the total is stale") }
    was_stale = page.stale

    // This counts from before the save, in case the total went stale during it.
    next_save = now.elapsed + min(heartbeat, board.time_to_stale(now.elapsed) else heartbeat)
    wait_for_change(next_save - watch.elapsed())
  }
}

fn wait_for_change(time: Duration) { _ = changed.wait_until(time, () => Display.has_changed()) }

// Saves the Display with its total marked as stale, since nobody will be there to mark it later.
// Any hold is dropped.
pub fn sign_off(folder: Path, watch: Stopwatch) {
  claim (save called) == (lease.renew returned :held)
  claim lease.renew called
  claim after save returned _ { sync_folder called }
  claim before save(_, page) { last lease.renew returned :held and page.stale }
  claim before save(_, page) { page.held is none and page.held_runs == 0 }

  // Otherwise it's the latest board, as of a new reading of the clock.
  claim before save(_, page) { last Board.page returned made and made == page }
  claim before Board.page(board, now) {
    last Display.collect returned latest
      and board.total?.text == latest.total?.text
      and board.total?.began == latest.total?.began
      and board.counts == latest.counts
      and last Stopwatch.now returned read
      and read == now
  }

  tasks.uncanceled(sign_off_time, () => {
    standing = lease.renew()
    var board = Display.collect()
    now = watch.now()
    if board.held is some(hold) { report.dropped(hold.amount) }
    board.retire(now.elapsed)
    {
      if not standing.allows_writing() { return }
      save(folder, board.page(now))
    } catch e {
      return log.line("can't mark the total as stale: {explain(e)}")
    }

    sync_folder(folder) catch e {
      log.line("marked the total as stale, but can't sync it: {explain(e)}")
    }
  })
}

fn explain(cause: io.Error) -> LogLine {
  if tasks.is_canceled() { "gave up on the disk after {sign_off_time}" } else { "{cause}" }
}

// Returns as soon as a reader can see the page. Until `sync_folder`, a power cut may bring back the
// page before.
fn save(folder: Path, page: Page) {
  claim before write_draft(_, written) { written == page }
  claim never uses files except [save_by_writer, write_draft]
  claim succeeds == (save_by_writer returned _)
  claim if succeeds { write_draft returned _ }

  save_by_writer(board_path(folder), durable: false, draft => write_draft(edit draft, page))
}

fn write_draft(edit draft: Writer, page: Page) {
  claim before Writer.add(_, bytes) {
    any Page.encode(encoded) returned text { encoded == page and bytes == text.bytes }
  }

  // The whole page is on the disk before it's given its name, so a power cut can't tear it.
  claim before Writer.sync(_) { Writer.add returned _ }
  claim if succeeds { Writer.add.calls.size == 1 and Writer.sync returned _ }
  claim never uses files except [Writer.add, Writer.sync]

  draft.add(page.encode())
  draft.sync()
}

// Syncs the folder in which `save` replaced a file.
fn sync_folder(folder: Path) {
  claim if succeeds { io.sync called or io.sync_parent returned _ }

  // If board.json is a link, that's the folder that it leads into.
  claim before io.sync(synced) { is_link returned false and identical(synced, folder) }
  claim before io.sync_parent(synced) {
    last board_path returned link and file_details.resolve_link(link) returned synced
  }

  file = board_path(folder)
  if is_link(file) {
    // The save has just followed this link, and the limits keep both inside --out.
    io.sync_parent(file_details.resolve_link(file))
  } else {
    // A folder that tote may write but not read can't be synced.
    io.sync(folder) catch io.Error { reason: :denied, .. } {}
  }
}

fn is_link(file: Path) -> Bool {
  file_details.metadata(file, follow: false)?.kind is some(:link)
}
