// The log, on standard error. It has a task of its own, because Log.line would stop the beat, and
// leave an old total marked as fresh, whenever nobody was reading.
import exec { Exec }
import net { Net }
import tasks
import unix { Stderr }

// Lines are dropped and counted once this much is waiting.
const max_backlog_bytes = 1 << 20

// How long a reader that's behind gets to catch up, once the work has ended.
const closing_time = 1s

const changed = tasks.Notify.new()

pub shared port Outbox = Backlog { add, collect, close, is_closed, is_empty }

pub type Backlog { text: Text = "", dropped: Size = 0, expects_more: Bool = true }

pub fn Backlog.new() -> Backlog { Backlog {} }

fn Backlog.add(edit self, message: Str) {
  if @text.size >= max_backlog_bytes { @dropped += 1 } else { @text.add("tote: {message}\n") }
  changed.wake_all()
}

fn Backlog.collect(edit self) -> Text? {
  if @dropped > 0 {
    @text.add("tote: {replace(edit @dropped, 0)} lines of this log were dropped\n")
  }

  if @text.is_empty() { none } else { replace(edit @text, "") }
}

fn Backlog.close(edit self) {
  @expects_more = false
  changed.wake_all()
}

fn Backlog.is_closed(self) -> Bool { not @expects_more }

fn Backlog.is_empty(self) -> Bool { @text.is_empty() }

pub fn line(message: LogLine) { Outbox.add(message.unquoted()) }

// Runs `work`, and writes what's logged meanwhile.
pub fn while_writing(work: fn()) {
  _ = tasks.all(
    () => {
      work()
      Outbox.close()
    },
    // A write that's canceled loses the rest of its text, so a signal mustn't reach this task.
    () => tasks.uncanceled(forever, () => tasks.cancel_when(write_until_closed, wait_to_give_up)),
  )
}

fn write_until_closed() {
  stream = if Exec.standard_stream(:error) is :ok(opened) { some(opened) } else { none }
  while changed.wait_until(forever, () => Outbox.is_closed() or not Outbox.is_empty()) {
    text = Outbox.collect() else return
    write(stream, text)
  }
}

fn wait_to_give_up() {
  if changed.wait_until(forever, () => Outbox.is_closed()) { _ = tasks.sleep(closing_time) }
}

// If standard error couldn't be opened as a stream, a write that blocks is the only kind there is.
// If its reader has gone, the text is lost, since the board still has to be kept.
fn write(stream: net.ConnId?, text: Str) {
  if stream is some(conn) { _ = Net.write(conn, text) } else { _ = Stderr.write(text) }
}

test "a backlog stops growing, and says how much it dropped" {
  var backlog = Backlog.new()
  for _ in 0..4 { backlog.add("x".repeat(512 * 1024)) }
  lines = (backlog.collect() else "").lines().map(each_line => copy each_line)
  expect lines.size == 3 and lines[2] == "tote: 2 lines of this log were dropped"
  expect backlog.collect() is none
}
