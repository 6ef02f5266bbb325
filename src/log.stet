// The log, on standard error. It has a task of its own, because Log.line would stop the beat, and
// leave an old total marked as fresh, whenever nobody was reading.
import exec { Exec }
import net { Net }
import tasks
import unix { Stderr }

// Lines are dropped and counted once this much is waiting.
const max_backlog_bytes = 1 << 20

const added = tasks.Notify.new()

pub shared port Outbox = Backlog { add, collect }

pub type Backlog { text: Text = "", dropped: Size = 0 }

pub fn Backlog.new() -> Backlog { Backlog {} }

fn Backlog.add(edit self, message: Str) {
  if @text.size >= max_backlog_bytes { @dropped += 1 } else { @text.add("tote: {message}\n") }
  added.wake_all()
}

fn Backlog.collect(edit self) -> Text? {
  if @dropped > 0 {
    @text.add("tote: {replace(edit @dropped, 0)} lines of this log were dropped\n")
  }

  if @text.is_empty() { none } else { replace(edit @text, "") }
}

pub fn line(message: LogLine) { Outbox.add(message.unquoted()) }

// Runs `work`, and writes what's logged meanwhile.
pub fn while_writing(work: fn()) {
  stream = if Exec.standard_stream(:error) is :ok(opened) { some(opened) } else { none }
  tasks.cancel_when(work, () => {
    while added.wait_for_item(() => Outbox.collect()) is :ok(text) { write(stream, text) }
  })

  if Outbox.collect() is some(text) { tasks.uncanceled(1s, () => write(stream, text)) }
}

// If standard error couldn't be opened as a stream, a write that blocks is the only kind there is.
// If its reader has gone, the text is lost, since the board still has to be kept.
fn write(stream: net.ConnId?, text: Str) {
  if stream is some(conn) { _ = Net.write(conn, text) } else { _ = Stderr.write(text) }
}

test "a backlog stops growing, and says how much it dropped" {
  var backlog = Backlog.new()
  for _ in 0..4 { backlog.add("x".repeat(512 * 1024)) }
  lines = (backlog.collect() else "").lines().map(each_line => copy each_line)
  expect lines.size == 3 and lines[2] == "tote: 2 lines of this log were dropped"
  expect backlog.collect() is none
}
