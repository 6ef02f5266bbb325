import exec { FakeExec, FakeStreams, Script, Scripts }

with Exec, Scripts = FakeExec.new(), Net = FakeStreams.new(), Outbox = Backlog.new()

// Makes standard error a pipe to a pager, which reads nothing for `delay`. The pipe holds 64 KB.
fn pipe_to_pager(delay: Duration) -> exec.Child {
  Exec.register("pager", Script { steps: [:sleep(delay), :read_to_end] })
  options = exec.Start { input: :pipe, input_permit: exec.any_input() }
  :started(pager) = exec.start("pager", options) else panic("the pager didn't start")
  Exec.standard_stream.answer_next(:ok(Exec.stream(pager, :input) else panic("it's a pipe")))
  pager
}

data Entry { kilobytes: Kilobytes, pause_ms: u8 }

type Kilobytes = Int where 0 <= it <= 100
type Entries = List<Entry> where it.size <= 4
type Millis = Int where 0 <= it < 1000

test "whenever the work stops, a reader that's under a second behind gets the whole log" (
  entries: Entries,
  delay: Millis,
  signal_at: Millis,
) {
  _pager = pipe_to_pager(1ms * delay)
  var expected = ""
  tasks.cancel_when(
    () => while_writing(() => {
      for number, entry in entries {
        message = "{number}".repeat(1024 * entry.kilobytes)
        Outbox.add(message)
        expected.add("tote: {message}\n")
        _ = tasks.sleep(1ms * Int(entry.pause_ms))
      }
    }),
    () => { _ = tasks.sleep(1ms * signal_at) },
  )

  expect Exec.stdin_of(0).size == expected.size and Exec.stdin_of(0) == expected
}

test "a reader that never catches up only delays a stop by a second" {
  _pager = pipe_to_pager(24h)
  start = Clock.now()
  while_writing(() => Outbox.add("x".repeat(100_000)))
  expect Clock.now() - start == 1s
}
