// These tests run the event loop by itself, since a scene in main.tests can't be suspended.
import exec { Exec, FakeExec, FakeStreams, Script, Scripts }
import net { Net }
import sockets
import system { FakeDisk }
import unix { FakeProcess, Process }
import ./attempt { Recipe }
import ./board { Board }
import ./lease { FolderLock, Lease }
import ./log { Backlog, Outbox }
import ./publisher { LiveBoard }
import ./schedule { Rules }

with Exec, Scripts = FakeExec.new(), Net = FakeStreams.new(), Process = FakeProcess.new()
with Fs, Disk, FileInfo, FileControl = FakeDisk.new()
with Display = LiveBoard.new(Board.new(3m)), Outbox = Backlog.new()
with Signals = sockets.FakeSignals.new()

// Runs a quick command once a minute, for as long as `scene` lasts.
fn while_running(scene: concurrent fn()) {
  Exec.register("sum", Script { steps: [:stdout("$1")] })
  recipe = Recipe { program: "sum", arguments: [], grace: 1s, max_output_bytes: 100 }

  slot = Slot.new(recipe)
  schedule = Schedule.new(1m, Rules { lifetime: 3m, max_replacements: 2 })
  var runner = Runner.new(Stopwatch.start(), schedule, slot)
  with Lease = FolderLock.acquire("out") {
    sockets.receive_signals([:usr1], signals => tasks.cancel_when(() => runner.run(signals), scene))
  }
}

test "after a suspend, the next beat is launched on time" {
  while_running(() => {
    _ = tasks.sleep(2s)
    Process.time_asleep = 40s
    _ = tasks.sleep(17.9s)
    expect Exec.calls.size == 1
    _ = tasks.sleep(200ms)
    expect Exec.calls.size == 2
  })
}

test "the beats that closed just before a signal are reported" {
  while_running(() => {
    _ = tasks.sleep(2.5s)
    Process.time_asleep = 5m
  })

  expect Outbox.collect() == "tote: missed beats 1 to 4\n"
  expect Display.collect().counts == Counts { launched: 1, missed: 4 } and Exec.calls.size == 1
}
