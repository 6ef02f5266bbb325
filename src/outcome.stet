// What an attempt printed, and whether that came to a total.
import exec

pub type Outcome = total(Text) | failed(LogLine) | replaced | timed_out

pub type Output { pub readonly max_bytes: Size, bytes: List<u8> = [] }
  // However much the command prints, only one byte too many is kept.
  claim @bytes.size <= @max_bytes + 1

pub fn Output.new(max_bytes: Size) -> Output { Output { max_bytes } }

pub fn Output.add(edit self, bytes: [u8]) {
  @bytes.extend(bytes.first_items(@max_bytes + 1 - @bytes.size))
}

pub fn Output.has_overflowed(self) -> Bool {
  // Output of exactly the limit is accepted.
  claim result == (@bytes.size == @max_bytes + 1)

  @bytes.size > @max_bytes
}

// An attempt whose processes have all gone.
pub data Finished { exit: exec.RunResult, output: Output }

pub fn Finished.outcome(self) -> Outcome {
  claim outcome_of returned result
  claim if result is :total(_) { @exit.status is :exited(0) and @exit.complete }

  // An attempt that reached its time limit has timed out, whatever it did as it stopped.
  claim (result is :timed_out) == (@exit.status is :timed_out)

  // Output that was cut short at the limit is never taken for a total.
  claim before outcome_of(status, _, output) {
    status is not :exited(_) or output.size <= @output.max_bytes
  }

  // An exit is judged as it was reported, unless there was too much output.
  claim before outcome_of(status, is_complete, _) {
    is_complete == @exit.complete and (status == @exit.status or @output.has_overflowed())
  }

  is_too_large = @output.has_overflowed() and @exit.status is not :timed_out
  status: exec.ExitStatus = if is_too_large { :too_large } else { @exit.status }
  outcome_of(status, @exit.complete, @output.bytes)
}

fn outcome_of(status: exec.ExitStatus, is_complete: Bool, output: [u8]) -> Outcome {
  // A total is the whole output of a run that succeeded, and any such output that isn't blank is
  // one.
  claim (result is :total(_))
    == (status is :exited(0)
      and is_complete
      and output.utf8() is some(text)
      and not text.trim().is_empty())
  claim if result is :total(total) { output.utf8() is some(text) and total == text.trim() }

  // Any other ending is a failure, unless tote itself cut the attempt off.
  claim (result is :replaced) == (status is :canceled)
  claim (result is :timed_out) == (status is :timed_out)

  match status {
    :exited(0) => {}
    :exited(code) => return :failed("it exited with {code}")
    :killed(signal) => return :failed("it was killed by signal {signal}")
    :not_runnable => return :failed("it isn't a program")
    :failed(cause) => return :failed("it couldn't be run: {cause}")
    :needs_terminal => return :failed("it needed the terminal")
    :too_large => return :failed("it printed too much")
    :timed_out => return :timed_out
    :canceled => return :replaced
  }

  if not is_complete {
    return :failed("it left a process behind, so its output may be incomplete")
  }

  text = output.utf8() else return :failed("its output isn't UTF-8")

  // A pipeline whose first half failed often exits with 0, and prints nothing.
  if text.trim().is_empty() { :failed("it printed nothing") } else { :total(text.trim()) }
}

expect outcome_of(:exited(0), true, " $5\nfrom 2 donors\n") is :total("$5\nfrom 2 donors")
expect outcome_of(:exited(0), true, " \n") is :failed(_)
expect outcome_of(:exited(0), true, [0xff]) is :failed(_)
expect outcome_of(:exited(0), false, "$5") is :failed(_)
expect outcome_of(:exited(1), true, "$5") is :failed(_)
expect outcome_of(:canceled, true, "$5") is :replaced
