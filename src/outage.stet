// A job that's tried again and again, such as a save, only logs its first failure and its recovery.
import io
import ./log

pub type Outage { complaint: LogLine, recovery: LogLine, is_reported: Bool = false }

pub fn Outage.new(take complaint: LogLine, take recovery: LogLine) -> Outage {
  Outage { complaint, recovery }
}

pub fn Outage.note_failure(edit self, cause: io.Error) {
  if not @is_reported { log.line("{@complaint}, but will keep trying: {cause}") }
  @is_reported = true
}

pub fn Outage.note_success(edit self) {
  if @is_reported { log.line(@recovery) }
  @is_reported = false
}
