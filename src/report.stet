// The log's lines about beats and amounts.
import system { unquoted_line }
import ./amount { Amount }
import ./beats { Span }
import ./board { Approval, Ruling }
import ./history { Forecast }
import ./log
import ./schedule { Overrun, Verdict }

// Whether a call so far has reported this beat as missed.
pub spec fn was_missed(beat: Int) -> Bool {
  any missed(span) returned _ { span.first <= beat <= span.last }
}

pub fn missed(span: Span) {
  claim log.line.calls.size == 1

  if span.first == span.last {
    log.line("missed beat {span.first}")
  } else {
    log.line("missed beats {span.first} to {span.last}")
  }
}

pub fn overrun(found: Overrun) {
  cap: LogLine = if found.is_capped { "; no replacements left" } else { "" }
  reasons: LogLine = "running for {rounded(found.age)}; {outlook(found.forecast)}{cap}"
  log.line("beat {found.beat}: {verb(found.verdict)} ({reasons})")
  if found.verdict is :skip { missed(Span { first: found.beat, last: found.beat }) }
}

table verb(verdict: Verdict) -> LogLine {
  :wait    => "waiting"
  :skip    => "skipping"
  :replace => "replacing"
}

fn outlook(forecast: Forecast?) -> LogLine {
  Forecast { waiting, restarting } = forecast else return "no recent success to go on"
  time = restarting else return "about {rounded(waiting)} to go, and none has been quicker"
  "about {rounded(waiting)} to go, or {rounded(time)} to start over"
}

fn rounded(time: Duration) -> Duration { time.round_down(1ms) }

pub fn ruling(made: Ruling) {
  match made {
    :published(ended) => if ended is some(held) { dropped(held) }
    :held(hold, shown, doubt, needed) => {
      change: LogLine = "which {doubt.name} from {unquoted_line(shown)}"
      log.line("held {unquoted_line(hold.amount.text)}, {change} ({hold.runs} of {needed})")
    }
    :confirmed(latest, shown) =>
      log.line("confirmed {unquoted_line(latest.text)} in place of {unquoted_line(shown)}")
    :not_an_amount => log.line("the attempt failed: its output is not an amount")
  }
}

pub fn approval(given: Approval?) {
  Approval { amount: held, shown } = given else return log.line("got SIGUSR1, but nothing is held")
  log.line("approved {unquoted_line(held.text)} in place of {unquoted_line(shown)}")
}

pub fn dropped(held: Amount) { log.line("dropped the hold on {unquoted_line(held.text)}") }
