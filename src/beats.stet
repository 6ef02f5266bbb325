// The fixed beat. Beat n is due n periods after the start, and is open for half a period from then.
// It's launched while it's open, or else it's missed for good.

pub type Period = Duration where it >= 1ms

// The time since the start. The bound is over 500 years, which is more than the clock can count.
pub type Elapsed = Duration where 0 <= it.micros() <= 1 << 54

// A run of beats, with both ends included.
pub data Span { first: Size, last: Size }

pub type Beats {
  pub readonly period: Period,
  // The first beat that's neither launched nor missed.
  pub readonly next: Size = 0,
  pub readonly launched: Size = 0,
  pub readonly missed: Size = 0,
  pub readonly last_launch: Elapsed? = none,
}
  // Every beat that has gone by is counted, and only once.
  claim @launched + @missed == @next
  claim if @last_launch is some(at) { @next >= 1 and not has_closed(@period, @next - 1, at) }

pub spec fn is_due(period: Period, beat: Int, now: Elapsed) -> Bool {
  now.micros() >= beat * period.micros()
}

pub spec fn has_closed(period: Period, beat: Int, now: Elapsed) -> Bool {
  2 * now.micros() >= (2 * beat + 1) * period.micros()
}

pub fn Beats.new(period: Period) -> Beats { Beats { period } }

// Counts as missed the beats that have closed without a launch, and returns them.
pub fn Beats.expire(edit self, now: Elapsed) -> Span? {
  claim not has_closed(@period, @next, now)
  claim @launched == old @launched and @last_launch == old @last_launch and @period == old @period

  // Each missed beat is reported, and none is given up while it could still be launched.
  claim match result {
    some(span) => span.first == old @next
      and span.first <= span.last
      and span.last == @next - 1
      and has_closed(@period, span.last, now)
    none => @next == old @next
  }

  closed = (2 * now.micros() + @period.micros()) / (2 * @period.micros())
  if closed <= @next { return none }
  span = Span { first: @next, last: closed - 1 }
  @missed += closed - @next
  @next = closed
  span
}

pub fn Beats.is_open(self, now: Elapsed) -> Bool {
  claim result == (is_due(@period, @next, now) and not has_closed(@period, @next, now))

  now / @period == @next and 2 * (now.micros() % @period.micros()) < @period.micros()
}

pub fn Beats.launch(edit self, now: Elapsed) {
  proved require is_due(@period, @next, now) and not has_closed(@period, @next, now)
  claim @next == old @next + 1 and @launched == old @launched + 1 and @last_launch == now
  claim @period == old @period

  // There's never a burst, however long the stall was.
  claim if old @last_launch is some(before) { 2 * (now - before).micros() > @period.micros() }

  @next += 1
  @launched += 1
  @last_launch = now
}

// Gives up the next beat without waiting for it to close.
pub fn Beats.skip(edit self) {
  claim @next == old @next + 1 and @missed == old @missed + 1
  claim @last_launch == old @last_launch and @period == old @period

  @next += 1
  @missed += 1
}

// How long it is until the next beat closes, if it's open, or else until it opens.
pub fn Beats.time_to_change(self, now: Elapsed) -> Duration {
  // It counts from the original start time, so lateness is never carried over to the next beat.
  claim if now < @period * @next { now + result == @period * @next }
  claim if @is_open(now) {
    result.micros() == ((2 * @next + 1) * @period.micros()).ceil_div(2) - now.micros()
  }

  due = @period * @next
  if now < due { due - now } else { due + (@period + 1us) / 2 - now }
}
