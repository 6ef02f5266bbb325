// The total on display, and the JSON page that says how old it is.
import json { Json }
import ./amount { Cents, cents_of }
import ./beats { Elapsed }

pub type Lifetime = Duration where it > 0s

// One instant on both clocks. Ages are measured by `elapsed`, which setting the date doesn't move.
pub data Instant { elapsed: Elapsed, date: Moment }

// `began` is when its run began. Both times count from the start.
pub data Total { text: Text, began: Duration, stale_at: Duration }

pub data Counts { launched: Size = 0, missed: Size = 0 }

// What became of a run's output.
pub type Ruling = published | not_an_amount

pub type Board {
  pub readonly lifetime: Lifetime,
  pub readonly needs_amount: Bool,
  pub readonly total: Total? = none,
  pub counts: Counts = Counts {},
}
  claim if @total is some(total) { total.stale_at <= total.began + @lifetime }
  claim every method {
    @lifetime == old @lifetime and @needs_amount == old @needs_amount
  }

// What board.json holds. The optional fields are null until there's a total.
pub data Page {
  total: Text? = none,
  stale: Bool,
  age_ms: Size? = none,
  began_at: Moment? = none,
  stale_at: Moment? = none,
  written_at: Moment,
  beats_launched: Size,
  beats_missed: Size,
  amount_cents: Cents? = none,
}

pub Page is Json {
  writes_null = true
  is_saved = true
}

pub fn Board.new(lifetime: Lifetime, needs_amount: Bool = false) -> Board {
  claim result.lifetime == lifetime and result.total is none
  claim result.needs_amount == needs_amount

  Board { lifetime, needs_amount }
}

// The board's amount. It's read from the total's text, so one that's kept across a restart counts.
pub fn Board.cents(self) -> Cents? {
  if @needs_amount and @total is some(total) { cents_of(total.text) } else { none }
}

// Takes in the output of a run that succeeded.
pub fn Board.offer(edit self, text: Str, began: Elapsed) -> Ruling {
  claim (result is :not_an_amount) == (@needs_amount and cents_of(text) is none)
  claim if result is :published {
    @total is some(total)
      and total.text == text
      and total.began == began
      and total.stale_at == began + @lifetime
  } else {
    @total == old @total
  }

  if @needs_amount and cents_of(text) is none { return :not_an_amount }
  @show(text, began)
  :published
}

fn Board.show(edit self, take text: Text, began: Elapsed) {
  claim @total == Total { text: old text, began, stale_at: began + @lifetime }

  @total = Total { text, began, stale_at: began + @lifetime }
}

// Keeps an earlier run's total on display. It's marked as stale, because only the date says how old
// it is, and the date may have been set since.
pub fn Board.inherit(edit self, page: Page, now: Instant) {
  claim @total == old @total or (@total is some(total) and total.stale_at <= now.elapsed)

  // Any total that tote wrote is kept, and is no younger than its page said, by either measure.
  claim if page is Page {
    total: some(text),
    age_ms: some(age_ms),
    began_at: some(began_at),
    stale_at: some(_),
    ..,
  } {
    @total is some(total)
      and total.text == text
      and now.elapsed - total.began >= max(now.date - began_at, Duration.from_ms(age_ms))
  }

  Page {
    total: some(text),
    age_ms: some(age_ms),
    began_at: some(began_at),
    stale_at: some(stale_at),
    ..,
  } = page else return

  began = now.elapsed - max(now.date - began_at, Duration.from_ms(age_ms))
  lasted = min(stale_at - began_at, @lifetime)
  @total = Total { text, began, stale_at: min(began + lasted, now.elapsed) }
}

// Marks the total as stale ahead of its time, for when nobody will be there to do it later.
pub fn Board.retire(edit self, now: Elapsed) {
  claim if @total is some(total) { total.stale_at <= now }
  claim @total?.began == (old @total)?.began
  claim @total?.text == (old @total)?.text and @counts == old @counts

  if edit @total is some(total) { total.stale_at = min(total.stale_at, now) }
}

// Returns none if there's no total, or it's stale already.
pub fn Board.time_to_stale(self, now: Elapsed) -> Duration? {
  claim result
    == if @total is some(total) and now < total.stale_at {
      some(total.stale_at - now)
    } else {
      none
    }

  total = try @total
  if now < total.stale_at { total.stale_at - now } else { none }
}

pub fn Board.page(self, now: Instant) -> Page {
  require if @total is some(total) { total.began <= now.elapsed }
  claim result.total == @total?.text
  claim result.stale == not (@total is some(total) and now.elapsed < total.stale_at)

  // A page that calls its total fresh has one, whose run began less than a lifetime ago.
  claim result.stale or (@total is some(total) and now.elapsed < total.began + @lifetime)

  // The age is rounded up, so that it's never understated.
  claim if @total is some(total) {
    result.age_ms is some(age) and 0 <= age * 1000 - (now.elapsed - total.began).micros() < 1000
  }

  // A display that goes by the dates sees the same age and the same expiry.
  claim result.written_at == now.date
  claim if @total is some(total) {
    result.began_at == now.date - (now.elapsed - total.began)
      and result.stale_at == now.date + (total.stale_at - now.elapsed)
  }

  claim result.beats_launched == @counts.launched and result.beats_missed == @counts.missed
  claim result.amount_cents == @cents()

  blank = Page {
    stale: true,
    written_at: now.date,
    beats_launched: @counts.launched,
    beats_missed: @counts.missed,
  }

  total = @total else return blank
  age = now.elapsed - total.began
  Page {
    ..blank,
    total: total.text,
    stale: now.elapsed >= total.stale_at,
    age_ms: age.micros().ceil_div(1000),
    began_at: now.date - age,
    stale_at: now.date + (total.stale_at - now.elapsed),
    amount_cents: @cents(),
  }
}

pub fn Page.encode(self) -> Text { json.encode(self) + "\n" }
