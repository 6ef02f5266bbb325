// The total on display, and the JSON page that says how old it is.
import json { Json }
import ./amount { Amount, Cents, cents_of }
import ./beats { Elapsed }
import ./hold { Doubt, Hold, Policy, RunCount, follows }

pub type Lifetime = Duration where it > 0s

// One instant on both clocks. Ages are measured by `elapsed`, which setting the date doesn't move.
pub data Instant { elapsed: Elapsed, date: Moment }

// `began` is when its run began. Both times count from the start.
pub data Total { text: Text, began: Duration, stale_at: Duration }

pub data Counts { launched: Size = 0, missed: Size = 0 }

// What became of a run's output. `shown` is the total that was on the board before it.
pub type Ruling =
  | published(dropped: Amount?)
  | held(hold: Hold, shown: Text, doubt: Doubt, needed: RunCount)
  | confirmed(amount: Amount, shown: Text)
  | not_an_amount

pub data Approval { amount: Amount, shown: Text }

pub type Board {
  pub readonly lifetime: Lifetime,
  // With none, any text is a total.
  pub readonly policy: Policy?,
  pub readonly total: Total? = none,
  pub readonly held: Hold? = none,
  pub counts: Counts = Counts {},
}
  claim if @total is some(total) { total.stale_at <= total.began + @lifetime }
  claim if @held is not none { @policy is not none and @total is not none }
  claim every method { @lifetime == old @lifetime and @policy == old @policy }

// What board.json holds. The optional fields are null until there's a total.
pub data Page {
  total: Text? = none,
  stale: Bool,
  age_ms: Size? = none,
  began_at: Moment? = none,
  stale_at: Moment? = none,
  written_at: Moment,
  beats_launched: Size,
  beats_missed: Size,
  amount_cents: Cents? = none,
  held: Text? = none,
  held_runs: Size = 0,
}

pub Page is Json {
  writes_null = true
  is_saved = true
}

pub fn Board.new(lifetime: Lifetime, policy: Policy? = none) -> Board {
  claim result.lifetime == lifetime and result.total is none
  claim result.policy == policy and result.held is none

  Board { lifetime, policy }
}

// The board's amount. It's read from the total's text, so one that's kept across a restart counts.
pub fn Board.cents(self) -> Cents? {
  // The claims below rely on this, so it's pinned here. A stale total has its amount too.
  claim if @policy is none or @total is none { result is none }
  claim if @policy is not none and @total is some(total) { result == cents_of(total.text) }

  if @policy is not none and @total is some(total) { cents_of(total.text) } else { none }
}

// Whether the total is this text, and is as old as a run that began then.
pub spec fn Board.shows(self, text: Str, began: Elapsed) -> Bool {
  @total is some(total)
    and total.text == text
    and total.began == began
    and total.stale_at == began + @lifetime
}

// Takes in the output of a run that succeeded.
pub fn Board.offer(edit self, text: Str, began: Elapsed) -> Ruling {
  // Only an amount that doesn't follow the board's is doubted.
  claim (result is :not_an_amount) == (@policy is not none and cents_of(text) is none)
  claim (result is :held(..) | :confirmed(..))
    == (@policy is some(policy)
      and cents_of(text) is some(next)
      and (old self).cents() is some(earlier)
      and not follows(next, earlier, policy.max_rise))

  // It's held until enough runs have each followed the one before.
  claim if result is :held(..) | :confirmed(..)
      and @policy is some(policy)
      and cents_of(text) is some(next) {
    agreed = if old @held is some(hold) and follows(next, hold.amount.cents, policy.max_rise) {
      hold.runs
    } else {
      0
    }

    if agreed + 1 >= policy.confirm { result is :confirmed(..) } else { @held?.runs == agreed + 1 }
  }

  // Whether it's held or published, it keeps the date of its own run.
  claim match result {
    :published(_) | :confirmed(..) => @shows(text, began) and @held is none
    :held(hold, _, _, _) =>
      @held == hold and hold.amount.text == text and hold.began == began and @total == old @total
    :not_an_amount => @total == old @total and @held == old @held
  }

  // What viewers rely on: a new total is an amount, and only a confirmed one falls or jumps.
  claim if @policy is not none and @total != old @total { @cents() is not none }
  claim if (old self).cents() is some(earlier) and result is not :confirmed(..) {
    @cents() is some(latest) and 0 <= latest - earlier <= (@policy?.max_rise else latest)
  }

  if @policy is some(policy) {
    offered = Amount.read(text) else return :not_an_amount
    if @cents() is some(earlier) and policy.doubt(offered.cents, earlier) is some(doubt) {
      shown = @shown()
      runs = policy.count(offered.cents, @held)
      if runs >= policy.confirm {
        @show(text, began)
        return :confirmed(offered, shown)
      }

      hold = Hold { amount: offered, began, runs }
      @held = hold
      return :held(hold, shown, doubt, policy.confirm)
    }
  }

  dropped = @held?.amount
  @show(text, began)
  :published(dropped)
}

// Publishes the held amount. Returns none if there isn't one.
pub fn Board.approve(edit self) -> Approval? {
  claim result?.amount == (old @held)?.amount and @held is none
  claim if old @held is some(hold) {
    @shows(hold.amount.text, hold.began) and @cents() == hold.amount.cents
  } else {
    @total == old @total
  }

  hold = try @held
  shown = @shown()
  @show(hold.amount.text, hold.began)
  Approval { amount: hold.amount, shown }
}

fn Board.shown(self) -> Text {
  @total?.text else panic("an amount is only doubted beside a total")
}

fn Board.show(edit self, take text: Text, began: Elapsed) {
  claim @total == Total { text: old text, began, stale_at: began + @lifetime } and @held is none

  @total = Total { text, began, stale_at: began + @lifetime }
  @held = none
}

// Keeps an earlier run's total on display. It's marked as stale, because only the date says how old
// it is, and the date may have been set since.
pub fn Board.inherit(edit self, page: Page, now: Instant) {
  claim @total == old @total or (@total is some(total) and total.stale_at <= now.elapsed)
  claim @held == old @held

  // Any total that tote wrote is kept, and is no younger than its page said, by either measure.
  claim if page is Page {
    total: some(text),
    age_ms: some(age_ms),
    began_at: some(began_at),
    stale_at: some(_),
    ..,
  } {
    @total is some(total)
      and total.text == text
      and now.elapsed - total.began >= max(now.date - began_at, Duration.from_ms(age_ms))
  }

  Page {
    total: some(text),
    age_ms: some(age_ms),
    began_at: some(began_at),
    stale_at: some(stale_at),
    ..,
  } = page else return

  began = now.elapsed - max(now.date - began_at, Duration.from_ms(age_ms))
  lasted = min(stale_at - began_at, @lifetime)
  @total = Total { text, began, stale_at: min(began + lasted, now.elapsed) }
}

// Marks the total as stale ahead of its time and drops any hold, for when nobody will be there to
// do it later.
pub fn Board.retire(edit self, now: Elapsed) {
  claim @held is none
  claim if @total is some(total) { total.stale_at <= now }
  claim @total?.began == (old @total)?.began
  claim @total?.text == (old @total)?.text and @counts == old @counts

  if edit @total is some(total) { total.stale_at = min(total.stale_at, now) }
  @held = none
}

// Returns none if there's no total, or it's stale already.
pub fn Board.time_to_stale(self, now: Elapsed) -> Duration? {
  claim result
    == if @total is some(total) and now < total.stale_at {
      some(total.stale_at - now)
    } else {
      none
    }

  total = try @total
  if now < total.stale_at { total.stale_at - now } else { none }
}

// What caption.txt holds. Bare text can't mark a total as stale, so a stale one isn't shown.
pub fn Board.caption(self, now: Elapsed) -> Text {
  claim result == if @total is some(total) and now < total.stale_at { total.text } else { "" }

  // What viewers rely on: they only see the board's total, from a run less than a lifetime ago.
  claim result == ""
    or (@total is some(total) and result == total.text and now < total.began + @lifetime)

  total = @total else return ""
  if now < total.stale_at { total.text } else { "" }
}

pub fn Board.page(self, now: Instant) -> Page {
  require if @total is some(total) { total.began <= now.elapsed }
  claim result.total == @total?.text
  claim result.stale == not (@total is some(total) and now.elapsed < total.stale_at)

  // A page that calls its total fresh has one, whose run began less than a lifetime ago.
  claim result.stale or (@total is some(total) and now.elapsed < total.began + @lifetime)

  // The age is rounded up, so that it's never understated.
  claim if @total is some(total) {
    result.age_ms is some(age) and 0 <= age * 1000 - (now.elapsed - total.began).micros() < 1000
  }

  // A display that goes by the dates sees the same age and the same expiry.
  claim result.written_at == now.date
  claim if @total is some(total) {
    result.began_at == now.date - (now.elapsed - total.began)
      and result.stale_at == now.date + (total.stale_at - now.elapsed)
  }

  claim result.beats_launched == @counts.launched and result.beats_missed == @counts.missed
  claim result.amount_cents == @cents()
  claim result.held == @held?.amount.text and result.held_runs == (@held?.runs else 0)

  blank = Page {
    stale: true,
    written_at: now.date,
    beats_launched: @counts.launched,
    beats_missed: @counts.missed,
  }

  total = @total else return blank
  age = now.elapsed - total.began
  Page {
    ..blank,
    total: total.text,
    stale: now.elapsed >= total.stale_at,
    age_ms: age.micros().ceil_div(1000),
    began_at: now.date - age,
    stale_at: now.date + (total.stale_at - now.elapsed),
    amount_cents: @cents(),
    held: @held?.amount.text,
    held_runs: @held?.runs else 0,
  }
}

pub fn Page.encode(self) -> Text { json.encode(self) + "\n" }
