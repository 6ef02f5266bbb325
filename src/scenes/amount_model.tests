// Compares the board and the caption with a model of the rules for amounts.
import server/scenarios { wait }
import ./helpers { on_air, page, start_tote, with_sum }
import ./inputs { Behavior }

with scenarios

// One beat: what its run does, and then what the producer does.
data Turn { behavior: ModeledBehavior, dollars: Dollars, then: Reaction }

type ModeledBehavior = Behavior where it is :succeeds | :errs | :hangs | :garbles
type Reaction = watches | approves | restarts(is_killed: Bool)
type Turns = List<Turn> where it.size <= 12
type Dollars = Int where 0 <= it <= 5
type Needed = Int where 1 <= it <= 4

// README.md's rules for doubtful amounts. An amount is kept with its beat, and `agreeing` has the
// held runs that agree.
data Model {
  max_rise: Dollars?,
  confirm: Needed,
  shown: (Int, Int)? = none,
  // The total is stale if it's from before this beat, since tote was stopped.
  first_beat: Int = 0,
  agreeing: List<(Int, Int)> = [],
}

fn Model.follows(self, dollars: Int, earlier: Int) -> Bool {
  0 <= dollars - earlier <= (@max_rise else 5)
}

fn Model.give(edit self, dollars: Int, beat: Int) {
  if @agreeing.last() is some((held, _)) and not @follows(dollars, held) { @agreeing.clear() }
  @agreeing.push((dollars, beat))
  is_doubtful = @shown is some((earlier, _)) and not @follows(dollars, earlier)
  if not is_doubtful or @agreeing.size == @confirm { @publish_latest() }
}

fn Model.publish_latest(edit self) {
  @shown = @agreeing.pop() else @shown
  @agreeing.clear()
}

fn Model.check(self, start: Moment) {
  board = page()
  expect board.total == @shown.map(((dollars, _)) => "${dollars}")
  expect (board.amount_cents else -1) == (@shown.map(((dollars, _)) => dollars * 100) else -1)
  expect board.began_at.map(began => (began - start) / 1s) == @shown.map(((_, beat)) => beat)
  expect board.held == @agreeing.last().map(((dollars, _)) => "${dollars}")
  expect board.held_runs == @agreeing.size
}

// The caption during this beat. A total lasts for three.
fn Model.caption(self, beat: Int) -> Text {
  (dollars, printed_on) = @shown else return ""
  if printed_on >= max(@first_beat, beat - 2) { "${dollars}" } else { "" }
}

fn check_turns(turns: [Turn], max_rise: Dollars?, confirm: Needed, has_caption: Bool) {
  limit = max_rise.map(dollars => "--max-rise {dollars}") else ""
  flag = if has_caption { "--caption" } else { "" }
  options = "--every 1s --amount --timeout 200ms --confirm {confirm} {limit} {flag}"
  with_sum(turns.map(turn => turn.behavior.script(turn.dollars, 100ms)), () => {
    start = Clock.now()
    var tote = start_tote(options), model = Model { max_rise, confirm }
    for beat, turn in turns {
      wait(300ms)
      if turn.behavior is :succeeds { model.give(turn.dollars, beat) }
      model.check(start)
      expect on_air() == if has_caption { some(model.caption(beat)) } else { none }

      match turn.then {
        :watches => {}
        :approves => {
          tote.signal(:usr1)
          model.publish_latest()
        }
        :restarts(is_killed) => {
          tote.signal(if is_killed { :kill } else { :term })
          model.agreeing.clear()
          model.first_beat = beat + 1
        }
      }

      wait(50ms)
      if turn.then is not :restarts(true) {
        model.check(start)
        if has_caption { expect on_air() == model.caption(beat) }
      }

      wait(start + 1s * (beat + 1) - Clock.now())
      if turn.then is :restarts(_) { tote = start_tote(options) }
    }
  })
}

test "whatever the runs and the producer do, the board keeps to the rules for amounts" (
  turns: Turns,
  max_rise: Dollars?,
  confirm: Needed,
) {
  check_turns(turns, max_rise, confirm, has_caption: each(false, true))
}

// Drawn turns seldom leave a hold alone for long enough to confirm it.
test "whatever amounts come in a row, the board keeps to the rules for amounts" (
  amounts: [Dollars; 8],
  max_rise: Dollars?,
  confirm: Needed,
) {
  turns = amounts.map(dollars => Turn { behavior: :succeeds, dollars, then: :watches })
  check_turns(turns, max_rise, confirm, has_caption: each(false, true))
}
