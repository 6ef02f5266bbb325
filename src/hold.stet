// Which amounts are doubtful, and how many runs have agreed on one.
import ./amount { Amount, Cents }
import ./beats { Elapsed }

pub type RunCount = Int where it >= 1

// `confirm` is how many runs have to agree on a doubtful amount.
pub data Policy { max_rise: Cents?, confirm: RunCount }

pub type Doubt = fell | jumped

// The latest amount that was kept off the board. `began` is when its own run began.
pub data Hold { amount: Amount, began: Elapsed, runs: RunCount }

// Why `next` doesn't follow `earlier`, or none if it does.
pub fn Policy.doubt(self, next: Cents, earlier: Cents) -> Doubt? {
  claim (result is none) == follows(next, earlier, @max_rise)
  claim (result is some(:fell)) == (next < earlier)

  if next < earlier { return :fell }
  if @max_rise is some(limit) and next - earlier > limit { :jumped } else { none }
}

// The count of agreeing runs, with one that has just given `next`.
pub fn Policy.count(self, next: Cents, held: Hold?) -> RunCount {
  if held is some(hold) and @doubt(next, hold.amount.cents) is none { hold.runs + 1 } else { 1 }
}

pub spec fn follows(next: Int, earlier: Int, max_rise: Cents?) -> Bool {
  earlier <= next and if max_rise is some(limit) { next <= earlier + limit }
}
