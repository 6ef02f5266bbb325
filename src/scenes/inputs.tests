// Scripts for the command that tote runs in a scene, and the values that generated tests draw.
import exec { Script }

pub fn prints(total: Str, after: Duration) -> Script {
  Script { steps: [:sleep(after), :stdout("{total}\n")] }
}

pub fn printing(totals: [Str]) -> List<Script> { totals.map(total => prints(total, 100ms)) }

pub const quick_run = prints("$1", 100ms)

pub fn fails_after(time: Duration) -> Script { Script { steps: [:sleep(time)], code: 1 } }

pub fn stalls(ignores_signals: Bool = false) -> Script {
  Script { steps: [:stdout("$0"), :sleep(24h)], ignores_signals }
}

pub fn hangs(count: Size) -> List<Script> { List.filled(count, stalls()) }

// Generated times are counted in these parts of a second, so that they often tie with a beat.
pub type Seconds = Int where 0 <= it <= 40
pub type Halves = Int where 1 <= it <= 60
pub type Tenths = Int where 0 <= it <= 30
pub type Twentieths = Int where 0 <= it <= 30

// A value for --max-replacements.
pub type Cap = Int where 0 <= it <= 2

// What a run of the command does. A generated test draws from the cases that it can judge.
// - `garbles`: it prints what isn't an amount.
// - `floods`: it prints more than `--max-output 8` allows.
pub type Behavior = succeeds | errs | hangs | garbles | prints_nothing | floods | cannot_start

// A run that has an amount prints it at once, so that there's always something to leak.
pub fn Behavior.script(self, dollars: Int, time: Duration) -> Script {
  match self {
    :succeeds => Script { steps: [:stdout("${dollars}"), :sleep(time)] }
    :errs => Script { steps: [:stdout("${dollars}"), :sleep(time)], code: 1 }
    :hangs => stalls()
    :garbles => prints("oops", time)
    :prints_nothing => prints("", time)
    :floods => prints("$1,000,000", time)
    :cannot_start => Script { runnable: false }
  }
}

// A run that may take long enough to be stopped.
pub data Run { behavior: Behavior, halves: Halves, ignores_signals: Bool }

pub fn Run.script(self, dollars: Int) -> Script {
  Script { ..@behavior.script(dollars, 0.5s * @halves), ignores_signals: @ignores_signals }
}
