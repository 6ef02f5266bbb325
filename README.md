# tote

During a telethon, a command adds up the pledges every few seconds, and the total goes on the screen. Sometimes that command stalls, fails or prints nonsense. tote runs it for you on a fixed beat, so that viewers see a whole, recent total, and an old one is never passed off as new. It's for Linux.

Each run of the command is an *attempt*, and what a successful attempt prints is a *total*. tote publishes the latest total and its age in board.json, and can also keep it in caption.txt, as plain text for a graphics system. A total is *stale* once it's too old, counting from when its attempt began. When an attempt overruns, tote judges whether waiting or starting over will give a total sooner.

## Running a show

Build tote with `stet release -o out/tote`. This example adds up a file of pledges every two seconds:

    printf '500\n700\n' > /tmp/pledges.txt
    out/tote --every 2s --stale-after 1m --out /tmp/telethon --caption \
      --amount --max-rise 10,000 --confirm 20 \
      awk '{ sum += $1 } END { print "$" sum }' /tmp/pledges.txt

/tmp/telethon/caption.txt now holds `$1200`. Add a pledge from another terminal, and on the next beat it holds `$1250`:

    echo 50 >> /tmp/pledges.txt

A pledge that looks like a typing mistake is kept off the air:

    echo 500000 >> /tmp/pledges.txt

The caption stays as it was, and tote logs `held $501250, which jumped from $1250 (1 of 20)`. You can correct the file, or wait for 20 runs to agree. If the pledge is real, you can also approve it at once:

    pkill -USR1 -x tote

Press Ctrl-C in the first terminal to end the show. The caption goes blank, and board.json keeps the last total, marked as stale.

For a real show, put your own command in place of `awk`. It has to print the total on standard output and exit with 0. Otherwise the attempt fails, and the last total stays up. Everything that follows the command's name is passed to it.

**The command mustn't leave a process behind.** One that's still there after `--grace` is killed, and its attempt fails. The `sleep` of a shell watchdog is a common cause, so use `--timeout` instead.

tote runs until it gets Ctrl-C, SIGTERM or SIGHUP, and logs to standard error. It exits with 2 for a wrong command line, and with 1 if it can't start or another tote takes over its folder.

| Option | Meaning | Default |
|-|-|-|
| `--every DURATION` | The time between beats, at least 1ms | required |
| `--out FOLDER` | Where to keep board.json, board.lock and any caption.txt | required |
| `--stale-after DURATION` | The age at which a total is stale | three beats |
| `--max-replacements N` | How many attempts may be replaced between totals | 2 |
| `--grace DURATION` | The time from SIGTERM to SIGKILL | a quarter beat, up to 1s |
| `--timeout DURATION` | Give up on any attempt that runs this long | none, but for the limit at the cap |
| `--max-output BYTES` | Fail an attempt that prints more than this | 1048576 |
| `--amount` | Only accept an amount, and hold a doubtful one | any text is a total |
| `--max-rise AMOUNT` | With `--amount`, hold a rise of more than this | no limit |
| `--confirm N` | With `--amount`, how many runs have to agree on a held amount, at least 1 | 3 |
| `--caption` | Also keep the total in caption.txt, as plain text | caption.txt is left alone |

## The board

board.json is replaced atomically when there's a new total, when that goes stale, when a hold changes, and at least once a second.

    {"total":"$1,200","stale":false,"age_ms":804,"began_at":"2027-01-07T19:23:54.022956Z",
     "stale_at":"2027-01-07T19:24:00.022956Z","written_at":"2027-01-07T19:23:54.826880Z",
     "beats_launched":3,"beats_missed":1,"amount_cents":120000,"held":"$0","held_runs":1}

`amount_cents` is the total in hundredths. It's null without `--amount`, or if the total is missing or isn't an amount. `held` is the held amount as it was printed, or null, and `held_runs` is how many runs agree on it, or 0.

The age counts from when the total's run began. `age_ms` and `stale` are as of `written_at`. If tote is killed or paused, or can't write to the disk, the file stops changing, so a display should also treat the total as stale once `stale_at` has passed:

    jq -r 'if .stale or (now | todate) >= .stale_at[:19] then "\(.total // "-") (stale)" else .total end' /tmp/telethon/board.json

The dates are in UTC. This compares them as text, to the second, because jq 1.6's `fromdate` is an hour out in some time zones.

## The caption

`--caption` works with or without `--amount`. Point your graphics system's text source at caption.txt, as UTF-8, and have it reload when the file changes. The file is replaced atomically, just after board.json, so it has to be opened by name each time.

| When | Viewers see |
|-|-|
| The total is fresh | The total as it was printed, less the whitespace around it. No quotes, escapes or newline are added |
| An attempt fails, or an amount is held | The last published total, until that goes stale |
| There's no total yet | Nothing, whatever a rehearsal left in the file |
| The total is stale | Nothing, until there's a fresh one |
| tote has stopped, or has restarted and has no new total | Nothing, since the total is stale |

**The caption goes blank when the total is stale,** because bare text can't say that it's old. By default that's after three beats, so set `--stale-after` to the oldest total that you'd put on the air.

If caption.txt is deleted, it's back within a second. If it can't be written, the log says so once, and again when it has worked. tote tries twice a second, and the beat and board.json carry on.

The caption has its limits:

- **A slow command can make it blink.** With the default `--stale-after`, a healthy command that takes nearly two beats has each total go stale before the next arrives. A longer `--stale-after` prevents that.
- **An old total can stay on the air.** That happens if tote is killed or paused, the power fails, the file or the folder's lock is out of its reach, or its last write fails as it stops. A restart clears it. An old caption also stays in a folder that's moved away, or that's taken over by a tote without `--caption`, and it lingers on a disk that's slow to rename.
- **It follows board.json.** While that can't be saved, the caption gets no new total. However slow the disk is to sync, a total that a reader can see in board.json is in the caption within 0.2 s, if it's still fresh.
- **A power cut can garble it.** To be that prompt, each caption goes on the air first, and is synced afterward. If the power fails in between, the file may come back empty, cut short, filled with zeros, or with a total that board.json has lost, until a restart clears it. On a slow disk, that can be most of the time. board.json is always whole.

## Doubtful amounts

With `--amount`, an attempt fails unless it prints an amount: an optional `$`, `£` or `€`, then 1 to 13 digits, plain or grouped in threes by commas, then optionally a point and one or two digits. Amounts are compared exactly, whatever their currency signs.

One amount *follows* another if it's no lower, and is higher by at most `--max-rise`. An amount is published if it follows the board's, even a stale one or one kept across a restart, or if the board has none. Otherwise it's *held*, in place of any that was held before. If it follows that one, the count of agreeing runs goes up, and otherwise it starts at 1. An attempt that fails, times out or is replaced leaves the hold alone, and the total on the board goes on ageing. The log has each held run, and says how the hold ended:

- **Confirmed:** the count reached `--confirm`, so the latest amount was published.
- **Approved:** tote got SIGUSR1, so the held amount was published at once, as old as its own run.
- **Dropped:** a later amount followed the board's, or tote stopped.

`held` in board.json shows what's held. If several totes are running, approve it with `kill -USR1` and the right one's process id. With nothing held, SIGUSR1 is only logged, and approves nothing later.

Holding has its limits:

- **A wrong amount that persists is confirmed.** By default, three runs that print `$0` put it on the air.
- **Amounts that never agree wait for approval,** as when each run rises by more than `--max-rise`. The total goes stale meanwhile.
- **Approval takes whatever is held when it arrives.** A run that ends after you looked may have changed that, so check the log's `approved` line.
- **An approved amount may be stale already,** since it's as old as its own run. It then goes in board.json, but never reaches the caption.

## When an attempt overruns

Beat n is due n periods after the start. It can be launched until halfway to the next beat, and after that it's missed. If an attempt is still running on a beat, tote uses the last 20 attempts to estimate how long a total would take by waiting, and by starting over. It will decide again on each beat, so a past stall only counts against waiting for as many beats as are worth waiting.

- **Replace,** if starting over should be quicker, or if only that should give a total that isn't stale already. The attempt and all that it started are stopped before the next one begins.
- Otherwise **wait,** if the attempt should end, or will time out, in time to launch this beat late.
- Otherwise **skip** the beat, which gives it up.

An attempt that's already being stopped needs no decision, and the beat is held for it.

Each decision and each missed beat is reported on standard error:

    tote: beat 2: replacing (running for 2s; about 1.99s to go, or 10ms to start over)
    tote: missed beats 7 to 9

`--max-replacements` is *the cap*. Each replacement uses up one of those, and they're only renewed when an attempt that wasn't being replaced gives a new total or a held amount. A failure, a timeout, a killed helper or an approval neither uses nor renews any.

An attempt that's launched with no replacements left has a time limit instead, *the limit at the cap*. That starts at twice `--stale-after`, and doubles each time an attempt reaches it, with no ceiling, so a slow command still gets through. Only a new total or a held amount puts it back. So **recovery from an outage can take about as long as the outage did.** With `--timeout`, only that applies, and it never doubles. With `--max-replacements 0` there's no such limit, and without `--timeout` a hang is then left to run.

Each attempt runs under a helper, which is tote's child and tracks all that the command starts. If the helper is killed, the command's own process dies with it and gets no SIGTERM, and the attempt publishes nothing. tote then sends the rest SIGTERM, and SIGKILL after `--grace`, and the next attempt waits until they're gone. It reads /proc to find them.

## Stopping

On Ctrl-C, SIGTERM or SIGHUP, tote does three things at once, and then ends by that signal:

- It sends the attempt SIGTERM, and SIGKILL after `--grace`, however slow the disk is to sync.
- It blanks any caption, which needs no sync.
- It marks the total stale in board.json. Readers see that after one sync, and tote waits for a second.

So **stopping takes up to `--grace` or two syncs, whichever is longer:** 12 s with syncs of 6 s. After 20 s tote gives up on the disk and says so in the log, and board.json may then still have `"stale":false`. A process that can't be killed adds up to about 11 s to the grace, and a log whose reader is behind adds up to 1 s. Linux may also keep tote's process until a sync that's under way returns.

A second Ctrl-C ends tote at once, with none of this.

## If the lock is deleted

board.lock keeps a second tote out of the folder. tote checks it twice a second, and before each launch and each save. If it has been deleted or replaced, tote makes and locks the folder again, says so once, and carries on with its total, age and counts. If the folder can't be made or locked, it keeps the beat and keeps trying, and saves nothing meanwhile. If another tote has the folder by then, the first says so, stops its attempt, writes nothing more there, and exits with 1.

**Some overlap is still possible.** A second tote that starts before the first has noticed gets the folder, and launches at once. Then:

- The first's attempt can run beside the second's until the first notices, which takes up to a second, and then for `--grace`. It's longer if the first is paused, or is held up by its disk.
- A launch or a save that had just passed its check can still go ahead. So the board can show the first's page once more, until the second's next save, within a second.

An attempt that was running when the lock was lost doesn't hold the new one. So if tote is killed during it, the next tote doesn't wait for it to go.

## What's proved

A proof covers every input, while a test only covers those that it tries. The proofs are about what tote decides, given its options, its clock and what the system tells it. Some gaps apply to all of them:

- **Timing is only tested.** That includes saving promptly, every second and when tote stops, noticing a signal or a lost lock, and when processes really start and stop.
- **Reading and writing text is only tested:** the command line, gathering the command's output, the JSON and the log.
- **Keeping the last total across a restart is only tested.** So is holding an amount that doesn't follow that total.
- **"The board" is tote's own copy.** Each save is proved to be of the latest one, but board.json falls behind it while saves are slow or failing.

Within those gaps, these things are proved:

- **Totals are whole.** Output is a total only if it's complete, it's UTF-8 that isn't blank, it's within `--max-output`, and the command exited with 0. Without `--amount`, every total goes on the board. board.json is only ever replaced whole.
- **Ages are honest.** A total's age counts from its own attempt's launch, and is rounded up. board.json only calls it fresh if, at `written_at`, that age is under `--stale-after`. A total that's kept across a restart is stale, and no younger than it was.
- **One attempt runs at a time.** No attempt starts until the system says that the last has ended, and the folder is locked before the first. That all of an attempt's processes are gone by then, and that the lock keeps another tote out, are only tested. Attempts can still overlap after board.lock is deleted, or if a process can't be killed and has closed the pipe that tote watches it by, which it inherits as descriptor 4.
- **The beat is fixed.** Beats count from the original start time. A beat is launched when tote finds that it's due, it isn't yet halfway to the next, it hasn't been skipped, and the last attempt is gone. tote never asks to sleep past a beat. Launches are more than half a period apart by its clock, though a pause can bring two real starts closer.
- **Replacements are capped.** No more than `--max-replacements` attempts are replaced without a new total or a held amount in between.
- **Every beat is accounted for.** Until tote is told to stop, each beat that has gone by is counted once, as launched or as missed. A process is started for each that's launched, unless the system refuses, and each that's missed is passed to the log.
- **Attempts get the right time limit.** Each attempt is given the limit that's described above: `--timeout`, the limit at the cap, or none. The limit at the cap starts, doubles and goes back as described. That the attempt is then stopped, and that the board recovers, are only tested. So is stopping one whose helper is killed.
- **tote gives way to another in its folder.** The lock is checked before anything is launched or saved. A save only begins if tote holds it, and no launch or save begins once another tote has been found. Telling that board.lock has changed, dropping a save that's under way, and the exit code are only tested.
- **Doubtful amounts are held.** With `--amount`, every new total is an amount, and it's published, held and confirmed exactly as described above. The board's amount never falls, or rises by more than `--max-rise`, unless it was confirmed or approved. When board.json has fallen behind, though, viewers can see several rises as one jump. Each signal approves only what's held when it's read, and no hold outlasts tote. Which texts are amounts, what they're worth, and that the signal is SIGUSR1 are only tested.
- **Held amounts keep their age.** An amount that's confirmed or approved is as old as the run that printed it. Holding one doesn't change the board's total, or its age.
- **The caption only shows published totals.** tote only puts two things in caption.txt: a blank, or a whole total that has been saved in board.json and is still fresh. So it never shows a held amount. It's only written with `--caption`, and under the lock. That a total does appear, and how soon, that it goes when it's stale or tote stops, and that a deleted file comes back are only tested.
- **Runaway output is cut off.** No more of it is kept than one byte over `--max-output`.
- **Overruns are judged as described.** Given the estimates, the choice to replace, wait or skip is the one described above. With no success to go on, an attempt is replaced, within the cap, once it's as old as `--stale-after`, or up to 100 ms sooner to allow for its launch. An attempt that tote knows to have exited is never replaced, but a process that it leaves behind can hide the exit. The estimates' arithmetic is only tested.

## What's checked at run time

tote panics, and exits, if the clock goes back to before the latest launch, if an attempt is reported to end when there isn't one, or if a count overflows. It isn't proved that it never panics, or that it never gets stuck.

## What's only tested

Besides what's named above, these things are tested but not proved:

- `--caption` changes nothing in board.json, and never stops it from being saved.
- A slow sync never keeps a total out of the caption, or costs an attempt its SIGTERM or its grace.
- A saved board outlasts a power cut, even if board.json is a link into a subfolder.
- tote answers signals, stops an attempt that prints too much, and catches up after a suspend.
- `--max-replacements` and `--max-output` have the defaults that are given above.

To check everything, run `stet prove --thorough` and then `stet test --thorough --scripts`.

- The tests in src/scenes run the whole program with simulated time, disk faults and kills, and have a file for each topic. Two of those compare tote with a model, on generated commands: one of the beat and the cap, and one of the rules for amounts.
- The other tests in src each try one module. They include reading every pattern of up to nine digits, commas and points as an amount, and suspending the machine under the event loop.
- test/run.py uses real processes and signals. It checks 120 real start times against the original beat, through overruns and a pause, and fails if they drift by 10 ms.
- test/killed_helper.py kills real helpers, whose attempts have hidden their processes in several ways.
- test/unkillable.py makes a process unkillable by having kill(2) fail. It doesn't try sudo or a dead mount.
- test/slow_disk.py times the caption and a stop, while real syncs are delayed.
- test/recipe.py runs this page's example, and its `jq` line in seven time zones, all through a year.

Those scripts share test/harness.py. No test uses a real power cut, suspend or slow disk.
