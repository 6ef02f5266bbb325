# tote

Keeps a telethon's tote board fresh. It runs a command on a fixed beat, publishes what the command prints, deals with runs that stall, and says how old the total is. It's for Linux.

Build it with `stet release -o out/tote`, and try it on a command that stalls about one time in four:

    out/tote --every 2s --out /tmp/telethon sh -c '[ $(shuf -i 1-4 -n 1) = 1 ] && sleep 60; date +%s'

It runs until it gets Ctrl-C, SIGTERM or SIGHUP. It exits with 2 for a wrong command line, and with 1 if it can't start. All that follows the command's name goes to the command.

| Option | Meaning | Default |
|-|-|-|
| `--every DURATION` | The time between beats, at least 1ms | required |
| `--out FOLDER` | Where to keep board.json and board.lock | required |
| `--stale-after DURATION` | The age at which a total is stale | three beats |
| `--max-replacements N` | How many attempts in a row may be replaced | 2 |
| `--grace DURATION` | The time from SIGTERM to SIGKILL | a quarter beat, up to 1s |
| `--timeout DURATION` | Give up on an attempt that runs this long, even at the cap | none |
| `--max-output BYTES` | Fail an attempt that prints more than this | none |

For a show that nobody is minding, set `--timeout`. Without it, an attempt that hangs at the cap is left to run.

## The board

board.json is replaced atomically when there's a new total, when that goes stale, and at least once a second.

    {"total":"$1,200","stale":false,"age_ms":804,"began_at":"2027-01-07T19:23:54.022956Z",
     "stale_at":"2027-01-07T19:24:00.022956Z","written_at":"2027-01-07T19:23:54.826880Z",
     "beats_launched":3,"beats_missed":1}

The age counts from when the total's run began. `age_ms` and `stale` are as of `written_at`. If tote is killed or paused, or can't write to the disk, the file stops changing, so a display should also treat the total as stale once `stale_at` has passed:

    jq -r 'if .stale or now >= (.stale_at[:19] + "Z" | fromdate) then "\(.total // "-") (stale)" else .total end' /tmp/telethon/board.json

## When an attempt overruns

Beat n is due n periods after the start. It can be launched until halfway to the next beat, and after that it's missed. If an attempt is still running on a beat, tote uses the last 20 attempts to estimate how long a total would take by waiting, and by starting over.

- **Replace,** if starting over should be quicker, or if only that should give a total that isn't stale already. The attempt and all that it started are stopped before the next one begins.
- Otherwise **wait,** if the attempt should end in time to launch this beat late.
- Otherwise **skip** the beat.

Each decision and each missed beat is reported on standard error:

    tote: beat 2: replacing (running for 2s; about 1.99s to go, or 10ms to start over)
    tote: missed beats 7 to 9

## What's proved

These are about the code that decides, given the times and events that it's told of.

- A beat is launched exactly when it's in the first half of its period, hasn't been launched or given up, and the last attempt is gone. Two launches are always more than half a period apart.
- Each beat that has gone by is counted once, as launched or as missed.
- Replacements never exceed the cap, and their count only starts again when an attempt isn't cut off.
- A page calls a total fresh only if its run began less than `--stale-after` before, and its `age_ms` is that time, rounded up.
- Output counts as a total only if it's complete, it's UTF-8 that isn't blank, and the command exited with 0.

## What's only tested

The estimates, and which decision they lead to, are only tested. So is everything that touches the system: reading the clock, starting and stopping processes, the lock, the log, the page's dates and its saving, and the age of a total that's kept across a restart. src/main.tests runs the whole program with simulated time, disk faults and kills. test/run.py uses real processes and signals.
