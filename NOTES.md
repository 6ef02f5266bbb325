# Notes

## Rules that must always hold
1. The board never shows half a total, or one from an attempt that failed or was cut off.
2. A total is never passed off as younger than it is, even if it was held, confirmed or approved. Its age counts from when its run began, and an old one is marked stale.
3. Two attempts never run at once.
4. The beat never drifts from the original start time, and a stall is never followed by a burst of launches.
5. Every beat is either launched or reported as missed.
6. A slow command isn't starved: no more than `--max-replacements` attempts are replaced until one that wasn't being replaced gives a new total or a held amount. Nothing else renews the replacements.
7. With the default options, a hung attempt that can be killed never freezes the board for good, even if its helper is killed, and a command that always succeeds within some fixed time is published in the end.
8. A tote that has found another in its folder launches and writes nothing more.
9. With `--amount`, every newly published total is an amount, and the board's amount never falls, or rises by more than `--max-rise`, unless it was confirmed or approved.
10. The caption never shows a total that tote hasn't published, such as an amount that's still held, and it's blank while the total is stale. A total is published once a reader can see it in board.json, even if the folder then fails to sync.
11. `--caption` changes nothing in board.json, and a caption that can't be written never stops that from being saved.
12. A slow sync never delays a beat, keeps a fresh, published total out of the caption, or costs an attempt its SIGTERM or its `--grace`.

## Other rules

### Starting and stopping
- tote won't start if the command can't be found or its program is inside the `--out` folder, if board.json holds anything but a board or is a link that leads out of the folder, if board.lock isn't a file, or if another tote still has the folder after 2 s.
- Whatever holds a new board.lock is taken for another tote, at once. One that has come and gone leaves the folder free, and its board is written over.
- A tote that gets a signal before it has exited ends by that signal, even if it has found another in its folder.

### Beats
- Beats count from 0, which is launched at once. The counts on the board start again with each run of tote.
- Beats and ages ignore changes to the date, and count the time that the machine is suspended. tote catches up within a second of waking.
- With no success among the last 20 attempts, an attempt is replaced on the first beat when it's as old as `--stale-after`. For this alone, a launch counts from its beat if it came within both a tenth of a beat and 100 ms of it.

### Attempts
- The command has no input, and shares tote's standard error. The whitespace around its output isn't part of the total, but counts toward `--max-output`.
- An attempt that asks for the terminal fails. No failure is retried before the next beat.
- An attempt counts as running while a leftover process has its `--grace`, so a beat may replace it, and its total is then dropped.
- An attempt that reaches its time limit has timed out, even if it prints too much as it stops. If that was the limit at the cap, the log gives it.
- tote notices a killed helper within half a second, and the attempt fails as "killed by signal 9". If it was being stopped already, its processes get a second SIGTERM, and no more time.
- A child that tote was started with is never stopped. But a process that such a child leaves behind during an attempt that loses its helper is taken for that attempt's.
- A process that can't be killed, as under sudo or on a dead mount, is reported once and waited for, even past a time limit. The beats meanwhile are missed, and get no verdict. One that has closed descriptor 4 is given up on within about 10 s, unless the command itself couldn't be killed or its helper was.

### Amounts
- Leading zeros count toward an amount's 13 digits. `--max-rise` is written as any amount is, and may be 0.
- The amount of a total that's kept across a restart is read from its text, whatever `amount_cents` said.
- The log doesn't repeat output that isn't an amount.
- The run that reaches `--confirm` is logged as confirmed, and not as held. A held amount that gives way to another is still the same hold, so that isn't logged as dropped.
- SIGUSR1 is dealt with before any run that tote hasn't yet seen to end, as after a pause. One that comes while tote is waiting for the folder finds nothing held, and one that comes while it's stopping is ignored.

### Files and the log
- Each save syncs the folder that holds the board. If board.json is a link into a subfolder, that's the subfolder.
- A save that fails is reported once, and tried again at least every second.
- A folder that's made again isn't synced, so a power cut just afterward can lose it and its board.
- A disk that's slow to write or rename can delay a beat, which is then reported as missed.
- caption.txt is checked twice a second, and only written if it's wrong, so anything else that's put in it soon goes. If it's a link, it counts as a file that can't be written. If it's only read-only, it's replaced.
- A caption that fails to sync stays on the air. tote doesn't report that, though Stet's runtime adds lines of its own to the log for a failed sync, at most once an hour.
- If nobody reads standard error, up to 1 MiB of the log is held back. Further lines are dropped, and counted.
