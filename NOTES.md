# Notes

## Rules that must always hold
1. The board never shows half a total, or one from an attempt that failed or was cut off.
2. A total is never passed off as younger than it is. Its age counts from when its run began, and an old one is marked stale.
3. Two attempts never run at once.
4. The beat never drifts from the original start time, and a stall is never followed by a burst of launches.
5. A slow command isn't starved: no more than `--max-replacements` attempts are replaced without a new total or a held amount in between.
6. Every beat is either launched or reported as missed.
7. With the default options, a hung attempt that can be killed never freezes the board for good, even if its helper is killed, and a command that always succeeds within some fixed time is published in the end.
8. A tote that has found another in its folder launches and writes nothing more.
9. With `--amount`, every newly published total is an amount, and the board's amount never falls, or rises by more than `--max-rise`, unless it was confirmed or approved.
10. Holding, confirming or approving never makes a total look younger than it is.
11. The caption never shows a total that tote hasn't published, such as an amount that's still held.
12. `--caption` changes nothing in board.json, and a caption that can't be written never stops that from being saved.
13. The caption is blank while the total is stale.
14. A slow sync never keeps a fresh, published total out of the caption. A total is published once a reader can see it in board.json.
15. A slow sync never costs an attempt its SIGTERM or its `--grace`.

## Other rules
- Beats count from 0, which is launched at once. The counts on the board start again with each run of tote.
- To wait is to hold the beat, and launch it late when the attempt ends. To skip is to give the beat up.
- If tote is paused just as it launches a beat, that process starts late, and the next beat may follow within half a period. That isn't a burst, since the first total is dated from before the pause.
- By default, a total is stale after three beats, and the cap is two replacements.
- A total is the command's standard output, less the whitespace around it, though that counts toward `--max-output`. The command has no input, and shares tote's standard error.
- An attempt fails if it exits with anything but 0, prints nothing, prints what isn't UTF-8, or asks for the terminal. The last total stays up, and there's no retry before the next beat.
- A process that outlives the command has `--grace` to finish. Then it's killed, and the attempt fails. But the attempt counts as running meanwhile, so a beat may replace it first, and its total is then dropped.
- tote notices a killed helper within half a second. The attempt fails as "killed by signal 9", and uses no replacement. If it was being stopped already, its processes get a second SIGTERM, and no more time.
- A child that tote was started with is never stopped. But a process that such a child leaves behind during an attempt that loses its helper is taken for that attempt's.
- A process that can't be killed, as under sudo or on a dead mount, is reported and waited for, even past a time limit. The beats meanwhile are missed, and get no verdict. tote sees it by a pipe that it inherits as descriptor 4, so one that has closed that is given up on within about 10 s, unless the command itself couldn't be killed or its helper was.
- Neither an approval nor an attempt that was already being replaced renews the allowance of replacements.
- An attempt that reaches its time limit has timed out, even if it prints too much as it stops.
- Reaching the limit at the cap is a timeout like any other, and its line in the log gives the limit.
- With no success among the last 20 attempts, an attempt is replaced on the first beat when it's as old as `--stale-after`. For this alone, a launch counts from its beat if it came within both a tenth of a beat and 100 ms of it.
- Beats and ages ignore changes to the date, and count the time that the machine is suspended. tote catches up within a second of waking.
- A total is marked stale when tote stops. The next tote keeps it on the board, as stale, until it has a new one.
- tote won't start if the command can't be found, if board.json holds anything but a board, if board.lock isn't a file, or if another tote still has the folder after 2 s.
- Nor will it start if the command's program is inside the `--out` folder, or if board.json is a link that leads out of it.
- Whatever holds a new board.lock is taken for another tote, at once. One that has come and gone leaves the folder free, and its board is written over.
- A tote that gets a signal before it has exited ends by that signal, even if it has found another in its folder.
- A folder that's made again isn't synced, so a power cut just afterward can lose it and its board.
- If board.json is a link into a subfolder, each save syncs that subfolder.
- A disk that's slow to sync doesn't delay a beat. One that's slow to write or rename can, and those beats are reported as missed.
- A save that fails is reported once, and tried again at least every second.
- If nobody reads standard error, up to 1 MiB of the log is held back. Further lines are dropped, and counted. When tote stops, a reader that's behind has a second to catch up.
- Leading zeros count toward an amount's 13 digits. `--max-rise` is written as any amount is, and may be 0.
- Output that isn't an amount is a failure like any other: it leaves the replacements and the limit at the cap as they were. The log doesn't repeat that output.
- The run that reaches `--confirm` is logged as confirmed, and not as held. So with `--confirm 1`, each fall or jump is logged as confirmed.
- A held amount that gives way to another is still the same hold, so that isn't logged as dropped.
- The amount of a total that's kept across a restart is read from its text, whatever `amount_cents` said.
- SIGUSR1 is dealt with before any run that tote hasn't yet seen to end, as after a pause. One that comes while tote is waiting for the folder finds nothing held, and one that comes while it's stopping is ignored.
- Each amount is compared with the last that was published, even if that hasn't been saved yet. So when saves are slow or failing, board.json can rise by several steps of `--max-rise` at once.
- While saves are slow or failing, the caption keeps the total that's in board.json, and still goes blank when that goes stale. A total that a reader can see there counts even if the folder then fails to sync.
- caption.txt is checked twice a second, and only written if it's wrong, so anything else that's put in it soon goes. If it's a link, it counts as a file that can't be written. If it's only read-only, it's replaced.
- A caption that fails to sync stays on the air. tote doesn't report that, though Stet's runtime adds lines of its own to the log for a failed sync, at most once an hour.
- caption.txt is only written under the lock. A tote that doesn't start, can't lock the folder again or has given way leaves it as it is.
