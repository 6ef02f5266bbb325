# Reviews

## 2027-01-08, of e5a2651

Two bugs, both in how an attempt is stopped. I found no torn total, dishonest age, overlap, panic or held amount on the air, and nothing wrong with `--caption`.

I ran the built program with real processes, and tried:

- **Input:** the longest durations, odd arguments and environments, near-amounts, a BOM, NULs, CRLF, and 1 MiB of control characters across a restart.
- **Files:** the folder removed, moved or reached by a link that changes, links and pipes in place of its files, a board that's cut short, a rival tote, and the command or tote itself replaced during a run.
- **Attempts:** stalls that leave the process group or ignore SIGTERM, leftover processes, `--grace` of 0s and 70s, and pauses across a beat and a timeout.
- **The log:** closed, full or unread, and on a terminal with Ctrl-C, Ctrl-S and a hangup.
- **Load:** 80 restarts by SIGKILL, SIGTERM and SIGINT under a reader, and 7,000 launches with no growth in memory or descriptors.

I didn't try a real suspend, change of date, power cut, slow disk or second user.

### Bugs

**1. If an attempt's helper process is killed, a hang freezes the board for as long as it lasts.**

    tote --every 1s --out out sh -c 'if [ -e hang ]; then rm hang; sleep 200; fi; date +%s'

- **Input:** `touch hang` at 1.5 s. At 2.4 s, send SIGKILL to tote's only child, `stet-exec`, as an operator might to end a stuck run.
- **Right answer:** the `sleep` is stopped, and the board is fresh again within a few beats. By rule 7 in NOTES.md, "a hung attempt that can be killed never freezes the board for good". Only a process that can't be killed is to be waited for.
- **What it did:** it logged `beat 3: replacing` and `waiting for a process of the attempt that couldn't be stopped`, and launched nothing more. At 90 s the board was stale, with 87 beats missed, and the `sleep` was still there. A plain SIGTERM from me ended it, and the board recovered. `--timeout 5s` made no difference.

test/run.py kills the helper to stand in for a process that can't be killed, but neither README.md nor NOTES.md gives this exception.

**2. Minor: a process that outlives the command doesn't get its `--grace` if a beat comes first.**

    tote --every 1s --grace 2s --out out sh -c '[ -e slow ] && { rm slow; (sleep 1.3; touch finished) & }; date +%s'

- **Input:** `touch slow` at 1.5 s. The run of 2 s prints its total and exits with 0 at once, and leaves 1.3 s of work behind.
- **Right answer:** `finished` is made at 3.3 s, and that run's total is published. NOTES.md says "A process that outlives the command has `--grace` to finish", and makes no exception for a beat.
- **What it did:** at 3 s it logged `beat 3: replacing (running for 1s; …)`, ended the process and dropped the total. `finished` was never made. With the default grace, the same happens to a command that exits at 0.9 s and leaves 0.2 s of work.

### For the owner to decide

These follow README.md or NOTES.md, but could hurt a show. I saw each one, with `--every 1s` unless it says otherwise.

1. **A slow command is starved if being replaced makes its next run fail,** as when it leaves a lock file. The failure renews the replacements, so the cap is never reached. `if [ -e busy ]; then rm busy; exit 1; fi; touch busy; sleep 4; rm busy; echo 5` always succeeds if it's left alone. In 60 s it was replaced 15 times, and never published.
2. **The caption blinks for a healthy command that's a little slow.** With the default `--stale-after`, one that always takes 1.9 s left it blank 45% of the time. This bears on the open question in NOTES.md.
3. **An old total can stay in the caption, with no end.** It did after SIGKILL, and still did after a restart that was refused for a damaged board.json. It did in a folder that was moved away. It also did after tote gave way to one without `--caption`, while board.json showed a newer total.
4. **Viewers can see a jump of more than `--max-rise`.** With `--max-rise 100`, runs that each rose by 100, and 5 s of failing saves, board.json and the caption went from 0 to 600 with nothing held.
5. **A wrong `0` can reach the air.** Three runs in a row confirmed it in place of 50000. After a restart one run was enough, if board.json had been emptied, or its total wasn't an amount.
6. **Approving an old hold puts nothing in the caption.** An amount that had been held for 3.5 s was logged as approved, but was stale already.
7. **Recovery can be slow.** With `--every 100ms`, a 10.5 s outage kept the board empty until 19.2 s. With `--max-replacements 0`, a hang was left to run.

## 2027-01-08, second review, of 60e3643

Two more bugs: one in README.md's display recipe, and one in stopping on a slow disk. The code is as it was for the review above, so I looked elsewhere, and tried these on the built program:

- **A slow or failing system,** by strace's injection: syncs of 0.1 to 6 s, renames of 0.2 to 1.5 s, a stop or a rival during a sync, a full disk, and failing syncs, renames, forks, pipes and locks.
- **What tote inherits:** ignored or blocked signals, nohup, closed streams, low limits on files, and a log that's a socket, a shared file or a terminal with `tostop`.
- **Other signals,** to tote and to its helper, and a flood of SIGUSR1.
- **Folders and boards:** 26 spellings of `--out`, its parents or the working folder removed, links among its own files, a kept board dated in the future or in year 0, and a 150 MB total across a restart.
- **Commands** that run under `timeout`, signal their own group, reuse descriptors 3 and 4, ask for a password, flood their output as they stop, read the caption, or are another tote.
- **The overrun choice,** on nine patterns of run times, for 200 beats each, against never replacing. The caption was fresh for at worst 3 points less of the time, and with stalls for 86% of it against 4%. The log and the board agreed on the missed beats.
- **README.md's display recipe,** in several time zones.

I didn't try a real suspend, change of date, power cut or second user.

### Bugs

**1. During summer time, README.md's display recipe shows a dead total as current for an extra hour.** I saw this with jq 1.6, the only version that I had.

    tote --every 2s --out out echo '$500'

- **Input:** send tote SIGKILL at 1 s. A minute later, run the `jq` line from "The board" on out/board.json, with `TZ=Australia/Sydney`, where it's summer in January.
- **Right answer:** `$500 (stale)`, as it gives with `TZ=UTC`. `stale_at` had passed 55 s before. README.md offers the line for just this case, and by rule 2 an old total is marked stale.
- **What it did:** it printed `$500`, and took the total to have 3,544 s left. It reads a July date an hour late in New York and London too. With `TZ=Europe/Dublin` in January it errs the other way, and calls a fresh total stale. board.json itself was right.

**2. If tote is stopped while the disk is very slow to sync, the attempt gets no SIGTERM, and the total can stay marked as fresh.**

    strace -D -f -o /dev/null -e trace=fsync -e inject=fsync:delay_enter=4s \
      tote --every 1s --stale-after 1m --max-replacements 0 --out out sh -c \
      'if [ -e ran ]; then trap "touch cleaned; exit" TERM; sleep 200 & wait; fi; touch ran; echo 500'

- **Input:** send tote one SIGTERM at 25 s. Every sync takes 4 s, and succeeds.
- **Right answer:** `cleaned` is made and board.json says `"stale":true`, as with syncs of 2 s. README.md gives an attempt `--grace` from SIGTERM to SIGKILL, and NOTES.md says "A total is marked stale when tote stops". Neither makes an exception for a slow sync.
- **What it did,** three times out of three: it ended 11 s later, with `stopped: the grace period after a signal ran out` and a dump of its stacks. The attempt was killed, and `cleaned` was never made, so a command's own lock file would be left for the next tote. board.json was left with `"stale":false`, and a `stale_at` that was still 28 s away.

With syncs of 3 s and the signal at 19 s, the total was marked, but the attempt still got no SIGTERM. With 6 s and 43 s it was the other way round, and tote logged that it couldn't mark the total.

### For the owner to decide

These follow README.md or NOTES.md, but could hurt a show. I saw each one, with `--every 1s`.

1. **A slow sync can keep the caption blank throughout, with nothing in the log.** With syncs of 0.7 s, and a command that printed a new total in 0.1 s, it showed nothing for a whole 30 s run, while board.json was fresh 99% of the time. With 0.5 s it was blank for 82% of one run and all of another. README.md only speaks of a delay, and the ticket asks for it to change "as promptly as board.json does". `--stale-after 1m` brought it back.
2. **A slow rename keeps a stale total on the air.** With renames of 0.7 s, the caption showed one that was 4.2 s old, against a limit of 3 s.
3. **One failed write as tote stops leaves the total in the caption for good.** With every third rename failing, the caption kept up all through the run, but still had its total after SIGTERM.
4. **A command with a common shell watchdog never publishes.** `(sleep 5; kill $$) >/dev/null & w=$!; sleep 0.1; echo 500; kill $w` failed ten times out of ten as "its output may be incomplete", though the leftover `sleep` doesn't have that output open.
