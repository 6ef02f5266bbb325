# Notes

## Open questions
- **What ends an attempt that hangs once the cap is reached?** SPEC.md caps consecutive replacements, and doesn't say. We take the cap at its word: that attempt is left to run while the board goes stale. An operator who would rather give up on it sets `--timeout`, which has no default.
- **How does waiting differ from skipping?** We take "wait" to mean that the beat is held, and launched late when the attempt ends, and "skip" to mean that the beat is given up.
- **How old is stale, and how high is the cap?** SPEC.md gives no numbers. Both are options, which default to three beats and to two replacements.

## Rules that must always hold
1. The board never shows half a total, or one from an attempt that failed or was cut off.
2. A total is never passed off as younger than it is. Its age counts from when its run began, and an old one is marked stale.
3. Two attempts never run at once.
4. The beat never drifts from the original start time, and a stall is never followed by a burst of launches.
5. A slow command isn't starved: attempts are never replaced more times in a row than the cap.
6. Every beat is either launched or reported as missed.
