#!/usr/bin/env python3
# Has strace delay every sync. The simulated disk can't show whether a real one holds up other tasks.
import contextlib
import os
import signal
import subprocess
import sys
import time
from pathlib import Path

sys.dont_write_bytecode = True
from run import board, caption, read, run, wait_for

strace = "strace -D -f -qq --seccomp-bpf -o /dev/null -e trace=fsync"
if subprocess.run(f"{strace} true", shell=True, capture_output=True).stderr:
    Path(os.environ["SKIP_FILE"]).write_text("strace doesn't work here")
    sys.exit()

# Anything that waits for one of these takes over a second, which tells it from a busy machine.
sync_seconds = 1.5


@contextlib.contextmanager
def tote(options, script):
    os.mkdir("out")
    delay = f"{strace} -e inject=fsync:delay_enter={sync_seconds}s".split()
    options = f"--every 1s --out out --caption --stale-after 1m {options}".split()
    with open("log", "w") as log:
        command = [*delay, os.environ["PROGRAM"], *options, "sh", "-c", script]
        process = subprocess.Popen(command, stderr=log)
    try:
        yield process
    finally:
        process.kill()
        process.wait()


def the_caption_waits_for_no_sync():
    with tote("", "echo >> runs; wc -l < runs"):
        total = None
        for _ in range(2):
            wait_for(lambda: board().get("total") != total)
            total, published_at = board()["total"], time.monotonic()
            wait_for(lambda: caption() == total)
            assert time.monotonic() - published_at < 1


def the_attempt_is_stopped_during_any_sync():
    script = "[ -e ran ] && { trap 'echo > cleaned; exit' TERM; sleep 60 & wait; }; touch ran; echo 500"

    # First the folder and the caption are being synced, and then the next board.
    for delay in [0.2, sync_seconds + 0.2]:
        os.mkdir("next")
        os.chdir("next")
        with tote("--max-replacements 0", script) as process:
            wait_for(caption)
            time.sleep(delay)
            process.terminate()
            stopped_at = time.monotonic()
            wait_for(lambda: read("cleaned") and caption() == "")
            assert time.monotonic() - stopped_at < 1
            assert process.wait(20) == -signal.SIGTERM
        assert board()["total"] == "500" and board()["stale"]
        assert all(" beat" in line for line in read("log").splitlines()), read("log")


run([the_caption_waits_for_no_sync, the_attempt_is_stopped_during_any_sync])
