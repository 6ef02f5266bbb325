#!/usr/bin/env python3
# Kills an attempt's helper, which is tote's only child and the command's parent.
import os
import signal
import sys
import time
from pathlib import Path

sys.dont_write_bytecode = True
from run import board, read, run, tote, wait_for

# A run that begins with this notes whether any process in `pids` is still there.
note_overlaps = "for pid in $(cat pids); do [ -e /proc/$pid ] && echo $pid >> overlaps; done"


def kill_helper():
    os.kill(int(wait_for(lambda: read("helper"))), signal.SIGKILL)


def check_third_run_is_stopped(hang):
    Path("pids").touch()
    script = f"""
      {note_overlaps}
      echo >> runs; n=$(wc -l < runs)
      if [ $n = 3 ]; then {hang}; echo $$ >> pids; echo $PPID > helper; wait; fi
      sleep 0.1; echo $n
    """
    with tote("--every 1s", script):
        wait_for(lambda: read("helper"))
        time.sleep(0.4)
        kill_helper()

        def has_recovered():
            page = board()
            assert page["total"] != "999"
            return int(page["total"]) >= 5 and not page["stale"]

        wait_for(has_recovered)
        assert not read("overlaps") and "couldn't be stopped" not in read("log")


def a_hang_is_stopped():
    check_third_run_is_stopped("sleep 25 & echo $! >> pids")


def a_hang_that_ignores_sigterm_and_leaves_its_group_is_stopped():
    sleeps = "sleep 25 & echo $! >> pids; setsid sleep 25 & echo $! >> pids"
    check_third_run_is_stopped(f"echo 999; trap '' TERM; {sleeps}")


run(
    [
        a_hang_is_stopped,
        a_hang_that_ignores_sigterm_and_leaves_its_group_is_stopped,
    ]
)
