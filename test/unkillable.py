#!/usr/bin/env python3
# Gives an attempt a process that can't be killed.
import errno
import os
import re
import sys
import time
from pathlib import Path

sys.dont_write_bytecode = True
from harness import (
    board, case, filter_calls, kill_helper, missed_beats, read, sleep_until, tote, wait_for,
)


def deny_signals():
    """Has kill(2) fail here and in all descendants, as it does for a process under sudo."""
    kill, pidfd_send_signal = {"x86_64": 62, "aarch64": 129}[os.uname().machine], 424
    fail_with = 0x50000
    filter_calls([kill, pidfd_send_signal], fail_with | errno.EPERM)


def check_survivor_is_waited_for(stall, loses_helper=False):
    """The first run times out, and leaves a process that reads `gate` until it's closed here."""
    script = f"""
      exec 9> running; flock -n 9 || echo >> overlaps
      if [ -e ran ]; then echo 1; else exec 8< gate; touch ran; {stall}; fi
    """
    os.mkfifo("gate")
    gate = os.open("gate", os.O_RDWR)
    with tote("--every 100ms --timeout 1s --max-replacements 0", script, prepare=deny_signals):
        if loses_helper:
            kill_helper()
        wait_for(lambda: "the attempt" in read("log"))
        time.sleep(0.5)
        assert not Path("overlaps").exists(), "two attempts ran at once"
        assert read("log").count("couldn't be stopped") == 1
        os.close(gate)
        assert wait_for(lambda: board().get("total")) == "1"


@case
def a_process_that_cannot_be_killed_is_not_overlapped():
    check_survivor_is_waited_for("cat <&8")


@case
def a_process_that_cannot_be_killed_is_not_overlapped_if_its_helper_was():
    check_survivor_is_waited_for("cat <&8 > /dev/null & echo $PPID > helper; wait", loses_helper=True)


@case
def the_beats_lost_to_a_survivor_are_missed_with_no_verdict():
    # The third run loses its helper, and leaves a process that reads `gate` until it's closed here.
    script = """
      echo >> runs
      if [ $(wc -l < runs) = 3 ]; then exec 8< gate; cat <&8 > /dev/null & echo $PPID > helper; fi
      echo 1
    """
    os.mkfifo("gate")
    gate = os.open("gate", os.O_RDWR)
    with tote("--every 200ms", script, prepare=deny_signals):
        kill_helper()
        wait_for(lambda: "couldn't be stopped" in read("log"))
        missed = len(missed_beats())
        wait_for(lambda: len(missed_beats()) >= missed + 5)
        since = read("log").split("couldn't be stopped")[1]
        assert not re.search(r"replacing|skipping|waiting \(", since), since
        os.close(gate)
        wait_for(lambda: read("runs").count("\n") > 3)


# Like sudo, it doesn't die with its helper, and closes descriptor 4. It ends 15 s after its launch.
like_sudo = """
import ctypes, os, time
set_parent_death_signal = 1
assert ctypes.CDLL(None).prctl(set_parent_death_signal, 0, 0, 0, 0) == 0
os.close(4)
time.sleep(float(open("start").read()) + 15 - time.time())
open("ended", "w").close()
"""


@case
def a_command_that_cannot_be_killed_is_waited_for_even_if_it_closes_descriptor_4():
    Path("like_sudo.py").write_text(like_sudo)
    script = f"""
      [ -e start ] || {{ date +%s.%N > start; exec '{sys.executable}' like_sudo.py; }}
      [ -e ended ] || echo >> overlaps
      sleep 0.1; echo 500
    """
    with tote("--every 1s --timeout 1s", script, prepare=deny_signals):
        start = float(wait_for(lambda: read("start")))
        sleep_until(start + 16.5)
        assert board()["total"] == "500" and not board()["stale"]
        assert not Path("overlaps").exists(), "two attempts ran at once"
        assert read("log").count("couldn't be stopped") == 1
