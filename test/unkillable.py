#!/usr/bin/env python3
# Gives an attempt a process that can't be killed.
import errno
import os
import re
import sys
import time
from pathlib import Path

sys.dont_write_bytecode = True
from harness import board, case, filter_calls, kill_helper, missed_beats, read, tote, wait_for


def deny_signals():
    """Has kill(2) fail here and in all descendants, as it does for a process under sudo."""
    kill, pidfd_send_signal = {"x86_64": 62, "aarch64": 129}[os.uname().machine], 424
    fail_with = 0x50000
    filter_calls([kill, pidfd_send_signal], fail_with | errno.EPERM)


def check_survivor_is_waited_for(stall, loses_helper=False):
    """The first run times out, and leaves a process that reads `gate` until it's closed here."""
    script = f"""
      exec 9> running; flock -n 9 || echo >> overlaps
      if [ -e ran ]; then echo 1; else exec 8< gate; touch ran; {stall}; fi
    """
    os.mkfifo("gate")
    gate = os.open("gate", os.O_RDWR)
    with tote("--every 100ms --timeout 1s --max-replacements 0", script, prepare=deny_signals):
        if loses_helper:
            kill_helper()
        wait_for(lambda: "the attempt" in read("log"))
        time.sleep(0.5)
        assert not Path("overlaps").exists(), "two attempts ran at once"
        assert read("log").count("couldn't be stopped") == 1
        os.close(gate)
        assert wait_for(lambda: board().get("total")) == "1"


@case
def a_process_that_cannot_be_killed_is_not_overlapped():
    check_survivor_is_waited_for("cat <&8")


@case
def a_process_that_cannot_be_killed_is_not_overlapped_if_its_helper_was():
    check_survivor_is_waited_for("cat <&8 > /dev/null & echo $PPID > helper; wait", loses_helper=True)


@case
def the_beats_lost_to_a_survivor_are_missed_with_no_verdict():
    # The third run loses its helper, and leaves a process that reads `gate` until it's closed here.
    script = """
      echo >> runs
      if [ $(wc -l < runs) = 3 ]; then exec 8< gate; cat <&8 > /dev/null & echo $PPID > helper; fi
      echo 1
    """
    os.mkfifo("gate")
    gate = os.open("gate", os.O_RDWR)
    with tote("--every 200ms", script, prepare=deny_signals):
        kill_helper()
        wait_for(lambda: "couldn't be stopped" in read("log"))
        missed = len(missed_beats())
        wait_for(lambda: len(missed_beats()) >= missed + 5)
        since = read("log").split("couldn't be stopped")[1]
        assert not re.search(r"replacing|skipping|waiting \(", since), since
        os.close(gate)
        wait_for(lambda: read("runs").count("\n") > 3)
