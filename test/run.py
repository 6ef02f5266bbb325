#!/usr/bin/env python3
# Tests the built program, $PROGRAM, with real processes and signals. It runs in an empty folder.
# Each case waits for what it expects, so a slow machine only makes it take longer.
import contextlib
import json
import os
import re
import signal
import subprocess
import tempfile
import time
from pathlib import Path

cases = []


def case(function):
    cases.append(function)
    return function


def launch(options, script, stderr):
    with open("log", "a") as log:
        command = [os.environ["PROGRAM"], "--out", "out", *options.split(), "sh", "-c", script]
        return subprocess.Popen(command, stderr=stderr or log)


@contextlib.contextmanager
def tote(options, script, stderr=None):
    process = launch(options, script, stderr)
    try:
        yield process
    finally:
        process.kill()
        process.wait()


def read(name):
    return Path(name).read_text() if Path(name).exists() else ""


def board():
    """A file that's empty or half written fails the case."""
    path = Path("out/board.json")
    return json.loads(path.read_text()) if path.exists() else {}


def wait_for(condition):
    deadline = time.monotonic() + 20
    while not (found := condition()):
        assert time.monotonic() < deadline, f"gave up waiting. The log:\n{read('log')[-2000:]}"
        time.sleep(0.005)
    return found


def is_alive(pid):
    return Path(f"/proc/{int(pid)}").exists()


@case
def a_reader_only_sees_whole_totals():
    script = "echo >> runs; n=$(wc -l < runs); yes $n | head -n 50000"
    with tote("--every 50ms", script):
        seen = set()

        def has_seen_ten():
            if total := board().get("total"):
                lines = total.split("\n")
                assert lines == [lines[0]] * 50000
                seen.add(lines[0])
            return len(seen) >= 10

        wait_for(has_seen_ten)


@case
def a_signal_stops_all_that_the_attempt_started():
    script = "setsid sh -c 'trap \"\" TERM; echo $$ > pid; exec sleep 60' & wait"
    with tote("--every 1s", script) as process:
        pid = wait_for(lambda: read("pid"))
        process.terminate()
        assert process.wait() == -signal.SIGTERM
        assert not is_alive(pid)


@case
def output_that_a_leftover_process_might_add_to_is_refused():
    with tote("--every 200ms", "printf 12; (sleep 60; echo 34) &"):
        wait_for(lambda: "left a process behind" in read("log"))
        assert board().get("total") is None


@case
def a_leftover_process_has_the_grace_period_to_finish():
    with tote("--every 1m --grace 20s", "printf 12; (sleep 0.1; echo 34) &"):
        assert wait_for(lambda: board().get("total")) == "1234"


@case
def a_replaced_attempt_is_gone_before_the_next_starts():
    # Every other run stalls in a nasty way, while it or a process that it started holds a lock.
    script = """
      exec 9> running; flock -n 9 || echo >> overlaps
      echo >> runs; n=$(wc -l < runs)
      case $n in
        2) trap 'echo partial; exit 0' TERM; sleep 60 & wait ;;
        4) trap '' TERM; sleep 60 ;;
        6) setsid sh -c "trap '' TERM; sleep 60" & wait ;;
        8) kill -STOP $$ ;;
      esac
      echo total $n
    """
    # On a busy machine the ordinary runs may be replaced too, which mustn't use up the cap.
    with tote("--every 200ms --max-replacements 1000", script):

        def has_got_past_the_stalls():
            total = board().get("total") or "total 0"
            assert "partial" not in total
            return int(total.split()[1]) >= 9

        wait_for(has_got_past_the_stalls)
        assert not Path("overlaps").exists()


@case
def the_beats_lost_to_a_pause_are_reported_and_not_made_up():
    with tote("--every 200ms", "echo 1") as process:
        wait_for(lambda: board().get("total"))
        process.send_signal(signal.SIGSTOP)
        time.sleep(1.3)
        before = board()["beats_launched"]
        process.send_signal(signal.SIGCONT)
        wait_for(lambda: board()["beats_launched"] >= before + 5)
        process.terminate()
        process.wait()
    spans = re.findall(r"missed beats? (\d+)(?: to (\d+))?", read("log"))
    reported = sum(int(last or first) - int(first) + 1 for first, last in spans)
    assert reported == board()["beats_missed"] >= 5


@case
def a_tote_that_follows_a_killed_one_does_not_overlap_its_attempt():
    script = "exec 9> running; flock -n 9 || echo >> overlaps; setsid sleep 60 & echo $! >> pids; wait"
    for count in range(1, 11):
        with tote("--every 1m --grace 30s", script):
            wait_for(lambda: len(read("pids").split()) == count)
    wait_for(lambda: not any(map(is_alive, read("pids").split())))
    assert not Path("overlaps").exists()


@case
def a_second_tote_is_refused():
    with tote("--every 100ms", "echo first"):
        wait_for(lambda: board().get("total"))
        with tote("--every 100ms", "touch second") as second:
            assert second.wait(20) == 1
        assert "another tote" in read("log") and not Path("second").exists()


@case
def a_command_that_prints_forever_is_stopped():
    with tote("--every 1m --max-output 1000000", "yes"):
        wait_for(lambda: "printed too much" in read("log"))


@case
def a_large_total_is_published_whole():
    with tote("--every 1m", "head -c 20000000 /dev/zero | tr '\\0' 7"):
        assert wait_for(lambda: board().get("total")) == "7" * 20_000_000


@case
def a_log_that_nobody_reads_does_not_stop_the_board():
    # After one total, the command fills the pipe that it shares with the log.
    script = "if [ -e ran ]; then yes >&2; else touch ran; echo 1; fi"
    with tote("--every 200ms --stale-after 1s", script, subprocess.PIPE) as process:
        wait_for(lambda: board().get("total") and board()["stale"])
        process.stderr.close()
        launched = board()["beats_launched"]
        wait_for(lambda: board()["beats_launched"] >= launched + 3)


top = os.getcwd()
for function in cases:
    os.chdir(tempfile.mkdtemp(dir=top))
    print(function.__name__, flush=True)
    function()
