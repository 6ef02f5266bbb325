#!/usr/bin/env python3
# Kills an attempt's helper, which is tote's only child and the command's parent.
import os
import signal
import sys
import time
from pathlib import Path

sys.dont_write_bytecode = True
from harness import (
    began_at, board, case, enter_empty_folder, is_alive, kill_helper, read, sleep_until, tote,
    wait_for,
)

# A run that begins with this notes whether any process in `pids` is still there.
note_overlaps = "for pid in $(cat pids); do [ -e /proc/$pid ] && echo $pid >> overlaps; done"


def has_exited(pid):
    return ") Z " in read(f"/proc/{int(pid)}/stat") or not is_alive(pid)


def check_third_run_is_stopped(hang):
    Path("pids").touch()
    script = f"""
      {note_overlaps}
      echo >> runs; n=$(wc -l < runs)
      if [ $n = 3 ]; then {hang}; echo $$ >> pids; echo $PPID > helper; wait; fi
      sleep 0.1; echo $n
    """
    with tote("--every 1s", script):
        wait_for(lambda: read("helper"))
        time.sleep(0.4)
        kill_helper()

        def has_recovered():
            page = board()
            assert page["total"] != "999"
            return int(page["total"]) >= 5 and not page["stale"]

        wait_for(has_recovered)
        assert not read("overlaps") and "couldn't be stopped" not in read("log")


@case
def a_hang_is_stopped():
    check_third_run_is_stopped("sleep 25 & echo $! >> pids")


@case
def a_hang_that_ignores_sigterm_and_leaves_its_group_is_stopped():
    sleeps = "sleep 25 & echo $! >> pids; setsid sleep 25 & echo $! >> pids"
    check_third_run_is_stopped(f"echo 999; trap '' TERM; {sleeps}")


@case
def a_killed_helper_uses_no_replacement():
    script = """
      echo >> runs; n=$(wc -l < runs)
      case $n in 2) echo $PPID > helper; sleep 25 ;; 3) sleep 25 ;; esac
      sleep 0.1; echo $n
    """
    with tote("--every 1s --max-replacements 1", script):
        wait_for(lambda: board().get("total"))
        start = began_at(board())
        sleep_until(start + 1.2)
        kill_helper()
        sleep_until(start + 3.5)
        wait_for(lambda: board()["total"] != "1")
        page = board()
        assert page["total"] == "4" and began_at(page) < start + 3.5 and page["beats_missed"] == 0
        assert read("log").count("tote: the attempt failed: it was killed by signal 9\n") == 1
        assert read("log").count("replacing") == 1 and "beat 3: replacing" in read("log")


# It notes each SIGTERM, and then that it had time to clean up. Only SIGKILL ends it early.
worker = """
  trap 'echo $$ >> warned; sleep 0.1; echo cleaning; echo $$ >> cleaned' TERM
  echo $$ >> pids
  [ "$1" = paused ] && kill -STOP $$
  for second in $(seq 25); do sleep 1 & wait; done
"""

# The places where a process can be out of tote's sight.
hideouts = [
    "sh worker",
    "sh worker paused",
    "sh worker > /dev/null 3>&- 4>&-",
    "setsid sh worker",
    "setsid sh -c 'sh worker &'",
    "sh -c 'trap : TERM; setsid sh worker; :'",
]


def start_workers(commands):
    """Returns a script whose first run starts these and hangs, and whose later runs print 1."""
    enter_empty_folder()
    Path("worker").write_text(worker)
    Path("pids").touch()
    return f"""
      {note_overlaps}
      [ -e helper ] && exec echo 1
      echo 999; echo $PPID > helper; {" & ".join(commands)} & sleep 25
    """


def wait_for_workers(commands):
    wait_for(lambda: len(read("pids").split()) == len(commands))
    time.sleep(0.1)  # This lets one pause itself.


def check_workers_were_stopped_gently():
    pids = sorted(read("pids").split())
    assert sorted(read("warned").split()) == sorted(read("cleaned").split()) == pids
    assert not any(map(is_alive, pids)) and not read("overlaps")
    assert "couldn't be stopped" not in read("log")


@case
def every_process_gets_one_sigterm_and_its_grace_before_the_next_attempt():
    for commands in [*([hideout] for hideout in hideouts), hideouts]:
        with tote("--every 100ms --grace 1s --max-replacements 0", start_workers(commands)):
            wait_for_workers(commands)
            kill_helper()
            assert wait_for(lambda: board().get("total")) == "1"
            check_workers_were_stopped_gently()


@case
def the_same_goes_if_tote_is_stopped():
    for has_noticed in [False, True]:
        with tote("--every 1m --grace 1s", start_workers(hideouts)) as process:
            wait_for_workers(hideouts)
            kill_helper()
            wait_for(lambda: read("warned") if has_noticed else has_exited(read("helper")))
            process.terminate()
            assert process.wait(20) == -signal.SIGTERM
            check_workers_were_stopped_gently()


@case
def a_grace_period_that_has_begun_does_not_start_again():
    for options in ["--every 1m --timeout 1s", "--every 1s --stale-after 1s"]:
        with tote(f"{options} --grace 4s", start_workers(["sh worker"])):
            pid = wait_for(lambda: read("warned"))
            time.sleep(3)
            killed_at = time.monotonic()
            kill_helper()
            wait_for(lambda: not is_alive(pid))
            assert time.monotonic() - killed_at < 4


@case
def a_helper_can_be_killed_just_as_its_attempt_starts():
    Path("pids").touch()
    script = f"{note_overlaps}; sleep 25 >&- & echo $! > pids; kill -KILL $PPID"
    with tote("--every 20ms", script) as process:
        wait_for(lambda: board().get("beats_launched", 0) >= 100)
        process.terminate()
        process.wait()
        assert not read("overlaps")


@case
def a_child_that_tote_was_started_with_is_left_alone():
    # A shell leaves it one for `2> >(tee log)`.
    def start_bystander():
        Path("bystander").write_text(str(os.posix_spawnp("sleep", ["sleep", "25"], os.environ)))

    script = start_workers(["sh worker"])
    with tote("--every 100ms --max-replacements 0", script, prepare=start_bystander):
        wait_for(lambda: read("pids"))
        kill_helper()
        assert wait_for(lambda: board().get("total")) == "1"
        assert not has_exited(read("bystander"))
        os.kill(int(read("bystander")), signal.SIGKILL)
