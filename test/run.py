#!/usr/bin/env python3
# Tests the built program with real processes and signals.
import fcntl
import os
import shutil
import signal
import subprocess
import sys
import time
from pathlib import Path

sys.dont_write_bytecode = True
from harness import (
    began_at, board, caption, case, enter_empty_folder, is_alive, missed_beats, read, running,
    sleep_until, tote, wait_for,
)


@case
def a_reader_only_sees_whole_totals():
    script = "echo >> runs; n=$(wc -l < runs); yes $n | head -n 50000"
    with tote("--every 50ms", script):
        seen = set()

        def has_seen_ten():
            if total := board().get("total"):
                lines = total.split("\n")
                assert lines == [lines[0]] * 50000
                seen.add(lines[0])
            return len(seen) >= 10

        wait_for(has_seen_ten)


@case
def the_command_has_no_input_and_its_errors_go_to_the_log():
    with tote("--every 1m", "cat; echo warning >&2; echo 1", stdin=subprocess.PIPE):
        assert wait_for(lambda: board().get("total")) == "1"
        assert read("log") == "warning\n"


@case
def a_signal_stops_all_that_the_attempt_started():
    script = "setsid sh -c 'trap \"\" TERM; echo $$ > pid; exec sleep 60' & wait"
    with tote("--every 1s", script) as process:
        pid = wait_for(lambda: read("pid"))
        process.terminate()
        assert process.wait() == -signal.SIGTERM
        assert not is_alive(pid)


@case
def a_second_ctrl_c_ends_tote_at_once_and_the_attempt_with_it():
    script = """
      [ -e ran ] && { trap '' TERM; echo $$ > pid; exec sleep 60; }
      touch ran; sleep 0.1; echo 500
    """

    # A script that's run in the background inherits an ignored SIGINT.
    def allow_ctrl_c():
        signal.signal(signal.SIGINT, signal.SIG_DFL)

    with tote("--every 1s --caption --grace 30s", script, prepare=allow_ctrl_c) as process:
        pid = wait_for(lambda: caption() == "500" and read("pid"))
        sleep_until(began_at(board()) + 1.5)
        process.send_signal(signal.SIGINT)
        time.sleep(1)
        assert process.poll() is None and is_alive(pid)
        assert board()["total"] == "500" and board()["stale"] and caption() == ""
        process.send_signal(signal.SIGINT)
        assert process.wait(1) == -signal.SIGINT
        time.sleep(1)
        assert not is_alive(pid)


@case
def output_that_a_leftover_process_might_add_to_is_refused():
    with tote("--every 200ms", "printf 12; (sleep 60; echo 34) &"):
        wait_for(lambda: "left a process behind" in read("log"))
        assert board().get("total") is None


@case
def a_leftover_process_has_the_grace_period_to_finish():
    with tote("--every 1m --grace 20s", "printf 12; (sleep 0.1; echo 34) &"):
        assert wait_for(lambda: board().get("total")) == "1234"


@case
def a_replaced_attempt_is_gone_before_the_next_starts():
    # Every other run stalls in a nasty way, while it or a process that it started holds a lock.
    script = """
      exec 9> running; flock -n 9 || echo >> overlaps
      echo >> runs; n=$(wc -l < runs)
      case $n in
        2) trap 'echo partial; exit 0' TERM; sleep 60 & wait ;;
        4) trap '' TERM; sleep 60 ;;
        6) setsid sh -c "trap '' TERM; sleep 60" & wait ;;
        8) kill -STOP $$ ;;
      esac
      echo total $n
    """
    # On a busy machine the ordinary runs may be replaced too, which mustn't use up the cap.
    with tote("--every 200ms --max-replacements 1000", script):

        def has_got_past_the_stalls():
            total = board().get("total") or "total 0"
            assert "partial" not in total
            return int(total.split()[1]) >= 9

        wait_for(has_got_past_the_stalls)
        assert not Path("overlaps").exists()


@case
def the_beats_lost_to_a_pause_are_reported_and_not_made_up():
    with tote("--every 200ms", "echo 1") as process:
        wait_for(lambda: board().get("total"))
        process.send_signal(signal.SIGSTOP)
        time.sleep(1.3)
        before = board()["beats_launched"]
        process.send_signal(signal.SIGCONT)
        wait_for(lambda: board()["beats_launched"] >= before + 5)
        process.terminate()
        process.wait()
    assert len(missed_beats()) == board()["beats_missed"] >= 5


@case
def the_beats_lost_to_a_pause_are_reported_if_a_signal_ends_it():
    # This is what Ctrl-Z and `kill %1` do. The signal races the timer, so it's tried several times.
    for count in range(6):
        Path("log").write_text("")
        with tote("--every 50ms", f"echo {count}") as process:
            wait_for(lambda: board().get("total") == str(count))
            process.send_signal(signal.SIGSTOP)
            time.sleep(0.3)
            process.terminate()
            process.send_signal(signal.SIGCONT)
            process.wait()
        assert len(missed_beats()) == board()["beats_missed"] >= 3


@case
def processes_start_on_the_original_beat_whatever_stalls():
    # Each run notes when it started, and some overrun. None is replaced, so each gets to note it.
    period = 0.05
    script = """
      date +%s.%N >> starts
      case $(wc -l < starts) in *3) sleep 0.055 ;; *7) sleep 0.13 ;; esac
      echo 1
    """
    spawned = time.time()
    with tote("--every 50ms --max-replacements 0", script) as process:
        for count in range(20, 121, 20):
            wait_for(lambda: len(read("starts").split()) >= count)
            if count == 60:
                process.send_signal(signal.SIGSTOP)
                time.sleep(10.4 * period)
                process.send_signal(signal.SIGCONT)
        process.terminate()
        process.wait()

    # The beats that weren't reported as missed are those that were launched, so each start says
    # when beat 0 was due.
    starts = [float(line) for line in read("starts").split()[:120]]
    missed = missed_beats()
    beats = [beat for beat in range(len(starts) + len(missed)) if beat not in missed]
    origins = [start - beat * period for start, beat in zip(starts, beats)]
    assert min(origins) >= spawned

    # A busy machine can only make a start late, so the promptest in each stretch shows the beat.
    promptest = [min(origins[at : at + 30]) - spawned for at in range(0, 120, 30)]
    assert max(promptest) - min(promptest) < 0.01, f"the beat drifted: {promptest}"

    # However late they are, three launches fall between one start and the third after it.
    assert all(last - first > 1.5 * period for first, last in zip(starts, starts[3:])), "a burst"


@case
def a_total_is_as_old_as_the_process_that_printed_it():
    with tote("--every 200ms --max-replacements 0", "date +%s.%N; sleep 0.7"):
        wait_for(lambda: board().get("total"))
        page = board()
    assert began_at(page) <= float(page["total"])
    assert page["age_ms"] >= 700 and page["stale"]


@case
def a_tote_that_follows_a_killed_one_does_not_overlap_its_attempt():
    script = "exec 9> running; flock -n 9 || echo >> overlaps; setsid sleep 60 & echo $! >> pids; wait"
    for count in range(1, 11):
        with tote("--every 1m --grace 30s", script):
            wait_for(lambda: len(read("pids").split()) == count)
    wait_for(lambda: not any(map(is_alive, read("pids").split())))
    assert not Path("overlaps").exists()


@case
def a_second_tote_is_refused():
    with tote("--every 100ms", "echo first"):
        wait_for(lambda: board().get("total"))
        with tote("--every 100ms", "touch second") as second:
            assert second.wait(20) == 1
        assert "another tote" in read("log") and not Path("second").exists()


@case
def a_board_that_is_a_link_out_of_the_folder_is_refused():
    os.mkdir("out")
    Path("elsewhere").touch()
    os.symlink("../elsewhere", "out/board.json")
    with tote("--every 1s", "touch ran; echo 500") as process:
        assert process.wait(20) == 1
    assert not Path("ran").exists() and Path("elsewhere").read_text() == ""


@case
def a_command_inside_the_folder_is_refused():
    os.mkdir("out")
    Path("out/sum").write_text("#!/bin/sh\ntouch ran; echo 500\n")
    os.chmod("out/sum", 0o755)
    with running(["--every", "1s", "--out", "out", "out/sum"]) as process:
        assert process.wait(20) == 1
    assert not Path("ran").exists() and os.listdir("out") == ["sum"]


@case
def a_command_that_prints_forever_is_stopped():
    for option in ["", "--max-output 1000000"]:
        Path("log").write_text("")
        with tote(f"--every 1m {option}", "yes"):
            wait_for(lambda: "printed too much" in read("log"))


@case
def a_large_total_is_published_whole():
    with tote("--every 1m --max-output 20000000", "head -c 20000000 /dev/zero | tr '\\0' 7"):
        assert wait_for(lambda: board().get("total")) == "7" * 20_000_000


@case
def a_log_that_nobody_reads_does_not_stop_the_board():
    # After one total, the command fills the pipe that it shares with the log.
    script = "if [ -e ran ]; then yes >&2; else touch ran; echo 1; fi"
    with tote("--every 200ms --stale-after 1s", script, subprocess.PIPE) as process:
        wait_for(lambda: board().get("total") and board()["stale"])
        process.stderr.close()
        launched = board()["beats_launched"]
        wait_for(lambda: board()["beats_launched"] >= launched + 3)


@case
def a_stop_does_not_cut_off_a_log_that_is_half_written():
    # The log's reader is a full pipe behind when tote is stopped, and then catches up.
    reader, writer = os.pipe()
    filler = b"\n" * fcntl.fcntl(writer, fcntl.F_GETPIPE_SZ)
    os.write(writer, filler)
    shutil.rmtree("out", ignore_errors=True)
    with tote("--every 2ms --max-replacements 0", "exec sleep 60", writer) as process:
        os.close(writer)
        wait_for(lambda: board().get("beats_missed", 0) >= 150)
        early = os.read(reader, 4096)
        time.sleep(0.05)
        process.terminate()
        time.sleep(0.05)
        with open(reader, "rb") as rest:
            Path("log").write_bytes((early + rest.read()).removeprefix(filler))
    reported, missed = len(missed_beats()), board()["beats_missed"]
    assert reported == missed, f"{reported} of {missed} missed beats were reported"
    assert read("log").endswith("\n")


@case
def the_board_recovers_from_an_outage_that_hangs_every_run():
    with tote("--every 200ms", "[ -e outage ] && exec sleep 60; cat total 2> /dev/null || echo 1"):
        wait_for(lambda: board().get("total"))
        Path("outage").touch()
        wait_for(lambda: "no replacements left" in read("log"))
        Path("total").write_text("2")
        os.remove("outage")
        wait_for(lambda: board()["total"] == "2" and not board()["stale"])


@case
def a_folder_that_is_removed_is_made_and_locked_again():
    with tote("--every 1m", "echo 1") as first:
        wait_for(lambda: board().get("total"))
        os.rename("out", "gone")  # Unlike a removal file by file, this can't race with a save.
        shutil.rmtree("gone", ignore_errors=True)
        wait_for(lambda: board().get("total") == "1")
        with tote("--every 1m", "touch second") as second:
            assert second.wait(20) == 1
        assert read("log").count("locked again") == 1 and first.poll() is None


@case
def a_tote_that_finds_another_in_its_folder_stops_its_attempt_and_exits():
    with tote("--every 1m", "echo $$ > pid; exec sleep 60") as first:
        pid = wait_for(lambda: board() and read("pid"))
        first.send_signal(signal.SIGSTOP)
        os.remove("out/board.lock")
        with tote("--every 1m", "echo second") as second:
            wait_for(lambda: board()["total"] == "second")
            first.send_signal(signal.SIGCONT)
            assert first.wait(20) == 1 and not is_alive(pid) and "another tote" in read("log")
            wait_for(lambda: board()["total"] == "second" and not board()["stale"])
            assert second.poll() is None


@case
def a_lock_that_is_put_back_is_not_taken_for_another_tote():
    # The attempt still has the first lock open.
    with tote("--every 1m", "touch ran; exec sleep 60") as process:
        wait_for(lambda: Path("ran").exists())
        os.rename("out/board.lock", "first.lock")
        wait_for(lambda: "locked again" in read("log"))
        os.rename("first.lock", "out/board.lock")
        wait_for(lambda: read("log").count("locked again") == 2)
        assert process.poll() is None


@case
def later_attempts_hold_the_new_lock():
    script = "if [ /proc/self/fd/3 -ef out/board.lock ] && [ -e removed ]; then echo new; else echo old; fi"
    with tote("--every 100ms", script):
        wait_for(lambda: board().get("total"))
        os.remove("out/board.lock")
        Path("removed").touch()
        wait_for(lambda: board()["total"] == "new")


@case
def a_held_amount_is_approved_during_an_attempt():
    script = """
      echo >> runs
      case $(wc -l < runs) in 1) echo £500 ;; 2) echo £400 ;; *) echo $$ > pid; exec sleep 60 ;; esac
    """
    with tote("--every 100ms --amount --max-replacements 0", script) as process:
        pid = wait_for(lambda: board().get("held") and read("pid"))
        process.send_signal(signal.SIGUSR1)
        wait_for(lambda: board()["amount_cents"] == 40000)
        wait_for(lambda: "approved £400 in place of £500" in read("log"))
        assert board()["held"] is None and is_alive(pid) and process.poll() is None


@case
def a_signal_during_a_pause_does_not_approve_a_run_that_ends_after_it():
    # The signal races the run's end when tote wakes, so it's tried several times.
    script = """
      echo >> runs
      case $(wc -l < runs) in
        1) echo 500 ;;
        2) echo 400 ;;
        3) echo $$ > pid; until [ -e go ]; do sleep 0.01; done; echo 0 ;;
        *) exec sleep 60 ;;
      esac
    """
    for _ in range(6):
        enter_empty_folder()
        with tote("--every 50ms --amount --max-replacements 0", script) as process:
            pid = wait_for(lambda: board().get("held") and read("pid"))
            process.send_signal(signal.SIGSTOP)
            os.waitpid(process.pid, os.WUNTRACED)
            process.send_signal(signal.SIGUSR1)
            Path("go").touch()
            wait_for(lambda: not is_alive(pid))
            process.send_signal(signal.SIGCONT)
            wait_for(lambda: "0" in (board()["held"], board()["total"]))
            assert wait_for(lambda: board()["total"] != "500") and board()["total"] == "400"


@case
def the_longest_output_is_not_an_amount():
    for filler in "7,":
        Path("log").write_text("")
        with tote("--every 1m --amount", f"head -c 1048576 /dev/zero | tr '\\0' {filler}"):
            wait_for(lambda: "not an amount" in read("log"))
            assert board().get("total") is None


@case
def a_reader_only_sees_whole_captions_that_are_on_the_board():
    script = "echo >> runs; n=$(wc -l < runs); yes $n | head -n 50000"
    with tote("--every 50ms --stale-after 1m --caption", script):
        wait_for(caption)
        seen = set()

        def has_seen_ten():
            lines = caption().split("\n")
            assert lines == [lines[0]] * 50000
            assert int(lines[0]) <= int(board()["total"].split()[0])
            seen.add(lines[0])
            return len(seen) >= 10

        wait_for(has_seen_ten)


@case
def the_longest_caption_is_put_back_and_goes_blank_when_tote_stops():
    total = "£" * 524_288
    script = "yes £ | head -n 524288 | tr -d '\\n'"
    with tote("--every 1m --caption", script) as process:
        assert wait_for(caption) == total
        os.remove("out/caption.txt")
        assert wait_for(caption) == total
        process.terminate()
        process.wait()
    assert caption() == "" and board()["total"] == total and read("log") == ""
    assert sorted(os.listdir("out")) == ["board.json", "board.lock", "caption.txt"]


@case
def whatever_is_in_the_way_of_the_caption_the_board_carries_on():
    obstacles = [
        (os.mkdir, os.rmdir),
        (os.mkfifo, os.remove),
        (lambda path: os.symlink("board.json", path), os.remove),
        (lambda path: os.symlink("board.lock", path), os.remove),
    ]
    for make, remove in obstacles:
        enter_empty_folder()
        os.mkdir("out")
        make("out/caption.txt")
        with tote("--every 100ms --stale-after 1m --caption", "cat total"):
            wait_for(lambda: board().get("beats_launched", 0) >= 7)
            assert read("log").count("can't write caption.txt") == 1
            remove("out/caption.txt")
            Path("total").write_text("$500")
            wait_for(lambda: caption() == "$500" and "writing caption.txt again" in read("log"))
            assert board()["total"] == "$500" and "locked again" not in read("log")
