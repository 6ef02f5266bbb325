#!/usr/bin/env python3
# Delays every real sync. The simulated disk can't show whether one holds up tote's other tasks.
import contextlib
import fcntl
import os
import signal
import struct
import sys
import threading
import time

sys.dont_write_bytecode = True
from harness import board, caption, case, enter_empty_folder, filter_calls, read, tote, wait_for

# Anything that waits for one of these takes over a second, which tells it from a busy machine.
sync_seconds = 1.5
options = "--every 1s --caption --stale-after 1m"


# strace could do this too, but a traced program can miss the signal that it sends itself to end.
def delay_syncs():
    fsync = {"x86_64": 74, "aarch64": 82}[os.uname().machine]
    notify, new_listener, receive, reply, go_ahead = 0x7FC00000, 8, 0xC0502100, 0xC0182101, 1
    listener = filter_calls([fsync], notify, new_listener)

    # Either ioctl fails if the caller has been killed meanwhile.
    def release(call_id):
        with contextlib.suppress(FileNotFoundError):
            fcntl.ioctl(listener, reply, call_id + struct.pack("qiI", 0, 0, go_ahead))

    def hold_each():
        while True:
            with contextlib.suppress(FileNotFoundError):
                call_id = fcntl.ioctl(listener, receive, bytes(80))[:8]
                threading.Timer(sync_seconds, release, [call_id]).start()

    threading.Thread(target=hold_each, daemon=True).start()


delay_syncs()


@case
def the_caption_waits_for_no_sync():
    with tote(options, "echo >> runs; wc -l < runs"):
        total = None
        for _ in range(2):
            wait_for(lambda: board().get("total") != total)
            total, published_at = board()["total"], time.monotonic()
            wait_for(lambda: caption() == total)
            assert time.monotonic() - published_at < 1


@case
def the_attempt_is_stopped_during_any_sync():
    script = "[ -e ran ] && { trap 'echo > cleaned; exit' TERM; sleep 60 & wait; }; touch ran; echo 500"

    # First the folder and the caption are being synced, and then the next board.
    for delay in [0.2, sync_seconds + 0.2]:
        enter_empty_folder()
        with tote(f"{options} --max-replacements 0", script) as process:
            wait_for(caption)
            time.sleep(delay)
            process.terminate()
            stopped_at = time.monotonic()
            wait_for(lambda: read("cleaned") and caption() == "")
            assert time.monotonic() - stopped_at < 1
            assert process.wait(20) == -signal.SIGTERM
            assert time.monotonic() - stopped_at > sync_seconds
        assert board()["total"] == "500" and board()["stale"]
        assert all(" beat" in line for line in read("log").splitlines()), read("log")
