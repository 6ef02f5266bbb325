# What the scripts in this folder share. They try the built program, $PROGRAM. A case waits for what
# it expects wherever it can, so that a slow machine only makes it take longer.
import contextlib
import ctypes
import json
import os
import re
import signal
import struct
import subprocess
import tempfile
import time
from datetime import datetime
from pathlib import Path

top = os.getcwd()


def case(function):
    """Runs a case as soon as it's defined, so there's no list to leave it off."""
    enter_empty_folder()
    print(function.__name__, flush=True)
    function()


def enter_empty_folder():
    os.chdir(tempfile.mkdtemp(dir=top))


@contextlib.contextmanager
def running(arguments, stderr=None, stdin=None, prepare=None):
    """Runs tote until the block ends. By default, its standard error is added to the file `log`."""
    with open("log", "a") as log:
        command = [os.environ["PROGRAM"], *arguments]
        process = subprocess.Popen(command, stdin=stdin, stderr=stderr or log, preexec_fn=prepare)
    try:
        yield process
    finally:
        process.kill()
        process.wait()


def tote(options, script, stderr=None, stdin=None, prepare=None):
    """Runs tote on a shell script, with `out` as its folder."""
    return running(["--out", "out", *options.split(), "sh", "-c", script], stderr, stdin, prepare)


def read(name):
    return Path(name).read_text() if Path(name).exists() else ""


def board():
    """A file that's empty or half written fails the case."""
    path = Path("out/board.json")
    return json.loads(path.read_text()) if path.exists() else {}


def began_at(page):
    return datetime.fromisoformat(page["began_at"].replace("Z", "+00:00")).timestamp()


def caption():
    try:
        return Path("out/caption.txt").read_bytes().decode()
    except FileNotFoundError:
        return None


def wait_for(condition):
    deadline = time.monotonic() + 20
    while not (found := condition()):
        assert time.monotonic() < deadline, f"gave up waiting. The log:\n{read('log')[-2000:]}"
        time.sleep(0.005)
    return found


def sleep_until(date):
    time.sleep(max(date - time.time(), 0))


def is_alive(pid):
    return Path(f"/proc/{int(pid)}").exists()


def missed_beats():
    spans = re.findall(r"missed beats? (\d+)(?: to (\d+))?", read("log"))
    return [beat for first, last in spans for beat in range(int(first), int(last or first) + 1)]


def kill_helper():
    """The command has to have written its parent's process id in `helper`."""
    os.kill(int(wait_for(lambda: read("helper"))), signal.SIGKILL)


def filter_calls(calls, action, flags=0):
    """Has seccomp(2) take this action for these system calls, here and in all descendants."""
    load_call, jump_if, answer, allow = 0x20, 0x15, 0x06, 0x7FFF0000
    steps = [
        (load_call, 0, 0, 0),
        *((jump_if, len(calls) - index, 0, call) for index, call in enumerate(calls)),
        (answer, 0, 0, allow),
        (answer, 0, 0, action),
    ]
    code = ctypes.create_string_buffer(b"".join(struct.pack("HBBI", *step) for step in steps))
    program = struct.pack("HP", len(steps), ctypes.addressof(code))
    libc, set_no_new_privs, set_filter = ctypes.CDLL(None), 38, 1
    seccomp = {"x86_64": 317, "aarch64": 277}[os.uname().machine]
    assert libc.prctl(set_no_new_privs, 1, 0, 0, 0) == 0
    result = libc.syscall(seccomp, set_filter, flags, program)
    assert result >= 0
    return result
