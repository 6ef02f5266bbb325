#!/usr/bin/env python3
# Runs README.md's example and its display recipe, as they're written there.
import json
import os
import re
import shlex
import shutil
import signal
import subprocess
import sys
import time
from datetime import datetime, timedelta, timezone
from pathlib import Path

sys.dont_write_bytecode = True
from harness import began_at, board, caption, case, read, running, tote, wait_for

readme = (Path(__file__).parent.parent / "README.md").read_text()
[recipe] = [line for line in readme.splitlines() if "jq " in line and ".stale_at" in line]
zones = ["UTC", "Australia/Sydney", "Europe/Dublin", "America/New_York"]


@case
def the_example_runs_as_shown():
    section = readme.split("## Running a show")[1].split("\n## ")[0]
    commands = re.findall(r"^    (.*)", section.replace("\\\n", "").replace("/tmp/", ""), re.M)
    prepare, start, add_pledge, add_mistake, approve = commands
    program, *arguments = shlex.split(start.replace("telethon", "out"))
    assert program == "out/tote" and approve == "pkill -USR1 -x tote"

    subprocess.check_call(prepare, shell=True)
    with running(arguments) as process:
        assert wait_for(caption) == "$1200"
        subprocess.check_call(add_pledge, shell=True)
        wait_for(lambda: caption() == "$1250")
        subprocess.check_call(add_mistake, shell=True)
        held = wait_for(lambda: re.search(r"tote: (held .*)\n", read("log")))[1]
        assert f"`{held}`" in section and caption() == "$1250"
        process.send_signal(signal.SIGUSR1)  # pkill would reach other totes too.
        wait_for(lambda: caption() == "$501250")


if not shutil.which("jq"):
    Path(os.environ["SKIP_FILE"]).write_text("jq isn't installed")
    sys.exit()


def write_board(page):
    os.makedirs("out", exist_ok=True)
    Path("out/board.json").write_text(json.dumps(page))


def check_display(zone, now, expected):
    Path(".jq").write_text(f"def now: {now};")  # jq reads this from HOME, and it replaces the clock.
    shown = subprocess.check_output(
        recipe.replace("/tmp/telethon", "out"),
        shell=True,
        text=True,
        env={**os.environ, "HOME": os.getcwd(), "TZ": zone},
    )
    assert shown == expected + "\n", f"{zone} shows {shown!r} at {now}, for {board()}"


@case
def a_killed_totes_total_goes_stale():
    with tote("--every 2s", "echo '$500'"):
        wait_for(lambda: board().get("total") == "$500")

    began = began_at(board())
    for zone in zones:
        check_display(zone, began + 1.5, "$500")
        check_display(zone, began + 8, "$500 (stale)")


@case
def every_zone_and_season_gives_the_same_answer():
    months = [(2027, month, 15, 12, 0, 0) for month in range(1, 13)]
    clock_changes = [(2027, 3, 14, 7), (2027, 3, 28, 1), (2027, 4, 3, 16), (2027, 10, 31, 1)]
    missing_in_new_york, end_of_year = (2027, 3, 14, 2, 30), (2027, 12, 31, 23, 59, 59)
    for date in [*months, *clock_changes, missing_in_new_york, end_of_year]:
        stale_at = datetime(*date, tzinfo=timezone.utc) + timedelta(microseconds=22956)
        page = {"total": "$500", "stale": False, "stale_at": f"{stale_at:%Y-%m-%dT%H:%M:%S.%fZ}"}
        write_board(page)
        for zone in [*zones, "Australia/Lord_Howe", "Asia/Kathmandu", "EST5EDT,M3.2.0,M11.1.0"]:
            check_display(zone, stale_at.timestamp() - 1, "$500")
            check_display(zone, stale_at.timestamp(), "$500 (stale)")


@case
def a_board_with_no_total_is_stale():
    write_board({"total": None, "stale": True, "stale_at": None})
    check_display("UTC", time.time(), "- (stale)")
