#!/usr/bin/env python3
# Runs README.md's display recipe, as it's written there, at chosen times and in chosen time zones.
import json
import os
import shutil
import subprocess
import sys
import time
from datetime import datetime, timedelta, timezone
from pathlib import Path

if not shutil.which("jq"):
    Path(os.environ["SKIP_FILE"]).write_text("jq isn't installed")
    sys.exit()

readme = (Path(__file__).parent.parent / "README.md").read_text()
[recipe] = [line for line in readme.splitlines() if "jq " in line and ".stale_at" in line]
board = Path("out/board.json")
zones = ["UTC", "Australia/Sydney", "Europe/Dublin", "America/New_York"]


def check_display(zone, now, expected):
    Path(".jq").write_text(f"def now: {now};")  # jq reads this from HOME, and it replaces the clock.
    shown = subprocess.check_output(
        recipe.replace("/tmp/telethon", "out"),
        shell=True,
        text=True,
        env={**os.environ, "HOME": os.getcwd(), "TZ": zone},
    )
    assert shown == expected + "\n", f"{zone} shows {shown!r} at {now}, for {board.read_text()}"


def a_killed_totes_total_goes_stale():
    tote = subprocess.Popen([os.environ["PROGRAM"], "--every", "2s", "--out", "out", "echo", "$500"])
    try:
        deadline = time.monotonic() + 20
        while not (board.exists() and "$500" in board.read_text()):
            assert time.monotonic() < deadline, "gave up waiting for a total"
            time.sleep(0.005)
    finally:
        tote.kill()
        tote.wait()

    began_at = json.loads(board.read_text())["began_at"]
    began = datetime.fromisoformat(began_at.replace("Z", "+00:00")).timestamp()
    for zone in zones:
        check_display(zone, began + 1.5, "$500")
        check_display(zone, began + 8, "$500 (stale)")


def every_zone_and_season_gives_the_same_answer():
    months = [(2027, month, 15, 12, 0, 0) for month in range(1, 13)]
    clock_changes = [(2027, 3, 14, 7), (2027, 3, 28, 1), (2027, 4, 3, 16), (2027, 10, 31, 1)]
    missing_in_new_york, end_of_year = (2027, 3, 14, 2, 30), (2027, 12, 31, 23, 59, 59)
    for date in [*months, *clock_changes, missing_in_new_york, end_of_year]:
        stale_at = datetime(*date, tzinfo=timezone.utc) + timedelta(microseconds=22956)
        page = {"total": "$500", "stale": False, "stale_at": f"{stale_at:%Y-%m-%dT%H:%M:%S.%fZ}"}
        board.write_text(json.dumps(page))
        for zone in [*zones, "Australia/Lord_Howe", "Asia/Kathmandu", "EST5EDT,M3.2.0,M11.1.0"]:
            check_display(zone, stale_at.timestamp() - 1, "$500")
            check_display(zone, stale_at.timestamp(), "$500 (stale)")


def a_board_with_no_total_is_stale():
    board.write_text(json.dumps({"total": None, "stale": True, "stale_at": None}))
    check_display("UTC", time.time(), "- (stale)")


a_killed_totes_total_goes_stale()
every_zone_and_season_gives_the_same_answer()
a_board_with_no_total_is_stale()
