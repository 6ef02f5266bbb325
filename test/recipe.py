#!/usr/bin/env python3
# Runs README.md's display recipe, as it's written there, at chosen times and in chosen time zones.
import json
import os
import shutil
import subprocess
import sys
import time
from datetime import datetime
from pathlib import Path

if not shutil.which("jq"):
    Path(os.environ["SKIP_FILE"]).write_text("jq isn't installed")
    sys.exit()

readme = (Path(__file__).parent.parent / "README.md").read_text()
[recipe] = [line for line in readme.splitlines() if "jq " in line and ".stale_at" in line]
board = Path("out/board.json")
zones = ["UTC", "Australia/Sydney", "Europe/Dublin", "America/New_York"]


def check_display(zone, now, expected):
    Path(".jq").write_text(f"def now: {now};")  # jq reads this from HOME, and it replaces the clock.
    shown = subprocess.check_output(
        recipe.replace("/tmp/telethon", "out"),
        shell=True,
        text=True,
        env={**os.environ, "HOME": os.getcwd(), "TZ": zone},
    )
    assert shown == expected + "\n", f"{zone} shows {shown!r} at {now}, for {board.read_text()}"


def a_killed_totes_total_goes_stale():
    tote = subprocess.Popen([os.environ["PROGRAM"], "--every", "2s", "--out", "out", "echo", "$500"])
    try:
        deadline = time.monotonic() + 20
        while not (board.exists() and "$500" in board.read_text()):
            assert time.monotonic() < deadline, "gave up waiting for a total"
            time.sleep(0.005)
    finally:
        tote.kill()
        tote.wait()

    began_at = json.loads(board.read_text())["began_at"]
    began = datetime.fromisoformat(began_at.replace("Z", "+00:00")).timestamp()
    for zone in zones:
        check_display(zone, began + 1.5, "$500")
        check_display(zone, began + 8, "$500 (stale)")


a_killed_totes_total_goes_stale()
