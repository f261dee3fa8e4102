#!/usr/bin/env python3
"""Records eight sections of 16 bars at 150 bpm in the built page, by the real clock."""
import sys

sys.dont_write_bytecode = True
from probes.chromium import run_probe

report = run_probe("long_recording.js", seconds=300)
song = report["song"]
assert song["frames"] == 2068 * 4410, "The recording doesn't last 206.8 seconds."
assert song["seconds"] < 206.8, "Recording took longer than playing would."
assert song["silentBars"] == 0, "A bar of the song is missing."

shown = song["percents"]
assert shown == sorted(shown) and any(0 < it < 100 for it in shown), "No progress showed."
assert not song["showsProgressAfter"], "The progress stayed after the recording."

fallback = report["withoutSuspend"]
assert (fallback["frames"], fallback["silentBars"]) == (52 * 4410, 0), "A browser needs suspend."
