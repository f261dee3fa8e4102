#!/usr/bin/env python3
"""Plays the built page in Chromium, in real time, and listens to what reaches the loudspeaker.

The page tests stop at the SoundCard port, so this covers the part beyond it. Nothing here depends
on the machine's speed: it waits for the sound, and a late frame can't put a note further ahead.
"""
import sys

sys.dont_write_bytecode = True
from probes.chromium import run_probe

report = run_probe("live_sound.js", seconds=120)
assert report["isHeard"], "Play made no sound."
assert report["isHeardAfterCall"], "Play didn't bring back sound that had been suspended."

# A step is 150 ms, swing adds 10 ms, and the two clocks may be 50 ms apart.
assert 0 < report["longestLead"] <= 0.21, "A note wasn't timed for the end of its own step."
