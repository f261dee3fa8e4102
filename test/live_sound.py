#!/usr/bin/env python3
"""Plays the built page in Chromium, in real time, and listens to what reaches the loudspeaker.

The page tests stop at the SoundCard port, so this covers the part beyond it. Nothing here depends
on the machine's speed: it waits for the sound, and a late frame can't put a note further ahead.
"""
import sys

sys.dont_write_bytecode = True
from probes.chromium import open_page


def play_and_listen(tab, failure):
    earlier = tab.evaluate("notes.length")
    tab.click("Play")
    is_heard = f"notes.length >= {earlier + 20} && context?.state === 'running' && peak() > 0.1"
    tab.wait_until(is_heard, seconds=30, failure=failure)


with open_page(flags=["--mute-audio"]) as tab:
    tab.add_script("tap.js")
    play_and_listen(tab, failure="Play made no sound.")

    # A phone does this for a call.
    tab.click("Pause")
    tab.result_of("context.suspend()")
    play_and_listen(tab, failure="Play didn't bring back sound that had been suspended.")
    longest_lead = max(note["lead"] for note in tab.evaluate("notes"))

# A step is 150 ms, swing adds 10 ms, and the two clocks may be 50 ms apart.
assert 0 < longest_lead <= 0.21, "A note wasn't timed for the end of its own step."
