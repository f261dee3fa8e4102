#!/usr/bin/env python3
"""Plays a song in a shown tab and in a hidden one, which have to sound the same notes on time.

A page test's timers are never late. Chromium is muted here, so it takes the tab for silent, and
slows its timers to one a second as soon as it's hidden.
"""
import sys
from concurrent.futures import ThreadPoolExecutor

sys.dont_write_bytecode = True
from probes.ear import check_same, hear
from probes.songs import EVERY_STREET, section, song

# A bar of Main Street's Solo. Then four that send no cars, one with every street muted, and one
# with just Main Street muted. That takes 21 seconds.
SONG = song(
    [section(1), section(4, closed=EVERY_STREET), section(1, muted=EVERY_STREET), section(1, muted=["main"])],
    tempo=80,
)

# This stops in a rest, so that no note is near the end.
with ThreadPoolExecutor() as pool:
    shown, hidden = pool.map(
        lambda is_hidden: hear(SONG, 35, is_hidden, is_solo=True, flags=["--mute-audio"]),
        [False, True],
    )

assert shown[-1][1] > 21, "The song didn't come round again."

# A busy machine can drop a few beats in either tab. slow/long_rest.py is more exact.
check_same(hidden, shown, tolerance=1.0)
