#!/usr/bin/env python3
"""Plays songs with long rests in hidden tabs, which takes six minutes. To run it:

    stet build && SITE=site/tmp/site slow/long_rest.py

Chromium isn't muted here, so it slows a tab's timers only once that's been silent for 30 seconds.
"""
import sys
from concurrent.futures import ThreadPoolExecutor
from pathlib import Path

sys.dont_write_bytecode = True
sys.path.insert(0, str(Path(__file__).parent.parent / "test"))
from probes.ear import check_same, hear
from probes.songs import EVERY_STREET, section, song

MUTED = section(16, muted=EVERY_STREET)
MAIN_MUTED = section(16, muted=["main"])
EMPTY = section(16, closed=EVERY_STREET)


def listen(rests, is_hidden, is_solo=False):
    """Plays four bars of Morning Commute, and then these."""
    return pool.submit(hear, song([section(4), *rests]), 110, is_hidden, is_solo)


# More browsers at once overload the machine, and then a shown tab drops beats too.
with ThreadPoolExecutor(2) as pool:
    muted = listen([MUTED], is_hidden=True)
    solo = [listen([MAIN_MUTED], is_hidden, is_solo=True) for is_hidden in (True, False)]
    empty = [listen([EMPTY, EMPTY], is_hidden) for is_hidden in (True, False)]

run = [note for note in muted.result() if note[1] < 10]
assert len(run) == 147
check_same(muted.result(), [(sound, due + start) for start in (0, 48, 96) for sound, due in run], 0.1)
for hidden, shown in (solo, empty):
    assert shown.result()[-1][1] > 90, "The song didn't come round again."
    check_same(hidden.result(), shown.result(), 0.1)
