#!/usr/bin/env python3
"""Plays songs with long rests in hidden tabs, which takes six minutes. To run it:

    stet build && SITE=site/tmp/site slow/long_rest.py

Chromium isn't muted here, so it slows a tab's timers only once that's been silent for 30 seconds.
"""
import sys
from concurrent.futures import ThreadPoolExecutor
from pathlib import Path

sys.dont_write_bytecode = True
sys.path.insert(0, str(Path(__file__).parent.parent / "test"))
from probes.ear import check_same, hear

# Four bars of Morning Commute, and sections of 16 bars to follow it.
MUSIC = "3073134012f7147c157c109c98949a5e525d8a5357608410"
MUTED = "f073334032f7347c357c309c98949a5e525d8a5357608410"
MAIN_MUTED = "f073334012f7147c157c109c98949a5e525d8a5357608410"
EMPTY = "f073034002f7047c057c009c98949a5e525d8a5357608410"


def listen(rests, is_hidden, is_solo=False):
    return pool.submit(hear, f"g2-641491{1 + len(rests)}{MUSIC}{''.join(rests)}", 110, is_hidden, is_solo)


# More browsers at once overload the machine, and then a shown tab drops beats too.
with ThreadPoolExecutor(2) as pool:
    muted = listen([MUTED], is_hidden=True)
    solo = [listen([MAIN_MUTED], is_hidden, is_solo=True) for is_hidden in (True, False)]
    empty = [listen([EMPTY, EMPTY], is_hidden) for is_hidden in (True, False)]

run = [note for note in muted.result() if note[1] < 10]
assert len(run) == 147
check_same(muted.result(), [(sound, due + start) for start in (0, 48, 96) for sound, due in run], 0.1)
for hidden, shown in (solo, empty):
    assert shown.result()[-1][1] > 90, "The song didn't come round again."
    check_same(hidden.result(), shown.result(), 0.1)
