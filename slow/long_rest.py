#!/usr/bin/env python3
"""Plays songs with long rests in hidden tabs, which takes two minutes. To run it:

    stet build && SITE=site/tmp/site slow/long_rest.py

Chromium isn't muted here, so it slows a tab's timers only once that's been silent for 30 seconds.
"""
import sys
from pathlib import Path

sys.dont_write_bytecode = True
sys.path.insert(0, str(Path(__file__).parent.parent / "test"))
from probes.ear import check_same, hear

# Four bars of Morning Commute, and then 16 more.
MUSIC = "g2-64149123073134012f7147c157c109c98949a5e525d8a5357608410"
MUTED = MUSIC + "f073334032f7347c357c309c98949a5e525d8a5357608410"

heard = hear(MUTED, 110, is_hidden=True)
run = [note for note in heard if note[1] < 10]
assert len(run) == 147
check_same(heard, [(sound, due + start) for start in (0, 48, 96) for sound, due in run], 0.1)
