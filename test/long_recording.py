#!/usr/bin/env python3
"""Records eight sections of 16 bars at 150 bpm in the built page, by the real clock."""
import sys

sys.dont_write_bytecode = True
from probes import songs
from probes.chromium import open_page


def record(tab, sections, bars):
    code = songs.song([songs.section(bars)] * sections, tempo=150)
    report = tab.result_of(f"record('{code}', {sections}, {bars})", seconds=300)
    print(report)
    return report


with open_page(flags=["--mute-audio"]) as tab:
    tab.add_script("long_recording.js")
    song = record(tab, sections=8, bars=16)

    # Some browsers don't have this.
    tab.evaluate("delete OfflineAudioContext.prototype.suspend")
    fallback = record(tab, sections=2, bars=1)

assert song["frames"] == 2068 * 4410, "The recording doesn't last 206.8 seconds."
assert song["seconds"] < 206.8, "Recording took longer than playing would."
assert song["silentBars"] == 0, "A bar of the song is missing."

shown = song["percents"]
assert shown == sorted(shown) and any(0 < it < 100 for it in shown), "No progress showed."
assert not song["showsProgressAfter"], "The progress stayed after the recording."

assert (fallback["frames"], fallback["silentBars"]) == (52 * 4410, 0), "A browser needs suspend."
