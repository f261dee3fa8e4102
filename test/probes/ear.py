"""Plays a song in Chromium, in real time, and notes what it sounds and when."""
import time

from .chromium import open_page

# How loud the output is, if no note has been due for eight seconds.
PEAK_OF_REST = "performance.now() / 1000 >= notes.at(-1)?.due + 8 ? peak() : 0"


def hear(code, seconds, is_hidden, is_solo=False, flags=()):
    """Returns each note's sound and its time from the first. It checks that rests are silent."""
    with open_page(f"#{code}", flags) as tab:
        tab.add_script("tap.js")
        if is_solo:
            tab.click("Solo")
        tab.click("Play")
        end = time.monotonic() + seconds + 3
        time.sleep(3)
        if is_hidden:
            tab.hide()
        while time.monotonic() < end:
            assert tab.evaluate(PEAK_OF_REST) < 1e-6, "A rest isn't silent."
            time.sleep(1)
        notes = tab.evaluate("notes")
    heard = [(note["sound"], note["due"] - notes[0]["due"]) for note in notes]
    return [note for note in heard if note[1] < seconds]


def check_same(heard, expected, tolerance):
    assert len(heard) == len(expected), f"There were {len(heard)} notes, and not {len(expected)}."
    assert [it[0] for it in heard] == [it[0] for it in expected], "The notes differ."
    error = max(abs(a[1] - b[1]) for a, b in zip(heard, expected))
    assert error <= tolerance, f"A note is {error:.2f} seconds off."
    print(f"{len(heard)} notes, at most {error:.3f} seconds off")
