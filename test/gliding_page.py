#!/usr/bin/env python3
"""Flicks the built page on a phone, and stops it with a finger, which is no tap.

A page test's scroll ends when its finger lifts, so it can't do this.
"""
import sys
import time

sys.dont_write_bytecode = True
from probes.chromium import open_page


def swipe(tab, x, heights):
    # The touches carry their own times, so that a flick is as quick on a slow machine.
    start = time.time() - 0.016 * len(heights)
    for i, y in enumerate([*heights, None]):
        kind = "touchStart" if i == 0 else "touchEnd" if y is None else "touchMove"
        points = [] if y is None else [{"x": x, "y": y}]
        tab.call("Input.dispatchTouchEvent", type=kind, touchPoints=points, timestamp=start + 0.016 * i)


def stop_glide_on(tab, control):
    """Returns whether that changed what's saved. If the finger misses or is late, it tries again."""
    for _ in range(30):
        tab.evaluate("localStorage.clear(); scrollTo(0, 300)")
        time.sleep(0.3)
        swipe(tab, 4, range(700, 600, -12))
        time.sleep(0.05)
        box = tab.evaluate(f"document.querySelector(`{control}`).getBoundingClientRect().toJSON()")
        swipe(tab, box["x"] + 0.8 * box["width"], [box["y"] + 0.2 * box["height"]])
        time.sleep(0.3)
        if tab.evaluate(f"!touched.cancelable && touched.target.closest(`{control}`) != null"):
            return tab.evaluate("localStorage.length > 0")
    sys.exit(f"No touch caught {control} while the page was gliding.")


for control in [".strip", "[aria-label='Green from']"]:
    with open_page(flags=["--mute-audio"]) as tab:
        screen = {"width": 390, "height": 800, "deviceScaleFactor": 1, "mobile": True}
        tab.call("Emulation.setDeviceMetricsOverride", **screen)
        tab.call("Emulation.setTouchEmulationEnabled", enabled=True)
        tab.evaluate("addEventListener('touchstart', it => window.touched = it, { passive: false })")
        assert not stop_glide_on(tab, control), f"Stopping the page on {control} made an edit."
