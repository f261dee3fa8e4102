#!/usr/bin/env python3
"""Copies a link in a browser that refuses the clipboard, which a page test's browser never does."""
import sys
import time

sys.dont_write_bytecode = True
from probes.chromium import open_page

MORNING_COMMUTE = "g1-641491073134012f7147c157c109c98949a5e525d8a5357608410"
MESSAGES = "[...document.querySelectorAll('.toast')].map(it => it.innerText.split('\\n')[0])"

with open_page() as tab:
    tab.evaluate("navigator.clipboard.writeText = () => Promise.reject(new DOMException('', 'NotAllowedError'))")
    tab.click("Share")
    tab.click("Copy a link")
    tab.wait_until(f"{MESSAGES}.length")
    expected = [f"Copy this link by hand: {tab.evaluate('location.href')}#{MORNING_COMMUTE}"]
    assert tab.evaluate(MESSAGES) == expected, tab.evaluate(MESSAGES)
    time.sleep(20)
    assert tab.evaluate(MESSAGES) == expected, "The link didn't stay on the screen."
