#!/usr/bin/env python3
"""Plays the built page in Chromium, in real time, and listens to what reaches the loudspeaker.

The page tests stop at the SoundCard port, so this covers the part beyond it. Nothing here depends
on the machine's speed: it waits for the sound, and a late frame can't put a note further ahead.
"""
import http.server
import json
import os
import queue
import shutil
import signal
import subprocess
import sys
import tempfile
import threading
from pathlib import Path

SITE = Path(os.environ["SITE"])
PROBE = Path(__file__).parent / "probes" / "live_sound.js"
reports = queue.Queue()


class Handler(http.server.SimpleHTTPRequestHandler):
    """Serves the site with the probe in it, and takes the probe's report."""

    def __init__(self, *args):
        super().__init__(*args, directory=SITE)

    def do_GET(self):
        if self.path == "/":
            page = (SITE / "index.html").read_bytes()
            self.reply("text/html", page + b'<script src="/probe.js"></script>')
        elif self.path == "/probe.js":
            self.reply("text/javascript", PROBE.read_bytes())
        else:
            super().do_GET()

    def do_POST(self):
        report = json.loads(self.rfile.read(int(self.headers["Content-Length"])))
        self.reply("text/plain", b"")
        reports.put(report)

    def reply(self, content_type, body):
        self.send_response(200)
        self.send_header("Content-Type", content_type)
        self.end_headers()
        self.wfile.write(body)

    def log_message(self, *_):
        pass


def listen(chromium):
    server = http.server.ThreadingHTTPServer(("127.0.0.1", 0), Handler)
    threading.Thread(target=server.serve_forever, daemon=True).start()
    with tempfile.TemporaryDirectory(ignore_cleanup_errors=True) as profile:
        flags = ["--headless", f"--user-data-dir={profile}", "--disable-background-networking"]
        flags += ["--mute-audio", "--autoplay-policy=no-user-gesture-required"]
        if os.environ.get("STET_NO_BROWSER_SANDBOX"):
            flags.append("--no-sandbox")
        browser = subprocess.Popen(
            [chromium, *flags, f"http://127.0.0.1:{server.server_port}/"],
            stdout=subprocess.DEVNULL,
            stderr=subprocess.DEVNULL,
            start_new_session=True,
        )
        try:
            return reports.get(timeout=120)
        except queue.Empty:
            sys.exit("The page never reported what it played.")
        finally:
            os.killpg(browser.pid, signal.SIGKILL)
            browser.wait()


def main():
    names = [os.environ.get("CHROME_PATH"), "chromium", "chromium-browser", "google-chrome"]
    chromium = next((name for name in names if name and shutil.which(name)), None)
    if chromium is None:
        Path(os.environ["SKIP_FILE"]).write_text("Chromium isn't installed.")
        return

    report = listen(chromium)
    print(report)
    assert report["isHeard"], "Play made no sound."
    assert report["isHeardAfterCall"], "Play didn't bring back sound that had been suspended."

    # A step is 150 ms, swing adds 10 ms, and the two clocks may be 50 ms apart.
    assert 0 < report["longestLead"] <= 0.21, "A note wasn't timed for the end of its own step."


main()
