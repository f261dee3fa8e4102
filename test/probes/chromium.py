"""Serves the built page, and drives it in Chromium by the DevTools protocol."""
import contextlib
import functools
import http.server
import json
import os
import shutil
import signal
import subprocess
import sys
import tempfile
import threading
import time
from pathlib import Path

SITE = Path(os.environ["SITE"])


class QuietHandler(http.server.SimpleHTTPRequestHandler):
    def log_message(self, *_):
        pass


class Tab:
    def __init__(self, browser):
        self.browser = browser
        self.session = None
        target = self.call("Target.createTarget", url="about:blank")
        self.session = self.call("Target.attachToTarget", flatten=True, **target)["sessionId"]

    def call(self, method, **params):
        command = {"id": 1, "method": method, "params": params}
        if self.session:
            command["sessionId"] = self.session
        self.browser.stdin.write(json.dumps(command).encode() + b"\0")
        self.browser.stdin.flush()
        while True:
            text = bytearray()
            while (byte := self.browser.stdout.read(1)) != b"\0":
                assert byte, "Chromium has gone."
                text += byte
            reply = json.loads(text)
            if "id" in reply:
                assert "error" not in reply, reply
                return reply["result"]

    def evaluate(self, code):
        reply = self.call("Runtime.evaluate", expression=code, returnByValue=True, userGesture=True)
        assert "exceptionDetails" not in reply, reply
        return reply["result"].get("value")

    def add_script(self, name):
        """Runs one of this folder's JavaScript files in the page."""
        self.evaluate((Path(__file__).parent / name).read_text())

    def result_of(self, promise, seconds=60):
        keep = "value => outcome = { value }, error => outcome = { error: String(error) }"
        self.evaluate(f"window.outcome = null; {promise}.then({keep})")
        self.wait_until("outcome", seconds, failure=f"This never finished: {promise}")
        outcome = self.evaluate("outcome")
        assert "error" not in outcome, outcome
        return outcome.get("value")

    def wait_until(self, condition, seconds=60, failure=None):
        deadline = time.monotonic() + seconds
        while not self.evaluate(f"Boolean({condition})"):
            assert time.monotonic() < deadline, failure or f"This never came true: {condition}"
            time.sleep(0.1)

    def click(self, words):
        """Clicks the button or the switch that has these words, once it's there."""
        controls = "[...document.querySelectorAll('button, label')]"
        control = f"{controls}.find(it => it.textContent.trim() === {json.dumps(words)})"
        self.wait_until(control)
        self.evaluate(f"{control}.click()")

    def hide(self):
        Tab(self.browser)
        self.wait_until("document.hidden")


def find_chromium():
    """Without Chromium, this ends the script as skipped."""
    names = [os.environ.get("CHROME_PATH"), "chromium", "chromium-browser", "google-chrome"]
    chromium = next((it for it in names if it and shutil.which(it)), None)
    if chromium is None:
        Path(os.environ["SKIP_FILE"]).write_text("Chromium isn't installed.")
        sys.exit()
    return chromium


@contextlib.contextmanager
def open_page(fragment="", flags=()):
    """Gives a tab that shows the page, in a fresh browser."""
    command = [find_chromium(), "--headless", "--disable-background-networking", *flags]
    if os.environ.get("STET_NO_BROWSER_SANDBOX"):
        command.append("--no-sandbox")
    handler = functools.partial(QuietHandler, directory=SITE)
    server = http.server.ThreadingHTTPServer(("127.0.0.1", 0), handler)
    threading.Thread(target=server.serve_forever, daemon=True).start()
    with tempfile.TemporaryDirectory(ignore_cleanup_errors=True) as profile:
        # Chromium takes commands on descriptor 3, and replies on 4.
        command += [f"--user-data-dir={profile}", "--remote-debugging-pipe"]
        browser = subprocess.Popen(
            ["sh", "-c", 'exec "$@" 3<&0 4>&1 </dev/null >/dev/null 2>&1', "sh", *command],
            stdin=subprocess.PIPE,
            stdout=subprocess.PIPE,
            start_new_session=True,
        )
        try:
            tab = Tab(browser)
            tab.call("Page.navigate", url=f"http://127.0.0.1:{server.server_port}/{fragment}")
            tab.wait_until("document.querySelector('button.play') && !location.hash")
            yield tab
        finally:
            os.killpg(browser.pid, signal.SIGKILL)
            browser.wait()
