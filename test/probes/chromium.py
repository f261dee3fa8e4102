"""Opens the built page in Chromium, with one of this folder's probes in it."""
import http.server
import json
import os
import queue
import shutil
import signal
import subprocess
import sys
import tempfile
import threading
from pathlib import Path

SITE = Path(os.environ["SITE"])
reports = queue.Queue()


class Handler(http.server.SimpleHTTPRequestHandler):
    """Serves the site with the probe in it, and takes the probe's report."""

    def __init__(self, *args):
        super().__init__(*args, directory=SITE)

    def do_GET(self):
        if self.path == "/":
            page = (SITE / "index.html").read_bytes()
            self.reply("text/html", page + b'<script src="/probe.js"></script>')
        elif self.path == "/probe.js":
            self.reply("text/javascript", self.server.probe.read_bytes())
        else:
            super().do_GET()

    def do_POST(self):
        report = json.loads(self.rfile.read(int(self.headers["Content-Length"])))
        self.reply("text/plain", b"")
        reports.put(report)

    def reply(self, content_type, body):
        self.send_response(200)
        self.send_header("Content-Type", content_type)
        self.end_headers()
        self.wfile.write(body)

    def log_message(self, *_):
        pass


def listen(chromium, probe, seconds):
    server = http.server.ThreadingHTTPServer(("127.0.0.1", 0), Handler)
    server.probe = probe
    threading.Thread(target=server.serve_forever, daemon=True).start()
    with tempfile.TemporaryDirectory(ignore_cleanup_errors=True) as profile:
        flags = ["--headless", f"--user-data-dir={profile}", "--disable-background-networking"]
        flags += ["--mute-audio", "--autoplay-policy=no-user-gesture-required"]
        if os.environ.get("STET_NO_BROWSER_SANDBOX"):
            flags.append("--no-sandbox")
        browser = subprocess.Popen(
            [chromium, *flags, f"http://127.0.0.1:{server.server_port}/"],
            stdout=subprocess.DEVNULL,
            stderr=subprocess.DEVNULL,
            start_new_session=True,
        )
        try:
            return reports.get(timeout=seconds)
        except queue.Empty:
            sys.exit("The page never reported.")
        finally:
            os.killpg(browser.pid, signal.SIGKILL)
            browser.wait()


def find_chromium():
    """Without Chromium, this ends the script as skipped."""
    names = [os.environ.get("CHROME_PATH"), "chromium", "chromium-browser", "google-chrome"]
    chromium = next((it for it in names if it and shutil.which(it)), None)
    if chromium is None:
        Path(os.environ["SKIP_FILE"]).write_text("Chromium isn't installed.")
        sys.exit()
    return chromium


def run_probe(name, seconds):
    """Returns the probe's report."""
    report = listen(find_chromium(), Path(__file__).parent / name, seconds)
    print(report)
    return report
