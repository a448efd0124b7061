"""Drives the built page in Chromium, over the DevTools pipe, for what a page test can't do."""
import contextlib
import http.server
import json
import os
import shutil
import signal
import subprocess
import sys
import tempfile
import threading
import time
from pathlib import Path

CHROMIUM = os.environ.get("CHROME") or os.environ.get("CHROME_PATH") or shutil.which("chromium")


class Site(http.server.SimpleHTTPRequestHandler):
    def __init__(self, *args):
        super().__init__(*args, directory=os.environ["SITE"])

    def log_message(self, *args):
        pass


@contextlib.contextmanager
def site_and_profile():
    """Gives the page's address and a new profile's folder. Without Chromium, skips the script."""
    if CHROMIUM is None:
        Path(os.environ["SKIP_FILE"]).write_text("Chromium wasn't found.")
        sys.exit()

    server = http.server.ThreadingHTTPServer(("127.0.0.1", 0), Site)
    threading.Thread(target=server.serve_forever, daemon=True).start()
    with tempfile.TemporaryDirectory(ignore_cleanup_errors=True) as profile:
        yield f"http://127.0.0.1:{server.server_port}/", profile


class Browser:
    """A Chromium that is killed without warning at the end of its `with`."""

    def __init__(self, profile):
        flags = ["--headless", "--remote-debugging-pipe", "--disable-background-networking"]
        if os.geteuid() == 0:
            flags.append("--no-sandbox")  # Chromium has none for root.
        piped = 'exec "$@" 3<&0 4>&1 </dev/null >/dev/null 2>&1'
        self.process = subprocess.Popen(
            ["sh", "-c", piped, "sh", CHROMIUM, f"--user-data-dir={profile}", *flags],
            stdin=subprocess.PIPE,
            stdout=subprocess.PIPE,
            bufsize=0,
            start_new_session=True,
        )
        self.calls = 0

    def __enter__(self):
        return self

    def __exit__(self, *failure):
        os.killpg(self.process.pid, signal.SIGKILL)
        self.process.wait()

    def receive(self):
        message = b""
        while (byte := self.process.stdout.read(1)) != b"\0":
            assert byte, "Chromium has quit"
            message += byte
        return json.loads(message)

    def send(self, method, session=None, **params):
        self.calls += 1
        request = {"id": self.calls, "method": method, "params": params, **(session or {})}
        self.process.stdin.write(json.dumps(request).encode() + b"\0")

    def call(self, method, session=None, **params):
        self.send(method, session, **params)
        while (reply := self.receive()).get("id") != self.calls:
            pass
        return reply["result"]


class Window:
    def __init__(self, browser, address):
        self.browser = browser
        self.target = browser.call("Target.createTarget", url="about:blank", newWindow=True)
        self.session = browser.call("Target.attachToTarget", flatten=True, **self.target)
        self.call("Page.navigate", url=address)

    def call(self, method, **params):
        return self.browser.call(method, self.session, **params)

    def evaluate(self, expression):
        return self.call("Runtime.evaluate", expression=expression)["result"].get("value")

    def wait_for(self, selector):
        element = f"document.querySelector({json.dumps(selector)})"
        deadline = time.monotonic() + 30
        while not self.evaluate(f"{element} !== null"):
            assert time.monotonic() < deadline, f"{selector} never appeared"
            time.sleep(0.1)
        return element

    def click(self, selector):
        element = self.wait_for(selector)
        time.sleep(1)  # The page ignores what looks like a double click.
        self.evaluate(f"{element}.click()")
