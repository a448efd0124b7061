#!/usr/bin/env python3
"""A claim outlasts a browser that's killed. A page test can't kill its browser, so this drives
Chromium itself, over the DevTools pipe."""
import http.server
import json
import os
import shutil
import signal
import subprocess
import tempfile
import threading
import time
from pathlib import Path

CHROMIUM = os.environ.get("CHROME") or os.environ.get("CHROME_PATH") or shutil.which("chromium")


class Site(http.server.SimpleHTTPRequestHandler):
    def __init__(self, *args):
        super().__init__(*args, directory=os.environ["SITE"])

    def log_message(self, *args):
        pass


class Browser:
    """A Chromium that is killed without warning at the end of its `with`."""

    def __init__(self, profile):
        flags = ["--headless", "--remote-debugging-pipe", "--disable-background-networking"]
        if os.geteuid() == 0:
            flags.append("--no-sandbox")  # Chromium has none for root.
        piped = 'exec "$@" 3<&0 4>&1 </dev/null >/dev/null 2>&1'
        self.process = subprocess.Popen(
            ["sh", "-c", piped, "sh", CHROMIUM, f"--user-data-dir={profile}", *flags],
            stdin=subprocess.PIPE,
            stdout=subprocess.PIPE,
            bufsize=0,
            start_new_session=True,
        )
        self.calls = 0
        self.tab = {}

    def __enter__(self):
        return self

    def __exit__(self, *failure):
        os.killpg(self.process.pid, signal.SIGKILL)
        self.process.wait()

    def receive(self):
        message = b""
        while (byte := self.process.stdout.read(1)) != b"\0":
            assert byte, "Chromium has quit"
            message += byte
        return json.loads(message)

    def call(self, method, **params):
        self.calls += 1
        request = {"id": self.calls, "method": method, "params": params, **self.tab}
        self.process.stdin.write(json.dumps(request).encode() + b"\0")
        while (reply := self.receive()).get("id") != self.calls:
            pass
        return reply["result"]

    def visit(self, address):
        target = self.call("Target.createTarget", url="about:blank")
        self.tab = self.call("Target.attachToTarget", flatten=True, **target)
        self.call("Page.navigate", url=address)

    def evaluate(self, expression):
        return self.call("Runtime.evaluate", expression=expression)["result"].get("value")

    def wait_for(self, selector):
        element = f"document.querySelector({json.dumps(selector)})"
        deadline = time.monotonic() + 30
        while not self.evaluate(f"{element} !== null"):
            assert time.monotonic() < deadline, f"{selector} never appeared"
            time.sleep(0.1)
        return element

    def click(self, selector):
        element = self.wait_for(selector)
        time.sleep(1)  # The page ignores what looks like a double click.
        self.evaluate(f"{element}.click()")


def check(address, profile):
    with Browser(profile) as browser:
        browser.visit(address)
        browser.click(".primary")

        # Chromium writes a site's first saves to disk within seconds, and later ones each minute.
        time.sleep(7)
        browser.click("input[aria-label='Speed 3']")
        browser.click(".primary")
        browser.wait_for(".stake")
        time.sleep(3)

    with Browser(profile) as browser:
        browser.visit(address)
        browser.wait_for(".stake")
        claimed = browser.evaluate(browser.wait_for(".mouse-you .claimed") + ".textContent")
        assert claimed == "3", f"the player claimed 3, but the page shows {claimed}"


if CHROMIUM is None:
    Path(os.environ["SKIP_FILE"]).write_text("Chromium wasn't found.")
else:
    server = http.server.ThreadingHTTPServer(("127.0.0.1", 0), Site)
    threading.Thread(target=server.serve_forever, daemon=True).start()
    with tempfile.TemporaryDirectory(ignore_cleanup_errors=True) as profile:
        check(f"http://127.0.0.1:{server.server_port}/", profile)
