"""Drives the built page in Chromium, over the DevTools pipe, for what a page test can't do."""
import contextlib
import http.server
import json
import os
import shutil
import signal
import subprocess
import sys
import tempfile
import threading
import time
from pathlib import Path

CHROMIUM = os.environ.get("CHROME") or os.environ.get("CHROME_PATH") or shutil.which("chromium")
SAVE_KEY = "stet-account/:unsent/who-bells-the-cat"
MAIN_BUTTON = ".panel .primary:not(:disabled, [aria-disabled=true])"

# This script holds up its page, as a long loop would, until the server is told to answer it.
STALL = "{ const stall = new XMLHttpRequest(); stall.open('POST', '/stall', false); stall.send() }"
STALLED, WAKE = threading.Semaphore(0), threading.Semaphore(0)


class Site(http.server.SimpleHTTPRequestHandler):
    def __init__(self, *args):
        super().__init__(*args, directory=os.environ["SITE"])

    def do_POST(self):
        STALLED.release()
        WAKE.acquire(timeout=120)
        self.send_response(204)
        self.end_headers()

    def log_message(self, *args):
        pass


@contextlib.contextmanager
def site_and_profile():
    """Gives the page's address and a new profile's folder. Without Chromium, skips the script."""
    if CHROMIUM is None:
        Path(os.environ["SKIP_FILE"]).write_text("Chromium wasn't found.")
        sys.exit()

    signal.signal(signal.SIGALRM, lambda *_: sys.exit("Chromium has hung"))
    signal.alarm(180)
    server = http.server.ThreadingHTTPServer(("127.0.0.1", 0), Site)
    threading.Thread(target=server.serve_forever, daemon=True).start()
    with tempfile.TemporaryDirectory(ignore_cleanup_errors=True) as profile:
        yield f"http://127.0.0.1:{server.server_port}/", profile


class Browser:
    """A Chromium that is killed without warning at the end of its `with`."""

    def __init__(self, profile):
        flags = ["--headless", "--remote-debugging-pipe", "--disable-background-networking"]
        if os.geteuid() == 0:
            flags.append("--no-sandbox")  # Chromium has none for root.
        piped = 'exec "$@" 3<&0 4>&1 </dev/null >/dev/null 2>&1'
        self.process = subprocess.Popen(
            ["sh", "-c", piped, "sh", CHROMIUM, f"--user-data-dir={profile}", *flags],
            stdin=subprocess.PIPE,
            stdout=subprocess.PIPE,
            bufsize=0,
            start_new_session=True,
        )
        self.calls = 0

    def __enter__(self):
        return self

    def __exit__(self, *failure):
        os.killpg(self.process.pid, signal.SIGKILL)
        self.process.wait()

    def receive(self):
        message = b""
        while (byte := self.process.stdout.read(1)) != b"\0":
            assert byte, "Chromium has quit"
            message += byte
        return json.loads(message)

    def send(self, method, session=None, **params):
        self.calls += 1
        request = {"id": self.calls, "method": method, "params": params, **(session or {})}
        self.process.stdin.write(json.dumps(request).encode() + b"\0")

    def call(self, method, session=None, **params):
        self.send(method, session, **params)
        while (reply := self.receive()).get("id") != self.calls:
            pass
        return reply["result"]


class Window:
    def __init__(self, browser, address):
        self.browser = browser
        self.target = browser.call("Target.createTarget", url="about:blank", newWindow=True)
        self.session = browser.call("Target.attachToTarget", flatten=True, **self.target)
        size = {"width": 1280, "height": 800, "deviceScaleFactor": 1, "mobile": False}
        self.call("Emulation.setDeviceMetricsOverride", **size)
        self.call("Page.navigate", url=address)

    def call(self, method, **params):
        return self.browser.call(method, self.session, **params)

    def evaluate(self, expression):
        options = {"returnByValue": True, "awaitPromise": True}
        reply = self.call("Runtime.evaluate", expression=expression, **options)
        assert "exceptionDetails" not in reply, reply
        return reply["result"].get("value")

    def texts(self, selector):
        matches = f"document.querySelectorAll({json.dumps(selector)})"
        return self.evaluate(f"[...{matches}].map(element => element.textContent.trim())")

    def wait_until(self, condition):
        deadline = time.monotonic() + 30
        while not self.evaluate(condition):
            assert time.monotonic() < deadline, f"{condition} never came true"
            time.sleep(0.05)

    def wait_for(self, selector):
        element = f"document.querySelector({json.dumps(selector)})"
        self.wait_until(f"{element} !== null")
        return element

    def reload(self):
        self.evaluate("window.isOld = true")
        self.call("Page.reload")
        self.wait_until("!window.isOld && document.querySelector('.panel') !== null")

    def save(self, save):
        self.evaluate(f"localStorage['{SAVE_KEY}'] = JSON.stringify({json.dumps(save)})")

    def stall(self, script=STALL):
        """Runs a script that will come to STALL, and waits until it has."""
        self.browser.send("Runtime.evaluate", self.session, expression=script)
        assert STALLED.acquire(timeout=30), "the page never stalled"

    def find_process(self):
        """Only a trace says which process runs a page."""
        self.call("Tracing.start", categories="-*,disabled-by-default-devtools.timeline")
        self.browser.send("Tracing.end", self.session)
        events = []
        while (message := self.browser.receive()).get("method") != "Tracing.tracingComplete":
            if message.get("method") == "Tracing.dataCollected":
                events += message["params"]["value"]
        start = next(event for event in events if event["name"] == "TracingStartedInBrowser")
        return start["args"]["data"]["frames"][0]["processId"]

    def click(self, selector):
        element = self.wait_for(selector)
        time.sleep(0.6)  # The page ignores what looks like a double click.
        self.evaluate(f"{element}.click()")
