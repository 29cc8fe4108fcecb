"""Drives the built page in a real Chromium, for the scripts in test/."""
import contextlib
import functools
import http.server
import itertools
import json
import os
import pathlib
import shutil
import signal
import subprocess
import sys
import tempfile
import threading
import time

PICTURE = "document.querySelector('#mirror')?.ariaLabel"


class Tab:
    """A tab that's driven by the DevTools protocol, over the browser's standard input and output."""

    def __init__(self, browser, address):
        self.browser, self.address = browser, address
        self.ids, self.session = itertools.count(1), {}
        target = self.call("Target.createTarget", url=address)
        self.session = self.call("Target.attachToTarget", flatten=True, **target)

    def another(self):
        """Opens the page in a second tab of the same browser."""
        return Tab(self.browser, self.address)

    def call(self, method, **params):
        request = {"id": next(self.ids), "method": method, "params": params, **self.session}
        self.browser.stdin.write(json.dumps(request).encode() + b"\0")
        self.browser.stdin.flush()
        while (reply := self.next_message()).get("id") != request["id"]:
            pass
        return reply.get("result", {})

    def next_message(self):
        message = b""
        while (byte := self.browser.stdout.read(1)) not in (b"\0", b""):
            message += byte
        return json.loads(message)

    def value_of(self, script):
        reply = self.call(
            "Runtime.evaluate", expression=script, returnByValue=True, awaitPromise=True
        )
        return reply.get("result", {}).get("value")

    def wait_for(self, script, complaint):
        deadline = time.monotonic() + 20
        while not (value := self.value_of(script)):
            if time.monotonic() > deadline:
                sys.exit(complaint)
            time.sleep(0.1)
        return value

    def mouse(self, kind, point):
        self.call("Input.dispatchMouseEvent", type=kind, x=point[0], y=point[1], button="left")

    def resize(self, density=1):
        screen = {"width": 1280, "height": 800, "deviceScaleFactor": density, "mobile": False}
        self.call("Emulation.setDeviceMetricsOverride", **screen)

    def leave_no_room_for_files(self):
        self.call("Storage.overrideQuotaForOrigin", origin=self.address.rstrip("/"), quotaSize=1)

    def reload(self):
        self.value_of("window.isStale = true")
        self.call("Page.reload")
        self.wait_for(f"!window.isStale && {PICTURE}", "The page didn't reload.")

    def click(self, label):
        buttons = "[...document.querySelectorAll('button')]"
        button = f"{buttons}.find(it => (it.ariaLabel ?? it.textContent) == {json.dumps(label)})"
        self.wait_for(f"!!{button}", f"There's no button that says {label}.")
        self.value_of(f"{button}.click()")


@contextlib.contextmanager
def fresh_tab():
    """Opens the page as on a first visit."""
    with new_profile() as visit, visit() as tab:
        yield tab


@contextlib.contextmanager
def new_profile():
    """Gives a function that opens a doomed tab. Each finds whatever the one before left on disk."""
    with tempfile.TemporaryDirectory(ignore_cleanup_errors=True) as profile:
        yield functools.partial(doomed_tab, profile, serve_site())


@contextlib.contextmanager
def doomed_tab(profile, address):
    """Opens a tab, and ends by killing its browser. Without Chromium, the script is skipped."""
    chromium = os.environ.get("CHROME_PATH") or shutil.which("chromium")
    if not chromium:
        pathlib.Path(os.environ["SKIP_FILE"]).write_text("Chromium wasn't found.")
        sys.exit()

    # Chromium's sandbox won't start as root, and it opens nothing here but our own page.
    flags = ["--headless", "--no-sandbox", f"--user-data-dir={profile}", "--remote-debugging-pipe"]
    command = ["sh", "-c", 'exec "$@" 3<&0 4>&1 >/dev/null 2>&1', "sh", chromium, *flags]
    pipe = subprocess.PIPE
    with subprocess.Popen(command, stdin=pipe, stdout=pipe, start_new_session=True) as browser:
        try:
            yield Tab(browser, address)
        finally:
            os.killpg(browser.pid, signal.SIGKILL)


class QuietHandler(http.server.SimpleHTTPRequestHandler):
    def log_message(self, *_):
        pass


def serve_site():
    """Returns the page's address."""
    handler = functools.partial(QuietHandler, directory=os.environ["SITE"])
    server = http.server.ThreadingHTTPServer(("127.0.0.1", 0), handler)
    threading.Thread(target=server.serve_forever, daemon=True).start()
    return f"http://127.0.0.1:{server.server_port}/"
