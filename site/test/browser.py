"""Serves the built page and drives it in Chromium, for the scripts in this folder.

It has no #! line, so `stet test --scripts` doesn't take it for a test.
"""
import contextlib
import functools
import http.server
import json
import os
import shutil
import subprocess
import sys
import tempfile
import threading
import time

PATIENCE_SECONDS = 30


def soon(condition):
    deadline = time.monotonic() + PATIENCE_SECONDS
    while not condition():
        if time.monotonic() > deadline:
            return False
        time.sleep(0.01)
    return True


def expect(is_so, what):
    if not is_so:
        sys.exit(f"It isn't so that {what}.")


def expect_soon(condition, what):
    expect(soon(condition), what)


def chosen(room):
    return f'.room-button[aria-label="{room}"][aria-pressed=true]'


class Chromium:
    """Speaks the DevTools protocol, which Chromium reads on descriptor 3 and answers on 4."""

    def __init__(self, profile):
        program = os.environ.get("CHROME_PATH") or shutil.which("chromium")
        if not program:
            sys.exit("Chromium wasn't found on PATH, or by CHROME_PATH.")
        flags = ["--headless", "--remote-debugging-pipe", f"--user-data-dir={profile}",
                 "--force-prefers-reduced-motion", "--disable-background-networking"]
        if os.geteuid() == 0:
            flags.append("--no-sandbox")  # Chromium won't start as root without this.
        self.process = subprocess.Popen(
            ["sh", "-c", 'exec "$@" 3<&0 4>&1 >/dev/null 2>&1', "sh", program, *flags],
            stdin=subprocess.PIPE, stdout=subprocess.PIPE, bufsize=0)
        self.unread, self.sent = b"", 0

    def call(self, method, session=None, **params):
        self.sent += 1
        request = {"id": self.sent, "method": method, "params": params}
        if session:
            request["sessionId"] = session
        self.process.stdin.write(json.dumps(request).encode() + b"\0")
        while True:
            while b"\0" not in self.unread:
                self.unread += self.process.stdout.read(1 << 20) or sys.exit("Chromium quit.")
            message, self.unread = self.unread.split(b"\0", 1)
            reply = json.loads(message)
            if reply.get("id") == self.sent:
                return reply["result"] if "result" in reply else sys.exit(f"{method}: {reply}")

    def close(self):
        self.process.terminate()
        self.process.wait()


class Tab:
    """A tab with storage of its own, or `context`'s. Given a house, it opens on a new game there."""

    def __init__(self, chromium, url, house=None, deal=None, context=None):
        self.context = context or chromium.call("Target.createBrowserContext")
        target = chromium.call("Target.createTarget", url="about:blank", **self.context)
        session = chromium.call("Target.attachToTarget", flatten=True, **target)["sessionId"]
        self.call = functools.partial(chromium.call, session=session)
        self.call("Page.enable")
        if house:
            saved = json.dumps({"last_house": house, "pages": [{"house": house, "deal": deal}]})
            self.call("Page.addScriptToEvaluateOnNewDocument",
                      source=f"localStorage.setItem('missing-room', {json.dumps(saved)})")
        self.call("Emulation.setFocusEmulationEnabled", enabled=True)
        self.call("Page.navigate", url=url)
        self.wait_for(".room-button", "loading")

    def run(self, code):
        answer = self.call("Runtime.evaluate", expression=code, returnByValue=True)
        if "exceptionDetails" in answer:
            sys.exit(f"{code}: {answer['result'].get('description')}")
        return answer["result"].get("value")

    def each(self, selector, code):
        return self.run(f"[...document.querySelectorAll({json.dumps(selector)})].map(it => {code})")

    def wait_for(self, selector, step):
        expect_soon(lambda: self.each(selector, "true"), f"{selector} shows after {step}")

    def send(self, event, label):
        named = f"(it.getAttribute('aria-label') ?? it.textContent) == {json.dumps(label)}"
        sent = f"it.dispatchEvent(new MouseEvent('{event}', {{bubbles: true}}))"
        expect(any(self.each("button, [role=button]", f"{named} && ({sent}, true)")),
               f"there's a control named {label}")

    def press(self, label, until):
        """Clicks the control with this label, and waits for the selector `until` to show."""
        self.send("click", label)
        self.wait_for(until, f"click on {label}")


class Site(http.server.SimpleHTTPRequestHandler):
    def log_message(self, *_):
        pass


@contextlib.contextmanager
def open_site():
    site = functools.partial(Site, directory=os.environ["SITE"])
    server = http.server.ThreadingHTTPServer(("127.0.0.1", 0), site)
    threading.Thread(target=server.serve_forever, daemon=True).start()
    url = f"http://127.0.0.1:{server.server_port}/"
    with tempfile.TemporaryDirectory(ignore_cleanup_errors=True) as profile:
        chromium = Chromium(profile)
        try:
            yield chromium, url
        finally:
            chromium.close()
