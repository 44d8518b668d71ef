#!/usr/bin/env python3
"""The page gives nothing away: while two plans measure the same, all of its HTML is the same.

Each house is played in two browsers at once, on deals that hide the room behind different
wardrobes. This is a script because a page test can't read the whole of a page's HTML.

A full play of all eight houses can take over a minute. So unless it's given --all, the larger four
get a short play, which takes every measurement but tries just one hint, room, Why? and wardrobe.
"""
import contextlib
import difflib
import functools
import http.server
import json
import os
import re
import shutil
import subprocess
import sys
import tempfile
import threading
import time

# A house, two of its deals, and some runs that read the same in both. Each list makes a sum with
# feet missing, and all but the grange's use up the tape. deals.tests keeps these deals as they are.
PAIRS = [
    ("cottage", 45, 78, "Hall to Dairy; Nursery, north to south; Nursery, west to east; "
        "Bedroom, north to south; Dairy, west to east"),
    ("farm", 61, 84, "Apple Store to Nursery; Nursery, north to south; Bedroom, north to south; "
        "Apple Store, north to south; Kitchen, north to south; Dairy, north to south"),
    ("inn", 33, 53, "Brewhouse to Linen Room; Gallery to Best Bedroom; Gallery to Back Bedroom; "
        "Buttery to Back Bedroom; Buttery to Gallery; Parlor, north to south"),
    ("rectory", 22, 65, "Hall to Bedroom; Study to Bedroom; Library to Parlor; "
        "Pantry, west to east; Parlor, west to east; Kitchen, north to south; "
        "Library, west to east"),
    ("villa", 34, 78, "Lookout to Library; Kitchen to Scullery; Dining Room to Kitchen; "
        "Chart Room to Hall; Parlor to Nursery; Kitchen to Gallery; Bedroom, north to south; "
        "Hall, north to south"),
    ("grange", 9, 94, "Refectory to Larder; Cloister to Kitchen; Solar to Kitchen; "
        "Porch to Cloister; Chapel to Solar; Buttery, west to east; Great Hall, north to south; "
        "Vestry, north to south"),
    ("hall", 33, 63, "Long Gallery to Blue Room; Long Gallery to Lobby; Boudoir to Lobby; "
        "Boudoir to Long Gallery; Long Gallery to Red Room; Study to Red Room; Library to Study; "
        "Lobby, west to east; Ballroom, north to south; Card Room, west to east"),
    ("manor", 15, 27, "Kitchen to Scullery; Blue Room to Dining Room; Music Room to Dining Room; "
        "Pantry to Armory; Library to Armory; Kitchen to Pantry; Porch, north to south; "
        "Dining Room, west to east; Boudoir, west to east; Chapel, west to east"),
]

PATIENCE_SECONDS = 30

# The zoomable frame makes up a new id each time that it's drawn.
RANDOM_ID = re.compile(r"(?<=zoomable-)[0-9a-f-]{36}")


class Chromium:
    """Speaks the DevTools protocol, which Chromium reads on descriptor 3 and answers on 4."""

    def __init__(self, profile):
        program = os.environ.get("CHROME_PATH") or shutil.which("chromium")
        if not program:
            sys.exit("Chromium wasn't found on PATH, or by CHROME_PATH.")
        flags = ["--headless", "--remote-debugging-pipe", f"--user-data-dir={profile}",
                 "--force-prefers-reduced-motion", "--disable-background-networking"]
        if os.geteuid() == 0:
            flags.append("--no-sandbox")  # Chromium won't start as root without this.
        self.process = subprocess.Popen(
            ["sh", "-c", 'exec "$@" 3<&0 4>&1 >/dev/null 2>&1', "sh", program, *flags],
            stdin=subprocess.PIPE, stdout=subprocess.PIPE, bufsize=0)
        self.unread, self.sent = b"", 0

    def call(self, method, session=None, **params):
        self.sent += 1
        request = {"id": self.sent, "method": method, "params": params}
        if session:
            request["sessionId"] = session
        self.process.stdin.write(json.dumps(request).encode() + b"\0")
        while True:
            while b"\0" not in self.unread:
                self.unread += self.process.stdout.read(1 << 20) or sys.exit("Chromium quit.")
            message, self.unread = self.unread.split(b"\0", 1)
            reply = json.loads(message)
            if reply.get("id") == self.sent:
                return reply["result"] if "result" in reply else sys.exit(f"{method}: {reply}")

    def close(self):
        self.process.terminate()
        self.process.wait()


class Tab:
    """A tab with storage of its own, or `context`'s. Given a house, it opens on a new game there."""

    def __init__(self, chromium, url, house=None, deal=None, context=None):
        self.context = context or chromium.call("Target.createBrowserContext")
        target = chromium.call("Target.createTarget", url="about:blank", **self.context)
        session = chromium.call("Target.attachToTarget", flatten=True, **target)["sessionId"]
        self.call = functools.partial(chromium.call, session=session)
        self.call("Page.enable")
        if house:
            saved = json.dumps({"last_house": house, "pages": [{"house": house, "deal": deal}]})
            self.call("Page.addScriptToEvaluateOnNewDocument",
                      source=f"localStorage.setItem('missing-room', {json.dumps(saved)})")
        self.call("Emulation.setFocusEmulationEnabled", enabled=True)
        self.call("Page.navigate", url=url)

    def run(self, code):
        answer = self.call("Runtime.evaluate", expression=code, returnByValue=True)
        if "exceptionDetails" in answer:
            sys.exit(f"{code}: {answer['result'].get('description')}")
        return answer["result"].get("value")

    def each(self, selector, code):
        return self.run(f"[...document.querySelectorAll({json.dumps(selector)})].map(it => {code})")


def soon(condition):
    deadline = time.monotonic() + PATIENCE_SECONDS
    while not condition():
        if time.monotonic() > deadline:
            return False
        time.sleep(0.01)
    return True


class Twins:
    """Takes each step in both tabs, and then compares them."""

    def __init__(self, tabs, name):
        self.tabs, self.name, self.steps, self.are_compared = tabs, name, 0, True
        self.settle("loading", ".room-button")

    def labels(self, selector):
        return self.tabs[0].each(selector, "it.getAttribute('aria-label')")

    def press(self, label, until, event="click"):
        named = f"(it.getAttribute('aria-label') ?? it.textContent) == {json.dumps(label)}"
        sent = f"it.dispatchEvent(new MouseEvent('{event}', {{bubbles: true}}))"
        for tab in self.tabs:
            if not any(tab.each("button, [role=button]", f"{named} && ({sent}, true)")):
                sys.exit(f"{self.name}: there's no control named {label}")
        self.settle(f"{event} on {label}", until)

    def settle(self, step, until):
        for tab in self.tabs:
            if not soon(lambda: tab.each(until, "true")):
                sys.exit(f"{self.name}: {until} didn't show after {step}")
        self.steps += 1
        if self.are_compared and not soon(lambda: len(set(self.pages())) == 1):
            one, other = (page.replace("<", "\n<").splitlines() for page in self.pages())
            changes = list(difflib.unified_diff(one, other, lineterm=""))
            sys.exit("\n".join([f"{self.name}: the pages differ after {step}", *changes[:40]]))

    def pages(self):
        pages = [tab.run("document.documentElement.outerHTML") for tab in self.tabs]
        return [RANDOM_ID.sub("", page) for page in pages]


NO_DIALOG = "body:not(:has(dialog[open]))"
NO_CHOICES = "body:not(:has(.choices))"


def chosen(room):
    return f'.room-button[aria-label="{room}"][aria-pressed=true]'


def preview_runs(twins, most):
    for room in twins.labels(".room-button")[:most]:
        twins.press(room, chosen(room))
        for handle in twins.labels(".handle"):
            twins.press(handle, ".preview", "pointerenter")
        twins.press("Cancel", NO_CHOICES)


def ask_why(twins, most):
    buttons = twins.labels(".wardrobes [aria-expanded]")
    if not buttons:
        sys.exit(f"{twins.name}: no wardrobe has a Why?")
    for button in buttons[:most]:
        twins.press(button, ".tape.lit")
        twins.press(button, "body:not(:has(.why))")


def open_dialogs(twins, most):
    for wardrobe in twins.labels(".wardrobe")[:most]:
        twins.press(wardrobe, "dialog[open]")
        twins.press("Not yet", NO_DIALOG)
    for opener, closer in [("Houses", "Close"), ("How to play", "Back to the house")]:
        twins.press(opener, "dialog[open]")
        twins.press(closer, NO_DIALOG)


def play(twins, runs, is_full):
    most = None if is_full else 1
    if is_full:
        open_dialogs(twins, most)
    for taken, run in enumerate(runs):
        is_last = taken == len(runs) - 1
        if is_last:
            preview_runs(twins, most)
        if is_full or is_last:
            twins.press("Give me a hint", ".hint")
            twins.press("Cancel", NO_CHOICES)
        room = run.split(",")[0].split(" to ")[0]
        twins.press(room, chosen(room))
        twins.press(f"Pull the tape: {run}", f".measurements li:nth-child({taken + 1})")
    twins.settle("the last measurement", ".sum.short")
    ask_why(twins, most)
    open_dialogs(twins, most)

    # All that would prove nothing if the two plans were the same.
    twins.press(twins.labels(".wardrobe")[0], "dialog[open]")
    twins.are_compared = False
    twins.press("Move it", ".discovery")
    twins.press("See the real plan", ".secret-room")
    one, other = (tab.each(".is-certain .wardrobe-room", "it.textContent") for tab in twins.tabs)
    if one == other:
        sys.exit(f"{twins.name}: both rooms were behind {one}")


class Site(http.server.SimpleHTTPRequestHandler):
    def log_message(self, *_):
        pass


@contextlib.contextmanager
def open_site():
    site = functools.partial(Site, directory=os.environ["SITE"])
    server = http.server.ThreadingHTTPServer(("127.0.0.1", 0), site)
    threading.Thread(target=server.serve_forever, daemon=True).start()
    url = f"http://127.0.0.1:{server.server_port}/"
    with tempfile.TemporaryDirectory(ignore_cleanup_errors=True) as profile:
        chromium = Chromium(profile)
        try:
            yield chromium, url
        finally:
            chromium.close()


def main():
    with open_site() as (chromium, url):
        for index, (house, one, other, runs) in enumerate(PAIRS):
            twins = Twins([Tab(chromium, url, house, deal) for deal in (one, other)], house)
            play(twins, runs.split("; "), is_full=index < 4 or "--all" in sys.argv)
            print(f"{house}: the same for {twins.steps} steps")
            for tab in twins.tabs:
                chromium.call("Target.disposeBrowserContext", **tab.context)


if __name__ == "__main__":
    main()
