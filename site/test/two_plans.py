#!/usr/bin/env python3
"""The page gives nothing away: while two plans measure the same, all of its HTML is the same.

Each house is played in two browsers at once, on deals that hide the room behind different
wardrobes. This is a script because a page test can't read the whole of a page's HTML.

A full play of all eight houses can take over a minute. So unless it's given --all, the larger four
get a short play, which takes every measurement but tries just one hint, room, Why? and wardrobe.
"""
import difflib
import re
import sys

sys.dont_write_bytecode = True

from browser import Tab, chosen, open_site, soon

# A house, two of its deals, and some runs that read the same in both. Each list makes a sum with
# feet missing, and all but the grange's use up the tape. deals.tests keeps these deals as they are.
PAIRS = [
    ("cottage", 45, 78, "Hall to Dairy; Nursery, north to south; Nursery, west to east; "
        "Bedroom, north to south; Dairy, west to east"),
    ("farm", 61, 84, "Apple Store to Nursery; Nursery, north to south; Bedroom, north to south; "
        "Apple Store, north to south; Kitchen, north to south; Dairy, north to south"),
    ("inn", 33, 53, "Brewhouse to Linen Room; Gallery to Best Bedroom; Gallery to Back Bedroom; "
        "Buttery to Back Bedroom; Buttery to Gallery; Parlor, north to south"),
    ("rectory", 22, 65, "Hall to Bedroom; Study to Bedroom; Library to Parlor; "
        "Pantry, west to east; Parlor, west to east; Kitchen, north to south; "
        "Library, west to east"),
    ("villa", 34, 78, "Lookout to Library; Kitchen to Scullery; Dining Room to Kitchen; "
        "Chart Room to Hall; Parlor to Nursery; Kitchen to Gallery; Bedroom, north to south; "
        "Hall, north to south"),
    ("grange", 9, 94, "Refectory to Larder; Cloister to Kitchen; Solar to Kitchen; "
        "Porch to Cloister; Chapel to Solar; Buttery, west to east; Great Hall, north to south; "
        "Vestry, north to south"),
    ("hall", 33, 63, "Long Gallery to Blue Room; Long Gallery to Lobby; Boudoir to Lobby; "
        "Boudoir to Long Gallery; Long Gallery to Red Room; Study to Red Room; Library to Study; "
        "Lobby, west to east; Ballroom, north to south; Card Room, west to east"),
    ("manor", 15, 27, "Kitchen to Scullery; Blue Room to Dining Room; Music Room to Dining Room; "
        "Pantry to Armory; Library to Armory; Kitchen to Pantry; Porch, north to south; "
        "Dining Room, west to east; Boudoir, west to east; Chapel, west to east"),
]

# The zoomable frame makes up a new id each time that it's drawn.
RANDOM_ID = re.compile(r"(?<=zoomable-)[0-9a-f-]{36}")


class Twins:
    """Takes each step in both tabs, and then compares them."""

    def __init__(self, tabs, name):
        self.tabs, self.name, self.steps = tabs, name, 0
        self.compare("loading")

    def labels(self, selector):
        return self.tabs[0].each(selector, "it.getAttribute('aria-label')")

    def press(self, label, until, event="click"):
        for tab in self.tabs:
            tab.send(event, label)
        self.wait_for(until, f"{event} on {label}")

    def wait_for(self, selector, step):
        for tab in self.tabs:
            tab.wait_for(selector, step)
        self.compare(step)

    def compare(self, step):
        self.steps += 1
        if not soon(lambda: len(set(self.pages())) == 1):
            one, other = (page.replace("<", "\n<").splitlines() for page in self.pages())
            changes = list(difflib.unified_diff(one, other, lineterm=""))
            sys.exit("\n".join([f"{self.name}: the pages differ after {step}", *changes[:40]]))

    def pages(self):
        pages = [tab.run("document.documentElement.outerHTML") for tab in self.tabs]
        return [RANDOM_ID.sub("", page) for page in pages]


NO_DIALOG = "body:not(:has(dialog[open]))"
NO_CHOICES = "body:not(:has(.choices))"


def preview_runs(twins, most):
    for room in twins.labels(".room-button")[:most]:
        twins.press(room, chosen(room))
        for handle in twins.labels(".handle"):
            twins.press(handle, ".preview", "pointerenter")
        twins.press("Cancel", NO_CHOICES)


def ask_why(twins, most):
    buttons = twins.labels(".wardrobes [aria-expanded]")
    if not buttons:
        sys.exit(f"{twins.name}: no wardrobe has a Why?")
    for button in buttons[:most]:
        twins.press(button, ".tape.lit")
        twins.press(button, "body:not(:has(.why))")


def open_dialogs(twins, most):
    for wardrobe in twins.labels(".wardrobe")[:most]:
        twins.press(wardrobe, "dialog[open]")
        twins.press("Not yet", NO_DIALOG)
    for opener, closer in [("Houses", "Close"), ("How to play", "Back to the house")]:
        twins.press(opener, "dialog[open]")
        twins.press(closer, NO_DIALOG)


def play(twins, runs, is_full):
    most = None if is_full else 1
    if is_full:
        open_dialogs(twins, most)
    for taken, run in enumerate(runs):
        is_last = taken == len(runs) - 1
        if is_last:
            preview_runs(twins, most)
        if is_full or is_last:
            twins.press("Give me a hint", ".hint")
            twins.press("Cancel", NO_CHOICES)
        room = run.split(",")[0].split(" to ")[0]
        twins.press(room, chosen(room))
        twins.press(f"Pull the tape: {run}", f".measurements li:nth-child({taken + 1})")
    twins.wait_for(".sum.short", "the last measurement")
    ask_why(twins, most)
    open_dialogs(twins, most)

    # All that would prove nothing if the two plans were the same.
    twins.press(twins.labels(".wardrobe")[0], "dialog[open]")
    for tab in twins.tabs:
        tab.press("Move it", ".discovery")
        tab.press("See the real plan", ".secret-room")
    one, other = (tab.each(".is-certain .wardrobe-room", "it.textContent") for tab in twins.tabs)
    if one == other:
        sys.exit(f"{twins.name}: both rooms were behind {one}")


with open_site() as (chromium, url):
    for index, (house, one, other, runs) in enumerate(PAIRS):
        print(f"{house}: ", end="", flush=True)
        twins = Twins([Tab(chromium, url, house, deal) for deal in (one, other)], house)
        play(twins, runs.split("; "), is_full=index < 4 or "--all" in sys.argv)
        print(f"the same for {twins.steps} steps")
        for tab in twins.tabs:
            chromium.call("Target.disposeBrowserContext", **tab.context)
