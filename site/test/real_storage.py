#!/usr/bin/env python3
"""Games are kept when the browser's storage really fills up, and when Back brings back a page.

This is a script because a page test's storage has no size, and its Back loads the page afresh.
"""
import sys

sys.dont_write_bytecode = True

from browser import Tab, chosen, expect_soon, open_site

FILL = """
for (let size = 1 << 20, count = 0; size >= 1; ) {
  try { localStorage.setItem(count++, "x".repeat(size)) } catch { size >>= 1 }
}"""
MAKE_ROOM = "Object.keys(localStorage).filter(key => +key >= 0).forEach(key => delete localStorage[key])"
NOTICE = "document.body.textContent.includes(`couldn't be saved`)"


def measure(tab, room, run):
    taken = len(tab.each(".measurements li", "true"))
    tab.press(room, chosen(room))
    tab.press(f"Pull the tape: {run}", f".measurements li:nth-child({taken + 1})")


def expect_game(tab, house, lengths):
    expect_soon(lambda: tab.each("h2, .measurements b", "it.textContent") == [house, *lengths],
                f"{house} is on the screen, with {lengths}")


def reload(tab):
    tab.run("document.body.replaceChildren()")
    tab.call("Page.reload")


with open_site() as (chromium, url):
    tab = Tab(chromium, url)
    measure(tab, "Hall", "Hall, west to east")
    tab.run(FILL)
    measure(tab, "Dairy", "Dairy, west to east")
    expect_soon(lambda: tab.run(NOTICE), "the page says that it couldn't save")
    tab.run(MAKE_ROOM)
    other = Tab(chromium, f"{url}?house=farm&deal=41", context=tab.context)
    measure(other, "Apple Store", "Apple Store, north to south")
    expect_soon(lambda: "Apple Store" in tab.run("localStorage['missing-room']"),
                "the farm was saved")
    measure(tab, "Nursery", "Bedroom to Nursery")
    reload(tab)
    expect_game(tab, "Wren Cottage", ["46 ft", "12 ft", "37 ft"])
    tab.call("Page.navigate", url=f"{url}?house=farm&deal=41")
    expect_game(tab, "Tallow Farm", ["25 ft"])
    print("full storage: both tabs' games were kept")

    tab = Tab(chromium, url)
    measure(tab, "Hall", "Hall, west to east")
    tab.call("Page.navigate", url=f"{url}?house=farm&deal=41")
    expect_game(tab, "Tallow Farm", [])
    tab.run("history.back()")
    expect_game(tab, "Wren Cottage", ["46 ft"])
    measure(tab, "Nursery", "Bedroom to Nursery")
    reload(tab)
    expect_game(tab, "Wren Cottage", ["46 ft", "37 ft"])
    print("Back: the reload opened the house that was last measured in")
