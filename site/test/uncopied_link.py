#!/usr/bin/env python3
"""If the browser won't copy a link, the page shows it, on a small phone too.

This is a script because a page test's browser always copies.
"""
import sys

sys.dont_write_bytecode = True

from browser import Tab, expect, expect_soon, open_site

WIDTH, HEIGHT = 360, 640

SELECTED = "it.value.slice(it.selectionStart, it.selectionEnd)"
IS_WHOLE = "it.scrollWidth <= it.clientWidth && it.scrollHeight <= it.clientHeight"
NO_LINK = "body:not(:has(textarea))"


def box(tab, selector):
    return tab.each(selector, "it.getBoundingClientRect().toJSON()")[0]


def enter(tab, position):
    tab.press("Houses", ".album")
    tab.each(f".house:nth-child({position})", "it.click()")
    tab.wait_for("body:not(:has(.album))", "choosing a house")


def expect_shown(tab, link):
    tab.press("Copy link", "textarea")
    expect_soon(lambda: tab.each("textarea:focus", SELECTED) == [link], f"{link} is selected")
    expect("Link copied" not in tab.run("document.body.textContent"), "it isn't called copied")
    field = box(tab, "textarea")
    expect(field["left"] >= 0 and field["right"] <= WIDTH, "the link is within the window's sides")
    expect(field["top"] >= 0 and field["bottom"] <= box(tab, "main")["top"], "it's above the game")
    expect(tab.each("textarea, html", IS_WHOLE) == [True, True], "nothing has to be scrolled")


with open_site() as (chromium, url):
    for refusal in ["denied", "missing"]:
        # The link is to this very page, and passes on nothing else that was in its address.
        page = f"{url}index.html"
        tab = Tab(chromium, f"{page}?from=mail#top", "cottage", 1)
        tab.call("Emulation.setDeviceMetricsOverride",
                 width=WIDTH, height=HEIGHT, deviceScaleFactor=1, mobile=True)
        if refusal == "denied":
            chromium.call("Browser.setPermission", permission={"name": "clipboard-write"},
                          setting="denied", **tab.context)
        else:
            tab.run("delete Navigator.prototype.clipboard")  # As on a site without https.

        expect_shown(tab, f"{page}?house=cottage&deal=1")
        enter(tab, 8)
        tab.wait_for(NO_LINK, "leaving the cottage")
        expect_shown(tab, f"{page}?house=manor&deal=3")
        tab.press("Dismiss", NO_LINK)

        expect_shown(tab, f"{page}?house=manor&deal=3")
        tab.press("Library wardrobe", "dialog[open]")
        tab.press("Move it", ".discovery")
        tab.press("See the real plan", ".report")
        tab.press("Play again", NO_LINK)
        expect_shown(tab, f"{page}?house=manor&deal=4")
        print(f"{refusal}: the link was shown")
        chromium.call("Target.disposeBrowserContext", **tab.context)
