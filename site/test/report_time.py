#!/usr/bin/env python3
"""The built page gives its report within two seconds, even in Great Wyvern.

This counts the time that the page's thread works, so that other work on the machine isn't counted.
"""
import sys

sys.dont_write_bytecode = True

from browser import Tab, open_site

MOST_SECONDS = 2

# With nothing measured, deal 3 takes two further runs. The others are among the slowest that were
# found, since every pair of runs fails, and it takes nine or ten.
DEALS = [3, 5, 30, 128]


def seconds_worked(tab):
    metrics = tab.call("Performance.getMetrics")["metrics"]
    return next(metric["value"] for metric in metrics if metric["name"] == "TaskDuration")


with open_site() as (chromium, url):
    for deal in DEALS:
        tab = Tab(chromium, url, "manor", deal)
        tab.press("Library wardrobe", "dialog[open]")
        tab.call("Performance.enable", timeDomain="threadTicks")
        before = seconds_worked(tab)
        tab.press("Move it", ".discovery")
        tab.press("See the real plan", ".further-runs")
        seconds = seconds_worked(tab) - before
        print(f"deal {deal}: the report took {seconds:.2f} s")
        if not 0 < seconds < MOST_SECONDS:
            sys.exit(f"That isn't within {MOST_SECONDS} s.")
        chromium.call("Target.disposeBrowserContext", **tab.context)
