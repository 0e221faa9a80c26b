#!/usr/bin/env python3
"""Leaves the built page in the middle of a hold. A page test's Back doesn't keep the page."""
from chromium import FLASHES, Tab, expect, open_browser


def open_from_another_page(tab):
    tab.call("Page.navigate", url=tab.browser.address + "icon.svg")
    tab.wait_until("document.documentElement?.tagName == 'svg'")
    tab.open()
    tab.value("window.is_kept = true")
    tab.wait(0.2)


def go(tab, steps):
    history = tab.call("Page.getNavigationHistory")
    entry = history["entries"][history["currentIndex"] + steps]
    tab.call("Page.navigateToHistoryEntry", entryId=entry["id"])
    tab.wait_until(f"location.href == {entry['url']!r} && document.readyState == 'complete' && !document.hidden")


def go_back_in_a_hold_of_space(tab):
    open_from_another_page(tab)
    tab.space("keyDown")
    tab.wait(0.6)
    go(tab, -1)
    tab.space("keyUp")
    go(tab, 1)
    assert tab.value("window.is_kept"), "the browser didn't keep the page"
    tab.wait(1)
    expect(tab.figure("stored"), ["1.94 J"], "what's in the rubber")
    tab.wait(2)
    expect(tab.value(FLASHES), "16", "the flashes after 3 s")
    tab.wait(2)
    expect(tab.figure("pop"), ["2.4 m", "1.74 J of 1.94 J released"], "the pop")

    tab.space("keyDown")
    tab.wait(3.3)
    tab.space("keyUp")
    tab.wait(4.4)
    expect(tab.value(FLASHES), "24", "the flashes just before a full pop")
    tab.wait(0.1)
    expect(tab.value(FLASHES), "32", "the flashes just after it")
    tab.wait(3)
    expect(tab.figure("pop"), ["4.0 m", "3.60 J of 4.00 J released"], "the full pop")


with open_browser() as browser:
    tab = Tab(browser)
    tab.use_phone(375, 667)
    go_back_in_a_hold_of_space(tab)
