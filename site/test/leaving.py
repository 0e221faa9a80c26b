#!/usr/bin/env python3
"""Leaves the built page in the middle of a hold. A page test's Back doesn't keep the page."""
import itertools

from chromium import CLOCK, FLASHES, Tab, expect, open_browser
from playing import ALL, HEAD, by_finger, by_finger_on_dial, by_key, by_mouse, by_space, full_pop

# Browsers differ in what they tell a page that's being left. This keeps one event from it.
MUFFLER = """
for (const name of ["blur", "visibilitychange"]) {
  addEventListener(name, event => name == window.muffled && event.stopImmediatePropagation(), true)
}
"""


def open_another_page(tab):
    tab.call("Page.navigate", url=tab.browser.address + "icon.svg")
    tab.wait_until("document.documentElement?.tagName == 'svg'")


def open_from_another_page(tab):
    open_another_page(tab)
    tab.open()
    tab.value("window.is_kept = true")
    tab.wait(0.2)


def go(tab, steps):
    history = tab.call("Page.getNavigationHistory")
    entry = history["entries"][history["currentIndex"] + steps]
    tab.call("Page.navigateToHistoryEntry", entryId=entry["id"])
    tab.wait_until(f"location.href == {entry['url']!r} && document.readyState == 'complete' && !document.hidden")


def go_back_in_a_hold_of_space(tab):
    open_from_another_page(tab)
    tab.space("keyDown")
    tab.wait(0.6)
    go(tab, -1)
    tab.space("keyUp")
    go(tab, 1)
    assert tab.value("window.is_kept"), "the browser didn't keep the page"
    tab.wait(1)
    expect(tab.figure("stored"), ["1.94 J"], "what's in the rubber")
    tab.wait(2)
    expect(tab.value(FLASHES), "16", "the flashes after 3 s")
    tab.wait(2)
    expect(tab.figure("pop"), ["2.4 m", "1.74 J of 1.94 J released"], "the pop")

    full_pop(tab, "the full pop", stops=[
        (7.7, lambda: expect(tab.value(FLASHES), "24", "the flashes just before a full pop")),
        (7.8, lambda: expect(tab.value(FLASHES), "32", "the flashes just after it")),
    ])


def back_and_forward(tab):
    go(tab, -1)
    go(tab, 1)


def onward_and_back(tab):
    open_another_page(tab)
    go(tab, -1)


def to_another_tab(tab):
    with tab.hidden():
        pass


# Each is a way out and back, and the event that isn't sent.
TRIPS = {
    "Back": (back_and_forward, ""),
    "a new address": (onward_and_back, "visibilitychange"),
    "a locked phone": (to_another_tab, "blur"),
    "another window": (to_another_tab, "visibilitychange"),
}


HOLDS = {
    "Space": by_space,
    "a digit": lambda tab, is_down: by_key(tab, is_down, "3", "Digit3", 51),
    "the mouse on the head": lambda tab, is_down: by_mouse(tab, is_down, HEAD),
    "the mouse on the dial": lambda tab, is_down: by_mouse(tab, is_down, tab.place(ALL)),
    "a finger on the head": lambda tab, is_down: by_finger(tab, is_down, HEAD),
    "a finger on the dial": by_finger_on_dial,
}


def leaving_lets_go(tab, hold, trip):
    what = f"after {trip} in a hold by {hold}"
    open_from_another_page(tab)
    HOLDS[hold](tab, True)
    tab.wait(0.6)
    [stored], arms = tab.figure("stored"), int(tab.value(FLASHES))
    assert arms > 0, f"{hold} flipped nothing"
    leave_and_return, muffled = TRIPS[trip]
    tab.value(f"window.muffled = {muffled!r}")
    leave_and_return(tab)
    assert tab.value("window.is_kept"), "the browser didn't keep the page"

    # The page never hears of a release that's made while it's away, so this one comes last.
    tab.wait(3)
    expect(int(tab.value(FLASHES)), 2 * arms, f"the flashes {what}")
    expect(tab.figure("pop")[1].split(" of ")[1], f"{stored} released", f"the pop {what}")
    HOLDS[hold](tab, False)


with open_browser() as browser:
    tab = Tab(browser, CLOCK + MUFFLER)
    tab.use_phone(375, 667)
    go_back_in_a_hold_of_space(tab)
    for hold, trip in itertools.product(HOLDS, TRIPS):
        leaving_lets_go(tab, hold, trip)
