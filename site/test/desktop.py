#!/usr/bin/env python3
"""Tries the number pad, the mouse's other buttons and the cursor, which a page test has none of."""
from chromium import FLASHES, Tab, expect, open_browser
from playing import ALL, HEAD, by_key, by_mouse

ARM = (295, 410)
WATER = (20, 200)


def tap_on_pad(tab, digit):
    for is_down in [True, False]:
        by_key(tab, is_down, str(digit), f"Numpad{digit}", 96 + digit)
    tab.wait(0.4)


def the_number_pad_pushes_arms(tab):
    for digit in [0, 9]:
        tap_on_pad(tab, digit)
        expect(tab.value(FLASHES), "0", f"the flashes after the pad's {digit}")
    tap_on_pad(tab, 3)
    expect(tab.texts(".seat.flipped"), ["3"], "the arms after the pad's 3")
    tab.wait(2)
    expect(tab.figure("pop"), ["0.3 m", "0.18 J of 0.20 J released"], "its pop")


def only_the_left_button_pushes(tab):
    for button in ["right", "middle"]:
        for name, place in [("the head", HEAD), ("All", tab.place(ALL))]:
            for is_down in [True, False]:
                by_mouse(tab, is_down, place, button)
                tab.wait(1)
                found = (tab.value(FLASHES), tab.figure("stored"))
                expect(found, ("0", ["0.00 J"]), f"the flashes and the energy from the {button} button on {name}")
    by_mouse(tab, True, HEAD)
    tab.wait(1)
    expect(len(tab.texts(".seat.flipped")), 8, "the arms that the left button flips")
    by_mouse(tab, False, HEAD)


def the_cursor_is_a_hand_over_the_squid(tab):
    for (x, y), cursor in [(WATER, "auto"), (HEAD, "grab"), (ARM, "grab"), (WATER, "auto")]:
        tab.call("Input.dispatchMouseEvent", type="mouseMoved", x=x, y=y)
        tab.wait(0)
        expect(tab.value(f"getComputedStyle(document.elementFromPoint({x}, {y})).cursor"), cursor, f"the cursor at {x, y}")


with open_browser() as browser:
    tab = Tab(browser)
    tab.call("Emulation.setDeviceMetricsOverride", width=375, height=667, deviceScaleFactor=1, mobile=False)
    for check in [the_cursor_is_a_hand_over_the_squid, only_the_left_button_pushes, the_number_pad_pushes_arms]:
        tab.open()
        tab.wait(0.2)
        check(tab)
