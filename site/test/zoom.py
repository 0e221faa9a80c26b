#!/usr/bin/env python3
"""Zooms the built page with two fingers. In a page test, a zoom ends when the fingers lift."""
from chromium import Tab, expect, open_browser

WIDTH, HEIGHT = 375, 667
ALL = "[aria-label='All arms']"


def zoom(tab):
    return tab.value("visualViewport.scale")


def slide(tab, starts, ends):
    tab.touch("touchStart", *starts)
    for step in range(1, 7):
        tab.touch("touchMove", *[
            (x + (end_x - x) * step / 6, y + (end_y - y) * step / 6)
            for (x, y), (end_x, end_y) in zip(starts, ends)
        ])


def pinch(tab, start, end):
    """Two fingers in the middle of the screen, one above the other, go from one gap to another."""
    fingers = lambda gap: [(WIDTH / 2, (HEIGHT - gap) / 2), (WIDTH / 2, (HEIGHT + gap) / 2)]
    slide(tab, fingers(start), fingers(end))
    tab.touch("touchEnd")


def tap(tab, selector):
    tab.value(f"document.querySelector({selector!r}).scrollIntoView({{block: 'center', inline: 'center'}})")
    tab.wait(0)
    tab.touch("touchStart", tab.place(selector))
    tab.touch("touchEnd")


def read_a_sheet_and_play_on(tab, sheet):
    tab.open()
    tap(tab, f"[aria-label={sheet}]")
    tab.wait_until("document.querySelector('dialog')?.getAnimations().length === 0")
    pinch(tab, 60, 260)
    assert zoom(tab) > 1.4, f"{sheet} didn't grow"
    tap(tab, "dialog .primary")
    tab.wait_until("!document.querySelector('dialog')")
    if zoom(tab) > 1:
        pinch(tab, 400, 60)
    expect(zoom(tab), 1, f"the zoom after {sheet} and a pinch")
    tab.touch("touchStart", tab.place(ALL))
    tab.wait(3.3)
    tab.touch("touchEnd")
    tab.wait(7.4)
    expect(tab.texts(".pop dd"), ["4.0 m", "3.60 J of 4.00 J released"], f"a full pop after {sheet}")


with open_browser() as browser:
    tab = Tab(browser)
    tab.use_phone(WIDTH, HEIGHT)
    for sheet in ["Logbook", "Help"]:
        read_a_sheet_and_play_on(tab, sheet)
