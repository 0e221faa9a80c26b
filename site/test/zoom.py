#!/usr/bin/env python3
"""Zooms the built page with two fingers. In a page test, a zoom ends when the fingers lift."""
import itertools

from chromium import FLASHES, Tab, expect, open_browser
from playing import by_finger_on_dial, full_pop

WIDTH, HEIGHT = 375, 667


def zoom(tab):
    return tab.value("visualViewport.scale")


def slide(tab, starts, ends):
    tab.touch("touchStart", *starts)
    for step in range(1, 7):
        tab.touch("touchMove", *[
            (x + (end_x - x) * step / 6, y + (end_y - y) * step / 6)
            for (x, y), (end_x, end_y) in zip(starts, ends)
        ])


def pinch(tab, start, end):
    """Two fingers in the middle of the screen, one above the other, go from one gap to another."""
    fingers = lambda gap: [(WIDTH / 2, (HEIGHT - gap) / 2), (WIDTH / 2, (HEIGHT + gap) / 2)]
    slide(tab, fingers(start), fingers(end))
    tab.touch("touchEnd")


def bring_into_view(tab, selector):
    tab.value(f"document.querySelector({selector!r}).scrollIntoView({{block: 'center', inline: 'center'}})")
    tab.wait(0)


def tap(tab, selector):
    bring_into_view(tab, selector)
    tab.touch("touchStart", tab.place(selector))
    tab.touch("touchEnd")


def open_sheet(tab, sheet):
    tap(tab, f"[aria-label={sheet}]")
    tab.wait_until("document.querySelector('dialog')?.getAnimations().length === 0")


def read_a_sheet_and_play_on(tab, sheet):
    tab.open()
    open_sheet(tab, sheet)
    pinch(tab, 60, 260)
    assert zoom(tab) > 1.4, f"{sheet} didn't grow"
    tap(tab, "dialog .primary")
    tab.wait_until("!document.querySelector('dialog')")
    if zoom(tab) > 1:
        pinch(tab, 400, 60)
    expect(zoom(tab), 1, f"the zoom after {sheet} and a pinch")
    full_pop(tab, f"a full pop after {sheet}", hold=by_finger_on_dial)


def one_pinch_undoes_the_most_zoom(tab, sheet, way_out):
    tab.open()
    open_sheet(tab, sheet)
    for _ in range(2):
        pinch(tab, 60, 600)
    expect(zoom(tab), 5, f"the most zoom in {sheet}")
    if way_out == "button":
        tap(tab, "dialog .primary")
    else:
        tab.key("keyDown", "Escape", "Escape", 27)
    tab.wait_until("!document.querySelector('dialog')")
    tab.wait(0)
    pinch(tab, 300, 60)
    expect(zoom(tab), 1, f"the zoom after leaving {sheet} by {way_out}, and a pinch")


def zoom_in(tab, scale):
    """Zooms as a trackpad or the browser itself would, which no page can forbid."""
    tab.call("Emulation.setPageScaleFactor", pageScaleFactor=scale)
    tab.wait(0)
    tab.wait(0)
    expect(zoom(tab), scale, "the zoom that was asked for")


def a_pinch_zooms_out_whatever_is_under_it(tab):
    """A finger on any one element can forbid a pinch, so this tries all that can be pressed."""
    tab.open()
    for index in range(tab.value("(parts = document.querySelectorAll('canvas, button')).length")):
        name = tab.value(f"parts[{index}].id = 'part-{index}'; parts[{index}].ariaLabel ?? parts[{index}].textContent")
        zoom_in(tab, 1.25)
        bring_into_view(tab, f"#part-{index}")
        x, y = tab.place(f"#part-{index}")
        side = 1 if y < HEIGHT / 2 else -1
        slide(tab, [(x, y), (x, y + 300 * side)], [(x, y + 130 * side), (x, y + 170 * side)])
        tab.touch("touchEnd")
        expect(zoom(tab), 1, f"the zoom after a pinch from {name!r}")


def a_pinch_zooms_out_after_a_reload(tab):
    tab.open()
    zoom_in(tab, 2)
    tab.value("window.is_old = true")
    tab.call("Page.reload")
    tab.wait_until(f"!window.is_old && {FLASHES} == '0'")
    tab.wait(0)
    pinch(tab, 400, 60)
    expect(zoom(tab), 1, "the zoom after a reload and a pinch")


def two_fingers_push_and_never_zoom(tab):
    tab.touch("touchStart", tab.place("[aria-label^='Arm 3']"), tab.place("[aria-label^='Arm 7']"))
    tab.wait(1)
    expect((tab.texts(".seat.flipped"), tab.value(FLASHES)), (["3", "7"], "2"), "the arms and the flashes")
    tab.touch("touchEnd")
    tab.wait(5)
    slide(tab, [(150, 340), (225, 340)], [(20, 340), (355, 340)])
    tab.wait(1)
    expect((len(tab.texts(".seat.flipped")), zoom(tab)), (8, 1), "the arms and the zoom after a spread")
    tab.touch("touchEnd")

    # These fall on the dial's buttons, between them and at its corners.
    for across, down in itertools.product([0.02, 0.35, 0.5, 0.98], repeat=2):
        x, y = tab.place(".dial", across, down)
        slide(tab, [(x, y - 1), (x, y + 1)], [(x, y - 400), (x, y + 1)])
        tab.touch("touchEnd")
        expect(zoom(tab), 1, f"the zoom after a spread from the dial at {across, down}")


with open_browser() as browser:
    tab = Tab(browser)
    tab.use_phone(WIDTH, HEIGHT)
    for sheet, way_out in [("Logbook", "button"), ("Help", "Escape")]:
        read_a_sheet_and_play_on(tab, sheet)
        one_pinch_undoes_the_most_zoom(tab, sheet, way_out)
    a_pinch_zooms_out_whatever_is_under_it(tab)
    a_pinch_zooms_out_after_a_reload(tab)

    # The page has just come back from a zoom, which mustn't leave fingers free to zoom it again.
    two_fingers_push_and_never_zoom(tab)
