#!/usr/bin/env python3
"""Restarts Chromium's graphics under the built page, as a driver's reset would."""
import contextlib
import time

from chromium import Tab, expect, open_browser
from playing import full_pop

# Only a canvas on the GPU is wiped by a restart, so these give Chromium one that's made of software.
GPU_FLAGS = [
    "--use-angle=swiftshader",
    "--enable-unsafe-swiftshader",
    "--ignore-gpu-blocklist",
    "--enable-gpu",
    "--enable-gpu-rasterization",
    "--disable-gpu-process-crash-limit",
]


def picture(tab):
    """Draws a frame in which no time passes, so that it's the same to the pixel each time."""
    tab.wait_until("document.getAnimations().length == 0")
    tab.wait(0)
    return tab.call("Page.captureScreenshot")["data"]


def expect_same_after_restart(tab, moment, is_hidden=False):
    before = picture(tab)
    tab.value("is_back = false; document.querySelector('canvas').oncontextrestored = () => { is_back = true }")
    with tab.hidden() if is_hidden else contextlib.nullcontext():
        tab.browser.call("Browser.crashGpuProcess")
    tab.wait_until("is_back")
    deadline = time.monotonic() + 60
    while picture(tab) != before:
        assert time.monotonic() < deadline, f"the picture didn't all come back after a restart {moment}"


def restart_at_rest_and_pop(tab):
    expect_same_after_restart(tab, "at rest")
    full_pop(tab, "a full pop after a restart")


def restart_all_through_a_pop(tab):
    """Between them, these moments show every kind of thing that's painted."""
    expect_same_after_restart(tab, "beside the invitation")
    full_pop(tab, "a pop with restarts in it", stops=[
        (0.3, lambda: expect_same_after_restart(tab, "among flashes")),
        (8.1, lambda: expect(tab.texts(".hint"), ["Pop!"], "the hint in the glide")),
        (8.1, lambda: expect_same_after_restart(tab, "in a glide, with its trail and the arrow")),
    ])
    tab.space("keyDown")
    tab.space("keyUp")
    tab.wait(4)
    assert tab.texts(".hint")[0].startswith("An alarm jelly!"), "no animal came"
    expect_same_after_restart(tab, "beside an animal, in a hidden tab", is_hidden=True)


with open_browser(*GPU_FLAGS) as browser:
    tab = Tab(browser)
    tab.use_phone(320, 400)
    tab.open()
    tab.wait(0.6)
    restart_all_through_a_pop(tab)
    for _ in range(2):
        restart_at_rest_and_pop(tab)
