#!/usr/bin/env python3
"""Restarts Chromium's graphics under the built page, as a driver's reset would."""
import time

from chromium import Tab, expect, open_browser

# Only a canvas on the GPU is wiped by a restart, so these give Chromium one that's made of software.
GPU_FLAGS = [
    "--use-angle=swiftshader",
    "--enable-unsafe-swiftshader",
    "--ignore-gpu-blocklist",
    "--enable-gpu",
    "--enable-gpu-rasterization",
    "--disable-gpu-process-crash-limit",
]


def picture(tab):
    """Draws a frame in which no time passes, so that it's the same to the pixel each time."""
    tab.wait_until("document.getAnimations().length == 0")
    tab.wait(0)
    return tab.call("Page.captureScreenshot")["data"]


def expect_same_after_restart(tab, moment):
    before = picture(tab)
    tab.value("is_back = false; document.querySelector('canvas').oncontextrestored = () => { is_back = true }")
    tab.browser.call("Browser.crashGpuProcess")
    tab.wait_until("is_back")
    deadline = time.monotonic() + 20
    while picture(tab) != before:
        assert time.monotonic() < deadline, f"the picture didn't all come back after a restart {moment}"


with open_browser(*GPU_FLAGS) as browser:
    tab = Tab(browser)
    tab.use_phone(320, 400)
    tab.open()
    tab.wait(0.2)
    for _ in range(2):
        expect_same_after_restart(tab, "at rest")
        tab.space("keyDown")
        tab.wait(3.3)
        tab.space("keyUp")
        tab.wait(7.4)
        expect(tab.figure("pop"), ["4.0 m", "3.60 J of 4.00 J released"], "a full pop after a restart")
