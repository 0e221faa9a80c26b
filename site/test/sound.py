#!/usr/bin/env python3
"""Listens to what the built page sends to Chromium's audio output.

A page test can't hear Web Audio, so this drives a real browser over its DevTools pipe.
"""
import time

from chromium import FLASHES, Tab, open_browser

AUDIBLE = 0.01

# Puts a meter in front of the real output. It keeps 0.7 s, so a busy page can't make it miss a tone.
METER = """
window.peak = 0
const output = Object.getOwnPropertyDescriptor(BaseAudioContext.prototype, "destination").get
const meters = new Map()
Object.defineProperty(BaseAudioContext.prototype, "destination", { get() {
  if (!meters.has(this)) {
    meters.set(this, new AnalyserNode(this, { fftSize: 32768 }))
    meters.get(this).connect(output.call(this))
  }
  return meters.get(this)
} })
window.level = () => {
  const samples = new Float32Array(32768)
  let most = 0
  for (const meter of meters.values()) {
    meter.getFloatTimeDomainData(samples)
    for (const sample of samples) most = Math.max(most, Math.abs(sample))
  }
  return most
}
setInterval(() => { peak = Math.max(peak, level()) }, 50)
"""


def click(tab, label):
    tab.value(f"document.querySelector('[aria-label={label}]').click()")
    tab.wait_until(f"!document.querySelector('[aria-label={label}]')")


def peak_of_pop(tab):
    """Holds Space for 0.5 s, and gives the loudest sample from then until after the pop."""
    tab.wait_until("level() == 0")
    tab.value("peak = 0")
    flashes = int(tab.value(FLASHES))
    tab.space("keyDown")
    time.sleep(0.5)
    tab.space("keyUp")
    tab.wait_until(f"{FLASHES} == '{flashes + 16}'")
    time.sleep(0.5)
    return tab.value("Math.max(peak, level())")


with open_browser() as browser:
    tab = Tab(browser, METER)
    tab.open()
    assert peak_of_pop(tab) > AUDIBLE, "with the sound on, nothing reached the output"
    click(tab, "Mute")
    assert peak_of_pop(tab) == 0, "a page that was just muted made a sound"
    click(tab, "Unmute")
    assert peak_of_pop(tab) > AUDIBLE, "the sound didn't come back after a mute"
    click(tab, "Mute")
    tab.open()
    assert peak_of_pop(tab) == 0, "a page that opened muted made a sound"
