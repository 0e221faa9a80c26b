#!/usr/bin/env python3
"""Listens to what the built page sends to Chromium's audio output.

A page test can't hear Web Audio, so this drives a real browser over its DevTools pipe.
"""
import functools
import http.server
import json
import os
import shutil
import signal
import subprocess
import tempfile
import threading
import time

AUDIBLE = 0.01

# Puts a meter in front of the real output. It keeps 0.7 s, so a busy page can't make it miss a tone.
METER = """
window.peak = 0
const output = Object.getOwnPropertyDescriptor(BaseAudioContext.prototype, "destination").get
const meters = new Map()
Object.defineProperty(BaseAudioContext.prototype, "destination", { get() {
  if (!meters.has(this)) {
    meters.set(this, new AnalyserNode(this, { fftSize: 32768 }))
    meters.get(this).connect(output.call(this))
  }
  return meters.get(this)
} })
window.level = () => {
  const samples = new Float32Array(32768)
  let most = 0
  for (const meter of meters.values()) {
    meter.getFloatTimeDomainData(samples)
    for (const sample of samples) most = Math.max(most, Math.abs(sample))
  }
  return most
}
setInterval(() => { peak = Math.max(peak, level()) }, 50)
"""

FLASHES = "document.querySelector('.flashes dd')?.textContent"


class QuietHandler(http.server.SimpleHTTPRequestHandler):
    def log_message(self, *_):
        pass


class Tab:
    def __init__(self, browser):
        self.browser, self.last_id, self.session = browser, 0, {}
        target = self.call("Target.createTarget", url="about:blank")
        self.session = self.call("Target.attachToTarget", flatten=True, **target)
        self.call("Page.enable")
        self.call("Page.addScriptToEvaluateOnNewDocument", source=METER)

    def call(self, method, **params):
        self.last_id += 1
        request = {"id": self.last_id, "method": method, "params": params, **self.session}
        self.browser.stdin.write(json.dumps(request).encode() + b"\0")
        self.browser.stdin.flush()
        while True:
            reply = json.loads(b"".join(iter(self.read_byte, b"\0")))
            if reply.get("id") == self.last_id:
                assert "error" not in reply, reply
                return reply["result"]

    def read_byte(self):
        byte = self.browser.stdout.read(1)
        assert byte, "Chromium has ended"
        return byte

    def value(self, expression):
        return self.call("Runtime.evaluate", expression=expression)["result"].get("value")

    def wait_until(self, condition):
        deadline = time.monotonic() + 60
        while not self.value(condition):
            assert time.monotonic() < deadline, f"this never came true: {condition}"
            time.sleep(0.05)

    def open(self, address):
        self.call("Page.navigate", url=address)
        self.wait_until(f"{FLASHES} == '0'")

    def click(self, label):
        self.value(f"document.querySelector('[aria-label={label}]').click()")
        self.wait_until(f"!document.querySelector('[aria-label={label}]')")

    def peak_of_pop(self):
        """Holds Space for 0.5 s, and gives the loudest sample from then until after the pop."""
        self.wait_until("level() == 0")
        self.value("peak = 0")
        flashes = int(self.value(FLASHES))
        space = {"key": " ", "code": "Space", "windowsVirtualKeyCode": 32}
        self.call("Input.dispatchKeyEvent", type="keyDown", **space)
        time.sleep(0.5)
        self.call("Input.dispatchKeyEvent", type="keyUp", **space)
        self.wait_until(f"{FLASHES} == '{flashes + 16}'")
        time.sleep(0.5)
        return self.value("Math.max(peak, level())")


def listen(tab, address):
    tab.open(address)
    assert tab.peak_of_pop() > AUDIBLE, "with the sound on, nothing reached the output"
    tab.click("Mute")
    assert tab.peak_of_pop() == 0, "a page that was just muted made a sound"
    tab.click("Unmute")
    assert tab.peak_of_pop() > AUDIBLE, "the sound didn't come back after a mute"
    tab.click("Mute")
    tab.open(address)
    assert tab.peak_of_pop() == 0, "a page that opened muted made a sound"


def start_chromium(profile):
    program = os.environ.get("CHROME_PATH") or shutil.which("chromium")
    assert program, "this needs Chromium, on PATH or at CHROME_PATH"
    flags = [
        "--headless",
        "--remote-debugging-pipe",
        "--disable-background-networking",
        "--window-size=400,400",
        f"--user-data-dir={profile}",
    ]
    if os.geteuid() == 0:
        flags.append("--no-sandbox")  # Chromium won't start as root without this.

    # It reads commands from descriptor 3, and answers on 4.
    command = ["sh", "-c", 'exec "$@" 3<&0 4>&1 >/dev/null 2>&1', "sh", program, *flags]
    return subprocess.Popen(command, stdin=subprocess.PIPE, stdout=subprocess.PIPE)


def main():
    # If this is ended, the pipe closes and Chromium ends too.
    signal.alarm(300)
    handler = functools.partial(QuietHandler, directory=os.environ["SITE"])
    server = http.server.ThreadingHTTPServer(("127.0.0.1", 0), handler)
    threading.Thread(target=server.serve_forever, daemon=True).start()
    with tempfile.TemporaryDirectory(ignore_cleanup_errors=True) as profile:
        with start_chromium(profile) as browser:
            try:
                listen(Tab(browser), f"http://127.0.0.1:{server.server_port}/")
            finally:
                browser.terminate()


main()
