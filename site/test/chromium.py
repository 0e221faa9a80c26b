"""Drives the built page in a real Chromium, over its DevTools pipe. The scripts here share it."""
import contextlib
import functools
import http.server
import json
import os
import shutil
import signal
import subprocess
import tempfile
import threading
import time

FLASHES = "document.querySelector('.flashes dd')?.textContent"

# The page gets a frame only when a test lets time pass, so a busy machine changes no figure.
CLOCK = """{
  let now = 0
  const waiting = []
  const realFrame = requestAnimationFrame.bind(window)
  window.requestAnimationFrame = callback => waiting.push(callback)
  window.pass = async milliseconds => {
    const end = now + milliseconds
    do {
      now = Math.min(now + 200, end)
      for (const callback of waiting.splice(0)) callback(now)
      await new Promise(done => setTimeout(done))
    } while (now < end)
    for (const _ of [1, 2]) await new Promise(realFrame)
  }
}"""


def expect(found, wanted, what):
    assert found == wanted, f"{what}: expected {wanted!r}, but found {found!r}"


class QuietHandler(http.server.SimpleHTTPRequestHandler):
    def log_message(self, *_):
        pass


class Browser:
    def __init__(self, process, address):
        self.process, self.address, self.last_id = process, address, 0

    def call(self, method, session={}, **params):
        self.last_id += 1
        request = {"id": self.last_id, "method": method, "params": params, **session}
        self.process.stdin.write(json.dumps(request).encode() + b"\0")
        self.process.stdin.flush()
        while True:
            reply = json.loads(b"".join(iter(self.read_byte, b"\0")))
            if reply.get("id") == self.last_id:
                assert "error" not in reply, reply
                return reply["result"]

    def read_byte(self):
        byte = self.process.stdout.read(1)
        assert byte, "Chromium has ended"
        return byte


class Tab:
    def __init__(self, browser, script=CLOCK):
        """The script runs at the start of each page."""
        self.browser = browser
        target = browser.call("Target.createTarget", url="about:blank")
        self.session = browser.call("Target.attachToTarget", flatten=True, **target)
        self.call("Page.enable")
        self.call("Page.addScriptToEvaluateOnNewDocument", source=script)

    def call(self, method, **params):
        return self.browser.call(method, self.session, **params)

    def value(self, expression):
        reply = self.call("Runtime.evaluate", expression=expression, awaitPromise=True, returnByValue=True)
        assert "exceptionDetails" not in reply, reply
        return reply["result"].get("value")

    def wait_until(self, condition):
        deadline = time.monotonic() + 60
        while not self.value(condition):
            assert time.monotonic() < deadline, f"this never came true: {condition}"
            time.sleep(0.05)

    def open(self):
        self.call("Page.navigate", url=self.browser.address)
        self.wait_until(f"{FLASHES} == '0'")

    @contextlib.contextmanager
    def hidden(self):
        """Puts another tab in front for a while."""
        other = self.browser.call("Target.createTarget", url="about:blank")
        self.wait_until("document.hidden")
        yield
        self.browser.call("Target.closeTarget", **other)
        self.call("Page.bringToFront")
        self.wait_until("!document.hidden")

    def key(self, event, key, code, number):
        self.call("Input.dispatchKeyEvent", type=event, key=key, code=code, windowsVirtualKeyCode=number)

    def space(self, event):
        self.key(event, " ", "Space", 32)

    def wait(self, seconds):
        """Lets time pass on CLOCK, and waits until the screen shows the result."""
        self.value(f"pass({round(seconds * 1000)})")

    def texts(self, selector):
        return self.value(f"[...document.querySelectorAll({selector!r})].map(it => it.textContent)")

    def figure(self, name):
        return self.texts(f".{name} dd")

    def use_phone(self, width, height):
        self.call("Emulation.setDeviceMetricsOverride", width=width, height=height, deviceScaleFactor=1, mobile=True)
        self.call("Emulation.setTouchEmulationEnabled", enabled=True, maxTouchPoints=5)

    def place(self, selector, across=0.5, down=0.5):
        """Where a point of an element is on the screen."""
        box = self.value(f"document.querySelector({selector!r}).getBoundingClientRect().toJSON()")
        left, top, scale = self.value("(it => [it.offsetLeft, it.offsetTop, it.scale])(visualViewport)")
        return (box["x"] + across * box["width"] - left) * scale, (box["y"] + down * box["height"] - top) * scale

    def touch(self, event, *places):
        """The places are on the screen, and DevTools wants them in the zoomed page's pixels."""
        scale = self.value("visualViewport.scale")
        points = [{"x": x / scale, "y": y / scale, "id": index} for index, (x, y) in enumerate(places)]
        self.call("Input.dispatchTouchEvent", type=event, touchPoints=points)
        self.wait(0)


def start_chromium(profile, more_flags):
    program = os.environ.get("CHROME_PATH") or shutil.which("chromium")
    assert program, "this needs Chromium, on PATH or at CHROME_PATH"
    flags = [
        "--headless",
        "--remote-debugging-pipe",
        "--disable-background-networking",
        "--window-size=400,400",
        f"--user-data-dir={profile}",
        *more_flags,
    ]
    if os.geteuid() == 0:
        flags.append("--no-sandbox")  # Chromium won't start as root without this.

    # It reads commands from descriptor 3, and answers on 4.
    command = ["sh", "-c", 'exec "$@" 3<&0 4>&1 >/dev/null 2>&1', "sh", program, *flags]
    return subprocess.Popen(command, stdin=subprocess.PIPE, stdout=subprocess.PIPE)


@contextlib.contextmanager
def open_browser(*flags):
    """Serves the site, and gives a browser with nothing saved."""
    # If this is ended, the pipe closes and Chromium ends too.
    signal.alarm(300)
    handler = functools.partial(QuietHandler, directory=os.environ["SITE"])
    server = http.server.ThreadingHTTPServer(("127.0.0.1", 0), handler)
    threading.Thread(target=server.serve_forever, daemon=True).start()
    with tempfile.TemporaryDirectory(ignore_cleanup_errors=True) as profile:
        with start_chromium(profile, flags) as process:
            try:
                yield Browser(process, f"http://127.0.0.1:{server.server_port}/")
            finally:
                process.terminate()
