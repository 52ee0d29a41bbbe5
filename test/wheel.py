#!/usr/bin/env python3
"""Ctrl or Command with the wheel zooms a drawing about the pointer, and not the whole page.

A trackpad's pinch arrives in the same way. A page test can't hold a key while it turns the wheel,
so this drives Chromium itself, on the built site. Run it with `stet test --scripts`.
"""
import contextlib
import functools
import http.server
import json
import os
import re
import shutil
import signal
import subprocess
import sys
import tempfile
import threading
import time

CTRL, COMMAND = 2, 4  # Chromium's numbers for those keys.
SIDE_VIEW = "document.querySelector('.from-side .drawing > svg')"
MOST_ZOOM = 64


class Tab:
    """Speaks Chromium's debugging protocol, whose messages are JSON with a zero byte after each."""

    def __init__(self, browser):
        self.browser, self.count, self.session = browser, 0, {}
        target = self.call("Target.createTarget", url="about:blank")
        self.session = self.call("Target.attachToTarget", flatten=True, **target)

    def call(self, method, **params):
        self.count += 1
        request = {"id": self.count, "method": method, "params": params, **self.session}
        self.browser.stdin.write(json.dumps(request).encode() + b"\0")
        self.browser.stdin.flush()
        while True:
            reply = json.loads(b"".join(iter(self.next_byte, b"\0")))
            if reply.get("id") == self.count:
                assert "result" in reply, reply
                return reply["result"]

    def next_byte(self):
        return self.browser.stdout.read(1) or sys.exit("Chromium has stopped.")

    def evaluate(self, code):
        answer = self.call("Runtime.evaluate", expression=code, returnByValue=True)
        return answer["result"].get("value")

    def wait_for(self, code):
        while not self.evaluate(code):
            time.sleep(0.05)

    def stations(self, figure):
        """Where a drawing has its first and last stations, in its own units."""
        path = self.evaluate(f"document.querySelector('{figure} .dots').getAttribute('d')")
        points = [complex(float(x), float(y)) for x, y in re.findall(r"M(\S+) (\S+?)h0", path)]
        return points[0], points[-1]

    def turn_wheel(self, x, y, down, key):
        """Returns whether the page kept the browser from acting on it too."""
        self.evaluate("""
            window.turned = null;
            addEventListener("wheel", event => requestAnimationFrame(() => requestAnimationFrame(
              () => turned = { prevented: event.defaultPrevented })), { once: true })
        """)
        self.call(
            "Input.dispatchMouseEvent",
            type="mouseWheel", x=x, y=y, deltaX=0, deltaY=down, modifiers=key,
        )
        self.wait_for("turned")
        return self.evaluate("turned.prevented")


def check(tab, key):
    box = tab.evaluate(f"{SIDE_VIEW}.getBoundingClientRect().toJSON()")
    x, y = round(box["x"] + box["width"] * 0.3), round(box["y"] + box["height"] * 0.6)
    pointer = complex(x - box["x"], y - box["y"]) * 400 / box["width"]
    whole, from_above = tab.stations(".from-side"), tab.stations(".from-above")

    def zoom_after(down):
        assert tab.turn_wheel(x, y, down, key), "The browser would zoom the whole page too."
        assert tab.stations(".from-above") == from_above, "The other drawing moved."
        shown = tab.stations(".from-side")
        zoom = abs(shown[1] - shown[0]) / abs(whole[1] - whole[0])

        # Places are drawn to a hundredth of a unit, and zooming enlarges that rounding too.
        for before, after in zip(whole, shown):
            gap = abs(pointer + (before - pointer) * zoom - after)
            assert gap < 0.05 * zoom, f"At a zoom of {zoom}, it's {gap} off the pointer."
        return round(zoom, 2)

    zooms = [zoom_after(-120) for _ in range(40)]
    assert zooms[0] > 1 and zooms == sorted(zooms) and zooms[-1] == MOST_ZOOM, zooms
    zooms = [zoom_after(120) for _ in range(40)]
    assert zooms[0] < MOST_ZOOM and zooms == sorted(zooms, reverse=True) and zooms[-1] == 1, zooms


@contextlib.contextmanager
def chromium():
    names = [os.environ.get("CHROME"), os.environ.get("CHROME_PATH"), "chromium", "google-chrome"]
    program = next((name for name in names if name and shutil.which(name)), None)
    assert program, "Put Chromium on PATH, or set CHROME_PATH."
    with tempfile.TemporaryDirectory(ignore_cleanup_errors=True) as profile:
        flags = ["--headless", "--remote-debugging-pipe", f"--user-data-dir={profile}"]
        flags += ["--disable-background-networking", "--disable-component-update"]
        if os.environ.get("STET_NO_BROWSER_SANDBOX"):  # The page tests go by this too.
            flags.append("--no-sandbox")

        # It reads requests from descriptor 3, and writes replies to 4.
        browser = subprocess.Popen(
            ["sh", "-c", 'exec "$@" 3<&0 4>&1 </dev/null >/dev/null 2>&1', "sh", program, *flags],
            stdin=subprocess.PIPE, stdout=subprocess.PIPE,
        )
        try:
            yield browser
        finally:
            browser.terminate()
            browser.wait()


class Site(http.server.SimpleHTTPRequestHandler):
    def log_message(self, *_):
        pass


def main():
    signal.signal(signal.SIGALRM, lambda *_: sys.exit("It took over two minutes."))
    signal.alarm(120)
    site = functools.partial(Site, directory=os.environ["SITE"])
    server = http.server.ThreadingHTTPServer(("127.0.0.1", 0), site)
    threading.Thread(target=server.serve_forever, daemon=True).start()
    with chromium() as browser:
        tab = Tab(browser)
        tab.call(
            "Emulation.setDeviceMetricsOverride",
            width=1280, height=900, deviceScaleFactor=1, mobile=False,
        )
        tab.call("Page.navigate", url=f"http://127.0.0.1:{server.server_port}/")
        tab.wait_for(f"document.readyState == 'complete' && {SIDE_VIEW} != null")
        for key in [CTRL, COMMAND]:
            check(tab, key)


main()
