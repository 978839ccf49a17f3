#!/usr/bin/env python3
"""Touches the built page in Chromium, for what a page test can't do or see: a zoom, a stylus, and
a page that's still gliding after a swipe.
"""
import contextlib
import fcntl
import functools
import http.server
import json
import os
import shutil
import signal
import subprocess
import sys
import tempfile
import threading
import time

STATE = """({
  rows: document.querySelector(".rows").textContent,
  can_undo: !document.querySelector(".edit-buttons button").disabled,
  button: document.querySelector(".ring").textContent,
})"""


class Host(http.server.SimpleHTTPRequestHandler):
    def log_message(self, *args):
        pass


class Phone:
    """A tab of 390 by 844 with a touch screen, driven by the DevTools protocol."""

    def __init__(self, requests, replies, site):
        self.requests, self.replies, self.site = requests, replies, site
        self.count, self.session = 0, {}

    def call(self, method, **params):
        self.count += 1
        request = {"id": self.count, "method": method, "params": params, **self.session}
        os.write(self.requests, json.dumps(request).encode() + b"\0")
        while True:
            text = b"".join(iter(lambda: self.replies.read(1) or sys.exit("Chromium has gone"), b"\0"))
            reply = json.loads(text)
            if reply.get("id") == self.count:
                return reply["result"] if "result" in reply else sys.exit(f"{method}: {reply}")

    def read(self, expression):
        return self.call("Runtime.evaluate", expression=expression, returnByValue=True)["result"].get("value")

    def wait_until(self, expression):
        for _ in range(200):
            if self.read(expression):
                return
            time.sleep(0.1)
        sys.exit(f"it never became true that {expression}")

    def open(self, query=""):
        self.session = {}
        target = self.call("Target.createTarget", url="about:blank")
        self.session = self.call("Target.attachToTarget", flatten=True, **target)
        self.call("Emulation.setDeviceMetricsOverride", width=390, height=844, deviceScaleFactor=1, mobile=True)
        self.call("Emulation.setTouchEmulationEnabled", enabled=True, maxTouchPoints=5)
        self.call("Page.navigate", url=self.site + query)
        self.wait_until("document.querySelector('.knot') !== null")
        time.sleep(1)

    def at(self, place, row):
        box = self.read("document.querySelector('.lanes').getBoundingClientRect().toJSON()")
        unit = box["width"] / 288
        return box["x"] + (48 * place - 24) * unit, box["y"] + (57 + 27 * row) * unit

    def touch(self, phase, *points, **more):
        fingers = [{"id": number, "x": x, "y": y} for number, (x, y) in enumerate(points)]
        self.call("Input.dispatchTouchEvent", type=f"touch{phase}", touchPoints=fingers, **more)

    def swipe_up(self, x, y):
        """Stamps the moves with their times, so that it's as quick on a slow machine."""
        began = time.time()
        self.touch("Start", (x, y), timestamp=began)
        for step in range(1, 7):
            self.touch("Move", (x, y - 30 * step), timestamp=began + 0.012 * step)
        self.touch("End", timestamp=began + 0.075)

    def stylus(self, phase, x, y):
        buttons = 0 if phase == "Released" else 1
        self.call("Input.dispatchMouseEvent", type=f"mouse{phase}", x=x, y=y, button="left", buttons=buttons, pointerType="pen")


def check_pinch(phone, second_finger):
    phone.open()
    before, (x, y), (other_x, other_y) = phone.read(STATE), phone.at(1, 6), phone.at(*second_finger)
    phone.touch("Start", (x, y))
    phone.touch("Start", (x, y), (other_x, other_y))
    for step in range(1, 11):
        phone.touch("Move", (x - 2 * step, y - 6 * step), (other_x + 8 * step, other_y + 8 * step))
    phone.touch("End")
    assert phone.read(STATE) == before, "a pinch changed the plait"
    phone.wait_until("visualViewport.scale > 1.5")


def check_stylus(phone):
    """A real stylus also sends touches, which would scroll. Here a finger stands in for those."""
    phone.open()
    phone.stylus("Pressed", *phone.at(2, 19))
    phone.swipe_up(*phone.at(2, 19))
    assert phone.read("scrollY") == 0, "the page scrolled under a stylus"
    phone.stylus("Moved", *phone.at(2, 17))
    phone.stylus("Released", *phone.at(2, 17))
    phone.wait_until("location.search.includes('=23456654543211232224322-')")


def check_glide(phone):
    """On a busy machine the glide may be over before the finger is back, so this tries again."""
    for _ in range(10):
        phone.open(f"?plait={'1' * 61}-calm-0-home")
        phone.read("addEventListener('touchstart', event => window.wasGliding = !event.cancelable)")
        before, spot = phone.read(STATE), phone.at(4, 22)
        phone.swipe_up(*spot)
        assert phone.read(STATE) == before, "a swipe changed the plait"
        phone.touch("Start", spot)
        phone.touch("End")
        time.sleep(0.3)
        if phone.read("wasGliding"):
            assert phone.read(STATE) == before, "stopping a glide changed the plait"
            return
    sys.exit("the page never glided")


@contextlib.contextmanager
def chromium(site):
    names = [os.environ.get("CHROME"), os.environ.get("CHROME_PATH"), "chromium", "chromium-browser", "google-chrome"]
    program = next(filter(None, map(shutil.which, filter(None, names))), None) or sys.exit("Chromium wasn't found")
    (its_requests, requests), (replies, its_replies) = os.pipe(), os.pipe()

    # Chromium reads from descriptor 3, and writes to 4.
    def connect():
        for number, end in enumerate([fcntl.fcntl(end, fcntl.F_DUPFD, 5) for end in (its_requests, its_replies)], 3):
            os.dup2(end, number)

    with tempfile.TemporaryDirectory(ignore_cleanup_errors=True) as profile:
        command = [program, "--headless", f"--user-data-dir={profile}", "--disable-background-networking", "--remote-debugging-pipe"]
        if os.environ.get("STET_NO_BROWSER_SANDBOX") == "1":
            command.append("--no-sandbox")
        browser = subprocess.Popen(
            command, preexec_fn=connect, close_fds=False, start_new_session=True, stdout=subprocess.DEVNULL, stderr=subprocess.DEVNULL
        )
        os.close(its_replies)
        try:
            yield Phone(requests, open(replies, "rb"), site)
        finally:
            with contextlib.suppress(ProcessLookupError):
                os.killpg(browser.pid, signal.SIGKILL)


def main():
    server = http.server.ThreadingHTTPServer(("127.0.0.1", 0), functools.partial(Host, directory=os.environ["SITE"]))
    with chromium(f"http://127.0.0.1:{server.server_port}/") as phone:
        threading.Thread(target=server.serve_forever, daemon=True).start()
        check_stylus(phone)
        check_pinch(phone, second_finger=(2, 7))

        # This one lands on the line.
        check_pinch(phone, second_finger=(5, 7))
        check_glide(phone)


main()
