#!/usr/bin/env python3
"""Touches the built page in Chromium, for what a page test can't do or see: a zoom, a stylus, and
a page that's still gliding after a swipe.
"""
import sys
import time

import harness

STATE = """({
  rows: document.querySelector(".rows").textContent,
  can_undo: !document.querySelector(".edit-buttons button").disabled,
  button: document.querySelector(".ring").textContent,
})"""


class Phone:
    """A tab of 390 by 844 with a touch screen."""

    def __init__(self, browser, site):
        self.browser, self.site = browser, site

    def open(self, query=""):
        self.browser.open_tab()
        self.browser.call("Emulation.setDeviceMetricsOverride", width=390, height=844, deviceScaleFactor=1, mobile=True)
        self.browser.call("Emulation.setTouchEmulationEnabled", enabled=True, maxTouchPoints=5)
        self.browser.call("Page.navigate", url=self.site + query)
        self.browser.wait_until("document.querySelector('.knot') !== null")
        time.sleep(1)

    def at(self, place, row):
        box = self.browser.read("document.querySelector('.lanes').getBoundingClientRect().toJSON()")
        unit = box["width"] / 288
        return box["x"] + (48 * place - 24) * unit, box["y"] + (57 + 27 * row) * unit

    def touch(self, phase, *points, **more):
        fingers = [{"id": number, "x": x, "y": y} for number, (x, y) in enumerate(points)]
        self.browser.call("Input.dispatchTouchEvent", type=f"touch{phase}", touchPoints=fingers, **more)

    def swipe_up(self, x, y):
        """Stamps the moves with their times, so that it's as quick on a slow machine."""
        began = time.time()
        self.touch("Start", (x, y), timestamp=began)
        for step in range(1, 7):
            self.touch("Move", (x, y - 30 * step), timestamp=began + 0.012 * step)
        self.touch("End", timestamp=began + 0.075)

    def stylus(self, phase, x, y):
        buttons = 0 if phase == "Released" else 1
        self.browser.call("Input.dispatchMouseEvent", type=f"mouse{phase}", x=x, y=y, button="left", buttons=buttons, pointerType="pen")


def check_pinch(phone, second_finger):
    phone.open()
    before, (x, y), (other_x, other_y) = phone.browser.read(STATE), phone.at(1, 6), phone.at(*second_finger)
    phone.touch("Start", (x, y))
    phone.touch("Start", (x, y), (other_x, other_y))
    for step in range(1, 11):
        phone.touch("Move", (x - 2 * step, y - 6 * step), (other_x + 8 * step, other_y + 8 * step))
    phone.touch("End")
    assert phone.browser.read(STATE) == before, "a pinch changed the plait"
    phone.browser.wait_until("visualViewport.scale > 1.5")


def check_stylus(phone):
    """A real stylus also sends touches, which would scroll. Here a finger stands in for those."""
    phone.open()
    phone.stylus("Pressed", *phone.at(2, 19))
    phone.swipe_up(*phone.at(2, 19))
    assert phone.browser.read("scrollY") == 0, "the page scrolled under a stylus"
    phone.stylus("Moved", *phone.at(2, 17))
    phone.stylus("Released", *phone.at(2, 17))
    phone.browser.wait_until("location.search.includes('=23456654543211232224322-')")


def check_glide(phone):
    """On a busy machine the glide may be over before the finger is back, so this tries again."""
    for _ in range(10):
        phone.open(f"?plait={'1' * 61}-calm-0-home")
        phone.browser.read("addEventListener('touchstart', event => window.wasGliding = !event.cancelable)")
        before, spot = phone.browser.read(STATE), phone.at(4, 22)
        phone.swipe_up(*spot)
        assert phone.browser.read(STATE) == before, "a swipe changed the plait"
        phone.touch("Start", spot)
        phone.touch("End")
        time.sleep(0.3)
        if phone.browser.read("wasGliding"):
            assert phone.browser.read(STATE) == before, "stopping a glide changed the plait"
            return
    sys.exit("the page never glided")


def main():
    with harness.chromium() as browser:
        phone = Phone(browser, harness.serve())
        check_stylus(phone)
        check_pinch(phone, second_finger=(2, 7))

        # This one lands on the line.
        check_pinch(phone, second_finger=(5, 7))
        check_glide(phone)


main()
