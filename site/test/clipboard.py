#!/usr/bin/env python3
"""Presses "Copy link" in a Chromium that refuses to copy, which a page test's browser never does."""
import harness

with harness.chromium() as browser:
    browser.call("Browser.setPermission", permission={"name": "clipboard-write"}, setting="denied")
    browser.open_tab(harness.serve() + "?plait=12x")
    browser.wait_until("document.body.innerText.includes('That link is damaged')")
    assert browser.read("location.search") == "?plait=12x"

    browser.read("document.querySelector('.extras button').scrollIntoView()")
    box = browser.read("document.querySelector('.extras button').getBoundingClientRect().toJSON()")
    for phase in ["Pressed", "Released"]:
        browser.call("Input.dispatchMouseEvent", type=f"mouse{phase}", x=box["x"] + 9, y=box["y"] + 9, button="left", clickCount=1)

    browser.wait_until("document.body.innerText.includes('This browser wouldn’t copy the link, but it’s in the address bar.')")
    address = browser.read("location.search")
    assert address == "?plait=23456654543211232344322-flowing-0-home", f"the address is {address}"
