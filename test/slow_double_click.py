#!/usr/bin/env python3
"""Double-clicks slowly in Chromium. A page test can only double-click at once."""
import os
import sys
import time

sys.dont_write_bytecode = True
from lib import chromium


def click(tab, point, count):
    for event in ["mousePressed", "mouseReleased"]:
        tab.call("Input.dispatchMouseEvent", type=event, button="left", clickCount=count, **point)


def label_at(tab, point):
    return tab.run("document.elementFromPoint({x}, {y}).textContent.trim()".format(**point))


def main():
    chromium.skip_if_missing()
    with chromium.open_tab() as tab:
        tab.open(chromium.serve(os.environ["SITE"]), 1280, 800)
        tab.press("Open the summit")
        tab.press("They agree: sign")
        tab.run("scrollTo(0, 1e6)")
        button = tab.run("box(all('.onward')[0]).toJSON()")
        point = {"x": button["x"] + button["width"] / 2, "y": button["y"] + button["height"] / 2}

        assert label_at(tab, point) == "Carry on"
        click(tab, point, 1)
        time.sleep(0.8)
        assert label_at(tab, point) == "They agree: sign"
        click(tab, point, 2)
        tab.run("frame()")

        assert tab.run("all('.round')[0].textContent") == "Draft 2 of 6"
        assert label_at(tab, point) == "They agree: sign", "the second press signed the draft"
        assert tab.run("all('[aria-pressed=true]').length") == 0
        assert tab.run("document.activeElement.matches('main:has(.sheets)')"), "the focus moved"


main()
