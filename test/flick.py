#!/usr/bin/env python3
"""Checks that a finger which stops a gliding page isn't taken for a tap.

In a page test, the page stops as soon as the finger lifts.
"""
import sys
import time

from chromium import Window, browsing

SHOWN = "[document.body.innerText, ...Array.from(document.querySelectorAll('input'), it => it.value)]"


def touch(window, kind, at, *points):
    points = [{"x": x, "y": y} for x, y in points]
    window.call("Input.dispatchTouchEvent", type=kind, touchPoints=points, timestamp=at)


def tap(window, point):
    touch(window, "touchStart", time.time(), point)
    for _ in range(5):
        window.run("new Promise(requestAnimationFrame)")
    touch(window, "touchEnd", time.time())
    time.sleep(0.3)


def point_on(window, part):
    box = window.box(part)
    return box["x"] + box["width"] / 5, box["y"] + box["height"] / 2


def flick_and_stop(window, part):
    """Returns false if the finger missed the part, or came after the page had stopped."""
    window.run(
        f"""document.querySelector('{part}').scrollIntoView({{ block: 'center' }})
        scrollBy(0, -200)
        onpointerdown = event => landed = [event.target.closest('{part}'), scrollY]"""
    )
    time.sleep(0.2)
    start = time.time()
    touch(window, "touchStart", start, (5, 600))
    for step in range(1, 5):
        touch(window, "touchMove", start + 0.025 * step, (5, 600 - 20 * step))
    touch(window, "touchEnd", start + 0.105)
    time.sleep(0.15)
    tap(window, point_on(window, part))
    return window.run("landed[0] != null && landed[1] != scrollY")


def check(browser, part):
    """Returns what's wrong, if anything is."""
    for _ in range(20):
        window = Window(browser, browser.new_profile(), size=(390, 750))
        window.call("Emulation.setTouchEmulationEnabled", enabled=True)
        window.visit()
        window.click("Skip to the end")
        before = window.run(SHOWN)
        if not flick_and_stop(window, part):
            continue
        if window.run(SHOWN) != before:
            return f"Stopping the page with a finger on {part} changed what it shows."
        tap(window, point_on(window, part))
        return f"A tap on {part} then did nothing." if window.run(SHOWN) == before else None
    return f"The page was never caught gliding, with a finger on {part}."


with browsing() as browser:
    faults = [check(browser, part) for part in [".sheet", "input[type=range]"]]

if any(faults):
    sys.exit("\n".join(filter(None, faults)))
