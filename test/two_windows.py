#!/usr/bin/env python3
"""Matches the Triangle in one window while a pin is dragged in another, twenty times.

A page test's tabs take turns, and these windows really do save at once.
"""
import math
import sys

from chromium import Window, browsing, control

TRIES = 20
SEALED = "Array.from(document.querySelectorAll('[role=tab]:has(.seal) .name'), it => it.innerText)"


def pin(letter):
    return f"document.querySelector('[aria-label=\"Pin {letter}\"]')"


def mouse(window, kind, x, y):
    """Sends an event at this place on the sheet."""
    box = window.box(".sheet")
    x, y = box["x"] + x * box["width"] / 1000, box["y"] + y * box["width"] / 1000
    window.call("Input.dispatchMouseEvent", type=kind, x=x, y=y, button="left", clickCount=1)


def faults_in_a_try(first, second):
    first.run("localStorage.clear()")
    for window in [first, second]:
        window.visit()
    for kind, x, y in [("mousePressed", 800, 260), ("mouseMoved", 500, 95), ("mouseReleased", 500, 95)]:
        mouse(first, kind, x, y)
    second.wait_for(f"{pin('C')}.getAttribute('transform') == 'translate(500 135)'")
    second.click("Sketchbook")

    # A busy window is slow to answer, and asking it would pause the drag. So it tells the other.
    second.run("(window.news = new BroadcastChannel('test')).onmessage = () => window.isMatch = true")
    mouse(second, "mousePressed", 500, 60)
    first.run(
        f"""setTimeout(() => {control('Skip to the end')}.click(), 100)
        new MutationObserver(() => {{
          if (document.querySelector('h3.match')) new BroadcastChannel('test').postMessage('')
        }}).observe(document.body, {{ childList: true, subtree: true }})"""
    )
    moves_after_match = 0
    for move in range(3000):
        mouse(second, "mouseMoved", 500 + 200 * math.cos(move / 5), 300 + 200 * math.sin(move / 5))
        moves_after_match += second.run("window.isMatch == true")
        if moves_after_match == 5:
            break
    else:
        yield "The Triangle wasn't matched."
    mouse(second, "mouseReleased", 500, 300)

    if any(window.run(SEALED) != ["Triangle"] for window in [first, second]):
        yield "The seal was missing."
    for window in [first, second]:
        window.visit()
    if any(window.run(SEALED) != ["Triangle"] for window in [first, second]):
        yield "The seal was missing after a reload."

    second.click("Undo")
    place = second.run(f"{pin('A')}.getAttribute('transform')")
    if place != "translate(500 100)" or not second.run(f"{control('Undo')}.disabled"):
        yield "The drag wasn't one step."


with browsing() as browser:
    profile = browser.new_profile()
    windows = [Window(browser, profile) for _ in range(2)]
    windows[0].visit()
    faults = [fault for _ in range(TRIES) for fault in faults_in_a_try(*windows)]

if faults:
    sys.exit("\n".join(f"{faults.count(it)} of {TRIES} tries: {it}" for it in sorted(set(faults))))
