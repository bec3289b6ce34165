#!/usr/bin/env python3
"""Looks at pictures of the page, to check that no trail is drawn beyond the sheet's edge.

A page test can't see what's painted outside a canvas. Any trail that leaves the sheet has to cross
the strip of desk around it, which is dark, while a trail is edged in the paper's color. A pin at the
edge stays whole, so that should show on the strip.
"""
import sys

from chromium import Window, browsing

STRAYS = 20
STRIP = 8

# No channel of the desk's color is brighter than this (site/style.css).
DESK = 0x48

# This makes the run the same each time. Left to chance, the flea could end up overhanging the edge.
FIX_THE_SEED = """let seed = 3
crypto.getRandomValues = numbers => {
  for (const at of numbers.keys()) numbers[at] = seed = seed * 48271 % 2147483647
  return numbers
}"""

# Whether the trail has stops both on the sheet and off it.
CROSSES_THE_EDGE = """new Set(Array.from(document.querySelectorAll('.stop, .end'), stop =>
  [stop.cx, stop.cy].every(it => 0 <= it.baseVal.value && it.baseVal.value <= 1000))).size == 2"""

# Gives the brightest channel of any pixel in the strip around a box.
BRIGHTEST = """(pen, box, strip) => {
  const left = Math.floor(box.left), top = Math.floor(box.top)
  const width = Math.ceil(box.right) - left, height = Math.ceil(box.bottom) - top
  pen.clearRect(left, top, width, height)
  const { data } = pen.getImageData(left - strip, top - strip, width + 2 * strip, height + 2 * strip)
  const isAlpha = at => at % 4 == 3
  return data.reduce((most, channel, at) => isAlpha(at) ? most : Math.max(most, channel), 0)
}"""


def is_drawn_on_desk(window):
    return window.look(BRIGHTEST, window.box(".sheet"), STRIP) > DESK


def push_pin_a_to_the_edge(window):
    window.run("document.querySelector('.pin').focus()")
    for kind in ["keyDown", "keyUp"] * 10:
        window.call("Input.dispatchKeyEvent", type=kind, key="ArrowLeft")


def faults_at(browser, width, height):
    window = Window(browser, browser.new_profile(), size=(width, height))
    window.visit()
    window.run(FIX_THE_SEED)

    # Nearly all of these cards' footprints are off the sheet.
    window.slide("Part of the way", 0)
    window.slide("Turn", 120)
    window.click("Same hop for all")
    window.click("Skip to the end")
    window.run("document.getAnimations().forEach(it => it.finish())")

    crossing, shown = 0, 0
    for _ in range(STRAYS):
        window.click("Next stray")
        crossing += window.run(CROSSES_THE_EDGE)
        shown += is_drawn_on_desk(window)
    if crossing < STRAYS / 2:
        yield f"At {width} pixels wide, only {crossing} of {STRAYS} trails cross the edge."
    if shown:
        yield f"At {width} pixels wide, {shown} of {STRAYS} trails show beyond the sheet."

    push_pin_a_to_the_edge(window)
    if not is_drawn_on_desk(window):
        yield f"At {width} pixels wide, a pin at the sheet's edge is cut off."


# These windows are tall enough to show the whole strip.
with browsing() as browser:
    faults = [*faults_at(browser, 1280, 680), *faults_at(browser, 390, 2000)]

if faults:
    sys.exit("\n".join(faults))
