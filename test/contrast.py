#!/usr/bin/env python3
"""Checks that the page's words can be read, in light and dark mode, as each message comes up.

It goes by a picture of the window, so it doesn't matter which style gave the words their color.
"""
import json
import sys

from chromium import Window, browsing

LEAST_CONTRAST = 4.5

# Words that aren't shown, a disabled button's, and the letters on the pins and the cards' faces.
EXEMPT = ".sr-only, :disabled, svg, .front b"

# Gives each run of words with its contrast. Its ground is the commonest color in its box, and its
# ink is the color there that's least like that.
MEASURE = """(pen, exempt) => {
  const linear = it => it <= 0.04045 ? it / 12.92 : ((it + 0.055) / 1.055) ** 2.4
  const luminance = color => [0.2126, 0.7152, 0.0722]
    .reduce((sum, share, i) => sum + share * linear((color >> 8 * i & 255) / 255), 0)
  const ratio = (a, b) => (Math.max(a, b) + 0.05) / (Math.min(a, b) + 0.05)
  const contrastIn = box => {
    const edges = [box.x, box.y, box.width, box.height].map(it => it * devicePixelRatio)
    const counts = new Map()
    for (const color of new Uint32Array(pen.getImageData(...edges).data.buffer))
      counts.set(color, (counts.get(color) ?? 0) + 1)
    const shades = [...counts].sort((a, b) => b[1] - a[1]).map(([color]) => luminance(color))
    return Math.max(...shades.map(shade => ratio(shade, shades[0])))
  }

  const found = [], range = new Range()
  const texts = document.createTreeWalker(document.body, NodeFilter.SHOW_TEXT)
  for (let text; text = texts.nextNode();) {
    range.selectNode(text)
    const [box] = range.getClientRects(), holder = text.parentElement
    if (!box || !/\\w/.test(text.data) || holder.closest(exempt)) continue

    // Covered words are left out, but the sheet's top layer is clear.
    const onTop = document.elementFromPoint(box.x + box.width / 2, box.y + box.height / 2)
    if (holder.contains(onTop) || onTop?.matches('.sheet > svg'))
      found.push([text.data, contrastIn(box)])
  }
  return found
}"""

faults = []


def read(window, message):
    """Waits for the page to show a message that begins with these words, and measures all."""
    window.wait_for(f"document.body.innerText.includes({json.dumps(message)})")
    for mode in ["light", "dark"]:
        window.call(
            "Emulation.setEmulatedMedia", features=[{"name": "prefers-color-scheme", "value": mode}]
        )
        window.run("document.getAnimations().forEach(it => it.finish())")
        found = window.look(MEASURE, EXEMPT)
        if not any(words.startswith(message) for words, _ in found):
            faults.append(f'In {mode} mode, "{message}" is out of sight.')
        for words, contrast in found:
            if contrast < LEAST_CONTRAST:
                faults.append(f'In {mode} mode, "{words}" has a contrast of {contrast:.2f}.')


def open_page(browser, query=""):
    window = Window(browser, browser.new_profile(), pixel_ratio=2)
    window.visit(query)

    # A slow machine mustn't lose a message before it has been measured.
    window.run("window.setTimeout = () => 0")
    return window


def play(window, answer, *steps):
    """A step is a control to click, or a slider and its notch."""
    for step in steps:
        window.click(step) if isinstance(step, str) else window.slide(*step)
    read(window, answer)


def dare(browser, answer, *changes):
    play(open_page(browser), answer, "Sketchbook", *changes, "Dare a friend")


def only_after_itself(card):
    return [f"Card {card}", *(f"{other} may follow" for other in "ABCD" if other != card)]


with browsing() as browser:
    dare(browser, "Link copied.")
    dare(browser, "Some footprints fall off the sheet", ("Part of the way", 0), ("Turn", 135))
    dare(browser, "One card is a dead end", *only_after_itself("A"), "A may follow")
    dare(browser, "These cards can draw a different", *only_after_itself("A"), *only_after_itself("B"))
    dare(browser, "Your friend's cards would match", "Remove", "Remove", "Remove")

    # A message stays on top of the help, where it might take other colors.
    window = open_page(browser, "?cards=4&dare=000c00")
    read(window, "That link isn't a puzzle.")
    play(window, "That link isn't a puzzle.", "How it works")

    window = open_page(browser)
    play(window, "Not yet", "Hint", "Skip to the end")
    play(window, "No card may follow A", *(f"{card} may follow" for card in "ABC"))
    window.run("Storage.prototype.setItem = () => { throw new DOMException('It is full.') }")
    play(window, "Your changes couldn't be saved", "Undo")
    play(window, "A match!", "Snowflake", ("Part of", 11), "Same hop", "Add a card", "Skip to")
    window.run("navigator.clipboard.writeText = () => Promise.reject(); document.execCommand = () => false")
    play(window, "Copy this link", "Sketchbook", "Dare a friend")
    play(window, "The flea draws a card at random", "How it works")

if faults:
    sys.exit("\n".join(dict.fromkeys(faults)))
