#!/usr/bin/env python3
"""Looks at pictures of the page, to check that no trail is drawn beyond the sheet's edge.

A page test can't see what's painted outside a canvas. Any trail that leaves the sheet has to cross
the strip of desk around it, which is dark, while a trail is edged in the paper's color. A pin at the
edge stays whole, so that should show on the strip.
"""
import re
import struct
import subprocess
import sys
import zlib
from pathlib import Path

STRAYS = 20
STRIP = 8

# No channel of the desk's color is brighter than this (site/style.css).
DESK = 0x48

# Nearly all of these cards' footprints are off the sheet.
WILD_TRIANGLE = """tab.type("Part of the way", "0"); tab.type("Turn", "120");
tab.click("Same hop for all"); tab.click("Skip to the end")""".replace("\n", " ")


def rows_of(path, columns, count):
    """The top left corner of a PNG with 8 bits to a channel, and the bytes in each pixel."""
    data, at, packed = path.read_bytes(), 8, b""
    while at < len(data):
        size, kind = struct.unpack(">I4s", data[at : at + 8])
        if kind == b"IDAT":
            packed += data[at + 8 : at + 8 + size]
        at += size + 12

    width, _, _, color = struct.unpack(">IIBB", data[16:26])
    step = {2: 3, 6: 4}[color]
    raw, rows, above = zlib.decompress(packed), [], bytearray(step * (columns + 1))
    for y in range(count):
        start = y * (step * width + 1)
        method, row = raw[start], bytearray(step) + raw[start + 1 : start + 1 + step * columns]
        for i in range(step, len(row)):
            left, up, corner = row[i - step], above[i], above[i - step]
            if method < 4:
                guess = (0, left, up, (left + up) // 2)[method]
            elif up == corner:
                guess = left
            else:
                guess = min((left, up, corner), key=lambda it: abs(left + up - corner - it))
            row[i] = (row[i] + guess) % 256
        rows.append(row[step:])
        above = row
    return rows, step


def is_drawn_on_desk(path, box):
    x, y, size = box
    left, top, right, bottom = int(x), int(y), int(x + size + 0.999), int(y + size + 0.999)
    rows, step = rows_of(path, right + STRIP, bottom + STRIP)
    strip = [
        row[step * (left - STRIP) : step * left] + row[step * right :]
        if top <= down < bottom
        else row[step * (left - STRIP) :]
        for down, row in enumerate(rows)
        if down >= top - STRIP
    ]
    return any(max(row[channel::step]) > DESK for row in strip for channel in range(3))


def check(width, height):
    name = f"overdraw-{width}"
    steps = (
        f'tab = open_tab("/"); tab.resize({width}, {height}); {WILD_TRIANGLE}; wait(1s); '
        f'for i in 0..{STRAYS} {{ tab.click("Next stray"); tab.screenshot("{name}-{{i}}") }}; '
        'for _ in 0..2 { tab.press_in("Pin A", "shift+left") }; '
        f'tab.screenshot("{name}-pin"); '
        'tab.bounding_box(css(".sheet"))\n'
    )
    said = subprocess.run(
        ["stet", "eval", "site/src/app.stet"], input=steps, text=True, capture_output=True
    )
    box = re.search(r"x: ([\d.]+), y: ([\d.]+), width: ([\d.]+)", said.stdout)
    if not box:
        sys.exit(said.stdout + said.stderr)

    box = [float(number) for number in box.groups()]
    pictures = [Path(f"tmp/screenshots/{name}-{i}.png") for i in range(STRAYS)]
    if count := sum(is_drawn_on_desk(picture, box) for picture in pictures):
        sys.exit(f"At {width} pixels wide, {count} of {STRAYS} trails show beyond the sheet.")
    if not is_drawn_on_desk(Path(f"tmp/screenshots/{name}-pin.png"), box):
        sys.exit(f"At {width} pixels wide, a pin at the sheet's edge is cut off.")


# These windows are tall enough that nothing scrolls.
check(1280, 680)
check(390, 2000)
