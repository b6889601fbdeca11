#!/usr/bin/env python3
"""Checks that a high-contrast theme hides no layer, anywhere on the screen, and no hint's light.

Such a theme removes backgrounds. A page test can't turn one on, so this compares screenshots.
"""
import base64
import struct
import sys
import zlib

sys.dont_write_bytecode = True
from chromium import WIDTH, Tab

LAYERS = {"dough": "f7e6c1", "butter": "ffc91f", "chocolate": "552c19", "almond": "dd8462"}
WALL = "f7ead6"


def screenshot(tab):
    # The arrows are drawn only while the sheet is at rest.
    tab.wait_for("document.querySelector('.handle') && !document.getAnimations().length")
    picture = tab.ask("Page.captureScreenshot", optimizeForSpeed=True)
    return pixels_of(base64.b64decode(picture["data"]))


def pixels_of(png):
    width, height, depth, color_type = struct.unpack(">IIBB", png[16:26])
    assert (depth, color_type) == (8, 2), "the screenshot isn't 8-bit RGB"
    packed, at = b"", 8
    while at < len(png):
        size, kind = struct.unpack(">I4s", png[at : at + 8])
        if kind == b"IDAT":
            packed += png[at + 8 : at + 8 + size]
        at += size + 12

    # Each row is given a black pixel on its left, for the filters to start from.
    data, stride = zlib.decompress(packed), 3 * width + 1
    pixels, above = [], bytes(3 * width + 3)
    for y in range(height):
        row = bytearray(3) + data[y * stride + 1 : (y + 1) * stride]
        for i in range(3, len(row)):
            row[i] = (row[i] + predict(data[y * stride], row[i - 3], above[i], above[i - 3])) % 256
        pixels += [row[i : i + 3].hex() for i in range(3, len(row), 3)]
        above = row
    return pixels


def predict(filter_type, left, up, corner):
    if filter_type == 4:
        return min(left, up, corner, key=lambda near: abs(left + up - corner - near))
    return (0, left, up, (left + up) // 2)[filter_type]


def screenshot_of(order, theme=None):
    with Tab() as tab:
        tab.open(f"order={order}", theme)
        return screenshot(tab)


def hidden_layers(theme):
    usual, themed = screenshot_of("quilt"), screenshot_of("quilt", theme)
    assert themed.count(WALL) < usual.count(WALL) / 100, "the theme wasn't applied"

    # Slanted edges are smoothed a little differently under the theme, so this looks within them.
    nearby = [down * WIDTH + across for down in (-1, 0, 1) for across in (-1, 0, 1)]
    for layer, color in LAYERS.items():
        painted = {at for at, pixel in enumerate(usual) if pixel == color}
        inner = [at for at in painted if all(at + step in painted for step in nearby)]
        left = sum(themed[at] == color for at in inner)
        if not 0 < left == len(inner):
            yield f"{layer}: {left} of {len(inner)} pixels are left"


def stands_out(box, before, after):
    """Whether a quarter of the box has changed to a very different color."""
    inside = [
        y * WIDTH + x
        for y in range(round(box["top"]), round(box["bottom"]))
        for x in range(round(box["left"]), round(box["right"]))
    ]
    return sum(distance(before[at], after[at]) >= 128 for at in inside) > len(inside) / 4


def distance(color, other):
    return max(abs(a - b) for a, b in zip(bytes.fromhex(color), bytes.fromhex(other)))


def unlit_hints(theme):
    with Tab() as tab:
        tab.open("order=baton", theme)
        for made, hinted in [("0 moves", "Fold over the back row"), ("1 move", "Roll")]:
            tab.wait_for(f"document.querySelector('.moves')?.textContent == '{made}'")
            before = screenshot(tab)
            assert before.count(WALL) < len(before) / 100, "the theme wasn't applied"
            tab.press("Hint")
            tab.wait_for("document.querySelector('.hinted')")
            after = screenshot(tab)
            lit = [name for name, box in tab.boxes().items() if stands_out(box, before, after)]
            if lit != [hinted]:
                yield f"the hint should light just {hinted!r}, but it lights {lit}"
            tab.press(hinted)


faults = [
    f"{theme}: {fault}"
    for theme in ("light", "dark")
    for fault in [*hidden_layers(theme), *unlit_hints(theme)]
]
sys.exit("\n".join(faults) or None)
