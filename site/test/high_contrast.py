#!/usr/bin/env python3
"""Checks that a high-contrast theme hides no layer, anywhere on the screen.

Such a theme removes backgrounds. A page test can't turn one on, so this compares two screenshots.
"""
import functools
import http.server
import os
import pathlib
import shutil
import struct
import subprocess
import sys
import tempfile
import threading
import zlib

LAYERS = {"dough": "f7e6c1", "butter": "ffc91f", "chocolate": "552c19", "almond": "dd8462"}
WALL = "f7ead6"
WIDTH = 1280


def screenshot(address, *flags):
    names = [os.getenv("CHROME_PATH"), os.getenv("CHROME"), "chromium", "google-chrome"]
    chromium = next(name for name in names if name and shutil.which(name))
    with tempfile.TemporaryDirectory(ignore_cleanup_errors=True) as folder:
        picture = pathlib.Path(folder, "page.png")
        command = [
            chromium, "--headless", "--no-sandbox", f"--user-data-dir={folder}",
            f"--window-size={WIDTH},800", "--force-color-profile=srgb", "--virtual-time-budget=5000",
            f"--screenshot={picture}", *flags, address,
        ]
        subprocess.run(command, check=True, capture_output=True, timeout=120)
        return pixels_of(picture.read_bytes())


def pixels_of(png):
    width, height, depth, color_type = struct.unpack(">IIBB", png[16:26])
    assert (depth, color_type) == (8, 2), "the screenshot isn't 8-bit RGB"
    packed, at = b"", 8
    while at < len(png):
        size, kind = struct.unpack(">I4s", png[at : at + 8])
        if kind == b"IDAT":
            packed += png[at + 8 : at + 8 + size]
        at += size + 12

    # Each row is given a black pixel on its left, for the filters to start from.
    data, stride = zlib.decompress(packed), 3 * width + 1
    pixels, above = [], bytes(3 * width + 3)
    for y in range(height):
        row = bytearray(3) + data[y * stride + 1 : (y + 1) * stride]
        for i in range(3, len(row)):
            row[i] = (row[i] + predict(data[y * stride], row[i - 3], above[i], above[i - 3])) % 256
        pixels += [row[i : i + 3].hex() for i in range(3, len(row), 3)]
        above = row
    return pixels


def predict(filter_type, left, up, corner):
    if filter_type == 4:
        return min(left, up, corner, key=lambda near: abs(left + up - corner - near))
    return (0, left, up, (left + up) // 2)[filter_type]


handler = functools.partial(http.server.SimpleHTTPRequestHandler, directory=os.environ["SITE"])
server = http.server.ThreadingHTTPServer(("127.0.0.1", 0), handler)
threading.Thread(target=server.serve_forever, daemon=True).start()

address = f"http://127.0.0.1:{server.server_port}/?order=quilt"
usual, themed = screenshot(address), screenshot(address, "--force-high-contrast")
assert themed.count(WALL) < usual.count(WALL) / 100, "the theme wasn't applied"

# Slanted edges are smoothed a little differently under the theme, so this looks within them.
nearby = [down * WIDTH + across for down in (-1, 0, 1) for across in (-1, 0, 1)]
faults = []
for layer, color in LAYERS.items():
    painted = {at for at, pixel in enumerate(usual) if pixel == color}
    inner = [at for at in painted if all(at + step in painted for step in nearby)]
    left = sum(themed[at] == color for at in inner)
    if not 0 < left == len(inner):
        faults.append(f"{layer}: {left} of {len(inner)} pixels are left")
sys.exit("\n".join(faults) or None)
