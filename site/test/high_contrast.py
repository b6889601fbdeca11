#!/usr/bin/env python3
"""Checks that a high-contrast theme hides no layer, anywhere on the screen, and no hint's light.

Such a theme removes backgrounds. A page test can't turn one on, so this compares screenshots.
"""
import base64
import functools
import http.server
import json
import os
import shutil
import struct
import subprocess
import sys
import tempfile
import threading
import time
import zlib

LAYERS = {"dough": "f7e6c1", "butter": "ffc91f", "chocolate": "552c19", "almond": "dd8462"}
WALL = "f7ead6"
WIDTH = 1280

# Each button's name and its box, as JavaScript.
BUTTONS = """[...document.querySelectorAll('button')].map(button => ({
  name: button.ariaLabel ?? button.textContent, box: button.getBoundingClientRect().toJSON(), button
}))"""


class Tab:
    """A Chromium with nothing saved, which is driven by the DevTools protocol."""

    def __enter__(self):
        names = [os.getenv("CHROME_PATH"), os.getenv("CHROME"), "chromium", "google-chrome"]
        chromium = next(name for name in names if name and shutil.which(name))
        self.profile = tempfile.TemporaryDirectory(ignore_cleanup_errors=True)

        # Chromium reads commands from descriptor 3, and answers on 4.
        command = [
            "sh", "-c", 'exec "$@" 3<&0 4>&1 </dev/null >/dev/null 2>&1', "sh",
            chromium, "--headless", "--no-sandbox", f"--user-data-dir={self.profile.name}",
            "--force-color-profile=srgb", "--remote-debugging-pipe",
        ]
        self.process = subprocess.Popen(command, stdin=subprocess.PIPE, stdout=subprocess.PIPE)
        self.unread, self.session = b"", {}
        target = self.ask("Target.createTarget", url="about:blank")
        self.session = self.ask("Target.attachToTarget", flatten=True, **target)
        self.ask(
            "Emulation.setDeviceMetricsOverride",
            width=WIDTH, height=800, deviceScaleFactor=1, mobile=False,
        )
        return self

    def __exit__(self, *_):
        # Chromium quits when its pipe is closed.
        self.process.communicate(timeout=60)
        self.profile.cleanup()

    def ask(self, method, **params):
        request = {"id": 1, "method": method, "params": params, **self.session}
        self.process.stdin.write(json.dumps(request).encode() + b"\0")
        self.process.stdin.flush()
        while True:
            while b"\0" not in self.unread:
                self.unread += self.process.stdout.read1() or sys.exit("Chromium has stopped")
            message, self.unread = self.unread.split(b"\0", 1)
            reply = json.loads(message)
            if "id" in reply:
                assert "error" not in reply, reply
                return reply["result"]

    def run(self, script):
        reply = self.ask("Runtime.evaluate", expression=script, returnByValue=True)
        assert "exceptionDetails" not in reply, reply
        return reply["result"].get("value")

    def wait_for(self, condition):
        deadline = time.monotonic() + 60
        while not self.run(f"Boolean({condition})"):
            assert time.monotonic() < deadline, f"gave up waiting for {condition}"
            time.sleep(0.05)

    def open(self, order, theme=None):
        """`theme` is "light" or "dark" for a high-contrast one."""
        features = {"forced-colors": "active", "prefers-color-scheme": theme} if theme else {}
        self.ask(
            "Emulation.setEmulatedMedia",
            features=[{"name": name, "value": value} for name, value in features.items()],
        )
        self.ask("Page.navigate", url=f"http://127.0.0.1:{server.server_port}/?order={order}")

    def press(self, name):
        """This moves neither the pointer nor the focus, which would light a button too."""
        self.run(f"{BUTTONS}.find(it => it.name == {json.dumps(name)}).button.click()")

    def boxes(self):
        return dict(self.run(f"{BUTTONS}.map(it => [it.name, it.box])"))

    def screenshot(self):
        # The arrows are drawn only while the sheet is at rest.
        self.wait_for("document.querySelector('.handle') && !document.getAnimations().length")
        picture = self.ask("Page.captureScreenshot", optimizeForSpeed=True)
        return pixels_of(base64.b64decode(picture["data"]))


def pixels_of(png):
    width, height, depth, color_type = struct.unpack(">IIBB", png[16:26])
    assert (depth, color_type) == (8, 2), "the screenshot isn't 8-bit RGB"
    packed, at = b"", 8
    while at < len(png):
        size, kind = struct.unpack(">I4s", png[at : at + 8])
        if kind == b"IDAT":
            packed += png[at + 8 : at + 8 + size]
        at += size + 12

    # Each row is given a black pixel on its left, for the filters to start from.
    data, stride = zlib.decompress(packed), 3 * width + 1
    pixels, above = [], bytes(3 * width + 3)
    for y in range(height):
        row = bytearray(3) + data[y * stride + 1 : (y + 1) * stride]
        for i in range(3, len(row)):
            row[i] = (row[i] + predict(data[y * stride], row[i - 3], above[i], above[i - 3])) % 256
        pixels += [row[i : i + 3].hex() for i in range(3, len(row), 3)]
        above = row
    return pixels


def predict(filter_type, left, up, corner):
    if filter_type == 4:
        return min(left, up, corner, key=lambda near: abs(left + up - corner - near))
    return (0, left, up, (left + up) // 2)[filter_type]


def screenshot_of(order, theme=None):
    with Tab() as tab:
        tab.open(order, theme)
        return tab.screenshot()


def hidden_layers(theme):
    usual, themed = screenshot_of("quilt"), screenshot_of("quilt", theme)
    assert themed.count(WALL) < usual.count(WALL) / 100, "the theme wasn't applied"

    # Slanted edges are smoothed a little differently under the theme, so this looks within them.
    nearby = [down * WIDTH + across for down in (-1, 0, 1) for across in (-1, 0, 1)]
    for layer, color in LAYERS.items():
        painted = {at for at, pixel in enumerate(usual) if pixel == color}
        inner = [at for at in painted if all(at + step in painted for step in nearby)]
        left = sum(themed[at] == color for at in inner)
        if not 0 < left == len(inner):
            yield f"{layer}: {left} of {len(inner)} pixels are left"


def stands_out(box, before, after):
    """Whether a quarter of the box has changed to a very different color."""
    inside = [
        y * WIDTH + x
        for y in range(round(box["top"]), round(box["bottom"]))
        for x in range(round(box["left"]), round(box["right"]))
    ]
    return sum(distance(before[at], after[at]) >= 128 for at in inside) > len(inside) / 4


def distance(color, other):
    return max(abs(a - b) for a, b in zip(bytes.fromhex(color), bytes.fromhex(other)))


def unlit_hints(theme):
    with Tab() as tab:
        tab.open("baton", theme)
        for made, hinted in [("0 moves", "Fold over the back row"), ("1 move", "Roll")]:
            tab.wait_for(f"document.querySelector('.moves')?.textContent == '{made}'")
            before = tab.screenshot()
            assert before.count(WALL) < len(before) / 100, "the theme wasn't applied"
            tab.press("Hint")
            tab.wait_for("document.querySelector('.hinted')")
            after = tab.screenshot()
            lit = [name for name, box in tab.boxes().items() if stands_out(box, before, after)]
            if lit != [hinted]:
                yield f"the hint should light just {hinted!r}, but it lights {lit}"
            tab.press(hinted)


handler = functools.partial(http.server.SimpleHTTPRequestHandler, directory=os.environ["SITE"])
server = http.server.ThreadingHTTPServer(("127.0.0.1", 0), handler)
threading.Thread(target=server.serve_forever, daemon=True).start()

faults = [
    f"{theme}: {fault}"
    for theme in ("light", "dark")
    for fault in [*hidden_layers(theme), *unlit_hints(theme)]
]
sys.exit("\n".join(faults) or None)
