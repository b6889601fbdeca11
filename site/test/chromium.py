"""Serves the built site, and drives Chromium, for the scripts beside this file."""
import functools
import http.server
import json
import os
import shutil
import subprocess
import sys
import tempfile
import threading
import time

WIDTH = 1280

# Each button's name and its box, as JavaScript.
BUTTONS = """[...document.querySelectorAll('button')].map(button => ({
  name: button.ariaLabel ?? button.textContent, box: button.getBoundingClientRect().toJSON(), button
}))"""


class Tab:
    """A Chromium with nothing saved, which is driven by the DevTools protocol."""

    def __enter__(self):
        names = [os.getenv("CHROME_PATH"), os.getenv("CHROME"), "chromium", "google-chrome"]
        chromium = next(name for name in names if name and shutil.which(name))
        self.profile = tempfile.TemporaryDirectory(ignore_cleanup_errors=True)

        # Chromium reads commands from descriptor 3, and answers on 4.
        command = [
            "sh", "-c", 'exec "$@" 3<&0 4>&1 </dev/null >/dev/null 2>&1', "sh",
            chromium, "--headless", "--no-sandbox", f"--user-data-dir={self.profile.name}",
            "--force-color-profile=srgb", "--remote-debugging-pipe",
        ]
        self.process = subprocess.Popen(command, stdin=subprocess.PIPE, stdout=subprocess.PIPE)
        self.unread, self.session = b"", {}
        target = self.ask("Target.createTarget", url="about:blank")
        self.session = self.ask("Target.attachToTarget", flatten=True, **target)
        self.ask(
            "Emulation.setDeviceMetricsOverride",
            width=WIDTH, height=800, deviceScaleFactor=1, mobile=False,
        )
        return self

    def __exit__(self, *_):
        # Chromium quits when its pipe is closed.
        self.process.communicate(timeout=60)
        self.profile.cleanup()

    def ask(self, method, **params):
        request = {"id": 1, "method": method, "params": params, **self.session}
        self.process.stdin.write(json.dumps(request).encode() + b"\0")
        self.process.stdin.flush()
        while True:
            while b"\0" not in self.unread:
                self.unread += self.process.stdout.read1() or sys.exit("Chromium has stopped")
            message, self.unread = self.unread.split(b"\0", 1)
            reply = json.loads(message)
            if "id" in reply:
                assert "error" not in reply, reply
                return reply["result"]

    def run(self, script):
        reply = self.ask("Runtime.evaluate", expression=script, returnByValue=True)
        assert "exceptionDetails" not in reply, reply
        return reply["result"].get("value")

    def wait_for(self, condition):
        deadline = time.monotonic() + 60
        while not self.run(f"Boolean({condition})"):
            assert time.monotonic() < deadline, f"gave up waiting for {condition}"
            time.sleep(0.05)

    def open(self, query, theme=None):
        """`theme` is "light" or "dark" for a high-contrast one."""
        features = {"forced-colors": "active", "prefers-color-scheme": theme} if theme else {}
        self.ask(
            "Emulation.setEmulatedMedia",
            features=[{"name": name, "value": value} for name, value in features.items()],
        )
        self.ask("Page.navigate", url=f"http://127.0.0.1:{server.server_port}/?{query}")

    def press(self, name):
        """This moves neither the pointer nor the focus, which would light a button too."""
        self.run(f"{BUTTONS}.find(it => it.name == {json.dumps(name)}).button.click()")

    def boxes(self):
        return dict(self.run(f"{BUTTONS}.map(it => [it.name, it.box])"))


handler = functools.partial(http.server.SimpleHTTPRequestHandler, directory=os.environ["SITE"])
server = http.server.ThreadingHTTPServer(("127.0.0.1", 0), handler)
threading.Thread(target=server.serve_forever, daemon=True).start()
