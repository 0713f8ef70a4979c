"""Opens the built site in Chromium, for the scripts that do what a page test can't."""
import contextlib
import functools
import http.server
import json
import os
import shutil
import subprocess
import sys
import tempfile
import threading
import time

CHROMIUM = (
    os.environ.get("CHROME_PATH")
    or os.environ.get("CHROME")
    or next(filter(shutil.which, ["chromium", "chromium-browser", "google-chrome"]), None)
)

# This runs before the page. Every browser is dealt the same drafts, so that they can be compared.
PRELUDE = """
localStorage.clear();
let luck = 1;
const draw = () => luck = (Math.imul(luck, 1664525) + 1013904223) >>> 0;
Math.random = () => draw() / 2 ** 32;
crypto.getRandomValues = array => {
  const bytes = new Uint8Array(array.buffer, array.byteOffset, array.byteLength);
  bytes.forEach((_, i) => bytes[i] = draw() >>> 24);
  return array;
};

const all = (selector, within = document) => [...within.querySelectorAll(selector)];
const box = element => element.getBoundingClientRect();
const frame = () => new Promise(requestAnimationFrame);
const press = label => {
  all("button").find(it => it.textContent.trim() == label).click();
  return frame();
};
"""


def skip_if_missing():
    if not CHROMIUM:
        with open(os.environ["SKIP_FILE"], "w") as reason:
            reason.write("Chromium wasn't found")
        sys.exit()


class QuietHandler(http.server.SimpleHTTPRequestHandler):
    def log_message(self, *_):
        pass


def serve(folder):
    """Serves the folder until the script ends, and returns its address."""
    handler = functools.partial(QuietHandler, directory=folder)
    server = http.server.ThreadingHTTPServer(("127.0.0.1", 0), handler)
    threading.Thread(target=server.serve_forever, daemon=True).start()
    return f"http://127.0.0.1:{server.server_port}/"


class Tab:
    """Speaks Chromium's DevTools protocol over a pipe."""

    def __init__(self, process, helpers):
        self.process, self.unread, self.last_id, self.session = process, b"", 0, {}
        target = self.call("Target.createTarget", url="about:blank")
        self.session = self.call("Target.attachToTarget", flatten=True, **target)
        self.call("Page.enable")
        self.call("Page.addScriptToEvaluateOnNewDocument", source=PRELUDE + helpers)

    def call(self, method, **params):
        self.last_id += 1
        request = {"id": self.last_id, "method": method, "params": params, **self.session}
        self.process.stdin.write(json.dumps(request).encode() + b"\0")
        self.process.stdin.flush()
        while True:
            while b"\0" not in self.unread:
                self.unread += self.process.stdout.read1() or sys.exit("Chromium has stopped")
            text, self.unread = self.unread.split(b"\0", 1)
            reply = json.loads(text)
            if reply.get("id") == self.last_id:
                assert "result" in reply and "exceptionDetails" not in reply["result"], reply
                return reply["result"]

    def run(self, code):
        reply = self.call("Runtime.evaluate", expression=code, returnByValue=True, awaitPromise=True)
        return reply["result"].get("value")

    def open(self, address, width, height):
        """A window of under 1000 pixels is a phone's."""
        self.call("Page.navigate", url="about:blank")
        self.call(
            "Emulation.setDeviceMetricsOverride",
            width=width, height=height, deviceScaleFactor=1, mobile=width < 1000,
        )
        self.call("Page.navigate", url=address)
        deadline = time.monotonic() + 30
        while not self.run("document.querySelector('.specimen') != null"):
            assert time.monotonic() < deadline, "the page didn't load"
            time.sleep(0.02)

    def press(self, label):
        self.run(f"press({json.dumps(label)})")


@contextlib.contextmanager
def open_tab(helpers="", flags=()):
    """`helpers` is JavaScript to run before each page, and `flags` are for Chromium."""
    with tempfile.TemporaryDirectory(ignore_cleanup_errors=True) as profile:
        command = [
            "sh", "-c", 'exec "$@" 3<&0 4>&1 >/dev/null 2>&1', "sh",
            CHROMIUM, "--headless", "--no-sandbox", "--hide-scrollbars", "--remote-debugging-pipe",
            f"--user-data-dir={profile}", *flags,
        ]

        # Chromium stops when its pipe is closed.
        with subprocess.Popen(command, stdin=subprocess.PIPE, stdout=subprocess.PIPE) as process:
            yield Tab(process, helpers)
