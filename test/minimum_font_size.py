#!/usr/bin/env python3
"""Plays the built site in Chromium with a minimum font size, which a page test can't set."""
import concurrent.futures
import contextlib
import functools
import http.server
import json
import os
import shutil
import subprocess
import sys
import tempfile
import threading
import time

MINIMUMS = [16, 18, 20, 24]
WIDTHS = [320, 390, 760, 932, 1024, 1280]

# The typed and printed copies' sizes in windows of these widths, with no minimum.
USUAL_SIZES = {1280: (18.6, 20.1), 1024: (16.0, 17.3), 390: (16.7, 16.7)}

CHROMIUM = (
    os.environ.get("CHROME_PATH")
    or os.environ.get("CHROME")
    or next(filter(shutil.which, ["chromium", "chromium-browser", "google-chrome"]), None)
)

# This runs before the page. Every browser is dealt the same drafts, so that they can be compared.
HELPERS = """
localStorage.clear();
let luck = 1;
const draw = () => luck = (Math.imul(luck, 1664525) + 1013904223) >>> 0;
Math.random = () => draw() / 2 ** 32;
crypto.getRandomValues = array => {
  const bytes = new Uint8Array(array.buffer, array.byteOffset, array.byteLength);
  bytes.forEach((_, i) => bytes[i] = draw() >>> 24);
  return array;
};

const all = (selector, within = document) => [...within.querySelectorAll(selector)];
const box = element => element.getBoundingClientRect();
const frame = () => new Promise(requestAnimationFrame);
const press = label => {
  all("button").find(it => it.textContent.trim() == label).click();
  return frame();
};

const readLines = () => {
  // A review's stamp is wider than a small phone while it's coming down.
  for (const stamp of all(".stamp")) stamp.getAnimations().forEach(it => it.finish());
  scrollTo(1e6, scrollY);
  const reach = scrollX + document.documentElement.clientWidth;
  scrollTo(0, scrollY);
  return all(".line").map(line => {
    const words = all(".word > span", line);
    const [left, right] = [box(words[0]).left, box(words.at(-1)).right];
    const isWithin = it => box(it).left - 1 <= left && right <= box(it).right + 1;
    return {
      text: words.map(it => it.textContent).join(" "),
      size: parseFloat(getComputedStyle(words[0]).fontSize),
      fits: [".measure", ".passage, .slip"].every(it => isWithin(line.closest(it))),
      is_specimen: line.closest(".specimen") != null,
      is_in_reach: 0 <= left && right <= reach,
      scrolls_sideways: reach > document.documentElement.clientWidth,
    };
  });
};

const isButtonLast = () =>
  all("footer").every(bar => all(".line").every(line => box(line).bottom <= box(bar).top));

// Goes eight words into the last article, by the right arrow.
const keysKeepInSight = async () => {
  all(".word", all(".lines").at(-1))[0].focus();
  for (let i = 0; i < 8; i++) {
    const keydown = new KeyboardEvent("keydown", { key: "ArrowRight", bubbles: true });
    document.activeElement.dispatchEvent(keydown);
    await new Promise(setTimeout);
    const { left, right } = box(document.activeElement);
    if (left < -1 || right > innerWidth + 1) return false;
  }
  return true;
};

// Marks each word of the last line and rubs it out, at the foot of the page.
const staysStill = async () => {
  scrollTo(0, 1e6);
  const line = all(".line").at(-1);
  const before = JSON.stringify(box(line));
  for (const word of all(".word", line).flatMap(it => [it, it])) {
    word.click();
    await new Promise(setTimeout);
    if (JSON.stringify(box(line)) != before) return false;
  }
  scrollTo(0, 0);
  return true;
};
"""


class QuietHandler(http.server.SimpleHTTPRequestHandler):
    def log_message(self, *_):
        pass


SERVER = http.server.ThreadingHTTPServer(
    ("127.0.0.1", 0), functools.partial(QuietHandler, directory=os.environ["SITE"])
)


class Tab:
    """Speaks Chromium's DevTools protocol over a pipe."""

    def __init__(self, process):
        self.process, self.unread, self.last_id, self.session = process, b"", 0, {}
        target = self.call("Target.createTarget", url="about:blank")
        self.session = self.call("Target.attachToTarget", flatten=True, **target)
        self.call("Page.enable")
        self.call("Page.addScriptToEvaluateOnNewDocument", source=HELPERS)

    def call(self, method, **params):
        self.last_id += 1
        request = {"id": self.last_id, "method": method, "params": params, **self.session}
        self.process.stdin.write(json.dumps(request).encode() + b"\0")
        self.process.stdin.flush()
        while True:
            while b"\0" not in self.unread:
                self.unread += self.process.stdout.read1() or sys.exit("Chromium has stopped")
            text, self.unread = self.unread.split(b"\0", 1)
            reply = json.loads(text)
            if reply.get("id") == self.last_id:
                assert "result" in reply and "exceptionDetails" not in reply["result"], reply
                return reply["result"]

    def run(self, code):
        reply = self.call("Runtime.evaluate", expression=code, returnByValue=True, awaitPromise=True)
        return reply["result"].get("value")

    def open(self, width):
        """A window of under 1000 pixels is a phone's."""
        self.call("Page.navigate", url="about:blank")
        self.call(
            "Emulation.setDeviceMetricsOverride",
            width=width, height=700, deviceScaleFactor=1, mobile=width < 1000,
        )
        self.call("Page.navigate", url=f"http://127.0.0.1:{SERVER.server_port}/")
        deadline = time.monotonic() + 30
        while not self.run("document.querySelector('.specimen') != null"):
            assert time.monotonic() < deadline, "the page didn't load"
            time.sleep(0.02)

    def press(self, label):
        self.run(f"press({json.dumps(label)})")


@contextlib.contextmanager
def browser(minimum):
    with tempfile.TemporaryDirectory(ignore_cleanup_errors=True) as profile:
        command = [
            "sh", "-c", 'exec "$@" 3<&0 4>&1 >/dev/null 2>&1', "sh",
            CHROMIUM, "--headless", "--no-sandbox", "--hide-scrollbars", "--remote-debugging-pipe",
            f"--user-data-dir={profile}", f"--blink-settings=minimumFontSize={minimum}",
        ]

        # Chromium stops when its pipe is closed.
        with subprocess.Popen(command, stdin=subprocess.PIPE, stdout=subprocess.PIPE) as process:
            yield Tab(process)


def play(tab, width):
    """Returns the specimen's lines, then those of a summit and two exercises, as they're read and
    as they're corrected."""
    tab.open(width)
    try_marking(tab, width)
    lines = tab.run("readLines()")
    for buttons, count in [(["Open the summit"], 6), (["Night school", "Begin the lesson"], 2)]:
        for label in buttons:
            tab.press(label)
        try_marking(tab, width)
        for label in ["They agree: sign", "Carry on"] * count:
            assert tab.run("isButtonLast()"), f"at {width} wide, the button comes before a line"
            lines += tab.run("readLines()")
            tab.press(label)
    return lines


def try_marking(tab, width):
    assert tab.run("keysKeepInSight()"), f"at {width} wide, the keys leave a word out of sight"
    assert tab.run("staysStill()"), f"at {width} wide, a mark moves the page"


def play_at_each_width(minimum):
    with browser(minimum) as tab:
        return {width: play(tab, width) for width in WIDTHS}


def main():
    if not CHROMIUM:
        with open(os.environ["SKIP_FILE"], "w") as reason:
            reason.write("Chromium wasn't found")
        return

    threading.Thread(target=SERVER.serve_forever, daemon=True).start()

    with concurrent.futures.ThreadPoolExecutor() as pool:
        usual, *enlarged = pool.map(play_at_each_width, [0] + MINIMUMS)

    for width, lines in usual.items():
        assert not any(it["scrolls_sideways"] for it in lines), f"it scrolls sideways at {width}"
    for width, sizes in USUAL_SIZES.items():
        found = {round(it["size"], 1) for it in usual[width] if not it["is_specimen"]}
        assert found == set(sizes), f"the sizes at {width} are {found}"

    for minimum, played in zip(MINIMUMS, enlarged):
        for width, lines in played.items():
            where = f"with a minimum of {minimum} at {width} wide"
            bad = [it for it in lines if not (it["fits"] and it["is_in_reach"])]
            assert not bad, f"{where}, {len(bad)} of {len(lines)} lines overran, as {bad[0]} did"
            assert min(it["size"] for it in lines) >= minimum, f"{where}, the type is smaller"
            is_usual = [it["text"] for it in lines] == [it["text"] for it in usual[width]]
            assert is_usual, f"{where}, the lines break elsewhere"


main()
