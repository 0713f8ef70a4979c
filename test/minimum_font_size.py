#!/usr/bin/env python3
"""Plays the built site in Chromium with a minimum font size, which a page test can't set."""
import concurrent.futures
import os
import sys

sys.dont_write_bytecode = True
from lib import chromium

MINIMUMS = [16, 18, 20, 24]
WIDTHS = [320, 390, 760, 932, 1024, 1280]

# The typed and printed copies' sizes in windows of these widths, with no minimum.
USUAL_SIZES = {1280: (18.6, 20.1), 1024: (16.0, 17.3), 390: (16.7, 16.7)}

SITE = chromium.serve(os.environ["SITE"])

HELPERS = """
const readLines = () => {
  // A review's stamp is wider than a small phone while it's coming down.
  for (const stamp of all(".stamp")) stamp.getAnimations().forEach(it => it.finish());
  scrollTo(1e6, scrollY);
  const reach = scrollX + document.documentElement.clientWidth;
  scrollTo(0, scrollY);
  return all(".line").map(line => {
    const words = all(".word > span", line);
    const [left, right] = [box(words[0]).left, box(words.at(-1)).right];
    const isWithin = it => box(it).left - 1 <= left && right <= box(it).right + 1;
    return {
      text: words.map(it => it.textContent).join(" "),
      size: parseFloat(getComputedStyle(words[0]).fontSize),
      fits: [".measure", ".passage, .slip"].every(it => isWithin(line.closest(it))),
      is_specimen: line.closest(".specimen") != null,
      is_in_reach: 0 <= left && right <= reach,
      scrolls_sideways: reach > document.documentElement.clientWidth,
    };
  });
};

const isButtonLast = () =>
  all("footer").every(bar => all(".line").every(line => box(line).bottom <= box(bar).top));

// Goes eight words into the last article, by the right arrow.
const keysKeepInSight = async () => {
  all(".word", all(".lines").at(-1))[0].focus();
  for (let i = 0; i < 8; i++) {
    const keydown = new KeyboardEvent("keydown", { key: "ArrowRight", bubbles: true });
    document.activeElement.dispatchEvent(keydown);
    await new Promise(setTimeout);
    const { left, right } = box(document.activeElement);
    if (left < -1 || right > innerWidth + 1) return false;
  }
  return true;
};

// Marks each word of the last line and rubs it out, at the foot of the page.
const staysStill = async () => {
  scrollTo(0, 1e6);
  const line = all(".line").at(-1);
  const before = JSON.stringify(box(line));
  for (const word of all(".word", line).flatMap(it => [it, it])) {
    word.click();
    await new Promise(setTimeout);
    if (JSON.stringify(box(line)) != before) return false;
  }
  scrollTo(0, 0);
  return true;
};
"""


def play(tab, width):
    """Returns the specimen's lines, then those of a summit and two exercises, as they're read and
    as they're corrected."""
    tab.open(SITE, width, 700)
    try_marking(tab, width)
    lines = tab.run("readLines()")
    for buttons, count in [(["Open the summit"], 6), (["Night school", "Begin the lesson"], 2)]:
        for label in buttons:
            tab.press(label)
        try_marking(tab, width)
        for label in ["They agree: sign", "Carry on"] * count:
            assert tab.run("isButtonLast()"), f"at {width} wide, the button comes before a line"
            lines += tab.run("readLines()")
            tab.press(label)
    return lines


def try_marking(tab, width):
    assert tab.run("keysKeepInSight()"), f"at {width} wide, the keys leave a word out of sight"
    assert tab.run("staysStill()"), f"at {width} wide, a mark moves the page"


def play_at_each_width(minimum):
    with chromium.open_tab(HELPERS, [f"--blink-settings=minimumFontSize={minimum}"]) as tab:
        return {width: play(tab, width) for width in WIDTHS}


def main():
    chromium.skip_if_missing()
    with concurrent.futures.ThreadPoolExecutor() as pool:
        usual, *enlarged = pool.map(play_at_each_width, [0] + MINIMUMS)

    for width, lines in usual.items():
        assert not any(it["scrolls_sideways"] for it in lines), f"it scrolls sideways at {width}"
    for width, sizes in USUAL_SIZES.items():
        found = {round(it["size"], 1) for it in usual[width] if not it["is_specimen"]}
        assert found == set(sizes), f"the sizes at {width} are {found}"

    for minimum, played in zip(MINIMUMS, enlarged):
        for width, lines in played.items():
            where = f"with a minimum of {minimum} at {width} wide"
            bad = [it for it in lines if not (it["fits"] and it["is_in_reach"])]
            assert not bad, f"{where}, {len(bad)} of {len(lines)} lines overran, as {bad[0]} did"
            assert min(it["size"] for it in lines) >= minimum, f"{where}, the type is smaller"
            is_usual = [it["text"] for it in lines] == [it["text"] for it in usual[width]]
            assert is_usual, f"{where}, the lines break elsewhere"


main()
