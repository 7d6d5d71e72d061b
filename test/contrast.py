#!/usr/bin/env python3
"""Looks at season 1 in light and dark contrast themes, which a page test can't turn on."""
import re
import sys

sys.dont_write_bytecode = True
from support.chromium import open_tab


def luminance(color):
    parts = [it / 255 for it in color]
    red, green, blue = [it / 12.92 if it <= 0.04045 else ((it + 0.055) / 1.055) ** 2.4 for it in parts]
    return 0.2126 * red + 0.7152 * green + 0.0722 * blue


def contrast(colors):
    """WCAG's ratio between the lightest and the darkest of these."""
    levels = [luminance(color) for color in colors]
    return (max(levels) + 0.05) / (min(levels) + 0.05)


def is_near(color, other):
    return all(abs(a - b) <= 3 for a, b in zip(color, other))


def centers(tab, selector):
    return [
        tab.pixels(box["x"] + box["width"] / 2, box["y"] + box["height"] / 2)[0]
        for box in tab.boxes(selector)
    ]


def share_filled(tab, box, color):
    line = tab.pixels(box["x"], box["y"] + box["height"] / 2, box["width"])
    return sum(is_near(pixel, color) for pixel in line) / len(line)


def color_of(tab, selector, name):
    [text] = set(tab.each(selector, f"it => getComputedStyle(it).{name}"))
    return [int(it) for it in re.findall(r"\d+", text)]


def unreadable_words(tab, selector):
    pieces = tab.each(f":is({selector}), :is({selector}) *", """it => [...it.childNodes]
      .filter(node => node.nodeType == Node.TEXT_NODE && node.data.trim())
      .map(node => {
        const range = new Range()
        range.selectNode(node)
        const {x, y, width, height} = range.getBoundingClientRect()
        return [node.data, [x, y + 3, width, height - 6]]
      })""")
    pieces = sum(pieces, [])
    assert pieces, f"{selector} has no words"
    return [f"“{text}” can't be read" for text, box in pieces if contrast(tab.pixels(*box)) < 4.5]


def row(name):
    return f"[aria-label='Row {name}']"


def mistakes_in_wash_job(tab, theme):
    tab.visit(theme, is_forced=True)
    tab.press("Wash E3–E6 by hand")
    tab.take_picture()
    stubborn = color_of(tab, ".dot.lit", "fill")
    for name in tab.each(".strip .name", "it => it.textContent"):
        lit = sum(is_near(cell, stubborn) for cell in centers(tab, f"{row(name)} .cell"))
        if lit != (13 if name in ["E3", "E4", "E5", "E6"] else 0):
            yield f"{name} has {lit} lit cells"

    if not is_near(centers(tab, f"{row('B3')} .cell")[0], centers(tab, f"{row('B4')} .cell")[0]):
        yield "B3 is filled differently from B4, though neither is selected"
    yield from unreadable_words(tab, f"{row('B3')}, .job[aria-pressed=true]")

    shares = [28 / 143, 0, 0, 12 / 123, 12 / 127, 0]
    for box, share in zip(tab.boxes(".chart-robot .stack-bar"), shares, strict=True):
        if abs(share_filled(tab, box, stubborn) - share) > (0.02 if share else 0):
            yield f"a robot's bar isn't {share:.0%} full"

    [paper] = tab.pixels(2, tab.boxes(".crew")[0]["y"])
    if sum(contrast([bar, paper]) > 2 for bar in centers(tab, ".job .track > span")) != 6:
        yield "a job has no bar"

    [strip], [words] = tab.boxes(".clues .stack-bar"), tab.boxes(".clue strong")
    if share_filled(tab, strip, stubborn) < 0.99:
        yield "the strip hasn't the color of the lit dots"
    if not is_near(tab.pixels(words["x"] - 13, words["y"] + words["height"] / 2)[0], stubborn):
        yield "the key for “Stubborn patch” hasn't the color of the lit dots"

    # Dust is sandy and glass is blue. This looks to the left of each row's figure.
    tab.press("Day by day")
    tab.take_picture()
    [dusty], [clean] = [
        tab.pixels(box["x"] + 4, box["y"] + 4)
        for box in tab.boxes(f"{row('D1')} .dust") + tab.boxes(f"{row('B4')} .dust")
    ]
    if (dusty[0] - dusty[2]) - (clean[0] - clean[2]) < 50:
        yield "D1 looks no dustier than B4"


def main():
    with open_tab() as tab:
        mistakes = [
            f"{theme}: {mistake}"
            for theme in ["light", "dark"]
            for check in [mistakes_in_wash_job]
            for mistake in check(tab, theme)
        ]

    sys.exit("\n".join(dict.fromkeys(mistakes)) or 0)


main()
