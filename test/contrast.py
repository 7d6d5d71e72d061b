#!/usr/bin/env python3
"""Looks at season 1 in light and dark contrast themes, which a page test can't turn on."""
import re
import sys

sys.dont_write_bytecode = True
from support.chromium import open_tab


def luminance(color):
    parts = [it / 255 for it in color]
    red, green, blue = [it / 12.92 if it <= 0.04045 else ((it + 0.055) / 1.055) ** 2.4 for it in parts]
    return 0.2126 * red + 0.7152 * green + 0.0722 * blue


def contrast(colors):
    """WCAG's ratio between the lightest and the darkest of these."""
    levels = [luminance(color) for color in colors]
    return (max(levels) + 0.05) / (min(levels) + 0.05)


def is_near(color, other):
    return all(abs(a - b) <= 3 for a, b in zip(color, other))


def centers(tab, selector):
    return [
        tab.pixels(box["x"] + box["width"] / 2, box["y"] + box["height"] / 2)[0]
        for box in tab.boxes(selector)
    ]


def share_filled(tab, box, color):
    line = tab.pixels(box["x"], box["y"] + box["height"] / 2, box["width"])
    return sum(is_near(pixel, color) for pixel in line) / len(line)


def color_of(tab, selector, name):
    [text] = set(tab.each(selector, f"it => getComputedStyle(it).{name}"))
    return [int(it) for it in re.findall(r"\d+", text)]


def unreadable_words(tab, selector):
    pieces = tab.each(f":is({selector}), :is({selector}) *", """it => [...it.childNodes]
      .filter(node => node.nodeType == Node.TEXT_NODE && node.data.trim())
      .map(node => {
        const range = new Range()
        range.selectNode(node)
        const {x, y, width, height} = range.getBoundingClientRect()
        return [node.data, [x, y + 3, width, height - 6]]
      })""")
    pieces = sum(pieces, [])
    assert pieces, f"{selector} has no words"
    return [f"“{text}” can't be read" for text, box in pieces if contrast(tab.pixels(*box)) < 4.5]


def row(name):
    return f"[aria-label='Row {name}']"


def mistakes_in_wash_job(tab, theme):
    tab.visit()
    tab.set_theme(theme, is_forced=True)
    tab.press("Wash E3–E6 by hand")
    tab.take_picture()
    stubborn = color_of(tab, ".dot.lit", "fill")
    for name in tab.each(".strip .name", "it => it.textContent"):
        lit = sum(is_near(cell, stubborn) for cell in centers(tab, f"{row(name)} .cell"))
        if lit != (13 if name in ["E3", "E4", "E5", "E6"] else 0):
            yield f"{name} has {lit} lit cells"

    if not is_near(centers(tab, f"{row('B3')} .cell")[0], centers(tab, f"{row('B4')} .cell")[0]):
        yield "B3 is filled differently from B4, though neither is selected"
    yield from unreadable_words(tab, f"{row('B3')}, .job[aria-pressed=true]")

    shares = [28 / 143, 0, 0, 12 / 123, 12 / 127, 0]
    for box, share in zip(tab.boxes(".chart-robot .stack-bar"), shares, strict=True):
        if abs(share_filled(tab, box, stubborn) - share) > (0.02 if share else 0):
            yield f"a robot's bar isn't {share:.0%} full"

    [paper] = tab.pixels(2, tab.boxes(".crew")[0]["y"])
    if sum(contrast([bar, paper]) > 2 for bar in centers(tab, ".job .track > span")) != 6:
        yield "a job has no bar"

    [strip], [words] = tab.boxes(".clues .stack-bar"), tab.boxes(".clue strong")
    if share_filled(tab, strip, stubborn) < 0.99:
        yield "the strip hasn't the color of the lit dots"
    if not is_near(tab.pixels(words["x"] - 13, words["y"] + words["height"] / 2)[0], stubborn):
        yield "the key for “Stubborn patch” hasn't the color of the lit dots"

    # Dust is sandy and glass is blue. This looks to the left of each row's figure.
    tab.press("Day by day")
    tab.take_picture()
    [dusty], [clean] = [
        tab.pixels(box["x"] + 4, box["y"] + 4)
        for box in tab.boxes(f"{row('D1')} .dust") + tab.boxes(f"{row('B4')} .dust")
    ]
    if (dusty[0] - dusty[2]) - (clean[0] - clean[2]) < 50:
        yield "D1 looks no dustier than B4"


# Each scene is the buttons that lead to it. In the last, a robot has stalled.
SCENES = [
    ["Every sweep", "Rigel", "60+ nights", "No dew", "Worn brush", "Robot log"],
    ["Change Rigel's brush", "Dew"],
    ["Day by day", "Previous day"],
]

# The icons rightly take the color of the words beside them, and Stet's table has nothing of ours.
DRAWN = "main > :not(.tables) :not(.glyph, .glyph *)"

MARKS = ["aria-pressed", "aria-current", "aria-selected"]


def paints(tab):
    """The name and the paint of all that has no words to say what it means, such as a bar."""
    parts = tab.each(DRAWN, """it => [null, "::before"].map(part => {
      const style = getComputedStyle(it, part)
      const is_shape = part ? style.content == '""' : !it.textContent && !it.matches("button, input")
      const paint = it instanceof SVGElement ? style.fill + style.stroke : style.background
      return is_shape && !paint.startsWith("rgba(0, 0, 0, 0) none")
        ? [`<${it.localName} class="${it.classList}">${part ?? ""}`, paint]
        : null
    })""")
    return sum(parts, [])


def unclear_marks(tab):
    """What's pressed or open has to be readable, and to stand out from how it looks otherwise."""
    marked = ", ".join(f"[{name}=true]" for name in MARKS)
    tab.take_picture()
    yield from unreadable_words(tab, marked)
    boxes = [
        (box["x"] - 4, box["y"] - 4, box["width"] + 8, box["height"] + 8)
        for box in tab.boxes(marked)
    ]
    pictures = [tab.pixels(*box) for box in boxes]
    names = tab.each(marked, "it => it.textContent")
    tab.each(marked, f"it => {MARKS}.forEach(name => it.removeAttribute(name))")
    tab.take_picture()
    for name, box, picture in zip(names, boxes, pictures):
        changed = sum(a != b and contrast([a, b]) >= 3 for a, b in zip(picture, tab.pixels(*box)))
        if changed < 2 * (box[2] + box[3]):
            yield f"“{name}” isn't marked"


def mistakes_in_scenes(tab, theme):
    for scene in SCENES:
        tab.visit()
        for words in scene:
            tab.press(words)

        tab.set_theme(theme, is_forced=False)
        usual = paints(tab)
        tab.set_theme(theme, is_forced=True)
        for before, after in zip(usual, paints(tab), strict=True):
            if before and before != after:
                yield f"{before[0]} has lost its color"

        yield from unclear_marks(tab)


def main():
    with open_tab() as tab:
        mistakes = [
            f"{theme}: {mistake}"
            for theme in ["light", "dark"]
            for check in [mistakes_in_wash_job, mistakes_in_scenes]
            for mistake in check(tab, theme)
        ]

    sys.exit("\n".join(dict.fromkeys(mistakes)) or 0)


main()
