#!/usr/bin/env python3
"""Clicks a dot with each of the mouse's buttons, since a page test has no middle one."""
import sys

sys.dont_write_bytecode = True
from support.chromium import open_tab


def shown_after_click(tab, button):
    [dot] = tab.boxes(".dot[data-tip^='E4, 23 Oct:']")
    spot = {"x": dot["x"] + dot["width"] / 2, "y": dot["y"] + dot["height"] / 2}
    for kind in ["mousePressed", "mouseReleased"]:
        tab.send("Input.dispatchMouseEvent", type=kind, button=button, clickCount=1, **spot)

    tab.settle()
    return tab.each(".selection-bar [role=status], .hours h2", "it => it.textContent")


def main():
    with open_tab() as tab:
        tab.visit()
        tab.settle()

        # The left button comes last, to show that these clicks do land on the dot.
        for button, day in [
            ("right", "B3 on 4 Sep"),
            ("middle", "B3 on 4 Sep"),
            ("left", "E4 on 24 Oct"),
        ]:
            shown = shown_after_click(tab, button)
            assert shown == ["Showing 233 weak recoveries", f"{day}, in kWh"], (button, shown)


main()
