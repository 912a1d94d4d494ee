#!/usr/bin/env python3
"""With a larger font in the browser's settings, spots and controls are still in the open."""
import sys

sys.dont_write_bytecode = True
from chromium import Tab

PANELS = [".inspector", ".caption", ".compass", ".dock .glass", ".magnifier button",
          ".copier button", "header > button", "hgroup"]

faults = []


def expect_clear(tab, selector, others, when):
    for part in tab.obstacles(selector, others):
        faults.append(f"{selector} meets {part} at {tab.width} by {tab.height}, {when}")


def select(tab, x, y):
    tab.click(x, y)
    tab.wait_for("document.querySelector('.inspector .journey')")


def clicked_sun_dog_is_clear(tab, font_size):
    tab.open(font_size)
    select(tab, 880, 410)
    assert tab.text(".inspector h2") == "Sun dog"
    for presses in range(3):
        when = f"font {font_size}, after {presses} presses of +"
        expect_clear(tab, ".marker", PANELS, when)
        expect_clear(tab, ".magnifier button", PANELS, when)
        tab.press("Zoom in")


with Tab() as tab:
    for font_size in [20, 24]:
        clicked_sun_dog_is_clear(tab, font_size)

if faults:
    sys.exit(f"{len(faults)} faults:\n" + "\n".join(faults))
