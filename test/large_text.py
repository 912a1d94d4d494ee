#!/usr/bin/env python3
"""With a larger font in the browser's settings, spots and controls are still in the open."""
import sys
from concurrent.futures import ThreadPoolExecutor

sys.dont_write_bytecode = True
from chromium import Tab

PANELS = [".inspector", ".caption", ".compass", ".dock .glass", ".magnifier button",
          ".copier button", "header > button", "hgroup"]

WINDOWS = [(width, height) for width in [1024, 1100, 1280, 1480, 1920, 2200]
           for height in [600, 720, 800, 1060]]

faults = []


def expect_clear(tab, selector, others, when):
    for part in tab.obstacles(selector, others):
        faults.append(f"{selector} meets {part} at {tab.width} by {tab.height}, {when}")


def select(tab, x, y):
    tab.click(x, y)
    tab.wait_for("document.querySelector('.inspector .journey')")


def clicked_sun_dog_is_clear(tab, font_size):
    tab.open(font_size)
    select(tab, 880, 410)
    assert tab.text(".inspector h2") == "Sun dog"
    for presses in range(3):
        when = f"font {font_size}, after {presses} presses of +"
        expect_clear(tab, ".marker", PANELS, when)
        expect_clear(tab, ".magnifier button", PANELS, when)
        tab.press("Zoom in")


def controls_are_clear(tab, when):
    """The panels are swept with the mixer closed and then open."""
    for _ in range(2):
        for window in WINDOWS:
            tab.resize(*window)
            expect_clear(tab, ".magnifier button, header button", PANELS, when)
            if tab.text(".caption"):
                expect_clear(tab, ".caption", PANELS, when)
        tab.press("Mix clouds")


def clicked_spots_are_clear(tab, when):
    for window in [(1024, 600), (1280, 1060), (1920, 800)]:
        tab.resize(*window)
        for look, across in [("Sunward", 0.5), ("Sunward", 0.75), ("Overhead", 0.6)]:
            tab.press(look)
            tab.click(across * tab.width, 0.35 * tab.height)
            tab.wait_for("document.querySelector('.inspector')")
            for button in ["Zoom in", "Zoom in", "Show all", "Close"]:
                expect_clear(tab, ".marker", [".inspector"], f"{when}, {look}, before {button}")
                tab.press(button)


def hinted_ring_is_clear(tab, when):
    tab.press("Field book")
    tab.press("Hunt for it: Hastings arc")
    for window in [(1024, 600), (1100, 600), (1024, 800), (1920, 600)]:
        tab.resize(*window)
        tab.press("Show me")
        expect_clear(tab, ".beacon", PANELS, when)


def all_is_clear(tab, font_size, is_touch):
    when = f"font {font_size}, {'touch screen' if is_touch else 'mouse'}"
    tab.open(font_size, is_touch)
    assert tab.run("parseFloat(getComputedStyle(document.querySelector('.advice')).fontSize)") \
        == font_size * (1 if is_touch else 0.875), "the text has to grow with the setting"
    controls_are_clear(tab, when)
    tab.resize(1280, 800)
    tab.settle()
    select(tab, 450, 435)
    controls_are_clear(tab, f"{when}, with the inspector")
    tab.press("Show alone")
    controls_are_clear(tab, f"{when}, with both")
    tab.press("Close")
    controls_are_clear(tab, f"{when}, with the caption")
    tab.press("Show all light")
    clicked_spots_are_clear(tab, when)
    hinted_ring_is_clear(tab, when)


def run(check, *settings):
    with Tab() as tab:
        check(tab, *settings)


with ThreadPoolExecutor(4) as pool:
    runs = [pool.submit(run, all_is_clear, *settings)
            for settings in [(18, False), (20, True), (24, False), (24, True)]]
    runs += [pool.submit(run, clicked_sun_dog_is_clear, font_size) for font_size in [20, 24]]
    for each_run in runs:
        each_run.result()

if faults:
    sys.exit(f"{len(faults)} faults:\n" + "\n".join(faults))
