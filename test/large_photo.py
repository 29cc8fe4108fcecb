#!/usr/bin/env python3
"""Adds a camera's 48 megapixels under a long scribble, and checks that dragging them keeps up.
It then adds a JPEG and a WebP with each of the marks that a camera can give.

A page test can't make such files, and its clock stands still while the page works.
"""
import statistics
import time

from helpers.chromium import PICTURE, fresh_tab
from helpers.page import SAVE, drag, expect, hurry_through, on_can, points_in
from helpers.photos import BLUE, CARD, GREEN, RED, YELLOW, choose_card, wait_for_quarters

# A move of the photo may take this many times as long as one of the pen, which takes a frame.
LEEWAY = 3.5


def scribble(tab):
    """Makes 1,500 moves at once, across the middle of the can."""
    shares = [(0.3 + 0.4 * abs(i / 20 % 2 - 1), 0.55 + 0.02 * i / 1500) for i in range(1500)]
    tab.mouse("mousePressed", on_can(tab, 0.3, 0.55))
    hurry_through(tab, "mirror", points_in(tab, "mirror", shares))
    tab.mouse("mouseReleased", on_can(tab, 0.7, 0.57))


def milliseconds_a_move(tab, tool):
    """Drags from the middle of the can, and then drops the drag."""
    tab.click(tool)
    x, y = on_can(tab, 0.5, 0.5)
    tab.mouse("mousePressed", (x, y))
    times = []
    for i in range(30):
        start = time.monotonic()
        tab.mouse("mouseMoved", (x + i % 5 * 4, y - 2 * i))
        times.append(1000 * (time.monotonic() - start))

    tab.call("Input.dispatchKeyEvent", type="keyDown", key="Escape")
    tab.mouse("mouseReleased", (x, y))
    return statistics.median(times)


def check_dragging(tab, density):
    """Another script may upset one timing."""
    tab.resize(density)
    for _ in range(5):
        pen, photo = milliseconds_a_move(tab, "Pen"), milliseconds_a_move(tab, "Move")
        if photo <= LEEWAY * pen:
            return

    expect(False, f"A move of the photo took {photo:.0f} ms, and one of the pen {pen:.0f}.")


def check_orientations(tab):
    """Each of a camera's eight marks is given with the order that it puts the quarters in."""
    for mark, order in enumerate("0123 1032 3210 2301 0213 2031 3120 1302".split(), 1):
        for kind in ["jpeg", "webp"]:
            before = tab.value_of(f"{SAVE}.photo.image.id")
            choose_card(tab, kind, 440, 400, orientation=mark)
            tab.wait_for(f"{SAVE}.photo.image.id != '{before}'", f"A {kind} didn't open.")
            quarters = [CARD[int(quarter)] for quarter in order]
            wait_for_quarters(tab, quarters, f"A {kind} that's marked {mark} isn't upright.")
            width = tab.value_of(f"{SAVE}.photo.image.width")
            expect(width == (440 if mark < 5 else 400), f"A {kind} that's marked {mark} is stretched.")


def main():
    with fresh_tab() as tab:
        tab.resize()
        tab.click("Clear")
        scribble(tab)
        drag(tab, on_can(tab, 0.5, 0.6))
        choose_card(tab, "jpeg", 8000, 6000, orientation=6)
        upright = [BLUE, RED, YELLOW, GREEN]
        wait_for_quarters(tab, upright, "The JPEG doesn't stand as its camera recorded it.")
        jpeg = tab.value_of(f"{SAVE}.photo")
        size = jpeg["image"]["width"], jpeg["image"]["height"]
        expect(size == (6000, 8000) and jpeg["length"] >= 80, f"The JPEG is placed as {jpeg}.")
        expect(tab.value_of(PICTURE).endswith("2 strokes"), "The strokes didn't stay.")
        for density in [1, 2]:
            check_dragging(tab, density)

        choose_card(tab, "webp", 600, 600)
        wait_for_quarters(tab, CARD, "The WebP didn't take the JPEG's place.")
        tab.click("Undo")
        wait_for_quarters(tab, upright, "Undo didn't give the JPEG.")
        expect(tab.value_of(f"{SAVE}.photo") == jpeg, "The JPEG isn't where it was.")
        check_orientations(tab)


main()
