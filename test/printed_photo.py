#!/usr/bin/env python3
"""Prints the test card to a PDF in Chromium, and measures where its colors are on the sheet.

A page test can't see this, since a browser scales a canvas differently when it really prints.
Places are millimeters from the middle of the can's circle, to the right and toward the viewer.
"""
import base64
import contextlib
import re
import zlib

from helpers.chromium import fresh_tab
from helpers.page import SAVE, SAVE_KEY, expect
from helpers.photos import BLUE, CARD, GREEN, RED, YELLOW, choose_card, wait_for_quarters
from true_size import marks_in, size_of

# The card is 60 wide and centered, with its bottom 20 above the can's foot.
TO_USUAL_PLACE = f"""{{
    const save = {SAVE}
    Object.assign(save.photo, {{ x: 0, y: -50, length: 60 }})
    localStorage[{SAVE_KEY}] = JSON.stringify(save)
}}"""

EXPECTED = [
    ((-36.8, 78.2), RED),
    ((36.8, 78.2), GREEN),
    ((-23.9, 54.8), BLUE),
    ((23.9, 54.8), YELLOW),
    ((-1, 102.1), RED),
    ((1, 102.1), GREEN),
    ((-1, 102.7), None),
    ((-0.4, 55), BLUE),
    ((0.4, 55), YELLOW),
]


@contextlib.contextmanager
def tab_with_card():
    with fresh_tab() as tab:
        choose_card(tab, "png", 1000, 1000)
        wait_for_quarters(tab, CARD, "The card didn't show.")
        tab.value_of(TO_USUAL_PLACE)
        tab.reload()
        tab.wait_for("document.body.innerText.includes('whole picture lands')", "It's flagged.")
        yield tab


def pdf_of(tab):
    return base64.b64decode(tab.call("Page.printToPDF", preferCSSPageSize=True)["data"])


def read_sheet(pdf):
    """Returns the marks, the circle's box, and a function that gives the smear's color at a place."""
    [page_height] = re.findall(rb"/MediaBox \[0 0 \S+ (\S+)\]", pdf)
    marks = marks_in(pdf, float(page_height))
    circle = max((m.box for m in marks if not m.is_filled), key=lambda box: size_of(box)[1])
    smear = [mark.box for mark in marks if mark.is_filled][-1]

    # The smear is one image of colors, and one of their opacities.
    images = re.findall(rb"/Width (\d+)\n/Height (\d+)[^>]*>> stream\n(.*?)\nendstream", pdf, re.S)
    width, height = int(images[0][0]), int(images[0][1])
    colors, opacities = [zlib.decompress(stream) for _, _, stream in images]

    def ink_at(x, y):
        across = ((circle[0] + circle[2]) / 2 + x - smear[0]) / size_of(smear)[0]
        down = ((circle[1] + circle[3]) / 2 + y - smear[1]) / size_of(smear)[1]
        dot = int(down * height) * width + int(across * width)
        return tuple(colors[3 * dot:3 * dot + 3]) if opacities[dot] == 255 else None

    return marks, circle, ink_at


def main():
    with tab_with_card() as tab:
        _, circle, ink_at = read_sheet(pdf_of(tab))

    expect(abs(size_of(circle)[0] - 66) < 0.02, "A photo changed the sheet's scale.")
    for place, color in EXPECTED:
        expect(ink_at(*place) == color, f"At {place} the ink is {ink_at(*place)}, and not {color}.")

    within = [(x / 10, y / 10) for x in range(-200, 200) for y in range(520, 950)]
    expect(all(ink_at(*place) for place in within), "The smear has a gap.")


if __name__ == "__main__":
    main()
