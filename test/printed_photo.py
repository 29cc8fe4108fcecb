#!/usr/bin/env python3
"""Prints the test card to a PDF in Chromium, and measures where its colors are on the sheet.

A page test can't see this, since a browser scales a canvas differently when it really prints.
Places are millimeters from the middle of the can's circle, to the right and toward the viewer.
"""
from helpers.page import expect
from helpers.pdf import pdf_of, read_sheet, size_of
from helpers.photos import BLUE, GREEN, RED, YELLOW, tab_with_card

EXPECTED = [
    ((-36.8, 78.2), RED),
    ((36.8, 78.2), GREEN),
    ((-23.9, 54.8), BLUE),
    ((23.9, 54.8), YELLOW),
    ((-1, 102.1), RED),
    ((1, 102.1), GREEN),
    ((-1, 102.7), None),
    ((-0.4, 55), BLUE),
    ((0.4, 55), YELLOW),
]


def main():
    with tab_with_card() as tab:
        _, circle, ink_at = read_sheet(pdf_of(tab))

    expect(abs(size_of(circle)[0] - 66) < 0.02, "A photo changed the sheet's scale.")
    for place, color in EXPECTED:
        expect(ink_at(*place) == color, f"At {place} the ink is {ink_at(*place)}, and not {color}.")

    within = [(x / 10, y / 10) for x in range(-200, 200) for y in range(520, 950)]
    expect(all(ink_at(*place) for place in within), "The smear has a gap.")


main()
