#!/usr/bin/env python3
"""Prints the built page to a PDF in Chromium, on each paper, and measures what's on the sheet.

A page test can't see this, since a browser scales a canvas differently when it really prints.
It's measured as it would come out of a printer that resizes it by the sheet's figure.
Lengths here are millimeters, and a box is its left, top, right and bottom from the sheet's corner.
"""
import collections
import json

from helpers.chromium import PICTURE, fresh_tab
from helpers.page import expect
from helpers.pdf import Mark, circle_among, marks_in, overlap, pages_in, pdf_of, size_of

# Lengths have to be exact. Places can't be, since Chromium rounds the margins to whole pixels.
LENGTH_TOLERANCE = 0.02
PLACE_TOLERANCE = 0.3

Sheet = collections.namedtuple("Sheet", "paper width height can_width percent", defaults=[100])
SHEETS = [
    Sheet("a4", 297, 210, 66),
    Sheet("letter", 279.4, 215.9, 53),
    Sheet("a3", 420, 297, 120),
    Sheet("tabloid", 431.8, 279.4, 85),
    Sheet("a4", 297, 210, 66, 97),
    Sheet("a4", 297, 210, 120, 90),
    Sheet("a4", 297, 210, 30, 110),
    Sheet("letter", 279.4, 215.9, 66, 90),
    Sheet("letter", 279.4, 215.9, 66, 104),
    Sheet("a3", 420, 297, 66, 96.5),
    Sheet("tabloid", 431.8, 279.4, 66, 93.3),
]


def margins_of(sheet):
    """Across and down. They're 10, or where the printer puts what's 5.5 inside the page's edge."""
    sides = sheet.width, sheet.height
    return [max(10, side / 2 - (side / 2 - 5.5) * sheet.percent / 100) for side in sides]


def patch_on(sheet):
    """A box that's measured from the can's middle, and reaches nearly to three of the margins."""
    radius = sheet.can_width / 2
    across, down = margins_of(sheet)
    reach = sheet.width / 2 - across
    return 1 - reach, radius + 20, reach - 2, sheet.height - 2 * down - radius - 22


def saved_picture(sheet):
    left, top, right, bottom = patch_on(sheet)
    path = [[left, top], [right, top], [right, bottom], [left, bottom]]
    figure = {} if sheet.percent == 100 else {"prints_at": round(sheet.percent * 10)}
    return {
        "setup": {"paper": sheet.paper, "can_width": sheet.can_width, "can_height": 250, **figure},
        "strokes": [{"side": "paper", "path": path, "ink": "sky", "width": 0.5, "is_filled": True}],
    }


def printed_pdf(sheet):
    with fresh_tab() as tab:
        tab.wait_for(PICTURE, "The page didn't open.")
        tab.value_of(f"localStorage.picture = JSON.stringify({json.dumps(saved_picture(sheet))})")
        tab.reload()

        # Chromium falls back on US Letter, which would hide a page that didn't ask for it.
        a5 = {"paperWidth": 5.83, "paperHeight": 8.27}
        return pdf_of(tab, displayHeaderFooter=True, printBackground=True, **a5)


def shifted(box, x, y):
    return box[0] + x, box[1] + y, box[2] + x, box[3] + y


def resized(box, paper, percent):
    middle = [side / 2 for side in paper] * 2
    return tuple(center + (edge - center) * percent / 100 for edge, center in zip(box, middle))


def faults_in(pdf, sheet):
    pages = pages_in(pdf)
    if len(pages) != 1:
        yield f"it takes {len(pages)} pages"
        return

    [paper] = pages
    marks = [
        Mark(is_filled, resized(box, paper, sheet.percent), resized(window, paper, sheet.percent))
        for is_filled, box, window in marks_in(pdf)
    ]
    ruler = next(mark for mark in marks if not mark.is_filled)
    circle = circle_among(marks)
    patch = [mark for mark in marks if mark.is_filled][-1]
    can = (circle.box[0] + circle.box[2]) / 2, (circle.box[1] + circle.box[3]) / 2
    across, down = margins_of(sheet)
    middle = sheet.width / 2, down + 21 + sheet.can_width / 2

    for what, found, wanted, tolerance in [
        ("the paper's size", paper, (sheet.width, sheet.height), PLACE_TOLERANCE),
        ("the ruler's size", size_of(ruler.box), (100, 0), LENGTH_TOLERANCE),
        ("the ruler's place", ruler.box[:2], (across + 2, down + 8), PLACE_TOLERANCE),
        ("the circle's size", size_of(circle.box), [sheet.can_width] * 2, LENGTH_TOLERANCE),
        ("the circle's place", can, middle, PLACE_TOLERANCE),
        ("the patch", patch.box, shifted(patch_on(sheet), *can), LENGTH_TOLERANCE),
    ]:
        if any(abs(a - b) > tolerance for a, b in zip(found, wanted, strict=True)):
            yield f"{what} is {shown(found)}, and should be {shown(wanted)}"

    for what, mark in [("the ruler", ruler), ("the circle", circle), ("the patch", patch)]:
        if overlap(mark.box, mark.window) != mark.box:
            yield f"{what} is cut off at {shown(mark.window)}"


def shown(lengths):
    return "(" + ", ".join(f"{length:.2f}" for length in lengths) + ") mm"


def main():
    faults = [
        f"On {sheet.paper} at {sheet.percent}%, {fault}."
        for sheet in SHEETS
        for fault in faults_in(printed_pdf(sheet), sheet)
    ]
    expect(not faults, "\n".join(faults))


main()
