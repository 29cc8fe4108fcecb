#!/usr/bin/env python3
"""Prints the built page to a PDF in Chromium, on each paper, and measures what's on the sheet.

A page test can't see this, since a browser scales a canvas differently when it really prints.
It's measured as it would come out of a printer that resizes it by the sheet's figure.
Lengths here are millimeters, and a box is its left, top, right and bottom from the sheet's corner.
"""
import collections
import http.server
import json
import math
import os
import pathlib
import re
import shutil
import subprocess
import sys
import tempfile
import threading
import zlib

MILLIMETERS_PER_POINT = 25.4 / 72

# Lengths have to be exact. Places can't be, since Chromium rounds the margins to whole pixels.
LENGTH_TOLERANCE = 0.02
PLACE_TOLERANCE = 0.3

Sheet = collections.namedtuple("Sheet", "paper width height can_width percent", defaults=[100])
SHEETS = [
    Sheet("a4", 297, 210, 66),
    Sheet("letter", 279.4, 215.9, 53),
    Sheet("a3", 420, 297, 120),
    Sheet("tabloid", 431.8, 279.4, 85),
    Sheet("a4", 297, 210, 66, 97),
    Sheet("a4", 297, 210, 120, 90),
    Sheet("a4", 297, 210, 30, 110),
    Sheet("letter", 279.4, 215.9, 66, 90),
    Sheet("letter", 279.4, 215.9, 66, 104),
    Sheet("a3", 420, 297, 66, 96.5),
    Sheet("tabloid", 431.8, 279.4, 66, 93.3),
]

# `window` is the box outside which a mark is cut off.
Mark = collections.namedtuple("Mark", "is_filled box window")


def margins_of(sheet):
    """Across and down. They're 10, or where the printer puts what's 5.5 inside the page's edge."""
    sides = sheet.width, sheet.height
    return [max(10, side / 2 - (side / 2 - 5.5) * sheet.percent / 100) for side in sides]


def patch_on(sheet):
    """A box that's measured from the can's middle, and reaches nearly to three of the margins."""
    radius = sheet.can_width / 2
    across, down = margins_of(sheet)
    reach = sheet.width / 2 - across
    return 1 - reach, radius + 20, reach - 2, sheet.height - 2 * down - radius - 22


def saved_picture(sheet):
    left, top, right, bottom = patch_on(sheet)
    path = [[left, top], [right, top], [right, bottom], [left, bottom]]
    figure = {} if sheet.percent == 100 else {"prints_at": round(sheet.percent * 10)}
    return {
        "setup": {"paper": sheet.paper, "can_width": sheet.can_width, "can_height": 250, **figure},
        "strokes": [{"side": "paper", "path": path, "ink": "sky", "width": 0.5, "is_filled": True}],
    }


def handler_with(picture):
    """Serves the site, with a script that puts a picture in storage before the page starts."""
    site = os.environ["SITE"]
    page = pathlib.Path(site, "index.html").read_text()

    # Chromium falls back on US Letter, which would hide a page that didn't ask for it.
    assert "@page{size:landscape" in page, "the rule for the fallback paper wasn't found"
    page = page.replace("@page{size:landscape", "@page{size:A5")
    save = f"localStorage.picture = JSON.stringify({json.dumps(picture)})"
    replies = {
        "/": ("text/html", page.replace("</title>", '</title><script src="/save.js"></script>', 1)),
        "/save.js": ("text/javascript", save),
    }

    class Handler(http.server.SimpleHTTPRequestHandler):
        def __init__(self, *arguments):
            super().__init__(*arguments, directory=site)

        def do_GET(self):
            if self.path not in replies:
                return super().do_GET()
            content_type, body = replies[self.path]
            self.send_response(200)
            self.send_header("Content-Type", content_type)
            self.end_headers()
            self.wfile.write(body.encode())

        def log_message(self, *_):
            pass

    return Handler


def printed_pdf(chromium, picture):
    server = http.server.ThreadingHTTPServer(("127.0.0.1", 0), handler_with(picture))
    threading.Thread(target=server.serve_forever, daemon=True).start()
    with tempfile.TemporaryDirectory(ignore_cleanup_errors=True) as folder:
        pdf = pathlib.Path(folder, "sheet.pdf")
        # Chromium's sandbox won't start as root, and it opens nothing here but our own page.
        flags = ["--headless", "--no-sandbox", f"--user-data-dir={folder}", f"--print-to-pdf={pdf}"]
        address = f"http://127.0.0.1:{server.server_port}/"
        subprocess.run([chromium, *flags, address], check=True, capture_output=True, timeout=120)
        return pdf.read_bytes()


def box_around(points):
    across, down = zip(*points)
    return min(across), min(down), max(across), max(down)


def overlap(a, b):
    return max(a[0], b[0]), max(a[1], b[1]), min(a[2], b[2]), min(a[3], b[3])


def size_of(box):
    return box[2] - box[0], box[3] - box[1]


def shifted(box, x, y):
    return box[0] + x, box[1] + y, box[2] + x, box[3] + y


def resized(box, paper, percent):
    middle = [side / 2 for side in paper] * 2
    return tuple(center + (edge - center) * percent / 100 for edge, center in zip(box, middle))


def marks_in(pdf, height_in_points):
    """The lines, filled shapes and images that are painted, in order. Lettering is left out."""
    streams = re.findall(rb"/FlateDecode[^>]*>> stream\n(.*?)\nendstream", pdf, re.S)
    contents = [zlib.decompress(stream).decode("latin-1") for stream in streams]
    [page] = [content for content in contents if " l\nS\n" in content]

    # A PDF measures in points, from the bottom of the sheet.
    unit = MILLIMETERS_PER_POINT
    transforms = [(unit, 0, 0, -unit, 0, height_in_points * unit)]
    window = (-math.inf, -math.inf, math.inf, math.inf)
    saved, path, marks = [], [], []

    def placed(x, y):
        for a, b, c, d, e, f in reversed(transforms):
            x, y = a * x + c * y + e, b * x + d * y + f
        return x, y

    for line in page.splitlines():
        match line.split():
            case ["q"]:
                saved.append((transforms, window))
            case ["Q"]:
                transforms, window = saved.pop()
            case [*numbers, "cm"]:
                transforms = transforms + [tuple(map(float, numbers))]
            case [x, y, "m" | "l"]:
                path.append(placed(float(x), float(y)))
            case [*numbers, "re"]:
                x, y, width, height = map(float, numbers)
                path += [placed(x, y), placed(x + width, y + height)]
            case ["W" | "W*", "n"]:
                window, path = overlap(window, box_around(path)), []
            case ["f" | "S" as operator]:
                marks.append(Mark(operator == "f", box_around(path), window))
                path = []
            case [_, "Do"]:
                marks.append(Mark(True, box_around([placed(0, 0), placed(1, 1)]), window))
    return marks


def faults_in(pdf, sheet):
    pages = re.findall(rb"/MediaBox \[0 0 (\S+) (\S+)\]", pdf)
    if len(pages) != 1:
        yield f"it takes {len(pages)} pages"
        return

    page = [float(side) for side in pages[0]]
    paper = [side * MILLIMETERS_PER_POINT for side in page]
    marks = [
        Mark(is_filled, resized(box, paper, sheet.percent), resized(window, paper, sheet.percent))
        for is_filled, box, window in marks_in(pdf, page[1])
    ]
    lines = [mark for mark in marks if not mark.is_filled]
    ruler = lines[0]
    circle = max(lines, key=lambda line: size_of(line.box)[1])
    patch = [mark for mark in marks if mark.is_filled][-1]
    can = (circle.box[0] + circle.box[2]) / 2, (circle.box[1] + circle.box[3]) / 2
    across, down = margins_of(sheet)
    middle = sheet.width / 2, down + 21 + sheet.can_width / 2

    for what, found, wanted, tolerance in [
        ("the paper's size", paper, (sheet.width, sheet.height), PLACE_TOLERANCE),
        ("the ruler's size", size_of(ruler.box), (100, 0), LENGTH_TOLERANCE),
        ("the ruler's place", ruler.box[:2], (across + 2, down + 8), PLACE_TOLERANCE),
        ("the circle's size", size_of(circle.box), [sheet.can_width] * 2, LENGTH_TOLERANCE),
        ("the circle's place", can, middle, PLACE_TOLERANCE),
        ("the patch", patch.box, shifted(patch_on(sheet), *can), LENGTH_TOLERANCE),
    ]:
        if any(abs(a - b) > tolerance for a, b in zip(found, wanted, strict=True)):
            yield f"{what} is {shown(found)}, and should be {shown(wanted)}"

    for what, mark in [("the ruler", ruler), ("the circle", circle), ("the patch", patch)]:
        if overlap(mark.box, mark.window) != mark.box:
            yield f"{what} is cut off at {shown(mark.window)}"


def shown(lengths):
    return "(" + ", ".join(f"{length:.2f}" for length in lengths) + ") mm"


def main():
    chromium = os.environ.get("CHROME_PATH") or shutil.which("chromium")
    if not chromium:
        pathlib.Path(os.environ["SKIP_FILE"]).write_text("Chromium wasn't found.")
        return

    faults = [
        f"On {sheet.paper} at {sheet.percent}%, {fault}."
        for sheet in SHEETS
        for fault in faults_in(printed_pdf(chromium, saved_picture(sheet)), sheet)
    ]
    if faults:
        sys.exit("\n".join(faults))


if __name__ == "__main__":
    main()
