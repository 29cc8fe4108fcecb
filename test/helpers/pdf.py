"""Prints the page to a PDF in Chromium, and reads what's painted there.

Lengths are millimeters, and a box is its left, top, right and bottom from the page's corner.
"""
import base64
import collections
import math
import re
import zlib

MILLIMETERS_PER_POINT = 25.4 / 72

# `window` is the box outside which a mark is cut off.
Mark = collections.namedtuple("Mark", "is_filled box window")


def pdf_of(tab, **options):
    return base64.b64decode(tab.call("Page.printToPDF", preferCSSPageSize=True, **options)["data"])


def pages_in(pdf):
    """The width and height of each page."""
    pages = re.findall(rb"/MediaBox \[0 0 (\S+) (\S+)\]", pdf)
    return [[float(side) * MILLIMETERS_PER_POINT for side in page] for page in pages]


def box_around(points):
    across, down = zip(*points)
    return min(across), min(down), max(across), max(down)


def overlap(a, b):
    return max(a[0], b[0]), max(a[1], b[1]), min(a[2], b[2]), min(a[3], b[3])


def size_of(box):
    return box[2] - box[0], box[3] - box[1]


def marks_in(pdf):
    """The lines, filled shapes and images that are painted, in order. Lettering is left out."""
    streams = re.findall(rb"/FlateDecode[^>]*>> stream\n(.*?)\nendstream", pdf, re.S)
    contents = [zlib.decompress(stream).decode("latin-1") for stream in streams]
    [page] = [content for content in contents if " l\nS\n" in content]

    # A PDF measures in points, from the bottom of the sheet.
    [(_, page_height)] = pages_in(pdf)
    transforms = [(MILLIMETERS_PER_POINT, 0, 0, -MILLIMETERS_PER_POINT, 0, page_height)]
    window = (-math.inf, -math.inf, math.inf, math.inf)
    saved, path, marks = [], [], []

    def placed(x, y):
        for a, b, c, d, e, f in reversed(transforms):
            x, y = a * x + c * y + e, b * x + d * y + f
        return x, y

    for line in page.splitlines():
        match line.split():
            case ["q"]:
                saved.append((transforms, window))
            case ["Q"]:
                transforms, window = saved.pop()
            case [*numbers, "cm"]:
                transforms = transforms + [tuple(map(float, numbers))]
            case [x, y, "m" | "l"]:
                path.append(placed(float(x), float(y)))
            case [*numbers, "re"]:
                x, y, width, height = map(float, numbers)
                path += [placed(x, y), placed(x + width, y + height)]
            case ["W" | "W*", "n"]:
                window, path = overlap(window, box_around(path)), []
            case ["f" | "S" as operator]:
                marks.append(Mark(operator == "f", box_around(path), window))
                path = []
            case [_, "Do"]:
                marks.append(Mark(True, box_around([placed(0, 0), placed(1, 1)]), window))
    return marks


def circle_among(marks):
    """The can's circle is the tallest line."""
    return max((mark for mark in marks if not mark.is_filled), key=lambda mark: size_of(mark.box)[1])


def read_sheet(pdf):
    """Returns the marks, the circle's box, and a function that gives the smear's color at a place."""
    marks = marks_in(pdf)
    circle = circle_among(marks).box
    smear = [mark.box for mark in marks if mark.is_filled][-1]

    # The smear is one image of colors, and one of their opacities.
    images = re.findall(rb"/Width (\d+)\n/Height (\d+)[^>]*>> stream\n(.*?)\nendstream", pdf, re.S)
    width, height = int(images[0][0]), int(images[0][1])
    colors, opacities = [zlib.decompress(stream) for _, _, stream in images]

    def ink_at(x, y):
        across = ((circle[0] + circle[2]) / 2 + x - smear[0]) / size_of(smear)[0]
        down = ((circle[1] + circle[3]) / 2 + y - smear[1]) / size_of(smear)[1]
        dot = int(down * height) * width + int(across * width)
        return tuple(colors[3 * dot:3 * dot + 3]) if opacities[dot] == 255 else None

    return marks, circle, ink_at
