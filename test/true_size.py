#!/usr/bin/env python3
"""Prints the built page to a PDF in Chromium, and checks that it's one A4 sheet at its true size.

A page test can't see this, since a browser scales a canvas differently when it really prints.
"""
import functools
import http.server
import os
import pathlib
import re
import shutil
import subprocess
import sys
import tempfile
import threading
import zlib

POINTS_PER_MILLIMETER = 72 / 25.4


def printed_pdf(chromium):
    handler = functools.partial(http.server.SimpleHTTPRequestHandler, directory=os.environ["SITE"])
    server = http.server.ThreadingHTTPServer(("127.0.0.1", 0), handler)
    threading.Thread(target=server.serve_forever, daemon=True).start()
    with tempfile.TemporaryDirectory(ignore_cleanup_errors=True) as folder:
        pdf = pathlib.Path(folder, "sheet.pdf")
        # Chromium's sandbox won't start as root, and it opens nothing here but our own page.
        flags = ["--headless", "--no-sandbox", f"--user-data-dir={folder}", f"--print-to-pdf={pdf}"]
        address = f"http://127.0.0.1:{server.server_port}/"
        subprocess.run([chromium, *flags, address], check=True, capture_output=True, timeout=120)
        return pdf.read_bytes()


def drawing_scale(pdf):
    """How many real millimeters each of the canvas's takes up."""
    streams = re.findall(rb"/FlateDecode[^>]*>> stream\n(.*?)\nendstream", pdf, re.S)
    contents = [zlib.decompress(stream).decode("latin-1") for stream in streams]

    # The printout begins with a white rectangle, whose corner is this far from the can.
    corner = "-138.5 -54 m"
    page = next(content for content in contents if corner in content)
    scales = re.findall(r"^([\d.]+) 0 0 \S+ \S+ \S+ cm$", page.split(corner)[0], re.M)
    return float(scales[0]) * float(scales[-1]) / POINTS_PER_MILLIMETER


def main():
    chromium = os.environ.get("CHROME_PATH") or shutil.which("chromium")
    if not chromium:
        pathlib.Path(os.environ["SKIP_FILE"]).write_text("Chromium wasn't found.")
        return

    pdf = printed_pdf(chromium)
    boxes = re.findall(rb"/MediaBox \[0 0 (\S+) (\S+)\]", pdf)
    sheets = [tuple(round(float(side) / POINTS_PER_MILLIMETER) for side in box) for box in boxes]
    if sheets != [(297, 210)]:
        sys.exit(f"It should be one A4 sheet in landscape, but it's {sheets}.")

    ruler = 100 * drawing_scale(pdf)
    if abs(ruler - 100) > 0.02:
        sys.exit(f"The 100 mm ruler is printed {ruler:.2f} mm long.")


main()
