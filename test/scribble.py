#!/usr/bin/env python3
"""Scribbles for a long time without lifting, and checks that the page keeps up with the hand.

A page test can't see this, since its clock stands still while the page works.
"""
import statistics
import sys
import tempfile
import time

from chromium import PICTURE, doomed_tab, serve_site

TIMED_MOVES = 30
MOVES_PER_SWEEP = 20

# This is how many times longer a move may take, and still count as about as long.
LEEWAY = 1.5


def scribble(tab, side, moves):
    """Goes left and right across the middle half of a view, and drifts down it."""
    box = tab.value_of(f"document.querySelector('#{side}').getBoundingClientRect().toJSON()")
    for i in range(moves + 1):
        across = 0.25 + 0.5 * abs(i % (2 * MOVES_PER_SWEEP) / MOVES_PER_SWEEP - 1)
        down = 0.45 + 0.25 * i / moves
        yield box["x"] + box["width"] * across, box["y"] + box["height"] * down


def mouse(tab, kind, point):
    tab.call("Input.dispatchMouseEvent", type=kind, x=point[0], y=point[1], button="left")


def hurry_through(tab, side, points):
    """A real move waits for a frame, so those that aren't timed are all made at once."""
    tab.value_of(f"""for (const [clientX, clientY] of {[list(point) for point in points]}) {{
        const move = {{ clientX, clientY, pointerId: 1, pointerType: 'mouse', bubbles: true }}
        document.querySelector('#{side}').dispatchEvent(new PointerEvent('pointermove', move))
    }}""")


def last_moves(tab, side, moves):
    """Returns how many milliseconds a move usually takes, at the end of a scribble."""
    points = list(scribble(tab, side, moves))
    mouse(tab, "mousePressed", points[0])
    hurry_through(tab, side, points[1:-TIMED_MOVES])
    times = []
    for point in points[-TIMED_MOVES:]:
        start = time.monotonic()
        mouse(tab, "mouseMoved", point)
        times.append(1000 * (time.monotonic() - start))

    mouse(tab, "mouseReleased", points[-1])
    tab.wait_for(f"{PICTURE}.endsWith('with 1 stroke')", "The scribble isn't one stroke.")
    saved = "Object.values(localStorage).find(text => text.includes('strokes'))"
    if tab.value_of(f"JSON.parse({saved}).strokes[0].path.length") < moves:
        sys.exit("Some of the scribble's moves were dropped.")

    tab.value_of("document.querySelector('[aria-label=Undo]').click()")
    tab.wait_for(f"{PICTURE}.endsWith('with 0 strokes')", "One Undo didn't remove the scribble.")
    return statistics.median(times)


def main():
    complaints = []
    with tempfile.TemporaryDirectory(ignore_cleanup_errors=True) as profile:
        with doomed_tab(profile, serve_site()) as tab:
            screen = {"width": 1280, "height": 800, "deviceScaleFactor": 1, "mobile": False}
            tab.call("Emulation.setDeviceMetricsOverride", **screen)
            tab.click("Clear")
            for tool, moves in [("Pen", 1500), ("Patch", 900)]:
                tab.click(tool)
                can, paper = [last_moves(tab, side, moves) for side in ["mirror", "paper"]]
                print(f"{tool}: {can:.0f} ms a move on the can, and {paper:.0f} ms on the paper")
                if paper > LEEWAY * can:
                    complaints.append(f"With {tool}, the paper falls behind the can.")

    sys.exit("\n".join(complaints) or None)


main()
