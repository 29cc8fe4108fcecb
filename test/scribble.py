#!/usr/bin/env python3
"""Scribbles for a long time without lifting, and checks that the page keeps up with the hand.

A page test can't see this, since its clock stands still while the page works.
"""
import collections
import statistics
import time

from helpers.chromium import PICTURE, fresh_tab
from helpers.page import SAVE, expect, hurry_through, points_in

TIMED_MOVES = 30

# This is how many times longer a move may take, and still count as about as long.
LEEWAY = 1.5


# A hand goes left and right across the middle of a view, and drifts down it. It covers `width` of
# the view from `top` to `bottom`, all as shares.
Hand = collections.namedtuple("Hand", "name moves_per_sweep width top bottom")
STEADY = Hand("steady", 20, 0.5, 0.45, 0.7)
QUICK = Hand("quick", 6, 0.5, 0.45, 0.7)
# This one goes into the shade, under the can and off the sheet.
WILD = Hand("wild", 20, 0.98, 0.1, 0.9)


def scribble(hand, moves):
    for i in range(moves + 1):
        swing = abs(i / hand.moves_per_sweep % 2 - 1)
        yield 0.5 + hand.width * (swing - 0.5), hand.top + (hand.bottom - hand.top) * i / moves


def last_moves(tab, side, hand, moves):
    """Returns how many milliseconds a move usually takes, at the end of a scribble."""
    points = points_in(tab, side, scribble(hand, moves))
    tab.mouse("mousePressed", points[0])
    hurry_through(tab, side, points[1:-TIMED_MOVES])
    times = []
    for point in points[-TIMED_MOVES:]:
        start = time.monotonic()
        tab.mouse("mouseMoved", point)
        times.append(1000 * (time.monotonic() - start))

    tab.mouse("mouseReleased", points[-1])
    tab.wait_for(f"{PICTURE}.endsWith('with 1 stroke')", "The scribble isn't one stroke.")
    kept = tab.value_of(f"{SAVE}.strokes[0].path.length")
    expect(kept >= moves, "Some of the scribble's moves were dropped.")

    tab.click("Undo")
    tab.wait_for(f"{PICTURE}.endsWith('with 0 strokes')", "One Undo didn't remove the scribble.")
    return statistics.median(times)


def keeps_up(tab, tool, drawn, yardstick):
    """Each scribble is a side, a hand and a count of moves. Another script may upset one timing."""
    tab.click(tool)
    for _ in range(3):
        expected, taken = last_moves(tab, *yardstick), last_moves(tab, *drawn)
        if taken <= LEEWAY * expected:
            return True

    side, hand, _ = drawn
    print(f"{tool}, {hand.name}, on the {side}: {taken:.0f} ms a move, and not {expected:.0f}")
    return False


def main():
    # The paper keeps up as the can does.
    cases = [
        (tool, ("paper", STEADY, moves), ("mirror", STEADY, moves))
        for tool, moves in [("Pen", 1500), ("Patch", 900)]
    ]

    # A long line's moves are as quick as a short one's, wherever it goes and however fast.
    cases += [
        ("Pen", (side, hand, 1500), (side, hand, 60))
        for side in ["mirror", "paper"]
        for hand in [QUICK, WILD]
    ]

    with fresh_tab() as tab:
        tab.resize()
        tab.click("Clear")
        expect(all([keeps_up(tab, *case) for case in cases]), "A long scribble fell behind the hand.")


main()
