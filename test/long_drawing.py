#!/usr/bin/env python3
"""Clears a drawing that takes over half of the browser's room, and brings it back.

A page test's browser is either full or has room for anything.
"""
from helpers.chromium import fresh_tab
from helpers.page import SAVE, SAVE_KEY, drag, expect, on_can, points_in

SCRIBBLES, MOVES = 240, 300


def wait_for_strokes(tab, count):
    views = "[...document.querySelectorAll('#mirror, #paper')]"
    showing = f"{views}.filter(view => view.ariaLabel.match(/with {count} strokes?$/))"
    tab.wait_for(f"{showing}.length == 2", f"There aren't {count} strokes in both views.")
    is_warned = tab.value_of("/Not saved|couldn't be saved/.test(document.body.innerText)")
    expect(not is_warned, f"With {count} strokes, the page says that something wasn't saved.")


def make_long_drawing(tab):
    """Puts by a save with one scribble many times, each further right, and returns its length.

    The scribble is thinned, so that the save takes about 3 million characters.
    """
    tab.click("Clear")
    shares = [(0.25 + 0.5 * abs(i / 20 % 2 - 1), 0.5 + 0.2 * i / MOVES) for i in range(MOVES + 1)]
    drag(tab, *points_in(tab, "paper", shares))
    wait_for_strokes(tab, 1)
    return tab.value_of(f"""{{
        const save = {SAVE}, [first] = save.strokes
        const path = first.path.filter((_, i) => i % 4)
        save.strokes = Array.from({{ length: {SCRIBBLES} }}, (_, i) => (
            {{ ...first, path: path.map(([x, y]) => [+(x + i / 100).toFixed(2), y]) }}
        ))
        sessionStorage.long = JSON.stringify(save)
        sessionStorage.long.length
    }}""")


def main():
    with fresh_tab() as tab:
        tab.resize()
        expect(make_long_drawing(tab) > 2_700_000, "The drawing would fit twice.")
        for button in ["Bring back my picture", "Undo"]:
            tab.value_of(f"localStorage.setItem({SAVE_KEY}, sessionStorage.long)")
            tab.reload()
            drag(tab, on_can(tab, 0.5, 0.5))
            wait_for_strokes(tab, SCRIBBLES + 1)
            tab.click("Clear")
            wait_for_strokes(tab, 0)
            tab.click(button)
            wait_for_strokes(tab, SCRIBBLES + 1)
            for across in [0.4, 0.45, 0.6]:
                drag(tab, on_can(tab, across, 0.5))
            wait_for_strokes(tab, SCRIBBLES + 4)
            tab.reload()
            wait_for_strokes(tab, SCRIBBLES + 4)


main()
