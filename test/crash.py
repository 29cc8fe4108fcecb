#!/usr/bin/env python3
"""Kills Chromium just after a sample has replaced a drawing, and checks that both are still there.

A page test can't see this, since its browser never loses what it was given to store.
"""
import json
import time

from helpers.chromium import PICTURE, new_profile


def main():
    with new_profile() as visit:
        with visit() as tab:
            cat = tab.wait_for(PICTURE, "The page didn't open.")
            tab.value_of("document.querySelector('.board.mirror').focus()")
            for kind in ["keyDown", "keyUp"] * 2:
                tab.call("Input.dispatchKeyEvent", type=kind, key="Enter")
            tab.wait_for(f"{PICTURE} != {json.dumps(cat)}", "Nothing was drawn.")
            drawing = tab.value_of(PICTURE)
            tab.click("Whale")
            tab.wait_for(f"{PICTURE} != {json.dumps(drawing)}", "The picture didn't change.")
            whale = tab.value_of(PICTURE)

            # Chromium waits at least five seconds before it writes plain local storage to disk.
            time.sleep(3)

        with visit() as tab:
            tab.wait_for(f"{PICTURE} == {json.dumps(whale)}", "The crash lost the picture.")
            tab.click("Bring back my picture")
            tab.wait_for(f"{PICTURE} == {json.dumps(drawing)}", "The crash lost the drawing.")


main()
