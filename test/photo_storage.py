#!/usr/bin/env python3
"""Kills Chromium just after a photo is added, and then leaves it no room for another.

A page test's browser never loses what it was given, and can't be full for files but not for text.
"""
import time

from helpers.chromium import PICTURE, new_profile
from helpers.page import SAVE, drag, expect, on_can
from helpers.photos import BLUE, CARD, choose_card, wait_for_quarters

PLAIN = [BLUE] * 4


def make_oval_card(tab):
    choose_card(tab, "png", 400, 400)
    for button in ["Trim…", "Oval", "Done", "Move"]:
        tab.click(button)
    drag(tab, on_can(tab, 0.5, 0.5), on_can(tab, 0.5, 0.52))
    tab.click("Pen")
    drag(tab, on_can(tab, 0.5, 0.6))
    tab.wait_for(f"{PICTURE}.endsWith('photo, with 1 stroke')", "Nothing was drawn on the card.")
    return tab.value_of(f"{SAVE}.photo")


def main():
    with new_profile() as visit:
        with visit() as tab:
            tab.resize()
            oval = make_oval_card(tab)
            tab.click("Whale")
            tab.reload()
            choose_card(tab, "png", 400, 400, PLAIN)
            wait_for_quarters(tab, PLAIN, "The second photo didn't show.")

            # Chromium waits at least five seconds before it writes plain local storage to disk.
            time.sleep(2)

        with visit() as first:
            wait_for_quarters(first, PLAIN, "The crash lost the second photo.")

            # By now the page has tidied up, and mustn't have taken either photo.
            time.sleep(4)
            tab = first.another()
            tab.click("Bring back my picture")
            wait_for_quarters(tab, CARD, "The crash lost the card that was set aside.")
            expect(tab.value_of(f"{SAVE}.photo") == oval, "The card's trim or place was lost.")
            expect(tab.value_of(PICTURE).endswith("1 stroke"), "The card's stroke was lost.")
            tab.click("Bring back my picture")
            wait_for_quarters(tab, PLAIN, "The second photo didn't come back.")
            time.sleep(2)

        with visit() as tab:
            wait_for_quarters(tab, PLAIN, "The second crash lost the photo.")
            tab.leave_no_room_for_files()
            choose_card(tab, "png", 2000, 2000)
            is_told = """document.body.innerText.includes("this photo can't be kept")"""
            tab.wait_for(is_told, "The page didn't say that it had no room.")
            wait_for_quarters(tab, CARD, "The photo that can't be kept didn't show.")
            drag(tab, on_can(tab, 0.5, 0.6))
            tab.reload()
            wait_for_quarters(tab, PLAIN, "A full browser lost the earlier save.")


main()
