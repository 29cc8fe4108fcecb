#!/usr/bin/env python3
"""Leaves Chromium no room for text, and then none for photos, and checks what the page says.

A page test's browser can't be full for one and not for the other.
"""
import json

from helpers.chromium import PICTURE, fresh_tab
from helpers.page import drag, expect, on_can
from helpers.photos import choose_card

WORDS = "Not saved. A reload will go back to your last saved picture."
IS_WARNED = f"document.body.innerText.includes({json.dumps(WORDS)})"
EYE_HEIGHT = "document.querySelector('#field-eye_height')"


def draw(tab, *places):
    for across in places:
        drag(tab, on_can(tab, across, 0.6))


def wait_for(tab, ending, is_warned):
    tab.wait_for(f"{PICTURE}.endsWith('{ending}')", f"The can isn't '{ending}'.")
    expect(tab.value_of(IS_WARNED) == is_warned, f"The warning should be {is_warned} at '{ending}'.")


def with_no_room_for_text(tab):
    tab.value_of("""for (let size = 1 << 23, filler = ''; size; size >>= 1) {
        try {
            localStorage.setItem('filler', filler + 'x'.repeat(size))
            filler += 'x'.repeat(size)
        } catch {}
    }""")
    draw(tab, 0.4, 0.5)
    wait_for(tab, "can, with 2 strokes", is_warned=True)
    tab.value_of("localStorage.removeItem('filler')")
    draw(tab, 0.6)
    wait_for(tab, "can, with 3 strokes", is_warned=False)
    tab.reload()
    wait_for(tab, "can, with 3 strokes", is_warned=False)


def add_photo_with_no_room(tab):
    tab.leave_no_room_for_files()
    draw(tab, 0.5)
    choose_card(tab, "png", 2000, 2000)
    tab.click("OK")


def with_the_photo_set_aside(tab):
    add_photo_with_no_room(tab)
    tab.click("Clear")
    draw(tab, 0.4, 0.45, 0.6)
    wait_for(tab, "can, with 3 strokes", is_warned=True)
    tab.reload()
    wait_for(tab, "can, with 1 stroke", is_warned=False)


def with_a_measurement_in_another_tab(first):
    add_photo_with_no_room(first)
    draw(first, 0.4, 0.45, 0.6)
    wait_for(first, "photo, with 4 strokes", is_warned=True)
    second = first.another()
    wait_for(second, "can, with 1 stroke", is_warned=False)
    second.value_of(f"{EYE_HEIGHT}.select()")
    second.call("Input.insertText", text="36")
    second.value_of(f"{EYE_HEIGHT}.blur()")
    first.call("Page.bringToFront")
    first.wait_for(f"{EYE_HEIGHT}.value == 36", "The first tab didn't take the eye height.")
    wait_for(first, "photo, with 4 strokes", is_warned=True)
    first.click("Undo")
    wait_for(first, "photo, with 3 strokes", is_warned=True)
    first.click("Remove photo")
    wait_for(first, "can, with 3 strokes", is_warned=False)
    first.reload()
    wait_for(first, "can, with 3 strokes", is_warned=False)
    expect(first.value_of(f"{EYE_HEIGHT}.value") == "36", "The eye height wasn't saved.")


def main():
    for case in [with_no_room_for_text, with_the_photo_set_aside, with_a_measurement_in_another_tab]:
        with fresh_tab() as tab:
            tab.resize()
            tab.click("Clear")
            case(tab)


main()
