#!/usr/bin/env python3
"""Enters a printer's figure in the built page, and measures the PDF that's sent to the printer.

Lengths are millimeters of that PDF. Places are from the middle of the can's circle, to the right
and toward the viewer.
"""
import math

from helpers.page import expect
from helpers.pdf import pages_in, pdf_of, read_sheet, size_of
from helpers.photos import BLUE, GREEN, RED, tab_with_card

A4, LETTER = (297, 210), (279.4, 215.9)
ADVICE = "print again at 100%"

# A PDF has glyphs and not words, so the words are noted as they're painted.
NOTE_WORDS = """{
    const pen = CanvasRenderingContext2D.prototype, fillText = pen.fillText
    pen.fillText = function (text, ...place) {
        if (this.canvas.id == 'printout') words.push(text)
        fillText.call(this, text, ...place)
    }
}"""


def enter_figure(tab, text):
    tab.wait_for("!!document.querySelector('#field-printer')", "The dialog has no field.")
    tab.value_of("document.querySelector('#field-printer').select()")
    tab.call("Input.insertText", text=text)
    tab.call("Input.dispatchKeyEvent", type="keyDown", key="Enter", text="\r")


def choose_option(tab, name):
    tab.value_of(f"""{{
        const select = document.querySelector('option[value={name}]').parentElement
        select.value = '{name}'
        select.dispatchEvent(new Event('change', {{ bubbles: true }}))
    }}""")


class Sent:
    def __init__(self, tab):
        tab.value_of("window.words = []")
        pdf = pdf_of(tab)
        self.words = " ".join(tab.value_of("words"))
        self.pages = pages_in(pdf)
        self.marks, self.circle, self.ink_at = read_sheet(pdf)

    def expect_sizes(self, paper, ruler, circle):
        [page] = self.pages
        first_line = next(mark for mark in self.marks if not mark.is_filled)
        expect(math.dist(page, paper) < 0.5, f"The page is {page}, and not {paper}.")
        found, wanted = [size_of(first_line.box)[0], *size_of(self.circle)], [ruler, circle, circle]
        is_true = all(abs(a - b) < 0.1 for a, b in zip(found, wanted))
        expect(is_true, f"The ruler and the circle are {found}, and not {wanted}.")

    def is_same_as(self, other):
        """The first mark is the page's white, which Chromium writes another way once it has printed."""
        is_same_ink = self.marks[1:] == other.marks[1:]
        return is_same_ink and self.pages == other.pages and self.words == other.words


with tab_with_card() as tab:
    tab.value_of(NOTE_WORDS)
    tab.click("Print…")
    plain = Sent(tab)
    plain.expect_sizes(A4, ruler=100, circle=66)
    expect(plain.ink_at(-36.8, 78.2) == RED, "At 100, red isn't in its place.")
    expect(ADVICE in plain.words and "Corrected" not in plain.words, f"It says: {plain.words}")

    enter_figure(tab, "97")
    larger = Sent(tab)
    larger.expect_sizes(A4, ruler=103.1, circle=68.0)
    expect(larger.ink_at(-38.0, 80.6) == RED, "At 97, red isn't in its place.")
    top_edge = [larger.ink_at(x, y) for y in (105.3, 105.9) for x in (-1, 1)]
    expect(top_edge == [RED, GREEN, None, None], f"At 97, the card's top edge has {top_edge}.")
    phrases = ["Corrected for a printer at 97%.", "6.6 cm across", "35 cm above"]
    is_worded = all(phrase in larger.words for phrase in phrases) and ADVICE not in larger.words
    expect(is_worded, f"At 97, it says: {larger.words}")

    tab.click("Back to drawing")
    expect(Sent(tab).is_same_as(larger), "The page is different with the dialog closed.")
    tab.click("Print…")
    enter_figure(tab, "100")
    expect(Sent(tab).is_same_as(plain), "Going back to 100 doesn't give the first page.")

    enter_figure(tab, "96.5")
    finer = Sent(tab)
    finer.expect_sizes(A4, ruler=103.6, circle=68.4)
    expect("Corrected for a printer at 96.5%." in finer.words, f"At 96.5, it says: {finer.words}")

    choose_option(tab, "letter")
    enter_figure(tab, "104%")
    smaller = Sent(tab)
    smaller.expect_sizes(LETTER, ruler=96.2, circle=63.5)
    expect(smaller.ink_at(-23.0, 52.7) == BLUE, "At 104, blue isn't in its place.")
    top_edge = [smaller.ink_at(x, y) for y in (98.2, 98.8) for x in (-1, 1)]
    expect(top_edge == [RED, GREEN, None, None], f"At 104, the card's top edge has {top_edge}.")

    enter_figure(tab, "100")
    tab.value_of("document.querySelector('#field-printer').select()")
    for key, advice in [("9", ADVICE), ("7", "Corrected for a printer at 97%."), ("x", ADVICE)]:
        tab.call("Input.insertText", text=key)
        words = Sent(tab).words
        expect(advice in words, f"Once {key} is typed, it says: {words}")

    choose_option(tab, "inches")
    words = Sent(tab).words
    viewpoint = "Look from 13.78 in above the table and 11.81 in back from the can's middle."
    expect("2.6 in across" in words and viewpoint in words, f"In inches, it says: {words}")
