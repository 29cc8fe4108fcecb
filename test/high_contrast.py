#!/usr/bin/env python3
"""Opens the page with forced colors, dark and light, and reads what the screen shows.

A page test's browser can't force its colors, and reads only a canvas's pixels.
"""
from helpers.chromium import PICTURE, fresh_tab
from helpers.page import drag, expect, on_can
from helpers.photos import choose_card

INKS = {
    "Black": "1f2430", "Pink": "d6336c", "Orange": "f7941e", "Yellow": "ffd43b", "Green": "2f9e44",
    "Sky blue": "4dc3f0", "Blue": "1c5fd4", "Purple": "7c3fc9", "White": "ffffff",
}
THICKNESSES = ["Fine", "Medium", "Bold"]

# This is how many pixels beyond an element are read, which is as far as a ring round it reaches.
BEYOND = 4


def set_colors(tab, theme, forced="active"):
    features = {"forced-colors": forced, "prefers-color-scheme": theme}
    tab.call("Emulation.setEmulatedMedia", features=[{"name": k, "value": v} for k, v in features.items()])
    settle(tab)


def settle(tab):
    tab.value_of("new Promise(requestAnimationFrame)")
    tab.value_of("document.getAnimations().forEach(it => it.finish())")


def slice_of(tab, selector):
    """The screen's colors down through an element's middle, or the middle of its leftmost square."""
    settle(tab)
    box = tab.value_of(f"""document.querySelector("{selector}").getBoundingClientRect().toJSON()""")
    x, y = int(box["x"] + min(box["width"], box["height"]) / 2), round(box["y"]) - BEYOND
    clip = {"x": x, "y": y, "width": 1, "height": round(box["height"]) + 2 * BEYOND, "scale": 1}
    png = tab.call("Page.captureScreenshot", clip=clip)["data"]
    levels = tab.value_of(f"""(async () => {{
        const bytes = Uint8Array.from(atob('{png}'), letter => letter.charCodeAt(0))
        const image = await createImageBitmap(new Blob([bytes]))
        const pen = new OffscreenCanvas(1, image.height).getContext('2d')
        pen.drawImage(image, 0, 0)
        return [...pen.getImageData(0, 0, 1, image.height).data]
    }})()""")
    return [tuple(levels[i:i + 3]) for i in range(0, len(levels), 4)]


def button(tab, label):
    return slice_of(tab, f"[aria-label='{label}']")


def stands_out(color, background):
    return max(abs(a - b) for a, b in zip(color, background)) > 100


def check_toolbar(tab, theme):
    background = (0, 0, 0) if theme == "dark" else (255, 255, 255)
    for label in ["Green", "Bold"]:
        tab.click(label)

    for label, ink in INKS.items():
        colors = button(tab, label)
        expect(bytes(colors[len(colors) // 2]).hex() == ink, f"{label} isn't its ink, in {theme}.")
        has_rim = any(stands_out(color, background) for color in colors[BEYOND - 1:BEYOND + 2])
        expect(has_rim, f"{label} has no rim, in {theme}.")
        is_ringed = any(stands_out(color, background) for color in colors[:BEYOND - 1])
        expect(is_ringed == (label == "Green"), f"{label} is wrongly marked, in {theme}.")

    dots = []
    for label in THICKNESSES:
        face, *middle = button(tab, label)[BEYOND + 3:-BEYOND - 3]
        expect(stands_out(face, background) == (label == "Bold"), f"{label} is wrongly marked, in {theme}.")
        dots.append(sum(stands_out(color, face) for color in middle))
    expect(0 < dots[0] < dots[1] < dots[2], f"The thicknesses' dots are {dots} tall, in {theme}.")

    key = slice_of(tab, ".legend")[BEYOND + 2:-BEYOND - 2]
    expect((0xdd, 0xe2, 0xe3) in key and len(set(key)) > 1, f"The key has no shading, in {theme}.")


# What's painted on each thing that has no words to go by. A canvas paints itself.
PAINTS = """[...document.querySelectorAll('.app *')].flatMap(element => (
    [null, '::before', '::after'].flatMap(part => {
        const style = getComputedStyle(element, part)
        const is_wordless = part ? style.content == '""' : !element.textContent.trim()
        if (!is_wordless || !element.checkVisibility() || element.matches('canvas, input, .icon')) return []
        const name = `${element.closest('[class]').className} ${element.localName}${part ?? ''}`
        const is_clear = it => /^rgba.*, 0[)]$/.test(it.backgroundColor)
        let behind = part ? element : element.parentElement
        while (is_clear(getComputedStyle(behind))) behind = behind.parentElement
        const has_color = !is_clear(style) && style.backgroundColor != getComputedStyle(behind).backgroundColor
        return [[name, has_color, style.backgroundImage != 'none', style.boxShadow != 'none']]
    })
))"""


def paints_lost(tab, theme):
    """Forced colors turn a background to the theme's own, and drop gradients and shadows."""
    set_colors(tab, theme, forced="none")
    usual = tab.value_of(PAINTS)
    set_colors(tab, theme)
    return {
        name
        for (name, *paints), (_, *forced) in zip(usual, tab.value_of(PAINTS))
        if any(had and not has for had, has in zip(paints, forced))
    }


def check_whole_page(tab):
    drag(tab, on_can(tab, 0.5, 0.5))
    tab.click("Clear")
    choose_card(tab, "png", 400, 300)
    lost = set()
    for opener, closer in [("Trim…", "Cancel"), ("A secret message…", "Cancel"), ("Print…", "Back to drawing")]:
        tab.click(opener)
        lost |= paints_lost(tab, "dark") | paints_lost(tab, "light")
        tab.click(closer)
    expect(not lost, f"These lose their paint in high contrast: {', '.join(sorted(lost))}")


def main():
    with fresh_tab() as tab:
        tab.resize()
        tab.wait_for(PICTURE, "The page didn't open.")
        check_whole_page(tab)
        for theme in ["dark", "light"]:
            set_colors(tab, theme)
            check_toolbar(tab, theme)


main()
