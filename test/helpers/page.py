"""Steps and questions about the page that the scripts share."""
import sys

# Stet chooses the key that the save is really kept under, so it's found by what's in it.
SAVE_KEY = "Object.keys(localStorage).find(key => localStorage[key].includes('strokes'))"
SAVE = f"JSON.parse(localStorage[{SAVE_KEY}] ?? '{{}}')"


def expect(is_true, complaint):
    if not is_true:
        sys.exit(complaint)


def points_in(tab, side, shares):
    """Where points of a view are in the window, given shares of its width and height."""
    box = tab.value_of(f"document.querySelector('#{side}').getBoundingClientRect().toJSON()")
    return [(box["x"] + box["width"] * x, box["y"] + box["height"] * y) for x, y in shares]


def on_can(tab, across, down):
    return points_in(tab, "mirror", [(across, down)])[0]


def drag(tab, *points):
    tab.mouse("mousePressed", points[0])
    for point in points[1:]:
        tab.mouse("mouseMoved", point)
    tab.mouse("mouseReleased", points[-1])


def hurry_through(tab, side, points):
    """A real move waits for a frame, so this makes all of these at once."""
    tab.value_of(f"""for (const [clientX, clientY] of {[list(point) for point in points]}) {{
        const move = {{ clientX, clientY, pointerId: 1, pointerType: 'mouse', bubbles: true }}
        document.querySelector('#{side}').dispatchEvent(new PointerEvent('pointermove', move))
    }}""")
