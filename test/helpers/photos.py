"""Makes photos in the browser and adds them to the page."""
import contextlib
import json
import struct

from .chromium import PICTURE, fresh_tab
from .page import SAVE, SAVE_KEY

RED, GREEN, BLUE, YELLOW = (255, 0, 0), (0, 255, 0), (0, 0, 255), (255, 255, 0)
CARD = [RED, GREEN, BLUE, YELLOW]

# The card is 60 wide and centered, with its bottom 20 above the can's foot.
TO_USUAL_PLACE = f"""{{
    const save = {SAVE}
    Object.assign(save.photo, {{ x: 0, y: -50, length: 60 }})
    localStorage[{SAVE_KEY}] = JSON.stringify(save)
}}"""


def exif_for(kind, orientation):
    """A JPEG's segment or a WebP's chunk, whose one tag says which way up the camera was."""
    tags = b"MM\0\x2a" + struct.pack(">IHHHIHHI", 8, 1, 0x112, 3, 1, orientation, 0, 0)
    if kind == "webp":
        return b"EXIF" + struct.pack("<I", len(tags)) + tags
    return b"\xff\xe1" + struct.pack(">H", len(tags) + 8) + b"Exif\0\0" + tags


def choose_card(tab, kind, width, height, quarters=CARD, orientation=None):
    exif = list(exif_for(kind, orientation)) if orientation else []
    tab.wait_for(PICTURE, "The page didn't open.")
    tab.value_of(f"""(async () => {{
        const [w, h] = [{width / 2}, {height / 2}]
        const canvas = new OffscreenCanvas(2 * w, 2 * h), pen = canvas.getContext('2d');
        {json.dumps(quarters)}.forEach((color, i) => {{
            pen.fillStyle = `rgb(${{color}})`
            pen.fillRect(i % 2 * w, (i >> 1) * h, w, h)
        }})
        const blob = await canvas.convertToBlob({{ type: 'image/{kind}' }})
        const bytes = new Uint8Array(await blob.arrayBuffer()), exif = new Uint8Array({exif})
        let parts = [bytes.slice(0, 2), exif, bytes.slice(2)]
        if ('{kind}' == 'webp') {{
            new DataView(bytes.buffer).setUint32(4, bytes.length + exif.length - 8, true)
            if (exif.length) bytes[20] |= 8
            parts = [bytes, exif]
        }}
        const chosen = new DataTransfer(), input = document.querySelector('input[type=file]')
        chosen.items.add(new File(parts, 'photo.{kind}', {{ type: blob.type }}))
        input.files = chosen.files
        input.dispatchEvent(new Event('change', {{ bubbles: true }}))
    }})()""")


def wait_for_quarters(tab, quarters, complaint):
    """These four points of the can's view are in the quarters of any photo that starts upright."""
    points = [(0.35, 0.42), (0.65, 0.42), (0.35, 0.7), (0.65, 0.7)]
    tab.wait_for(f"""{json.dumps(points)}.every(([x, y], i) => {{
        const can = document.querySelector('#mirror')
        const dot = can?.getContext('2d').getImageData(x * can.width, y * can.height, 1, 1).data
        return dot && {json.dumps(quarters)}[i].every((level, j) => Math.abs(level - dot[j]) < 12)
    }})""", complaint)


@contextlib.contextmanager
def tab_with_card():
    with fresh_tab() as tab:
        choose_card(tab, "png", 1000, 1000)
        wait_for_quarters(tab, CARD, "The card didn't show.")
        tab.value_of(TO_USUAL_PLACE)
        tab.reload()
        tab.wait_for("document.body.innerText.includes('whole picture lands')", "It's flagged.")
        yield tab
