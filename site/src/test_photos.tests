// Photos for the page's tests to add, and the steps and questions that those tests share.
import crc
import json
import test_tabs { BrowserTab, becomes_true, css, open_tab }
import ./driving { color_in, landing, saved }
import ./rules/geometry { Point, Rect }
import ./rules/photo { Photo }
import ./rules/setup { Setup }

// `color_at` gets shares of the width and height, and gives red, green, blue and opacity.
pub fn png(width: Size, height: Size, color_at: fn(F64, F64) -> u32) -> List<u8> {
  var rows = List<u8>()
  for y in 0..height {
    rows.push(0)
    for x in 0..width {
      rows.put_be32(color_at((F64(x) + 0.5) / F64(width), (F64(y) + 0.5) / F64(height)))
    }
  }

  var header = List<u8>()
  header.put_be32(u32(width))
  header.put_be32(u32(height))
  header.extend([8, 6, 0, 0, 0])
  signature: List<u8> = [0x89, 'P', 'N', 'G', 13, 10, 26, 10]
  signature + chunk("IHDR", header) + chunk("IDAT", uncompressed(rows)) + chunk("IEND", [])
}

fn chunk(kind: Str, contents: [u8]) -> List<u8> {
  var bytes = List<u8>()
  bytes.put_be32(u32(contents.size))
  bytes.extend(kind)
  bytes.extend(contents)
  bytes.put_be32(crc.crc32(0, bytes[4..]))
  bytes
}

// A zlib stream of one stored block.
fn uncompressed(contents: [u8]) -> List<u8> {
  var bytes: List<u8> = [0x78, 1, 1], low = 1, high = 0
  bytes.put_le16(u16(contents.size))
  bytes.put_le16(~u16(contents.size))
  bytes.extend(contents)
  for byte in contents {
    low = (low + byte) % 65521
    high = (high + low) % 65521
  }

  bytes.put_be32(u32(high * 65536 + low))
  bytes
}

pub const red = "#ff0000"
pub const green = "#00ff00"
pub const blue = "#0000ff"
pub const yellow = "#ffff00"

// A card's quarters, as they're read: top left, top right, bottom left and bottom right.
pub const card_colors: List<Text> = [red, green, blue, yellow]

pub fn card(width: Size = 120, height: Size = 120) -> List<u8> {
  png(width, height, (x, y) => match (x < 0.5, y < 0.5) {
    (true, true) => 0xff0000ff
    (false, true) => 0x00ff00ff
    (true, false) => 0x0000ffff
    (false, false) => 0xffff00ff
  })
}

pub const purple = "#800080"

pub fn plain_purple() -> List<u8> { png(40, 30, (_, _) => 0x800080ff) }

pub fn choose_file(tab: BrowserTab, name: Str, contents: [u8]) {
  tab.add_file(name, "image/png", contents)
  tab.type(css("input[type=file]"), name)
  expect becomes_true(10s, () => tab.attribute("Add a photo…", "aria-busy") != "true")
}

pub fn shows_photo(tab: BrowserTab) -> Bool {
  ["#mirror", "#paper"].all(id => tab.name_of(css(id)).contains("showing a photo"))
}

pub fn wait_for_photo(tab: BrowserTab) { expect becomes_true(10s, () => shows_photo(tab)) }

pub fn add_photo(tab: BrowserTab, contents: [u8]) {
  choose_file(tab, "photo.png", contents)
  wait_for_photo(tab)
}

pub fn saved_photo(tab: BrowserTab) -> Photo { saved(tab).photo else panic("no photo is saved") }

pub const usual_place = Rect { left: -30.0, top: -80.0, right: 30.0, bottom: -20.0 }

// The card is put in its place exactly, as if by another tab, so there's nothing to undo.
pub fn open_with_card(place: Rect = usual_place) -> BrowserTab {
  tab = open_tab("/")
  add_photo(tab, card())
  photo = Photo(saved_photo(tab).image, saved_photo(tab).trim, place.center(), place.width())
  var save = saved(tab)
  save.photo = photo
  tab.store(:unsent, "picture", json.encode(save))
  tab
}

pub fn quarters(box: Rect) -> List<Point> {
  [a, b, c, d] =
    box.corners().map(corner => corner.mix(box.center(), 0.5)) else panic("it has four")
  [a, b, d, c]
}

// The colors at the middles of a rectangle's quarters, which both views have to agree on.
pub fn colors_over(tab: BrowserTab, box: Rect, setup: Setup = Setup {}) -> List<Text> {
  quarters(box).map(point => {
    in_can = color_in(tab, :mirror, point, setup)
    on_paper = color_in(tab, :paper, landing(point, setup), setup)
    if in_can == on_paper { in_can } else { "{in_can} in the can, but {on_paper} on the paper" }
  })
}
