// Steps and questions that the page's tests share. Points are in a view's own coordinates.
import json
import test_tabs { BrowserTab, TestColor, css, open_tab }
import ./paint/scene { Scene }
import ./rules/camera { Camera }
import ./rules/geometry { Point }
import ./rules/model
import ./rules/setup { Setup }
import ./rules/stroke { Ink, Side, Stroke }
import ./state/saved { Saved }

pub const all_clear = "The whole picture lands on the paper and shows in the can."
pub const white = "#ffffff"

pub fn pixel_of(tab: BrowserTab, side: Side, point: Point, setup: Setup = Setup {}) -> Point {
  camera = Camera(setup)
  frame = if side == :mirror {
    Scene.close_up(camera).frame
  } else {
    Scene.from_above(camera).frame
  }

  scale = tab.bounding_box(css("#{side.name}")).width / frame.width()
  (point - Point(frame.left, frame.top)) * scale
}

pub fn hex(color: TestColor) -> Text { "#{color.r.hex(2)}{color.g.hex(2)}{color.b.hex(2)}" }

pub fn color_in(tab: BrowserTab, side: Side, point: Point, setup: Setup = Setup {}) -> Text {
  pixel = pixel_of(tab, side, point, setup)
  hex(tab.color_at(css("#{side.name}"), pixel.x, pixel.y))
}

// The color that's sent to the printer, in millimeters of what's sent from the can's middle.
//
// The printout begins 10 mm in from the paper's side, or 5.5 if the printer's figure would take it
// nearer. The can's circle begins 21 mm below its top. The page's own sums aren't used here.
pub fn printed(tab: BrowserTab, point: Point, setup: Setup = Setup {}) -> Text {
  (half, scale) = (setup.paper.width / 2.0, F64(setup.prints_at) / 1000.0)
  can = Point(min((half - 10.0) / scale, half - 5.5), (setup.can_width / 2.0 + 21.0) / scale)
  pixel = (can + point) * (96.0 / 25.4)
  hex(tab.color_at(css("#printout"), pixel.x, pixel.y))
}

// Where the plain ray tracer says that a point of the picture comes from.
pub fn landing(picture: Point, setup: Setup = Setup {}) -> Point {
  model.seen_at(setup, picture) else panic("that point isn't on the can")
}

pub fn open_blank_page() -> BrowserTab {
  tab = open_tab("/")
  tab.click("Clear")
  tab
}

// The strokes are put in their places exactly, as if by another tab.
pub fn open_with_strokes(strokes: [Stroke]) -> BrowserTab {
  tab = open_tab("/")
  tab.store(:unsent, "picture", json.encode(Saved { strokes }))
  tab
}

pub fn point_at(tab: BrowserTab, side: Side, point: Point, setup: Setup = Setup {}) {
  pixel = pixel_of(tab, side, point, setup)
  tab.point_at(css("#{side.name}"), pixel.x, pixel.y)
}

pub fn begin_drag(tab: BrowserTab, side: Side, points: [Point], setup: Setup = Setup {}) {
  for i, point in points {
    point_at(tab, side, point, setup)
    if i == 0 { tab.pointer_down() }
  }
}

pub fn drag(tab: BrowserTab, side: Side, points: [Point], setup: Setup = Setup {}) {
  begin_drag(tab, side, points, setup)
  tab.pointer_up()
}

pub fn write_message(tab: BrowserTab, message: Str) {
  tab.click("A secret message…")
  enter(tab, "Your message", message)
}

// Types over what's in a field, and ends with this key.
pub fn enter(tab: BrowserTab, field: Str, text: Str, key: Str = "enter") {
  tab.type(field, text)
  tab.press(key)
}

pub fn saved_text(tab: BrowserTab) -> Text { tab.stored(:unsent, "picture") else "" }

pub fn saved(tab: BrowserTab) -> Saved { json.decode<Saved>(saved_text(tab)) }

// Whether both views say that they have this many strokes.
pub fn has_strokes(tab: BrowserTab, count: Int) -> Bool {
  ending = "with {count.with_noun("stroke", "strokes")}"
  tab.name_of(css("#mirror")).ends_with(ending) and tab.name_of(css("#paper")).ends_with(ending)
}

// In how many of the two views a point of the picture has this ink.
pub fn views_showing(tab: BrowserTab, ink: Ink, picture: Point, setup: Setup = Setup {}) -> Int {
  colors = [
    color_in(tab, :mirror, picture, setup),
    color_in(tab, :paper, landing(picture, setup), setup),
  ]
  colors.count(color => color == ink.color)
}
