// Moving the photo with the Move tool, as both views show it.
import test_tabs { BrowserTab, css, open_tab }
import ../driving {
  all_clear, begin_drag, color_in, drag, has_strokes, hex, landing, open_blank_page, pixel_of,
  saved, views_showing, white,
}
import ../paint/flags { alarm }
import ../paint/scene { Scene }
import ../rules/camera { Camera }
import ../rules/geometry { Point, Rect }
import ../rules/setup { Setup }
import ../rules/stroke { Ink, Side }
import ../rules/tracing { trace_photo }
import ../test_photos { card_colors, colors_over, open_with_card, saved_photo, usual_place }

with test_tabs

fn open_to_move() -> BrowserTab {
  tab = open_with_card()
  tab.click("Move")
  tab
}

// A pointer is only placed to the nearest pixel, which is about a third of this.
fn is_at(tab: BrowserTab, left: F64, top: F64, width: F64) -> Bool {
  box = saved_photo(tab).box()
  box.left.is_near(left, 0.5) and box.top.is_near(top, 0.5) and box.width().is_near(width, 0.5)
}

test "a drag is one step of Undo, and flags the photo if it goes too far" {
  tab = open_to_move()
  drag(tab, :mirror, [-40.0, -50.0, -65.0, -80.0].map(y => Point(0.0, y)))
  expect is_at(tab, -30.0, -120.0, 60.0) and has_strokes(tab, 0)
  expect tab.has_text(css(".verdict"), "The photo runs off the printable paper.")
  tab.click("Undo")
  expect tab.is_visible(all_clear) and tab.is_disabled("Undo")
  expect colors_over(tab, usual_place) == card_colors
}

fn pixel_showing(tab: BrowserTab, side: Side, picture: Point) -> Point {
  pixel_of(tab, side, if side == :paper { landing(picture) } else { picture })
}

fn color_in_drag(tab: BrowserTab, side: Side, picture: Point) -> Text {
  topmost_color(tab, side, pixel_showing(tab, side, picture))
}

// The color of the topmost canvas that has paint there.
fn topmost_color(tab: BrowserTab, side: Side, pixel: Point) -> Text {
  colors = ["strokes-", "held-", ""].map(
    layer => tab.color_at(css("#{layer}{side.name}"), pixel.x, pixel.y)
  )
  hex(colors.first_where(color => color.a > 0) else panic("nothing is painted there"))
}

test "the paper follows in the middle of a drag, while the strokes stay put over the photo" {
  tab = open_with_card()
  tab.click("Bold")
  dot = Point(0.0, -60.0)
  drag(tab, :mirror, [dot])
  drawn = saved(tab).strokes
  tab.click("Move")
  begin_drag(tab, :mirror, [Point(0.0, -40.0), Point(0.0, -60.0)])
  moved = Rect { ..usual_place, top: -100.0, bottom: -40.0 }
  for side in Side.all {
    expect test_photos.quarters(moved).map(point => color_in_drag(tab, side, point)) == card_colors
    expect color_in_drag(tab, side, dot) == Ink.black.color
  }

  expect color_in_drag(tab, :paper, Point(10.0, -30.0)) == white
  tab.pointer_up()
  expect colors_over(tab, moved) == card_colors
  expect saved(tab).strokes == drawn and views_showing(tab, :black, dot) == 2
}

// A badge is a red disk with a white rim and a white "!", just above what it flags.
fn has_badge(tab: BrowserTab, side: Side, flagged: Point) -> Bool {
  middle = pixel_of(tab, side, flagged) - Point(0.0, 16.0)
  row = List.filled_by(23, i => topmost_color(tab, side, middle + Point(F64(i - 11), -1.0)))
  row[5] == alarm and row[17] == alarm and row[9..14].any(color => color != alarm)
}

test "a photo that's dragged too far is flagged before it's let go, and Escape puts it back" {
  set_time_limit(120s)
  tab = open_blank_page()
  frame = Scene.close_up(Camera(Setup {})).frame
  (dot, lift) = (frame.center(), Point(0.0, -0.3 * frame.height()))
  drag(tab, :mirror, [dot])
  test_photos.add_photo(tab, test_photos.card())
  before = saved_photo(tab)
  tab.click("Move")
  begin_drag(tab, :mirror, [dot, dot + lift])
  miss = trace_photo(Camera(Setup {}), before.moved(1.0, lift)).miss else panic("it all lands")
  for (side, flagged) in [(Side.mirror, miss.mirror), (Side.paper, miss.paper)] {
    expect color_in_drag(tab, side, Point(-1.5, -116.0)) == alarm and has_badge(tab, side, flagged)
    expect color_in_drag(tab, side, dot) == Ink.black.color
  }

  tab.press("escape")
  tab.pointer_up()
  expect saved_photo(tab) == before and colors_over(tab, before.box()) == card_colors
  expect tab.is_visible(all_clear) and color_in(tab, :mirror, Point(-1.5, -116.0)) != alarm
}

test "a corner resizes the photo, by mouse or by finger" {
  tab = open_to_move()
  drag(tab, :mirror, [Point(30.0, -80.0), Point(10.0, -60.0)])
  expect is_at(tab, -30.0, -60.0, 40.0)
  for (from, to) in [
    (Point(-10.0, -40.0), Point(10.0, -50.0)),
    (Point(-11.0, -71.0), Point(-31.0, -91.0)),
  ] {
    (down, up) = (pixel_of(tab, :mirror, from), pixel_of(tab, :mirror, to))
    tab.finger_down(css("#mirror"), down.x, down.y)
    tab.finger_move(css("#mirror"), up.x, up.y)
    tab.finger_up()
  }

  expect is_at(tab, -30.0, -90.0, 60.0) and colors_over(tab, saved_photo(tab).box()) == card_colors
}

test "the keys move and resize the photo, and one that's held down makes one step" {
  tab = open_to_move()
  step =
    10.0 / (pixel_of(tab, :mirror, Point(1.0, 0.0)) - pixel_of(tab, :mirror, geometry.origin)).x
  for key in ["up", "up", "left", "enter", "shift+right", "+", "+", "-"] { tab.press(key) }
  pressed = saved_photo(tab)
  expect pressed.x.is_near(-0.8 * step, 0.01) and pressed.y.is_near(-50.0 - 2.0 * step, 0.01)
  expect pressed.length.is_near(63.0, 1e-9) and has_strokes(tab, 0)
  tab.key_down("down")
  for _ in 0..3 { tab.key_repeat("down") }
  tab.key_up("down")
  expect saved_photo(tab).y.is_near(-50.0 + 2.0 * step, 0.01)
  tab.press("ctrl+z")
  expect saved_photo(tab) == pressed
}

test "Escape, a tap, a drag that misses and a drag on the paper all leave the photo alone" {
  tab = open_to_move()
  begin_drag(tab, :mirror, [Point(0.0, -40.0), Point(0.0, -60.0)])
  tab.press("escape")
  tab.pointer_up()
  drag(tab, :mirror, [Point(0.0, -40.0)])
  drag(tab, :mirror, [Point(0.0, -100.0), Point(0.0, -60.0)])
  drag(tab, :paper, [Point(0.0, -40.0), Point(0.0, 60.0)])
  expect tab.is_visible("Move the photo in the can, and the paper follows.")
  expect tab.is_disabled("Undo") and colors_over(tab, usual_place) == card_colors
}

test "a drag that's under way when another tab replaces the picture moves nothing" {
  first = open_to_move()
  begin_drag(first, :mirror, [Point(0.0, -40.0), Point(0.0, -60.0)])
  open_tab("/").click("Whale")
  first.pointer_up()
  expect saved(first).photo is none and saved(first).aside_photo?.box() == usual_place
}

test "Move gives way to the pen when a color is picked or the photo goes" {
  tab = open_to_move()
  for button in ["Pink", "Remove photo"] {
    tab.press("m")
    expect tab.attribute("Move", "aria-pressed") == "true"
    tab.click(button)
    expect tab.attribute("Pen", "aria-pressed") == "true"
  }

  tab.press("l")
  tab.press("m")
  expect tab.is_disabled("Move") and tab.attribute("Line", "aria-pressed") == "true"
}
