import test_tabs { BrowserTab, css, open_tab }
import ../driving {
  begin_drag, drag, has_strokes, hex, landing, open_blank_page, pixel_of, point_at, saved,
  views_showing,
}
import ../paint/flags { alarm }
import ../rules/camera { Camera }
import ../rules/geometry { Point }
import ../rules/gesture { Tool }
import ../rules/setup { Setup }
import ../rules/stroke { Ink, Side }

with test_tabs

const bar = [Point(5.0, -60.0), Point(35.0, -60.0)]
const on_bar = Point(20.0, -60.0)

test "a stroke on the can appears on the paper, and undo and redo take both" {
  tab = open_blank_page()
  tab.click("Green")
  drag(tab, :mirror, bar)
  expect has_strokes(tab, 1) and views_showing(tab, :green, on_bar) == 2
  expect views_showing(tab, :green, Point(-20.0, -60.0)) == 0
  tab.click("Undo")
  expect has_strokes(tab, 0) and views_showing(tab, :green, on_bar) == 0
  tab.click("Redo")
  expect views_showing(tab, :green, on_bar) == 2 and tab.is_disabled("Redo")
}

test "a dot on the paper appears in the can, round and as thick as was chosen" {
  tab = open_blank_page()
  tab.click("Bold")
  drag(tab, :paper, [landing(on_bar)])
  for way in [Point(1.0, 0.0), Point(0.0, 1.0), Point(-1.0, 0.0), Point(0.0, -1.0)] {
    expect views_showing(tab, :black, on_bar + way * 2.0) == 2
    expect views_showing(tab, :black, on_bar + way * 4.0) == 0
  }
}

test "the other view follows while a stroke is still being drawn" {
  tab = open_blank_page()
  begin_drag(tab, :mirror, bar)
  pixel = pixel_of(tab, :paper, landing(on_bar))
  expect hex(tab.color_at(css("#overlay-paper"), pixel.x, pixel.y)) == Ink.black.color
}

test "erasing a stroke's partner erases the stroke" {
  tab = open_blank_page()
  drag(tab, :mirror, bar)
  drag(tab, :mirror, [Point(-20.0, -40.0)])
  tab.click("Eraser")
  drag(tab, :paper, [landing(on_bar)])
  expect has_strokes(tab, 1) and views_showing(tab, :black, on_bar) == 0
  tab.click("Undo")
  expect has_strokes(tab, 2)
  tab.click("Pink")
  expect tab.attribute("Pen", "aria-pressed") == "true"
}

test "a patch is colored in, and a circle isn't" {
  tab = open_blank_page()
  tab.click("Circle")
  drag(tab, :mirror, [on_bar, bar[0]])
  expect views_showing(tab, :black, bar[1]) == 2 and views_showing(tab, :black, on_bar) == 0
  tab.click("Patch")
  drag(tab, :mirror, [Point(5.0, -50.0), Point(20.0, -90.0), Point(35.0, -50.0)])
  expect views_showing(tab, :black, on_bar) == 2
}

test "a stroke that would have no partner is refused, and the page says why" {
  tab = open_blank_page()
  drag(tab, :paper, [Point(0.0, 0.0), Point(0.0, -40.0)])
  expect tab.is_visible("The can can't show that spot. Draw where the paper isn't shaded.")
  drag(tab, :mirror, [Point(-60.0, -20.0)])
  expect tab.is_visible("That missed the mirror. Draw on the side of the can.")
  expect has_strokes(tab, 0)
}

test "an interrupted touch draws nothing, and a second finger is ignored" {
  tab = open_blank_page()
  (from, to) = (pixel_of(tab, :mirror, bar[0]), pixel_of(tab, :mirror, bar[1]))
  tab.finger_down(css("#mirror"), from.x, from.y)
  tab.cancel_touch()
  expect has_strokes(tab, 0)
  tab.finger_down(css("#mirror"), from.x, from.y)
  tab.finger_down(css("#mirror"), from.x - 50.0, from.y - 50.0, finger: 2)
  tab.finger_up(finger: 2)
  tab.finger_move(css("#mirror"), to.x, to.y)
  tab.finger_up()
  expect has_strokes(tab, 1) and views_showing(tab, :black, on_bar) == 2
}

test "pointing at the can shows the ray's path across the paper, until the pointer leaves" {
  tab = open_blank_page()
  point_at(tab, :mirror, Point(0.0, -60.0))
  pixel = pixel_of(tab, :paper, Point(0.0, 50.0))
  expect tab.color_at(css("#overlay-paper"), pixel.x, pixel.y).a > 0
  expect tab.color_at(css("#overlay-paper"), pixel.x + 10.0, pixel.y).a == 0
  tab.hover(css("h1"))
  expect tab.color_at(css("#overlay-paper"), pixel.x, pixel.y).a == 0
}

test "the can can be drawn on from a step back" {
  tab = open_blank_page()
  tab.click("Bold")
  tab.click("Step back")
  frame = Scene.stepped_back(Camera(Setup {})).frame
  scale = tab.bounding_box(css("#mirror")).width / frame.width()
  tab.point_at(css("#mirror"), (on_bar.x - frame.left) * scale, (on_bar.y - frame.top) * scale)
  tab.pointer_down()
  tab.pointer_up()
  tab.click("Lean in")
  expect views_showing(tab, :black, on_bar) == 2
}

test "a stroke can be drawn with only a keyboard" {
  tab = open_blank_page()
  tab.focus("Step back")
  for key in ["tab", "enter", "right", "down", "enter"] { tab.press(key) }
  expect has_strokes(tab, 1)
}

test "the keys do what the mouse does, with every drawing tool and in both views" {
  set_time_limit(120s)
  tab = open_tab("/")
  tab.click(each(Tool.all.filter(tool => tool != :move)).label)
  board = css(".board.{each(Side.all).name}")
  box = tab.bounding_box(board)
  for i, (x, y) in [(0.0, 10.0), (10.0, 10.0), (10.0, 20.0), (0.0, 20.0), (0.0, 18.0)] {
    tab.point_at(board, box.width / 2.0 + x, box.height / 2.0 + y)
    if i == 0 { tab.pointer_down() }
  }

  tab.pointer_up()
  by_mouse = saved(tab).strokes.flat_map(stroke => stroke.line())
  tab.click("Undo")
  for key in ["down", "enter", "right", "down", "left", "shift+up", "enter"] {
    tab.press_in(board, key)
  }

  by_keys = saved(tab).strokes.flat_map(stroke => stroke.line())
  expect by_keys.size == by_mouse.size
  for i, point in by_keys { expect point.distance(by_mouse[i]) < 0.5 }
}

test "the keys' pointer shows once a view is tabbed to, and so does its ray" {
  tab = open_blank_page()
  box = tab.bounding_box(css("#mirror"))
  on_ray = pixel_of(tab, :paper, Point(0.0, 50.0))
  tab.focus("Step back")
  for (key, is_shown) in [("tab", true), ("shift+tab", false)] {
    tab.press(key)
    crosshair = tab.color_at(css("#overlay-mirror"), box.width / 2.0 + 8.0, box.height / 2.0)
    expect (crosshair.a > 0) == is_shown and tab.is_visible(css("#keys-mirror")) == is_shown
    expect (tab.color_at(css("#overlay-paper"), on_ray.x, on_ray.y).a > 0) == is_shown
  }
}

test "a stroke that the keys leave unfinished is kept, and doesn't block the mouse" {
  tab = open_blank_page()
  tab.press_in("Draw on the can", "enter")
  tab.press("tab")
  expect has_strokes(tab, 1)
  tab.press_in("Draw on the can", "enter")
  drag(tab, each(Side.all), [Point(40.0, -30.0), Point(55.0, -10.0)])
  expect has_strokes(tab, 3)
}

// This is long enough to be in several pieces, and too narrow to bend much in the other view.
const zigzag = List.filled_by(40, i => Point(if i % 2 == 0 { -8.0 } else { 8.0 }, -20.0 - F64(i)))

// In how many of the two views the stroke that's under way covers a point of the picture.
fn views_drafting(tab: BrowserTab, picture: Point) -> Int {
  [(Side.mirror, picture), (Side.paper, landing(picture))].count(((side, point)) => {
    pixel = pixel_of(tab, side, point)
    ["settled", "overlay"].any(layer => {
      hex(tab.color_at(css("#{layer}-{side.name}"), pixel.x, pixel.y)) == Ink.green.color
    })
  })
}

test "both views show all of a long scribble until it's lifted, even as the window changes" {
  set_time_limit(120s)
  side = each(Side.all)
  tab = open_blank_page()
  tab.click("Green")
  tab.click("Bold")
  begin_drag(tab, side, zigzag.map(point => if side == :paper { landing(point) } else { point }))

  // These keep to the left, clear of the pointer's ray.
  probes = [-26.0, -40.0, -54.0].map(y => Point(-3.0, y))
  expect probes.all(probe => views_drafting(tab, probe) == 2)
  tab.resize(1100, 800)
  expect probes.all(probe => views_drafting(tab, probe) == 2)
  tab.pointer_up()
  expect has_strokes(tab, 1)
  expect probes.all(probe => views_drafting(tab, probe) == 0)
  expect probes.all(probe => views_showing(tab, :green, probe) == 2)
}

test "a patch that's under way is colored in, and flagged where it misses the paper" {
  tab = open_blank_page()
  tab.click("Green")
  tab.click("Patch")
  begin_drag(tab, :mirror, geometry.ellipse(Point(0.0, -90.0), Point(25.0, 40.0), steps: 30)[..30])
  expect views_drafting(tab, Point(8.0, -90.0)) == 2
  lost = pixel_of(tab, :mirror, Point(0.0, -118.0))
  expect hex(tab.color_at(css("#overlay-mirror"), lost.x, lost.y)) == alarm
}
