import test_tabs { css, open_tab }
import ./driving {
  begin_drag, color_in, drag, has_strokes, landing, open_blank_page, pixel_of, views_showing,
}
import ./rules/geometry { Point }
import ./rules/stroke { Ink }
import ./test_photos

with test_tabs

test "the page opens on a cat, whose smear is where a plain ray tracer puts it" {
  tab = open_tab("/")
  for (point, ink) in [(Point(26.0, -74.0), Ink.orange), (Point(-13.0, -71.0), Ink.black)] {
    expect color_in(tab, :mirror, point) == ink.color
    expect color_in(tab, :paper, landing(point)) == ink.color
  }
}

test "the paper is shaded behind the can, and beyond what its top reflects" {
  tab = open_tab("/")
  expect color_in(tab, :paper, Point(-100.0, 0.0)) == "#ffffff"
  expect color_in(tab, :paper, Point(-42.0, -25.0)) != "#ffffff"
  expect color_in(tab, :paper, Point(125.0, 125.0)) != "#ffffff"
}

test "keys choose tools, undo, redo, and show the flags before printing" {
  tab = open_blank_page()
  tab.press("l")
  expect tab.attribute("Line", "aria-pressed") == "true"
  drag(tab, :mirror, [Point(0.0, -60.0), Point(0.0, -130.0)])
  tab.press("ctrl+z")
  expect has_strokes(tab, 0)
  tab.press("ctrl+shift+z")
  tab.press("ctrl+p")
  expect tab.has_text(css("dialog"), "1 stroke runs off the printable paper.")
}

test "Escape or undo in the middle of a stroke drops just that stroke" {
  tab = open_blank_page()
  drag(tab, :mirror, [Point(0.0, -30.0)])
  for key in ["escape", "ctrl+z"] {
    begin_drag(tab, :mirror, [Point(0.0, -60.0), Point(20.0, -60.0)])
    tab.press(key)
    tab.pointer_up()
    expect has_strokes(tab, 1)
  }
}

test "a measurement that's typed just before a stroke is kept, and the keys then undo the stroke" {
  tab = open_blank_page()
  tab.type("Eye height", "40")
  drag(tab, :mirror, [Point(0.0, -60.0), Point(20.0, -60.0)])
  expect has_strokes(tab, 1) and tab.texts(css("svg text")) == ["40 cm", "30 cm"]
  tab.press("ctrl+z")
  expect has_strokes(tab, 0)
}

test "the help opens and closes" {
  tab = open_tab("/")
  tab.click("How it works")
  expect tab.has_text(css("dialog"), "Drop the stroke you're drawing")
  tab.press("escape")
  expect tab.count(css("dialog")) == 0
}

test "the page fits a phone, and can be drawn on there" {
  tab = open_blank_page()
  tab.resize(360, 740, pixel_ratio: 3.0)
  expect not tab.overflows_horizontally(css("html"))
  tab.click("Bold")
  drag(tab, :mirror, [Point(20.0, -60.0)])
  expect views_showing(tab, :black, Point(20.0, -60.0)) == 2
}

test "nothing breaks under random use" {
  set_time_limit(120s)
  open_tab("/").run_random_steps(60)
}

test "the can is shaded where it reflects beyond the sheet" {
  tab = open_blank_page()
  brightness = [-105.0, -120.0].map(y => {
    pixel = pixel_of(tab, :mirror, Point(0.0, y))
    tab.color_at(css("#mirror"), pixel.x, pixel.y).g
  })

  expect brightness[0] > 240 and brightness[1] < 180
}

test "the smear is seen on the sheet in front of the can" {
  tab = open_blank_page()
  tab.click("Bold")
  drag(tab, :paper, [Point(0.0, 42.0)])

  // Nine millimeters of paper, seen from 53 degrees above, look about 11 units tall.
  expect color_in(tab, :mirror, Point(0.0, 11.0)) == Ink.black.color
  expect color_in(tab, :mirror, Point(10.0, 11.0)) == "#ffffff"
}

test "on a phone, the five buttons at the top fill two rows" {
  set_time_limit(120s)
  tab = test_tabs.open_blank_tab()
  if each(true, false) { tab.add_touch_screen() }
  tab.visit("/")
  test_photos.add_photo(tab, test_photos.card())
  for width in [360, 390, 430] {
    tab.resize(width, 800)
    boxes = tab.bounding_boxes(css(".masthead button"))
    [first, .., last] = boxes else panic("there are no buttons")
    expect boxes.size == 5 and boxes.all(box => box.y == first.y or box.y == last.y)
    expect not tab.overflows_horizontally(css("html, .masthead button"))
    whole = tab.bounding_box(css(".masthead"))
    for y in [first.y, last.y] {
      row = boxes.filter(box => box.y == y)
      expect row.any(box => box.x.is_near(whole.x, 0.5))
      expect row.any(box => (box.x + box.width).is_near(whole.x + whole.width, 0.5))
    }
  }
}
