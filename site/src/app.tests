import test_tabs { open_tab }
import ./driving { color_in, landing }
import ./rules/geometry { Point }
import ./rules/stroke { Ink }

with test_tabs

test "the page opens on a cat, whose smear is where a plain ray tracer puts it" {
  tab = open_tab("/")
  for (point, ink) in [(Point(26.0, -74.0), Ink.orange), (Point(-13.0, -71.0), Ink.black)] {
    expect color_in(tab, :mirror, point) == ink.color
    expect color_in(tab, :paper, landing(point)) == ink.color
  }
}

test "the paper is shaded behind the can, and beyond what its top reflects" {
  tab = open_tab("/")
  expect color_in(tab, :paper, Point(-100.0, 0.0)) == "#ffffff"
  expect color_in(tab, :paper, Point(-42.0, -25.0)) != "#ffffff"
  expect color_in(tab, :paper, Point(125.0, 125.0)) != "#ffffff"
}
