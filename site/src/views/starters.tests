import test_tabs { css }
import ../driving { drag, has_strokes, open_blank_page }
import ../rules/geometry { Point }

with test_tabs

test "a sample is sized for the table, and undo brings back what it replaced" {
  tab = open_blank_page()
  drag(tab, :mirror, [Point(0.0, -10.0)])
  tab.type("Can width slider", "120")
  tab.click("Rocket")
  tab.click("Rocket")
  expect has_strokes(tab, Sample.rocket.strokes().size)
  expect tab.has_text(css(".verdict"), "The whole picture lands")
  tab.click("Undo")
  expect has_strokes(tab, 1)
}
