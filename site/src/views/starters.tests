import test_tabs { css }
import ../driving { drag, has_strokes, open_blank_page }
import ../rules/geometry { Point }

with test_tabs

test "a sample is sized for the table, and undo brings back what it replaced" {
  tab = open_blank_page()
  drag(tab, :mirror, [Point(0.0, -10.0)])
  tab.type("Can width slider", "120")
  tab.click("Rocket")
  tab.click("Rocket")
  expect has_strokes(tab, Sample.rocket.strokes().size)
  expect tab.has_text(css(".verdict"), "The whole picture lands")
  tab.click("Undo")
  expect has_strokes(tab, 1)
}

test "a message is written only once all of it can be" {
  tab = open_blank_page()
  tab.click("A secret message…")
  expect tab.is_disabled("Put it in the can")
  tab.type("Your message", "hi @")
  tab.press("enter")
  expect tab.has_text(css("dialog"), "There's no “@” here.")
  tab.type("Your message", "hi")
  tab.press("enter")
  expect has_strokes(tab, 6) and tab.has_text(css(".verdict"), "The whole picture lands")
}

test "a canceled message leaves the picture alone" {
  tab = open_blank_page()
  tab.click("A secret message…")
  tab.type("Your message", "hi")
  tab.click("Cancel")
  expect has_strokes(tab, 0)
}
