import test_tabs { BrowserTab, css }
import ../driving {
  drag, has_strokes, landing, open_blank_page, saved_strokes, views_showing, write_message,
}
import ../rules/geometry { Point }

with test_tabs

test "a sample is sized for the table, and undo brings back what it replaced" {
  tab = open_blank_page()
  drag(tab, :mirror, [Point(0.0, -10.0)])
  tab.type("Can width slider", "120")
  tab.click("Rocket")
  tab.click("Rocket")
  expect has_strokes(tab, Sample.rocket.strokes().size)
  expect tab.has_text(css(".verdict"), "The whole picture lands")
  tab.click("Undo")
  expect has_strokes(tab, 1)
}

test "a message is written only once all of it can be" {
  tab = open_blank_page()
  tab.click("A secret message…")
  expect tab.is_disabled("Put it in the can")
  tab.type("Your message", "hi @")
  tab.press("enter")
  expect tab.has_text(css("dialog"), "There's no “@” here.")
  tab.type("Your message", "hi")
  tab.press("enter")
  expect has_strokes(tab, 6) and tab.has_text(css(".verdict"), "The whole picture lands")
}

test "a canceled message leaves the picture alone" {
  tab = open_blank_page()
  tab.click("A secret message…")
  tab.type("Your message", "hi")
  tab.click("Cancel")
  expect has_strokes(tab, 0)
}

const bring_back = "Bring back my picture"
const left = Point(-20.0, -50.0)
const middle = Point(0.0, -30.0)
const right = Point(20.0, -50.0)

// Two strokes go on the can, and one on the paper.
fn draw_three(tab: BrowserTab) -> List<Stroke> {
  tab.click("Bold")
  drag(tab, :mirror, [left])
  drag(tab, :mirror, [middle, Point(0.0, -70.0)])
  drag(tab, :paper, [landing(right)])
  saved_strokes(tab)
}

test "a drawing can be brought back after samples, a message and reloads, as one step of Undo" {
  tab = open_blank_page()
  drawn = draw_three(tab)
  tab.click("Whale")
  tab.reload()
  tab.click("Rocket")
  write_message(tab, "HI")
  tab.reload()
  tab.click("Clear")
  tab.click(bring_back)
  expect saved_strokes(tab) == drawn and drawn.map(it => it.side) == [:mirror, :mirror, :paper]
  expect [left, middle, right].all(point => views_showing(tab, :black, point) == 2)
  tab.click("Undo")
  expect has_strokes(tab, 0)
  tab.click("Redo")
  expect has_strokes(tab, 3) and saved_strokes(tab) == drawn
}

type Mishap = clear | sample | message | reload

fn suffer(tab: BrowserTab, mishap: Mishap) {
  match mishap {
    :clear => if not tab.is_disabled("Clear") { tab.click("Clear") }
    :sample => tab.click("Cake")
    :message => write_message(tab, "HI")
    :reload => tab.reload()
  }
}

test "no run of Clear, samples, messages and reloads loses the last picture that was drawn" {
  set_time_limit(120s)
  tab = open_blank_page()
  drawn = draw_three(tab)
  for mishap in [each(Mishap.all), :reload, each(Mishap.all), :sample] { suffer(tab, mishap) }
  tab.click(bring_back)
  expect has_strokes(tab, 3) and saved_strokes(tab) == drawn
}
