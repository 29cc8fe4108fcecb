import test_tabs { BrowserTab, TabStorageArea, css, open_tab, wait }
import ../driving {
  all_clear, drag, enter, has_strokes, hex, landing, open_blank_page, saved, views_showing,
  write_message,
}
import ../rules/model
import ../rules/setup { Setup }
import ../rules/stroke { Ink }
import ../test_photos {
  add_photo, card, card_colors, colors_over, plain_purple, purple, saved_photo, shows_photo,
  wait_for_photo,
}

with test_tabs

test "a sample is sized for the table, and undo brings back what it replaced" {
  tab = open_blank_page()
  drag(tab, :mirror, [Point(0.0, -10.0)])
  tab.type("Can width slider", "120")
  tab.click("Rocket")
  tab.click("Rocket")
  expect has_strokes(tab, Sample.rocket.strokes().size)
  expect tab.has_text(css(".verdict"), "The whole picture lands")
  tab.click("Undo")
  expect has_strokes(tab, 1)
}

test "a message is written only once all of it can be" {
  tab = open_blank_page()
  tab.click("A secret message…")
  expect tab.is_disabled("Put it in the can")
  enter(tab, "Your message", "hi @")
  expect tab.has_text(css("dialog"), "There's no “@” here.")
  enter(tab, "Your message", "hi")
  expect has_strokes(tab, 6) and tab.has_text(css(".verdict"), "The whole picture lands")
}

test "a canceled message leaves the picture alone" {
  tab = open_blank_page()
  tab.click("A secret message…")
  tab.type("Your message", "hi")
  tab.click("Cancel")
  expect has_strokes(tab, 0)
}

const bring_back = "Bring back my picture"
const left = Point(-20.0, -50.0)
const middle = Point(0.0, -30.0)
const right = Point(20.0, -50.0)

// Two strokes go on the can, and one on the paper.
fn draw_three(tab: BrowserTab) -> List<Stroke> {
  tab.click("Bold")
  drag(tab, :mirror, [left])
  drag(tab, :mirror, [middle, Point(0.0, -70.0)])
  drag(tab, :paper, [landing(right)])
  saved(tab).strokes
}

test "a drawing can be brought back after samples, a message and reloads, as one step of Undo" {
  tab = open_blank_page()
  drawn = draw_three(tab)
  tab.click("Whale")
  tab.reload()
  tab.click("Rocket")
  write_message(tab, "HI")
  tab.reload()
  tab.click("Clear")
  tab.click(bring_back)
  expect saved(tab).strokes == drawn and drawn.map(it => it.side) == [:mirror, :mirror, :paper]
  expect [left, middle, right].all(point => views_showing(tab, :black, point) == 2)
  tab.click("Undo")
  expect has_strokes(tab, 0)
  tab.click("Redo")
  expect has_strokes(tab, 3) and saved(tab).strokes == drawn
}

type Mishap = clear | sample | message | reload

fn suffer(tab: BrowserTab, mishap: Mishap) {
  match mishap {
    :clear => if not tab.is_disabled("Clear") { tab.click("Clear") }
    :sample => tab.click("Cake")
    :message => write_message(tab, "HI")
    :reload => tab.reload()
  }
}

test "no run of Clear, samples, messages and reloads loses the last picture that was drawn" {
  set_time_limit(120s)
  tab = open_blank_page()
  drawn = draw_three(tab)
  first = each(Mishap.all)
  for second in Mishap.all {
    for mishap in [first, :reload, second, :sample] { suffer(tab, mishap) }
    tab.click(bring_back)
    expect has_strokes(tab, 3) and saved(tab).strokes == drawn
  }
}

test "samples and messages aren't set aside, even once they're remeasured and fitted" {
  tab = open_tab("/")
  expect not tab.is_visible(bring_back)
  tab.click("Whale")
  write_message(tab, "HI")
  enter(tab, "Can width", "8")
  tab.type("Eye height slider", "150")
  tab.click("Fit to the paper")
  tab.reload()
  tab.click("Clear")
  tab.reload()
  expect not tab.is_visible(bring_back)
  drag(tab, :mirror, [Point(0.0, -5.0)], Setup { can_width: 80.0, eye_height: 150.0 })
  tab.click("Clear")
  expect tab.is_visible(bring_back)
}

test "two drawings change places" {
  tab = open_blank_page()
  drag(tab, :mirror, [middle])
  tab.click("Clear")
  for point in [left, right] { drag(tab, :mirror, [point]) }
  tab.click(bring_back)
  expect has_strokes(tab, 1)
  tab.click(bring_back)
  expect has_strokes(tab, 2)
  tab.reload()
  tab.click(bring_back)
  expect has_strokes(tab, 1)
}

test "drawing on a sample makes it one's own, unless that's undone" {
  tab = open_blank_page()
  drag(tab, :mirror, [middle])
  tab.click("Cat")
  drag(tab, :mirror, [left])
  tab.click("Undo")
  tab.click("Whale")
  tab.click(bring_back)
  expect has_strokes(tab, 1)
  tab.click("Cat")
  drag(tab, :mirror, [left])
  tab.reload()
  tab.click("Whale")
  tab.click(bring_back)
  expect has_strokes(tab, 28)
}

test "erasing from a sample makes it one's own, but an eraser that misses doesn't" {
  tab = open_tab("/")
  tab.click("Eraser")
  drag(tab, :mirror, [Point(-58.0, 10.0)])
  tab.click("Cat")
  expect not tab.is_visible(bring_back)
  drag(tab, :mirror, [left])
  tab.click("Whale")
  tab.click(bring_back)
  expect has_strokes(tab, 26)
}

test "another tab brings a drawing back where it was drawn, for the measurements as they are" {
  first = open_blank_page()
  first.click("Bold")
  drag(first, :paper, [Point(20.0, 70.0), Point(60.0, 70.0)])
  drawn = saved(first).strokes
  first.click("Cake")
  first.type("Eye height slider", "500")
  second = open_tab("/")
  second.click(bring_back)
  setup = Setup { eye_height: 500.0 }
  reflection = model.shown_at(setup, Point(40.0, 70.0)) else panic("that's out of sight")
  expect saved(second).strokes == drawn and second.value("Eye height") == "50"
  expect [first, second].all(tab => views_showing(tab, :black, reflection, setup) == 2)
}

test "a tab that's already open hears what another sets aside" {
  (first, second) = (open_blank_page(), open_tab("/"))
  drag(first, :mirror, [middle])
  first.click("Whale")
  second.click("Rocket")
  second.click(bring_back)
  expect has_strokes(first, 1) and has_strokes(second, 1)
}

test "a picture that an earlier version saved counts as one's own" {
  tab = open_tab("/")
  dot = `{"side":"mirror","path":[[-20,-50]],"ink":"pink","width":6}`
  tab.store(
    each(TabStorageArea.local, TabStorageArea.unsent),
    "picture",
    `{"strokes":[` + dot + "]}",
  )
  tab.reload()
  tab.click("Whale")
  tab.click(bring_back)
  expect has_strokes(tab, 1) and views_showing(tab, :pink, left) == 2
}

test "the button shows the drawing as it looks in the can, whichever view it was drawn in" {
  tab = open_blank_page()
  tab.click("Pink")
  drag(tab, :mirror, [left])
  tab.click("Green")
  drag(tab, :paper, [Point(0.0, 90.0)])
  tab.click("Clear")
  expect tab.count(css(".bring-back polyline")) == 2
  for eye_height in [350.0, 500.0] {
    tab.type("Eye height slider", eye_height.to_fixed(0))
    wait(1s)
    reflection = model.shown_at(Setup { eye_height }, Point(0.0, 90.0)) else panic("it's unseen")
    expect small_dot(tab, :pink).distance(left) < 1.0
    expect small_dot(tab, :green).distance(reflection) < 1.0
  }
}

fn small_dot(tab: BrowserTab, ink: Ink) -> Point {
  points = tab.attribute(css(".bring-back [stroke='{ink.color}']"), "points") else ""
  [x, y, _, _, ..] = points.replace(",", " ").split(' ').list().filter_map(word => word.to_float())
    else panic("there's no dot")
  Point(x, y)
}

test "a trimmed and moved photo is set aside with its stroke, and changes places with another" {
  set_time_limit(120s)
  first = open_tab("/")
  add_photo(first, card())
  for button in ["Trim…", "Oval", "Done", "Move"] { first.click(button) }
  drag(first, :mirror, [middle, middle + Point(2.0, 6.0)])
  first.click("Pen")
  drag(first, :paper, [Point(0.0, 80.0)])
  oval = saved(first).picture()
  first.click("Whale")
  first.reload()
  add_photo(first, plain_purple())
  other = saved(first).picture()
  expect oval.strokes.size == 1 and other.strokes.is_empty()

  second = open_tab("/")
  for (picture, colors) in [(oval, card_colors), (other, List.filled(4, Text(purple)))] {
    second.click(bring_back)
    expect saved(second).picture() == picture
    for tab in [first, second] {
      wait_for_photo(tab)
      expect colors_over(tab, saved_photo(tab).box()) == colors
    }
  }
}

test "no run of Clear, samples, messages and reloads loses a photo that has no strokes" {
  set_time_limit(120s)
  tab = test_photos.open_with_card()
  for mishap in Mishap.all {
    for step in [mishap, :reload, :sample] { suffer(tab, step) }
    wait(5s)
    expect not shows_photo(tab)
    tab.reload()
    tab.click(bring_back)
    wait_for_photo(tab)
    expect has_strokes(tab, 0) and colors_over(tab, test_photos.usual_place) == card_colors
  }
}

// How many strokes and photos the button shows.
fn on_button(tab: BrowserTab) -> (Int, Int) {
  (tab.count(css(".bring-back polyline")), tab.count(css(".bring-back canvas")))
}

test "undoing or redoing a swap sets aside the picture that it replaces, so a reload loses neither" {
  set_time_limit(120s)
  tab = open_blank_page()
  drag(tab, :mirror, [middle])
  tab.click("Clear")
  add_photo(tab, card())
  for button in [bring_back, "Redo"] {
    tab.click(button)
    expect has_strokes(tab, 1) and not shows_photo(tab) and on_button(tab) == (0, 1)
    tab.click("Undo")
    wait_for_photo(tab)
    expect has_strokes(tab, 0) and on_button(tab) == (1, 0)
  }

  tab.reload()
  wait_for_photo(tab)
  expect colors_over(tab, saved_photo(tab).box()) == card_colors
  tab.click(bring_back)
  expect has_strokes(tab, 1) and not shows_photo(tab)
}

test "bringing a picture back in place of a sample is no swap, so Undo leaves it set aside" {
  tab = open_blank_page()
  drag(tab, :mirror, [middle])
  tab.click("Whale")
  tab.click(bring_back)
  expect has_strokes(tab, 1)
  tab.click("Undo")
  expect has_strokes(tab, Sample.whale.strokes().size) and on_button(tab) == (1, 0)
  tab.click(bring_back)
  expect has_strokes(tab, 1)
}

test "the button shows a photo in small, as it's trimmed" {
  tab = open_tab("/")
  add_photo(tab, card())
  for button in ["Trim…", "Oval", "Turn right", "Done", "Clear"] { tab.click(button) }
  tab.reload()
  small = css("#small-photo")
  size = tab.bounding_box(small).width
  expect test_tabs.becomes_true(10s, () => tab.color_at(small, size / 2.0, size / 2.0).a > 0)
  colors = [0.35, 0.65].map(x => hex(tab.color_at(small, x * size, 0.35 * size)))
  expect colors == [test_photos.blue, test_photos.red]
  expect tab.color_at(small, 0.14 * size, 0.14 * size).a == 0
  expect tab.bounding_box(small) == tab.bounding_box(css(".bring-back svg"))
}

test "a message of four words is written in three rows, each in its own ink" {
  tab = open_tab("/")
  tab.click("A secret message…")
  tab.type("Your message", "Look in the oven")
  tab.click("Put it in the can")
  rows = [(Ink.pink, 5), (Ink.blue, 11), (Ink.green, 5)]
  strokes = saved(tab).strokes
  expect strokes.map(it => it.ink) == rows.flat_map(((ink, count)) => List.filled(count, ink))
  expect has_strokes(tab, 21) and tab.is_visible(all_clear)
  expect not tab.is_visible(bring_back)

  // Each row is wholly above the next, and shows in both views.
  heights = rows.map(((ink, _)) => {
    points = strokes.filter(it => it.ink == ink).flat_map(it => it.line())
    expect views_showing(tab, ink, points[0]) == 2
    Rect.around(points) else panic("the row is empty")
  })

  expect heights[0].bottom < heights[1].top and heights[1].bottom < heights[2].top
}

test "a sample stays one's own once a stroke that was drawn on it is erased" {
  tab = open_tab("/")
  (cat, below_cat) = (Sample.cat.strokes().size, Point(0.0, -2.0))
  drag(tab, :mirror, [below_cat])
  expect cat == 27 and has_strokes(tab, 28)
  drawn = saved(tab).strokes
  tab.click("Eraser")
  drag(tab, :mirror, [below_cat])
  tab.click("Whale")
  tab.click(bring_back)
  expect has_strokes(tab, 27) and saved(tab).strokes == drawn[..cat]
}
