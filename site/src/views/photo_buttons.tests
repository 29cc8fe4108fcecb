import test_tabs { BrowserTab, css, open_tab }
import ../art/samples { Sample }
import ../driving {
  all_clear, color_in, drag, has_strokes, landing, open_blank_page, printed, views_showing, white,
}
import ../rules/geometry { Point }
import ../rules/setup { Setup }
import ../rules/stroke { Ink, Side }
import ../test_photos {
  add_photo, blue, card, card_colors, choose_file, colors_over, green, open_with_card, plain_purple,
  png, purple, red, saved_photo, shows_photo, usual_place, wait_for_photo, yellow,
}

with test_tabs

test "a photo takes the cat's place, large and centered, as one step of Undo" {
  tab = open_tab("/")
  add_photo(tab, card())
  box = saved_photo(tab).box()
  expect has_strokes(tab, 0) and colors_over(tab, box) == card_colors
  expect box.center().x.abs() < 0.01 and box.width() >= 73.0 and tab.is_visible(all_clear)
  expect not tab.is_visible("Bring back my picture")
  tab.click("Undo")
  expect has_strokes(tab, Sample.cat.strokes().size) and not shows_photo(tab)
  expect tab.is_disabled("Undo") and not tab.is_visible("Remove photo")
  tab.click("Redo")
  wait_for_photo(tab)
  expect has_strokes(tab, 0) and colors_over(tab, box) == card_colors
}

test "a wide photo and a tall one each start nearly as large as would land" {
  tab = open_tab("/")
  for (width, height, least) in [(80, 60, 78.0), (60, 80, 60.0)] {
    add_photo(tab, card(width, height))
    box = saved_photo(tab).box()
    expect box.width() >= least
      and (box.width() / box.height()).is_near(F64(width) / F64(height), 1e-9)
    expect colors_over(tab, box) == card_colors and tab.is_visible(all_clear)
  }
}

fn expect_card_printed(tab: BrowserTab, setup: Setup, red_middle: Point, top_edge: F64) {
  tab.set_printing(true)
  expect landing(Point(-15.0, -65.0), setup).distance(red_middle) < 0.1
  expect printed(tab, red_middle) == red
    and printed(tab, Point(-red_middle.x, red_middle.y)) == green
  expect printed(tab, Point(-1.0, top_edge - 0.3)) == red
  expect printed(tab, Point(-1.0, top_edge + 0.3)) == white

  // Each quarter is printed to within 0.4 of its corners, where the can is 100 wide.
  for i, y in [-80.4, -79.6, -50.4, -49.6, -20.4, -19.6] {
    row = [-30.4, -29.6, -0.4, 0.4, 29.6, 30.4].map(x => printed(tab, landing(Point(x, y), setup)))
    (left, right) = match i {
      1 | 2 => (red, green)
      3 | 4 => (blue, yellow)
      else => (white, white)
    }

    expect row == [white, left, left, right, right, white]
  }

  tab.set_printing(false)
}

test "the card is printed where the can will show it, and stays put in the can as the eye rises" {
  set_time_limit(120s)
  tab = open_with_card()
  expect_card_printed(tab, Setup {}, Point(-36.8, 78.2), 102.4)
  tab.set_printing(true)
  expect [-23.9, 23.9].map(x => printed(tab, Point(x, 54.8))) == [blue, yellow]
  tab.set_printing(false)
  tab.type("Eye height slider", "500")
  expect colors_over(tab, usual_place, Setup { eye_height: 500.0 }) == card_colors
  expect_card_printed(tab, Setup { eye_height: 500.0 }, Point(-32.2, 72.1), 92.4)
}

test "the photo's smear is seen on the sheet in front of the can" {
  tab = open_with_card(geometry.Rect { left: -10.0, top: -22.0, right: 10.0, bottom: -2.0 })
  expect [-5.0, 5.0].map(x => color_in(tab, :mirror, Point(x, 6.0))) == [blue, yellow]
}

test "the eraser never takes the photo, and Remove photo does, as one step of Undo" {
  tab = open_with_card()
  drag(tab, :mirror, [usual_place.center()])
  tab.click("Eraser")
  for _ in 0..2 {
    drag(tab, :mirror, [Point(-35.0, -50.0), Point(35.0, -50.0)])
  }

  expect has_strokes(tab, 0) and colors_over(tab, usual_place) == card_colors
  tab.click("Remove photo")
  expect not shows_photo(tab) and tab.has_text(css(".verdict"), "Nothing is drawn yet.")
  expect color_in(tab, :paper, Point(-36.8, 78.2)) == white
  tab.click("Undo")
  wait_for_photo(tab)
  expect colors_over(tab, usual_place) == card_colors
}

test "a dropped photo takes the old one's place under the strokes, and its clear parts stay bare" {
  tab = open_blank_page()
  tab.click("Bold")
  tab.click("Pink")
  dots = [Point(-10.0, -50.0), Point(10.0, -50.0)]
  for dot in dots { drag(tab, :mirror, [dot]) }
  add_photo(tab, plain_purple())
  first = saved_photo(tab)
  expect dots.all(dot => views_showing(tab, :pink, dot) == 2)
  ring = png(100, 100, (x, y) => if 0.3 < (x - 0.5).hypot(y - 0.5) < 0.4 { 0xff } else { 0 })
  tab.add_file("ring.png", "image/png", ring)
  tab.drop_files(css("#{each(Side.all).name}"), ["ring.png"])
  expect test_tabs.becomes_true(10s, () => saved_photo(tab) != first and shows_photo(tab))
  second = saved_photo(tab)
  tab.set_printing(true)
  inks = [0.2, 0.35, 0.45].map(
    up => printed(tab, landing(second.center() - Point(0.0, up * second.length)))
  )
  expect inks == [white, "#000000", white]
  expect dots.all(dot => printed(tab, landing(dot)) == Ink.pink.color)
  tab.set_printing(false)
  tab.click("Undo")
  wait_for_photo(tab)
  expect saved_photo(tab) == first and colors_over(tab, first.box()) == List.filled(4, Text(purple))
}

test "a file that isn't a photo is refused, and changes nothing" {
  tab = open_with_card()
  before = saved_photo(tab)
  refusal = css(".toast", showing: "That file couldn't be opened as a photo.")
  for i, contents in [List<u8>(), concat(["Dear Santa"]), concat([card()[..60]])] {
    choose_file(tab, "photo.jpg", contents)
    expect tab.count(refusal) == i + 1
  }

  expect saved_photo(tab) == before and colors_over(tab, usual_place) == card_colors
  expect tab.is_disabled("Undo")
}
