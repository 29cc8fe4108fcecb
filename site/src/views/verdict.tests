import test_tabs { BrowserTab, css, open_tab }
import ../driving {
  all_clear, color_in, drag, enter, has_strokes, landing, open_blank_page, open_with_strokes,
  pixel_of, printed, saved, views_showing, white,
}
import ../paint/flags { alarm }
import ../rules/geometry { Point, Rect }
import ../rules/model
import ../rules/setup { Setup }
import ../rules/stroke { Ink, Side, Stroke }
import ../test_photos { blue, card_colors, colors_over, open_with_card, red, yellow }

expect wording(Flags { missing: 2, unseen: 3 }, false)
  == "2 strokes run off the printable paper. 3 strokes go out of the can's sight. The flagged parts won't print."

test "just the part that misses the paper is flagged, in both views" with test_tabs {
  tab = open_blank_page()
  expect tab.has_text(css(".verdict"), "Nothing is drawn yet.")
  drag(tab, :mirror, [Point(20.0, -40.0)])
  drag(tab, :mirror, [Point(0.0, -60.0), Point(0.0, -130.0)])
  expect tab.texts(css(".verdict p"))
    == ["1 stroke runs off the printable paper. The flagged parts won't print."]
  expect color_in(tab, :mirror, Point(0.0, -105.0)) == Ink.black.color
  expect color_in(tab, :mirror, Point(0.0, -116.0)) == alarm
  expect color_in(tab, :paper, Point(0.0, 130.0)) == Ink.black.color
  expect color_in(tab, :paper, Point(0.0, 138.0)) == alarm
  tab.click("Undo")
  expect tab.is_visible(all_clear)
}

test "a stroke that strays into the shade is flagged" with test_tabs {
  tab = open_blank_page()
  drag(tab, :paper, [Point(-100.0, -25.0), Point(-30.0, -25.0)])
  expect tab.texts(css(".verdict p"))
    == ["1 stroke goes out of the can's sight. The flagged parts won't print."]
}

test "lowering the eye pushes the picture off the sheet, and Fit brings it back" with test_tabs {
  tab = open_tab("/")
  expect tab.is_visible(all_clear) and not tab.is_visible("Fit to the paper")
  tab.type("Eye height slider", "150")
  expect tab.has_text(css(".verdict"), "off the printable paper")
  tab.click("Fit to the paper")
  expect tab.is_visible(all_clear)
  tab.click("Undo")
  expect tab.is_visible("Fit to the paper")
}

const left_out = "What was under or behind the can has been left out. Undo brings it back."

test "Fit says so when it drops a stroke that a wider can has covered" with test_tabs {
  tab = open_blank_page()
  drag(tab, :mirror, [Point(20.0, -40.0)])
  drag(tab, :paper, [Point(0.0, 45.0)])
  tab.type("Can width slider", "100")
  tab.click("Fit to the paper")
  expect has_strokes(tab, 1) and tab.is_visible(left_out)
  tab.click("Undo")
  expect has_strokes(tab, 2)
}

test "Fit says that it left something out just when something had no reflection" with test_tabs {
  set_time_limit(120s)

  // The ends are under the can, behind it, on either side of it, and too far off for it to show.
  start = each(Point(5.0, 5.0), Point(-70.0, -10.0), Point(130.0, 130.0))
  end = each(Point(0.0, -50.0), Point(70.0, -10.0), Point(0.0, 90.0))
  stroke = Stroke(:paper, [start, end], is_filled: each(false, true))
  stray = Stroke(:mirror, [Point(0.0, 10.0)])
  tab = open_with_strokes([stray, stroke])
  tab.click("Fit to the paper")
  points = geometry.subdivided(stroke.line(), 0.5)
  expect tab.is_visible(all_clear)
  expect tab.is_visible(left_out)
    == points.any(point => model.reflected_at(Setup {}, point) is none)
}

test "Fit keeps a square that's too large at 80% or more of the 90 that would land" with test_tabs {
  corners = geometry.Rect { left: -50.0, top: -120.0, right: 50.0, bottom: -20.0 }.corners()
  square = Stroke(:mirror, corners + [corners[0]], width: 1.2)
  tab = open_with_strokes([square])
  tab.click("Fit to the paper")
  fit = saved(tab).strokes[0].line()
  expect tab.is_visible(all_clear) and 72.0 <= fit[0].distance(fit[1]) <= 91.0
}

const photo_misses = "The photo runs off the printable paper. The flagged parts won't print."
const photo_unseen = "The photo goes out of the can's sight. The flagged parts won't print."
const raised = Rect { left: -30.0, top: -120.0, right: 30.0, bottom: -60.0 }

fn expect_flagged(tab: BrowserTab, words: Str) {
  expect tab.texts(css(".verdict p")) == [words]
  tab.click("Print…")
  expect tab.texts(css("dialog .verdict p")) == [words]
  expect tab.texts(css("dialog .primary")) == ["Print without the flagged parts"]
  tab.click("Back to drawing")
}

test "the part of a photo that misses the paper is flagged, and the rest prints" with test_tabs {
  tab = open_with_card(raised)
  expect_flagged(tab, photo_misses)
  expect landing(Point(0.0, -120.0)).y.is_near(142.7, 0.1)
  expect [-105.0, -116.0].map(y => color_in(tab, :mirror, Point(-1.5, y))) == [red, alarm]
  expect [133.0, 138.0].map(y => color_in(tab, :paper, Point(-12.0, y))) == [red, alarm]
  tab.set_printing(true)
  expect printed(tab, Point(-3.0, 135.7)) == red and printed(tab, Point(-3.0, 136.15)) == white
}

test "a photo's clear parts are flagged too" with test_tabs {
  tab = open_tab("/")
  test_photos.add_photo(tab, test_photos.png(10, 10, (_, _) => 0))
  tab.type("Eye height slider", "200")
  expect tab.has_text(css(".verdict"), "The photo runs off the printable paper.")
  expect color_in(tab, :paper, Point(-12.0, 138.0), Setup { eye_height: 200.0 }) == alarm
}

fn is_reddened(tab: BrowserTab, side: Side, point: Point, setup: Setup) -> Bool {
  pixel = pixel_of(tab, side, point, setup)
  color = tab.color_at(css("#{side.name}"), pixel.x, pixel.y)
  color.r > color.g + 30 and color.b > 30
}

test "the part of a photo that a short can can't show is flagged in both views" with test_tabs {
  tab = open_with_card()
  tab.type("Can height slider", "50")
  short = Setup { can_height: 50.0 }
  expect_flagged(tab, photo_unseen)
  expect is_reddened(tab, :mirror, Point(15.0, -70.0), short)
  expect not is_reddened(tab, :mirror, Point(40.0, -70.0), short)
  expect is_reddened(tab, :paper, Point(36.8, 78.2), short)
  expect not is_reddened(tab, :paper, Point(0.0, 120.0), short)
  tab.set_printing(true)
  expect [-23.9, 23.9].map(x => printed(tab, Point(x, 54.8))) == [blue, yellow]
  expect printed(tab, Point(-36.8, 78.2)) == white
}

test "Fit keeps a dot where it was drawn on the photo" with test_tabs {
  tab = open_with_card()
  tab.click("Bold")
  drag(tab, :mirror, [Point(0.0, -50.0)])
  drag(tab, :mirror, [Point(0.0, -50.0), Point(0.0, -130.0)])
  expect_flagged(tab, "1 stroke runs off the printable paper. The flagged parts won't print.")
  tab.click("Fit to the paper")
  box = test_photos.saved_photo(tab).box()
  expect tab.is_visible(all_clear) and 48.0 <= box.width() < 60.0
  expect box.height().is_near(box.width(), 1e-9) and colors_over(tab, box) == card_colors
  expect saved(tab).strokes[0].line()[0].distance(box.center()) < 0.3
  expect views_showing(tab, :black, box.center() + Point(0.0, 1.0)) == 2
  tab.click("Undo")
  expect test_photos.saved_photo(tab).box() == test_photos.usual_place
}

test "Fit brings back a photo that has no strokes" with test_tabs {
  tab = open_with_card(raised)
  tab.click("Fit to the paper")
  expect tab.is_visible(all_clear) and test_photos.saved_photo(tab).length == 60.0
}

test "Fit changes nothing when a wider can has covered the whole picture" with test_tabs {
  tab = open_blank_page()
  drag(tab, :paper, [Point(0.0, 45.0)])
  tab.reload()
  drawn = saved(tab).strokes
  enter(tab, "Can width", "10")
  expect tab.has_text(css(".verdict"), "1 stroke goes out of the can's sight.")
  tab.click("Fit to the paper")
  expect tab.is_visible("None of this picture can be moved into the can's sight.")
  expect has_strokes(tab, 1) and saved(tab).strokes == drawn
  expect tab.is_disabled("Undo")
  enter(tab, "Can width", "6.6")
  expect tab.is_visible(all_clear)
}
