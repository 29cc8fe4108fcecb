import test_tabs { BrowserTab, css, open_tab }
import ../driving { all_clear, color_in, hex, landing, printed, white }
import ../rules/geometry { Rect }
import ../test_photos {
  add_photo, blue, card, card_colors, colors_over, green, open_with_card, red, saved_photo,
  usual_place, yellow,
}

with test_tabs

const stage = css(".stage")

// Points here are shares of the flat photo's width and height.
fn on_stage(tab: BrowserTab, point: Point) -> Point {
  box = tab.bounding_box(stage)
  Point(point.x * box.width, point.y * box.height)
}

fn drag_on_stage(tab: BrowserTab, from: Point, to: Point, by_finger: Bool = false) {
  drag_pixels(tab, on_stage(tab, from), on_stage(tab, to), by_finger)
}

fn drag_pixels(tab: BrowserTab, start: Point, end: Point, by_finger: Bool) {
  press_at(tab, start, by_finger)
  move_to(tab, end, by_finger)
  lift(tab, by_finger)
}

fn press_at(tab: BrowserTab, at: Point, by_finger: Bool) {
  if by_finger { return tab.finger_down(stage, at.x, at.y) }
  tab.point_at(stage, at.x, at.y)
  tab.pointer_down()
}

fn move_to(tab: BrowserTab, at: Point, by_finger: Bool) {
  if by_finger { tab.finger_move(stage, at.x, at.y) } else { tab.point_at(stage, at.x, at.y) }
}

fn lift(tab: BrowserTab, by_finger: Bool) {
  if by_finger { tab.finger_up() } else { tab.pointer_up() }
}

fn flat_colors(tab: BrowserTab) -> List<Text> {
  [Point(0.25, 0.25), Point(0.75, 0.25), Point(0.25, 0.75), Point(0.75, 0.75)].map(point => {
    at = on_stage(tab, point)
    hex(tab.color_at(css("#flat"), at.x, at.y))
  })
}

fn is_centered_and_clear(tab: BrowserTab) -> Bool {
  saved_photo(tab).x.abs() < 0.01 and tab.is_visible(all_clear)
}

test "an oval keeps its place, and a new rectangle or turn is placed afresh, each as one step" {
  set_time_limit(120s)
  large = Rect { left: -45.0, top: -95.0, right: 45.0, bottom: -5.0 }
  tab = open_with_card(large)
  expect tab.has_text(css(".verdict"), "The photo goes out of the can's sight.")
  tab.click("Trim…")
  tab.click("Oval")
  tab.click("Done")
  expect saved_photo(tab).box() == large and tab.is_visible(all_clear)
  tab.set_printing(true)
  diagonal = Point(-1.0, -1.0) / 2.0.sqrt()
  expect [44.5, 45.5].map(out => printed(tab, landing(large.center() + diagonal * out)))
    == [red, white]
  tab.set_printing(false)

  tab.click("Trim…")
  tab.click("Rectangle")
  for _ in 0..25 { tab.press_in("Bottom right corner", "left") }
  tab.click("Done")
  half = saved_photo(tab).box()
  expect colors_over(tab, half) == [red, red, blue, blue] and is_centered_and_clear(tab)
  expect half.height().is_near(2.0 * half.width(), 1e-9) and half.height() > 85.0
  expect color_in(tab, :paper, landing(Point(half.right + 3.0, half.center().y))) == white

  tab.click("Trim…")
  expect flat_colors(tab) == card_colors
  tab.click("Whole photo")
  tab.click("Turn right")
  expect flat_colors(tab) == [blue, red, yellow, green]
  tab.click("Done")
  expect colors_over(tab, saved_photo(tab).box()) == [blue, red, yellow, green]
  expect is_centered_and_clear(tab)
  for box in [half, large, large] {
    tab.click("Undo")
    expect saved_photo(tab).box() == box
  }

  expect tab.is_disabled("Undo")
}

test "a part is chosen by mouse or by finger, and stays chosen through a turn" {
  set_time_limit(120s)
  by_finger = each(false, true)
  tab = open_tab("/")
  add_photo(tab, card(120, 60))
  tab.click("Trim…")

  // This draws a rectangle in the red quarter, carries it to the green, and pulls it down over
  // yellow.
  drag_on_stage(tab, Point(0.4, 0.4), Point(0.2, 0.1), by_finger: by_finger)
  drag_on_stage(tab, Point(0.3, 0.25), Point(0.8, 0.25), by_finger: by_finger)
  drag_on_stage(tab, Point(0.9, 0.4), Point(1.02, 0.9), by_finger: by_finger)
  tab.click("Turn left")
  tab.click("Done")
  box = saved_photo(tab).box()
  expect colors_over(tab, box) == [green, yellow, green, yellow] and is_centered_and_clear(tab)
  expect (box.width() / box.height()).is_near(48.0 / 36.0, 0.03)
}

test "the keys move the chosen part, as well as its corners" {
  tab = open_with_card()
  tab.click("Trim…")
  for key in ["right", "right", "down", "shift+down"] { tab.press_in("Top left corner", key) }
  tab.press("shift+tab")
  tab.press("left")
  expect tab.name_of(css(".inside")) == "The chosen part, 2% to 98% across and 2.2% to 100% down"
}

test "Cancel changes nothing, and nor does a trim that ends as it began" {
  tab = open_with_card()
  tab.click("Trim…")
  for button in ["Oval", "Turn right", "Cancel", "Trim…"] { tab.click(button) }
  expect flat_colors(tab) == card_colors
  drag_on_stage(tab, Point(0.5, 0.5), Point(0.5, 0.5))
  for _ in 0..4 { tab.click("Turn right") }
  tab.click("Done")
  expect tab.is_disabled("Undo") and colors_over(tab, usual_place) == card_colors
}

test "the dialog goes for good when another tab takes the photo away" {
  (first, second) = (open_with_card(), open_tab("/"))
  first.click("Trim…")
  second.click("Remove photo")
  expect first.count(css("dialog")) == 0
  second.click("Undo")
  test_photos.wait_for_photo(first)
  expect first.count(css("dialog")) == 0
}

test "the page and the dialog fit a phone, with a photo" {
  tab = open_with_card()
  tab.resize(360, 740, pixel_ratio: 3.0)
  expect not tab.overflows_horizontally(css("html"))
  tab.click("Trim…")
  done = tab.bounding_box("Done")
  expect not tab.overflows_horizontally(css("dialog")) and done.y + done.height < 740.0
}

const frame = css(".chosen")

fn open_trim(width: Int) -> BrowserTab {
  tab = open_tab("/")
  tab.resize(width, 800)
  add_photo(tab, card(120, 90))
  tab.click("Trim…")
  test_tabs.wait(1s)
  tab
}

fn choose_part(tab: BrowserTab, crop: Crop, by_finger: Bool) {
  tab.click("Whole photo")
  (from, to) = (Point(F64(crop.left), F64(crop.top)), Point(F64(crop.right), F64(crop.bottom)))

  // A part in a corner of the photo is chosen by dragging the far corner's dot.
  (start, end) = match (crop.left, crop.right) {
    (0, _) => (Point(1000.0, 1000.0), to)
    (_, 1000) => (geometry.origin, from)
    else => (from, to)
  }

  drag_on_stage(tab, start / 1000.0, end / 1000.0, by_finger: by_finger)
  expect chosen_part(tab) == crop
}

fn chosen_part(tab: BrowserTab) -> Crop {
  numbers = tab.name_of(css(".inside")).replace("%", "").words().list()
  [left, right, top, bottom] = numbers.filter_map(
    word => ((try word.to_float()) * 10.0).round().to_int()
  ) else panic("it has four edges")
  Crop { left, top, right, bottom }
}

// A press at this point of the stage takes hold of whatever is on top there.
fn middle_of(tab: BrowserTab, target: Str) -> Point {
  (box, around) = (tab.bounding_box(target), tab.bounding_box(stage))
  Point(box.x + box.width / 2.0 - around.x, box.y + box.height / 2.0 - around.y)
}

fn drag_middle_of(tab: BrowserTab, target: Str, pixels: Point, by_finger: Bool) {
  start = middle_of(tab, target)
  drag_pixels(tab, start, start + pixels, by_finger)
}

fn expect_middle_half_is_clear(tab: BrowserTab) {
  box = tab.bounding_box(frame)
  for dot in tab.bounding_boxes(css(".corner")) {
    expect dot.x + dot.width <= box.x + box.width * 0.25 or dot.x >= box.x + box.width * 0.75
    expect dot.y + dot.height <= box.y + box.height * 0.25 or dot.y >= box.y + box.height * 0.75
  }
}

test "on a phone, a frame round one face can be seen, moved and stretched" {
  tab = open_trim(390)
  face = Crop { left: 400, top: 400, right: 460, bottom: 480 }
  choose_part(tab, face, by_finger: true)
  before = tab.bounding_box(frame)
  drag_middle_of(tab, frame, Point(40.0, 0.0), by_finger: true)
  moved = chosen_part(tab)
  expect moved == Crop { ..face, left: moved.left, right: moved.left + 60 }
  expect tab.bounding_box(frame).x.is_near(before.x + 40.0, 1.0)

  choose_part(tab, face, by_finger: true)
  expect_middle_half_is_clear(tab)
  drag_middle_of(tab, "Top left corner", Point(-30.0, -30.0), by_finger: true)
  after = tab.bounding_box(frame)
  expect after.x.is_near(before.x - 30.0, 1.0) and after.y.is_near(before.y - 30.0, 1.0)
  expect chosen_part(tab).right == 460 and chosen_part(tab).bottom == 480
}

fn edges(crop: Crop) -> List<Int> { [crop.left, crop.top, crop.right, crop.bottom] }

// Drags the frame's middle or a dot each way along a diagonal, and lets go where it began.
fn expect_just_it_moves(tab: BrowserTab, crop: Crop, corner: Corner?, by_finger: Bool) {
  start = middle_of(tab, if corner is some(it) { "{it.label} corner" } else { frame })
  step = on_stage(tab, Point(0.05, 0.05))
  press_at(tab, start, by_finger)
  for way in [1, -1] {
    move_to(tab, start + step * F64(way), by_finger)
    marks = 50 * way
    right = if corner is some(it) {
      crop.stretched(it, marks, marks)
    } else {
      crop.shifted(marks, marks)
    }

    // An edge that follows is true to a pixel of a phone, and any other doesn't stir.
    for i, edge in edges(chosen_part(tab)) {
      expect (edge - edges(right)[i]).abs() <= if edges(right)[i] == edges(crop)[i] { 0 } else { 4 }
    }
  }

  move_to(tab, start, by_finger)
  lift(tab, by_finger)
}

test "at every size and place, the frame's middle moves it and each dot moves its own corner" {
  set_time_limit(240s)
  run = each(0..4)
  (tab, by_finger) = (open_trim(if run < 2 { 390 } else { 1280 }), run % 2 == 0)
  for i, (across, down) in [(20, 20), (20, 600), (600, 20), (60, 80), (200, 250), (700, 700)] {
    for halves in 0..=2 {
      // Every run has the smallest size in all three places. They share out the other sizes'
      // places.
      if i > 0 and (i + run) % 3 != halves { continue }
      (left, top) = ((whole - across) * halves / 2, (whole - down) * halves / 2)
      crop = Crop { left, top, right: left + across, bottom: top + down }
      choose_part(tab, crop, by_finger)
      expect_just_it_moves(tab, crop, none, by_finger)
      for corner in Corner.all { expect_just_it_moves(tab, crop, corner, by_finger) }
      expect_middle_half_is_clear(tab)

      // Dots that are beyond the photo still have room.
      buttons = tab.bounding_boxes(css("dialog button"))
      expect tab.bounding_boxes(css(".corner")).all(dot => not buttons.any(it => it.overlaps(dot)))
      expect not tab.overflows_horizontally(css("dialog"))
    }
  }
}
