import test_tabs { BrowserTab, css, open_tab }
import ../driving { drag, hex, landing, open_blank_page }
import ../rules/geometry { Point }
import ../rules/measures
import ../rules/model
import ../rules/setup { Paper, Setup }
import ../rules/stroke { Ink }
import ../test_photos { card_colors, quarters }

with test_tabs

const pixels_per_millimeter = 96.0 / 25.4

// A drink can's middle, in millimeters from the top left corner of an A4 printout.
const can = Point(138.5, 54.0)

fn printed_at(tab: BrowserTab, point: Point) -> Text {
  pixel = point * pixels_per_millimeter
  hex(tab.color_at(css("#printout"), pixel.x, pixel.y))
}

fn is_marked(tab: BrowserTab, point: Point) -> Bool { printed_at(tab, point) != "#ffffff" }

test "only the sheet is printed, at its true size, even while a dialog is open" {
  tab = open_tab("/")
  tab.type("Paper", "US Letter")
  expect not tab.is_visible(css("#printout"))
  tab.click("Print…")
  tab.set_printing(true)
  box = tab.bounding_box(css("#printout"))

  // This is 259.4 by 195.9 mm, rounded up to whole pixels.
  expect box.width == 981.0 and box.height == 741.0
  expect not tab.is_visible(css("h1")) and not tab.is_visible(css("dialog"))
}

test "the ruler's long ticks are a true centimeter and a true inch apart" {
  tab = open_blank_page()
  tab.set_printing(true)
  for (count, length, y) in [(10, 10.0, 5.0), (4, 25.4, 11.0)] {
    for tick in 0..=count {
      x = 2.0 + F64(tick) * length
      expect is_marked(tab, Point(x, y)) and not is_marked(tab, Point(x + 0.5, y))
    }
  }
}

test "the circle is as wide as the can" {
  tab = open_blank_page()
  tab.type("Can width slider", "80")
  tab.set_printing(true)
  for way in [Point(1.0, 0.0), Point(0.0, 1.0), Point(-1.0, 0.0), Point(-0.6, -0.8)] {
    marked = [39.5, 40.0, 40.5].map(radius => is_marked(tab, Point(138.5, 61.0) + way * radius))
    expect marked == [false, true, false]
  }
}

test "the printed sheet, seen in a can, is the line that was drawn and nothing else" {
  tab = open_blank_page()
  tab.click("Blue")
  tab.click("Bold")
  drag(tab, :mirror, [Point(-15.0, -70.0), Point(42.0, -70.0)])
  tab.set_printing(true)
  for x in [-30.0, -10.0, 15.0, 40.0] {
    for offset in [-3.4, -2.6, 2.6, 3.4] {
      ink = if x > -15.0 and offset.abs() < 3.0 { Ink.blue } else { Ink.white }
      expect printed_at(tab, can + landing(Point(x, offset - 70.0))) == ink.color
    }
  }

  // The shading is only for the screen.
  expect not is_marked(tab, can + Point(125.0, 125.0))
}

// The can's middle is halfway across any printout, and its circle begins 21 mm from the top.
fn printed_near_can(tab: BrowserTab, setup: Setup, point: Point) -> Text {
  printed_at(tab, point + Point(setup.paper.width / 2.0 - 10.0, setup.can_width / 2.0 + 21.0))
}

const dot_on_can = Point(25.0, -75.0)
const dot_on_paper = Point(-50.0, 60.0)

fn open_page_with_dots() -> BrowserTab {
  tab = open_blank_page()
  tab.click("Bold")
  tab.click("Blue")
  drag(tab, :mirror, [dot_on_can])
  tab.click("Green")
  drag(tab, :paper, [dot_on_paper])
  tab
}

// Prints, and looks at the sheet in the can. Each dot should be in its place, round, and 6 wide.
fn expect_dots_printed_for(tab: BrowserTab, setup: Setup) {
  reflection = model.shown_at(setup, dot_on_paper) else panic("the dot is out of sight")
  tab.set_printing(true)
  for (middle, ink) in [(dot_on_can, Ink.blue), (reflection, Ink.green)] {
    for way in [Point(1.0, 0.0), Point(0.0, 1.0), Point(-1.0, 0.0), Point(0.0, -1.0)] {
      expect printed_near_can(tab, setup, landing(middle + way * 2.4, setup)) == ink.color
      expect printed_near_can(tab, setup, landing(middle + way * 3.6, setup)) == Ink.white.color
    }
  }

  tab.set_printing(false)
}

test "after each new measurement, the smear is printed for the table as it is now" {
  tab = open_page_with_dots()
  var setup = Setup {}
  expect_dots_printed_for(tab, setup)
  tab.type("Can width slider", "80")
  setup.can_width = 80.0
  expect_dots_printed_for(tab, setup)
  tab.type("Eye height slider", "520")
  setup.eye_height = 520.0
  expect_dots_printed_for(tab, setup)
  tab.type("Eye distance slider", "650")
  setup.eye_distance = 650.0
  expect_dots_printed_for(tab, setup)

  // This brings back a picture that was traced for other measurements.
  tab.click("Clear")
  tab.type("Can width slider", "60")
  setup.can_width = 60.0
  tab.click("Undo")
  expect_dots_printed_for(tab, setup)
}

test "the smear is printed rightly on every paper, right out to the margins" {
  tab = open_page_with_dots()
  tab.type("Can height slider", "250")
  tab.click("Pink")
  for paper in Paper.all.reversed() {
    setup = Setup { can_height: 250.0, paper }
    tab.type("Paper", paper.label)
    corner = Point(10.5 - paper.width / 2.0, paper.height - 74.5)
    drag(tab, :paper, [corner], setup)
    expect_dots_printed_for(tab, setup)
    tab.set_printing(true)
    expect printed_near_can(tab, setup, corner) == Ink.pink.color
    tab.set_printing(false)
    tab.click("Undo")
  }
}

test "ink that a shorter can can't show is flagged and left out, until the can is tall again" {
  tab = open_page_with_dots()
  tab.type("Can height slider", "50")
  tab.click("Print…")
  expect tab.has_text(css("dialog"), "2 strokes go out of the can's sight.")
  tab.set_printing(true)
  expect not is_marked(tab, can + landing(dot_on_can)) and not is_marked(tab, can + dot_on_paper)
  tab.set_printing(false)
  tab.click("Back to drawing")
  tab.type("Can height slider", "115")
  expect_dots_printed_for(tab, Setup {})
}

test "ink that strays toward the ruler is flagged before printing, and isn't printed" {
  tab = open_blank_page()
  drag(tab, :paper, [Point(-90.0, 0.0), Point(-90.0, -50.0)])
  tab.click("Print…")
  expect tab.has_text(css("dialog"), "1 stroke runs off the printable paper.")
  expect tab.texts(css("dialog .primary")) == ["Print without the flagged parts"]
  tab.set_printing(true)
  expect is_marked(tab, can + Point(-90.0, -35.0)) and not is_marked(tab, can + Point(-90.0, -37.0))
  tab.set_printing(false)
  tab.click(css("dialog button", text: "Fit to the paper"))
  expect tab.texts(css("dialog .primary")) == ["Print"]
}

test "the steps say where to look from" {
  tab = open_tab("/")
  tab.click("Print…")
  expect tab.has_text(css("dialog ol"), "Look from 35 cm above the table and 30 cm back")
  expect tab.has_text(css("dialog ol"), "a can that's 6.6 cm wide")
}

test "ink is printed right into the corners of its area" {
  tab = open_blank_page()
  tab.click("Bold")
  drag(tab, :paper, [Point(138.0, -36.0)])
  tab.set_printing(true)
  expect printed_at(tab, can + Point(138.2, -35.7)) == Ink.black.color
}

// The preview shows the whole sheet, where the can's middle is 64 mm from the top.
fn previewed_before_can(tab: BrowserTab, millimeters: F64) -> Text {
  scale = tab.bounding_box(css("#preview")).width / 297.0
  hex(tab.color_at(css("#preview"), 148.5 * scale, (64.0 + millimeters) * scale))
}

test "the preview follows a picture that's fitted from the dialog" {
  tab = open_blank_page()
  tab.click("Bold")
  drag(tab, :mirror, [Point(8.0, -20.0), Point(8.0, -130.0)])
  tab.click("Print…")
  expect previewed_before_can(tab, 80.0) == "#ffffff"
  tab.click(css("dialog button", text: "Fit to the paper"))
  expect previewed_before_can(tab, 80.0) == Ink.black.color
}

test "the Print button starts the browser's printing, for which the sheet is painted" {
  tab = open_tab("/")
  tab.click("Print…")
  expect tab.attribute(css("#printout"), "width") is none
  tab.click("Print")
  expect tab.attribute(css("#printout"), "width") == "2094"
}

test "a photo is printed as the can's view has it, on the most unlike cans and papers" {
  set_time_limit(120s)
  setup = each(
    Setup { can_width: 30.0, can_height: 250.0, eye_height: 150.0, paper: :letter },
    Setup { can_width: 120.0, eye_height: 800.0, eye_distance: 200.0, paper: :tabloid },
    Setup { can_width: 120.0, can_height: 50.0, eye_distance: 800.0, paper: :a3 },
  )

  tab = open_tab("/")
  tab.type("Paper", setup.paper.label)
  for measure in measures.Measure.all {
    tab.type("{measure.label} slider", measure.length_in(setup).to_fixed(0))
  }

  test_photos.add_photo(tab, test_photos.card(120, 90))
  box = test_photos.saved_photo(tab).box()
  expect tab.is_visible(test_photos.all_clear)
  expect test_photos.colors_over(tab, box, setup) == card_colors
  tab.set_printing(true)

  // These are just inside its corners, and then just beside its middle.
  for size in [1.97, 0.06] {
    points = quarters(box).map(point => box.center().mix(point, size))
    expect points.map(point => printed_near_can(tab, setup, landing(point, setup))) == card_colors
  }
}
