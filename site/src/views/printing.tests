import test_tabs { BrowserTab, css, open_tab }
import ../driving {
  all_clear, drag, enter, has_strokes, hex, landing, open_blank_page, printed, saved, white,
}
import ../rules/geometry { Point, Rect }
import ../rules/measures
import ../rules/model
import ../rules/setup { Paper, Setup }
import ../rules/stroke { Ink }
import ../test_photos { card_colors, quarters }

with test_tabs

fn is_marked(tab: BrowserTab, point: Point, setup: Setup = Setup {}) -> Bool {
  printed(tab, point, setup) != white
}

test "only the sheet is printed, at its true size, even while a dialog is open" {
  tab = open_tab("/")
  tab.type("Paper", "US Letter")
  expect not tab.is_visible(css("#printout"))
  tab.click("Print…")
  tab.set_printing(true)
  box = tab.bounding_box(css("#printout"))

  // This is 259.4 by 195.9 mm, rounded up to whole pixels.
  expect box.width == 981.0 and box.height == 741.0
  expect not tab.is_visible(css("h1")) and not tab.is_visible(css("dialog"))
}

test "the ruler's long ticks are a true centimeter and a true inch apart" {
  tab = open_blank_page()
  tab.set_printing(true)
  top_left = Point(-138.5, -54.0)
  for (count, length, y) in [(10, 10.0, 5.0), (4, 25.4, 11.0)] {
    for tick in 0..=count {
      at = top_left + Point(2.0 + F64(tick) * length, y)
      expect is_marked(tab, at) and not is_marked(tab, at + Point(0.5, 0.0))
    }
  }
}

test "the circle is as wide as the can" {
  tab = open_blank_page()
  tab.type("Can width slider", "80")
  tab.set_printing(true)
  for way in [Point(1.0, 0.0), Point(0.0, 1.0), Point(-1.0, 0.0), Point(-0.6, -0.8)] {
    marked =
      [39.5, 40.0, 40.5].map(radius => is_marked(tab, way * radius, Setup { can_width: 80.0 }))
    expect marked == [false, true, false]
  }
}

test "the printed sheet, seen in a can, is the line that was drawn and nothing else" {
  tab = open_blank_page()
  tab.click("Blue")
  tab.click("Bold")
  drag(tab, :mirror, [Point(-15.0, -70.0), Point(42.0, -70.0)])
  tab.set_printing(true)
  for x in [-30.0, -10.0, 15.0, 40.0] {
    for offset in [-3.4, -2.6, 2.6, 3.4] {
      ink = if x > -15.0 and offset.abs() < 3.0 { Ink.blue } else { Ink.white }
      expect printed(tab, landing(Point(x, offset - 70.0))) == ink.color
    }
  }

  // The shading is only for the screen.
  expect not is_marked(tab, Point(125.0, 125.0))
}

const dot_on_can = Point(25.0, -75.0)
const dot_on_paper = Point(-50.0, 60.0)

fn open_page_with_dots() -> BrowserTab {
  tab = open_blank_page()
  tab.click("Bold")
  tab.click("Blue")
  drag(tab, :mirror, [dot_on_can])
  tab.click("Green")
  drag(tab, :paper, [dot_on_paper])
  tab
}

// Prints, and looks at the sheet in the can. Each dot should be in its place, round, and 6 wide.
fn expect_dots_printed_for(tab: BrowserTab, setup: Setup) {
  reflection = model.shown_at(setup, dot_on_paper) else panic("the dot is out of sight")
  tab.set_printing(true)
  for (middle, ink) in [(dot_on_can, Ink.blue), (reflection, Ink.green)] {
    for way in [Point(1.0, 0.0), Point(0.0, 1.0), Point(-1.0, 0.0), Point(0.0, -1.0)] {
      expect printed(tab, landing(middle + way * 2.4, setup), setup) == ink.color
      expect printed(tab, landing(middle + way * 3.6, setup), setup) == Ink.white.color
    }
  }

  tab.set_printing(false)
}

test "after each new measurement, the smear is printed for the table as it is now" {
  tab = open_page_with_dots()
  var setup = Setup {}
  expect_dots_printed_for(tab, setup)
  tab.type("Can width slider", "80")
  setup.can_width = 80.0
  expect_dots_printed_for(tab, setup)
  tab.type("Eye height slider", "520")
  setup.eye_height = 520.0
  expect_dots_printed_for(tab, setup)
  tab.type("Eye distance slider", "650")
  setup.eye_distance = 650.0
  expect_dots_printed_for(tab, setup)

  // This brings back a picture that was traced for other measurements.
  tab.click("Clear")
  tab.type("Can width slider", "60")
  setup.can_width = 60.0
  tab.click("Undo")
  expect_dots_printed_for(tab, setup)
}

test "the smear is printed rightly on every paper, right out to the margins" {
  tab = open_page_with_dots()
  tab.type("Can height slider", "250")
  tab.click("Pink")
  for paper in Paper.all.reversed() {
    setup = Setup { can_height: 250.0, paper }
    tab.type("Paper", paper.label)
    corner = Point(10.5 - paper.width / 2.0, paper.height - 74.5)
    drag(tab, :paper, [corner], setup)
    expect_dots_printed_for(tab, setup)
    tab.set_printing(true)
    expect printed(tab, corner, setup) == Ink.pink.color
    tab.set_printing(false)
    tab.click("Undo")
  }
}

test "ink that a shorter can can't show is flagged and left out, until the can is tall again" {
  tab = open_page_with_dots()
  tab.type("Can height slider", "50")
  tab.click("Print…")
  expect tab.has_text(css("dialog"), "2 strokes go out of the can's sight.")
  tab.set_printing(true)
  expect not is_marked(tab, landing(dot_on_can)) and not is_marked(tab, dot_on_paper)
  tab.set_printing(false)
  tab.click("Back to drawing")
  tab.type("Can height slider", "115")
  expect_dots_printed_for(tab, Setup {})
}

test "ink that strays toward the ruler is flagged before printing, and isn't printed" {
  tab = open_blank_page()
  drag(tab, :paper, [Point(-90.0, 0.0), Point(-90.0, -50.0)])
  tab.click("Print…")
  expect tab.has_text(css("dialog"), "1 stroke runs off the printable paper.")
  expect tab.texts(css("dialog .primary")) == ["Print without the flagged parts"]
  tab.set_printing(true)
  expect is_marked(tab, Point(-90.0, -35.0)) and not is_marked(tab, Point(-90.0, -37.0))
  tab.set_printing(false)
  tab.click(css("dialog button", text: "Fit to the paper"))
  expect tab.texts(css("dialog .primary")) == ["Print"]
}

test "the steps say where to look from" {
  tab = open_tab("/")
  tab.click("Print…")
  expect tab.has_text(css("dialog ol"), "Look from 35 cm above the table and 30 cm back")
  expect tab.has_text(css("dialog ol"), "a can that's 6.6 cm wide")
}

test "ink is printed right into the corners of its area" {
  tab = open_blank_page()
  tab.click("Bold")
  drag(tab, :paper, [Point(138.0, -36.0)])
  tab.set_printing(true)
  expect printed(tab, Point(138.2, -35.7)) == Ink.black.color
}

// The preview shows the whole sheet, where the can's middle is 64 mm from the top.
fn previewed_before_can(tab: BrowserTab, millimeters: F64) -> Text {
  scale = tab.bounding_box(css("#preview")).width / 297.0
  hex(tab.color_at(css("#preview"), 148.5 * scale, (64.0 + millimeters) * scale))
}

test "the preview follows a picture that's fitted from the dialog" {
  tab = open_blank_page()
  tab.click("Bold")
  drag(tab, :mirror, [Point(8.0, -20.0), Point(8.0, -130.0)])
  tab.click("Print…")
  expect previewed_before_can(tab, 80.0) == white
  tab.click(css("dialog button", text: "Fit to the paper"))
  expect previewed_before_can(tab, 80.0) == Ink.black.color
}

test "the Print button starts the browser's printing, for which the sheet is painted" {
  tab = open_tab("/")
  tab.click("Print…")
  expect tab.attribute(css("#printout"), "width") is none
  tab.click("Print")
  expect tab.attribute(css("#printout"), "width") == "2094"
}

test "a photo is printed as the can's view has it, on the most unlike cans and papers" {
  set_time_limit(120s)
  setup = each(
    Setup { can_width: 30.0, can_height: 250.0, eye_height: 150.0, paper: :letter },
    Setup { can_width: 120.0, eye_height: 800.0, eye_distance: 200.0, paper: :tabloid },
    Setup { can_width: 120.0, can_height: 50.0, eye_distance: 800.0, paper: :a3 },
  )

  tab = open_tab("/")
  tab.type("Paper", setup.paper.label)
  for measure in measures.Measure.all {
    tab.type("{measure.label} slider", measure.length_in(setup).to_fixed(0))
  }

  test_photos.add_photo(tab, test_photos.card(120, 90))
  box = test_photos.saved_photo(tab).box()
  expect tab.is_visible(all_clear)
  expect test_photos.colors_over(tab, box, setup) == card_colors
  tab.set_printing(true)

  // These are just inside its corners, and then just beside its middle.
  for size in [1.97, 0.06] {
    points = quarters(box).map(point => box.center().mix(point, size))
    expect points.map(point => printed(tab, landing(point, setup), setup)) == card_colors
  }
}

const field = "My printer prints at"
const hint = "If an uncorrected 10 cm ruler came out as 9.7 cm, enter 97."
const refusal = "Not changed. Use 90 to 110%."

test "a figure is taken from 90 to 110, to the nearest tenth, and anything else changes nothing" {
  tab = open_blank_page()
  tab.click("Print…")
  expect tab.value(field) == "100" and tab.is_visible(hint) and tab.is_focused(css("dialog h2"))
  for (text, shown) in [("90", "90"), ("110", "110"), ("104%", "104"), ("97.04", "97")] {
    enter(tab, field, text)
    expect tab.value(field) == shown and tab.is_visible(hint)
  }

  for text in ["89.9", "110.1", "0", "abc", ""] {
    enter(tab, field, text)
    expect tab.is_visible(refusal) and tab.value(field) == "97"
    expect saved(tab).setup.prints_at == 970
    enter(tab, field, "97.04")
    expect tab.is_visible(hint) and tab.value(field) == "97"
  }
}

test "the figure is kept as the measurements are, moves no stroke, and isn't a step of Undo" {
  tab = open_blank_page()
  drag(tab, :paper, [Point(40.0, 60.0)])
  drawn = saved(tab).strokes
  tab.click("Print…")
  enter(tab, field, "96.5")
  tab.click("Back to drawing")
  expect saved(tab).strokes == drawn
  tab.set_printing(true)
  expect printed(tab, Point(41.5, 62.2), Setup { prints_at: 965 }) == Ink.black.color
  expect printed(tab, Point(40.0, 60.0), Setup { prints_at: 965 }) == white
  tab.set_printing(false)
  tab.click("Undo")
  expect has_strokes(tab, 0) and saved(tab).setup.prints_at == 965
  tab.reload()
  second = open_tab("/")
  second.type("Units", "Inches")
  for each_tab in [tab, second] {
    each_tab.click("Print…")
    expect each_tab.value(field) == "96.5"
  }

  enter(second, field, "103")
  expect tab.value(field) == "103"
}

type WayOut = click | tap | keys | browsers_print | escape

test "however printing is started, it's for the figure that the field shows" {
  set_time_limit(120s)
  tab = open_tab("/")
  tab.click("Print…")
  tab.type(field, "97")
  match each(WayOut.all) {
    :click => tab.click("Print")
    :tap => tab.tap("Print")
    :keys => tab.press("ctrl+p")
    :browsers_print => {}
    :escape => tab.press("escape")
  }

  // This is 277 by 190 mm, 100/97 times as large and rounded up to whole pixels.
  tab.set_printing(true)
  box = tab.bounding_box(css("#printout"))
  expect box.width == 1080.0 and box.height == 741.0
  expect tab.attribute(css("#printout"), "width") == "2160"
}

test "ink that a printer at 90% can't reach is flagged as that's typed, and can be fitted" {
  tab = open_blank_page()
  drag(tab, :paper, [Point(0.0, 80.0), Point(0.0, 133.0)])
  tab.click("Print…")
  enter(tab, field, "97")
  expect tab.has_text(css("dialog"), all_clear)
  tab.type(field, "90")
  expect tab.has_text(css("dialog"), "1 stroke runs off the printable paper.")
  expect tab.texts(css("dialog .primary")) == ["Print without the flagged parts"]
  tab.set_printing(true)
  expect printed(tab, Point(0.0, 124.8) / 0.9, Setup { prints_at: 900 }) == Ink.black.color
  tab.set_printing(false)
  tab.click(css("dialog button", text: "Fit to the paper"))
  expect tab.texts(css("dialog .primary")) == ["Print"] and tab.value(field) == "90"
}

test "a photo that a printer at 90% can't reach is flagged, and stays put" {
  near_edge = Rect { left: -10.0, top: -108.0, right: 10.0, bottom: -88.0 }
  tab = test_photos.open_with_card(near_edge)
  before = saved(tab).photo
  tab.click("Print…")
  expect tab.has_text(css("dialog"), all_clear)
  enter(tab, field, "90")
  expect tab.has_text(css("dialog"), "The photo runs off the printable paper.")
  enter(tab, field, "100")
  expect tab.has_text(css("dialog"), all_clear) and saved(tab).photo == before
}

test "a figure counts as it's typed, and goes back while the text can't be used" {
  tab = open_blank_page()
  tab.click("Print…")
  for (text, figure) in [("9", 1000), ("97", 970), ("97x", 1000)] {
    tab.type(field, text)
    expect saved(tab).setup.prints_at == figure
    expect tab.value(field) == text and tab.is_visible(hint)
  }
}
