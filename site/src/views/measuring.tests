import test_tabs { BrowserTab, css, open_tab }
import ../driving { color_in, drag, enter, has_strokes, open_blank_page, saved, views_showing }
import ../rules/geometry { Point }
import ../rules/stroke { Ink }

with test_tabs

test "new measurements move each stroke's partner, and undo doesn't take them back" {
  tab = open_blank_page()
  tab.click("Bold")
  drag(tab, :mirror, [Point(25.0, -60.0)])
  drag(tab, :paper, [Point(-60.0, 60.0)])
  enter(tab, "Can width", "8")
  enter(tab, "Eye height", "25,5")
  enter(tab, "Can height", "15")
  tab.type("Eye distance slider", "400")
  tab.type("Paper", "A3")
  setup = Setup {
    can_width: 80.0,
    eye_height: 255.0,
    can_height: 150.0,
    eye_distance: 400.0,
    paper: :a3,
  }

  expect color_in(tab, :paper, Point(-60.0, 60.0), setup) == Ink.black.color
  expect tab.texts(css("svg text")) == ["25.5 cm", "40 cm"]
  tab.click("Undo")
  expect has_strokes(tab, 1) and tab.value("Can width") == "8"
  expect views_showing(tab, :black, Point(25.0, -60.0), setup) == 2
}

const out_of_range = "Not changed. Use 3 to 12 cm."
const not_a_number = "Not changed. Type a number, with a decimal point if needed."

test "a length that can't be used is refused, and the old one stays" {
  tab = open_blank_page()
  for text in ["", "wide", "0", "-7", "66", "NaN", "1e999"] {
    enter(tab, "Can width", text)
    message = if text is "wide" | "NaN" { not_a_number } else { out_of_range }
    expect tab.is_visible(message) and tab.value("Can width") == "6.6"
  }

  enter(tab, "Can width", "12")
  expect not tab.is_visible(out_of_range)
}

test "a width may have its own unit after it, and other text is told from a number out of range" {
  tab = open_blank_page()
  fine = hint(:can_width)
  for (text, shown, message) in [
    ("7 cm", "7", fine),
    ("6.6cm", "6.6", fine),
    ("13 cm", "6.6", out_of_range),
    ("66 mm", "6.6", not_a_number),
    ("6,6 CM", "6.6", fine),
    ("2.5 in", "6.6", not_a_number),
    ("", "6.6", out_of_range),
    ("cm", "6.6", not_a_number),
    ("abc", "6.6", not_a_number),
  ] {
    enter(tab, "Can width", text)
    expect tab.value("Can width") == shown and tab.texts(css("#hint-can_width")) == [message]
  }

  tab.type("Units", "Inches")
  for (text, message) in [("2.5 in", fine), ("2 5/8", not_a_number)] {
    enter(tab, "Can width", text)
    expect tab.value("Can width") == "2.5" and tab.texts(css("#hint-can_width")) == [message]
  }
}

test "inches are the same lengths in another unit" {
  tab = open_blank_page()
  tab.type("Units", "Inches")
  expect tab.value("Can width") == "2.6"
  enter(tab, "Eye height", "12")
  tab.type("Units", "Centimeters")
  expect tab.value("Can width") == "6.6" and tab.value("Eye height") == "30.48"
}

fn draw_with_a_finger(tab: BrowserTab, board: Str) {
  tab.finger_down(css(board), 150.0, 280.0)
  tab.finger_move(css(board), 220.0, 280.0)
  tab.finger_up()
}

test "a measurement that's been typed is used once a finger starts to draw" {
  tab = open_blank_page()
  tab.type("Eye height", "45")
  draw_with_a_finger(tab, "#mirror")
  expect has_strokes(tab, 1) and tab.texts(css("svg text")) == ["45 cm", "30 cm"]
}

type NextStep = mouse | finger_on_can | finger_on_paper | sample | print_keys | browsers_print

test "whatever is done next, it's for the lengths that the fields show" {
  set_time_limit(120s)
  measure = each(Measure.all)
  tab = open_blank_page()
  tab.type(measure.label, Unit.centimeters.number(measure.high))
  match each(NextStep.all) {
    :mouse => drag(tab, :paper, [Point(-60.0, 60.0)])
    :finger_on_can => draw_with_a_finger(tab, "#mirror")
    :finger_on_paper => draw_with_a_finger(tab, "#paper")
    :sample => tab.tap("Whale")
    :print_keys => tab.press("ctrl+p")
    :browsers_print => tab.set_printing(true)
  }

  expect measure.length_in(saved(tab).setup) == measure.high
}

test "each field takes a length as the page writes it, and only in the unit that it shows" {
  set_time_limit(120s)
  unit = each(Unit.all)
  tab = open_blank_page()
  tab.type("Units", unit.label)
  for measure in Measure.all {
    message = css("#hint-{measure.name}")
    for i, ending in [" {unit.symbol}", unit.symbol.upper_ascii(), "  {unit.symbol} "] {
      number = unit.number(measure.low + F64(i + 1) * measure.step)
      enter(tab, measure.label, number + ending)
      expect tab.value(measure.label) == number and tab.texts(message) == [hint(measure)]
    }

    number = tab.value(measure.label)
    for other in Unit.all.filter(other => other != unit) {
      enter(tab, measure.label, "{number} {other.symbol}")
      expect tab.value(measure.label) == number and tab.texts(message) == [not_a_number]
    }
  }
}

test "a width that's out of range is answered in inches, once they're chosen" {
  tab = open_tab("/")
  tab.type("Units", "Inches")
  enter(tab, "Can width", "5 in")
  expect tab.is_visible("Not changed. Use 1.2 to 4.7 in.") and tab.value("Can width") == "2.6"
}
