// What's on the kitchen table. Every length is in millimeters.
//
// A place on the table is measured from the middle of the can's base, with x to the viewer's right
// and y toward the viewer.
import json { Json }
import ./geometry { Point, Rect }

pub type CanWidth = F64 where 30.0 <= it <= 120.0
pub type CanHeight = F64 where 50.0 <= it <= 250.0
pub type EyeHeight = F64 where 150.0 <= it <= 800.0
pub type EyeDistance = F64 where 200.0 <= it <= 800.0

// How large a printer makes what it's sent, in tenths of a percent.
pub type PrinterFigure = Int where 900 <= it <= 1100
pub const true_size = 1000

// Each sheet lies with its long side toward the viewer.
pub table Paper | label: Str  | width: F64 | height: F64 {
  a4            | "A4"        | 297.0      | 210.0
  letter        | "US Letter" | 279.4      | 215.9
  a3            | "A3"        | 420.0      | 297.0
  tabloid       | "Tabloid"   | 431.8      | 279.4
}

pub data Setup {
  can_width: CanWidth = 66.0,
  can_height: CanHeight = 115.0,
  eye_height: EyeHeight = 350.0,
  // This is measured along the table, from the middle of the can.
  eye_distance: EyeDistance = 300.0,
  paper: Paper = :a4,
  prints_at: PrinterFigure = true_size,
}

pub Setup is Json

// Home printers can't print right to the edge.
const least_margin = 10.0

// The page that's sent has a margin of 5 in the style sheet. The rest of this is for rounding.
const least_sent_margin = 5.5

// The ruler and the instructions go along the far edge, where the can reflects the least.
const heading_height = 18.0
const gap_behind_can = 3.0

pub fn Setup.radius(self) -> F64 { @can_width / 2.0 }

pub fn Setup.printer_scale(self) -> F64 { F64(@prints_at) / F64(true_size) }

// The margin at each end of one of the paper's sides. A printer that shrinks the page can't reach
// as far out.
fn Setup.margin(self, side: F64) -> F64 {
  require 200.0 <= side <= 450.0
  claim 10.0 <= result <= 28.0

  reach = (side - 2.0 * least_sent_margin) * @printer_scale()
  max(least_margin, (side - reach) / 2.0)
}

// The paper as it comes out of the printer.
pub fn Setup.sheet(self) -> Rect {
  top = -(@radius() + gap_behind_can + heading_height + @margin(@paper.height))
  Rect { left: -@paper.width / 2.0, top, right: @paper.width / 2.0, bottom: top + @paper.height }
}

pub fn Setup.printable(self) -> Rect {
  (sheet, across, down) = (@sheet(), @margin(@paper.width), @margin(@paper.height))
  Rect {
    left: sheet.left + across,
    top: sheet.top + down,
    right: sheet.right - across,
    bottom: sheet.bottom - down,
  }
}

// Where the printable part goes on the page that's sent to the printer, from that page's top left
// corner. The printer resizes it about the page's middle.
pub fn Setup.sent_area(self) -> Rect {
  middle = Point(@paper.width, @paper.height) / 2.0
  half = (middle - Point(@margin(@paper.width), @margin(@paper.height))) / @printer_scale()
  Rect {
    left: middle.x - half.x,
    top: middle.y - half.y,
    right: middle.x + half.x,
    bottom: middle.y + half.y,
  }
}

// The strip that holds the ruler and the instructions.
pub fn Setup.heading(self) -> Rect {
  Rect { ..@printable(), bottom: @printable().top + heading_height }
}

// The part of the sheet where the picture can be printed.
pub fn Setup.ink_area(self) -> Rect { Rect { ..@printable(), top: @heading().bottom } }

pub proof fn everything_fits_the_sheet(setup: Setup) {
  spec sheet = setup.sheet()
  spec area = setup.ink_area()
  spec radius = setup.can_width / 2.0

  // The can's whole circle is printed.
  claim area.left < -radius and radius < area.right
  claim area.top < -radius and radius < area.bottom

  // The picture keeps clear of the paper's edges, and of the ruler's strip.
  claim area.left >= sheet.left + 9.9 and area.right <= sheet.right - 9.9
  claim area.bottom <= sheet.bottom - 9.9
  claim area.top >= setup.heading().bottom and setup.heading().top >= sheet.top + 9.9
}

pub proof fn the_printer_gets_all_of_it(setup: Setup) {
  spec sent = setup.sent_area()
  spec (width, height) = (setup.paper.width, setup.paper.height)

  // Nothing that's to be printed is lost off the page that's sent, or in that page's own margin.
  claim sent.left >= 5.4 and sent.right <= width - 5.4
  claim sent.top >= 5.4 and sent.bottom <= height - 5.4

  // Once the printer has resized that page, each edge is where it belongs on the paper.
  spec (sheet, area) = (setup.sheet(), setup.printable())
  claim comes_out_at(setup, width, sent.left, area.left - sheet.left)
  claim comes_out_at(setup, width, sent.right, area.right - sheet.left)
  claim comes_out_at(setup, height, sent.top, area.top - sheet.top)
  claim comes_out_at(setup, height, sent.bottom, area.bottom - sheet.top)

  prove (area.right - sheet.left - (width - setup.margin(width))).abs() <= 1e-6
  prove (area.top - sheet.top - setup.margin(height)).abs() <= 1e-6
  prove (area.bottom - sheet.top - (height - setup.margin(height))).abs() <= 1e-6
  resizing_undoes_the_correction(setup, width, setup.margin(width))
  resizing_undoes_the_correction(setup, height, setup.margin(height))
}

proof fn resizing_undoes_the_correction(setup: Setup, side: F64, margin: F64) {
  require 200.0 <= side <= 450.0, 10.0 <= margin <= 28.0

  spec half = (side / 2.0 - margin) / setup.printer_scale()
  claim (resized(setup, side, side / 2.0 - half) - margin).abs() <= 1e-6
  claim (resized(setup, side, side / 2.0 + half) - (side - margin)).abs() <= 1e-6
}

// Where the printer puts what's sent this far along one of the page's sides.
spec fn resized(setup: Setup, side: F64, sent: F64) -> F64 {
  side / 2.0 + (sent - side / 2.0) * F64(setup.prints_at) / 1000.0
}

spec fn comes_out_at(setup: Setup, side: F64, sent: F64, wanted: F64) -> Bool {
  (resized(setup, side, sent) - wanted).abs() <= 0.001
}
