// What's on the kitchen table. Every length is in millimeters.
//
// A place on the table is measured from the middle of the can's base, with x to the viewer's right
// and y toward the viewer.
import json { Json }
import ./geometry { Rect }

pub type CanWidth = F64 where 30.0 <= it <= 120.0
pub type CanHeight = F64 where 50.0 <= it <= 250.0
pub type EyeHeight = F64 where 150.0 <= it <= 800.0
pub type EyeDistance = F64 where 200.0 <= it <= 800.0

// Each sheet lies with its long side toward the viewer.
pub table Paper | label: Str  | width: F64 | height: F64 {
  a4            | "A4"        | 297.0      | 210.0
  letter        | "US Letter" | 279.4      | 215.9
  a3            | "A3"        | 420.0      | 297.0
  tabloid       | "Tabloid"   | 431.8      | 279.4
}

pub data Setup {
  can_width: CanWidth = 66.0,
  can_height: CanHeight = 115.0,
  eye_height: EyeHeight = 350.0,
  // This is measured along the table, from the middle of the can.
  eye_distance: EyeDistance = 300.0,
  paper: Paper = :a4,
}

pub Setup is Json

// Home printers can't print right to the edge.
const margin = 10.0

// The ruler and the instructions go along the far edge, where the can reflects the least.
const heading_height = 18.0
const gap_behind_can = 3.0

pub fn Setup.radius(self) -> F64 { @can_width / 2.0 }

pub fn Setup.sheet(self) -> Rect {
  top = -(@radius() + gap_behind_can + heading_height + margin)
  Rect { left: -@paper.width / 2.0, top, right: @paper.width / 2.0, bottom: top + @paper.height }
}

pub fn Setup.printable(self) -> Rect { @sheet().grown(-margin) }

// The strip that holds the ruler and the instructions.
pub fn Setup.heading(self) -> Rect {
  Rect { ..@printable(), bottom: @printable().top + heading_height }
}

// The part of the sheet where the picture can be printed.
pub fn Setup.ink_area(self) -> Rect { Rect { ..@printable(), top: @heading().bottom } }

pub proof fn everything_fits_the_sheet(setup: Setup) {
  spec sheet = setup.sheet()
  spec area = setup.ink_area()
  spec radius = setup.can_width / 2.0

  // The can's whole circle is printed.
  claim area.left < -radius and radius < area.right
  claim area.top < -radius and radius < area.bottom

  // The picture keeps clear of the paper's edges, and of the ruler's strip.
  claim area.left >= sheet.left + 9.9 and area.right <= sheet.right - 9.9
  claim area.bottom <= sheet.bottom - 9.9
  claim area.top >= setup.heading().bottom and setup.heading().top >= sheet.top + 9.9
}
