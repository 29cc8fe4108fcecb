// Which part of a photo is used, and which way up.
import json { Json }

// A place across or down a photo, in thousandths. Whole numbers come back exactly after four turns.
pub const whole = 1000
pub type Mark = Int where 0 <= it <= whole

pub data Crop { left: Mark = 0, top: Mark = 0, right: Mark = whole, bottom: Mark = whole }
  where left < right and top < bottom

pub Crop is Json

pub type Turns = Int where 0 <= it <= 3

// The photo is given its quarter turns clockwise, and `crop` is a part of it as it then stands.
pub data Trim { turns: Turns = 0, crop: Crop = Crop {}, is_oval: Bool = false }

pub Trim is Json

// The same part of the photo stays chosen, as it's given a quarter turn clockwise.
pub fn Trim.turned(self) -> Trim {
  claim result.is_oval == @is_oval and result.turns != @turns

  crop = Crop {
    left: whole - @crop.bottom,
    top: @crop.left,
    right: whole - @crop.top,
    bottom: @crop.right,
  }

  Trim { ..self, turns: (@turns + 1) % 4, crop }
}

pub fn Trim.turned_back(self) -> Trim { @turned().turned().turned() }

pub proof fn a_turn_can_be_taken_back(trim: Trim) {
  claim identical(trim.turned().turned_back(), trim)
}

pub table Corner | label: Str     | is_right: Bool | is_low: Bool {
  top_left       | "Top left"     | false          | false
  top_right      | "Top right"    | true           | false
  bottom_left    | "Bottom left"  | false          | true
  bottom_right   | "Bottom right" | true           | true
}

// A drag never leaves a side shorter than this, so a shaky tap doesn't choose a speck.
const least_side = 20

// It stops at the photo's edges.
pub fn Crop.shifted(self, across: Int, down: Int) -> Crop {
  claim result.right - result.left == @right - @left
    and result.bottom - result.top == @bottom - @top

  (x, y) = (across.clamp(-@left, whole - @right), down.clamp(-@top, whole - @bottom))
  Crop { left: @left + x, top: @top + y, right: @right + x, bottom: @bottom + y }
}

// The opposite corner stays put.
pub fn Crop.stretched(self, corner: Corner, across: Int, down: Int) -> Crop {
  (left, right) = with_end_moved(@left, @right, corner.is_right, across)
  (top, bottom) = with_end_moved(@top, @bottom, corner.is_low, down)
  Crop { left, top, right, bottom }
}

fn with_end_moved(start: Mark, end: Mark, is_end: Bool, change: Int) -> (Mark, Mark) {
  slack = max(end - start - least_side, 0)
  if is_end {
    (start, end + change.clamp(-slack, whole - end))
  } else {
    (start + change.clamp(-start, slack), end)
  }
}

// As much of the photo as lies between two opposite corners, unless that's a speck.
pub fn Crop.between(from: (Int, Int), to: (Int, Int)) -> Crop? {
  (left, right) = (min(from.0, to.0).clamp(0, whole), max(from.0, to.0).clamp(0, whole))
  (top, bottom) = (min(from.1, to.1).clamp(0, whole), max(from.1, to.1).clamp(0, whole))
  if min(right - left, bottom - top) < least_side { return none }
  Crop { left, top, right, bottom }
}
