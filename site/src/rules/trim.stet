// Which part of a photo is used, and which way up.
import json { Json }

// A place across or down a photo, in thousandths. Whole numbers come back exactly after four turns.
pub const whole = 1000
pub type Mark = Int where 0 <= it <= whole

pub data Crop { left: Mark = 0, top: Mark = 0, right: Mark = whole, bottom: Mark = whole }
  where left < right and top < bottom

pub Crop is Json

pub type Turns = Int where 0 <= it <= 3

// The photo is given its quarter turns clockwise, and `crop` is a part of it as it then stands.
pub data Trim { turns: Turns = 0, crop: Crop = Crop {}, is_oval: Bool = false }

pub Trim is Json
