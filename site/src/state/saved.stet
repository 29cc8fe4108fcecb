// What's kept in the browser between visits.
import json { Json }
import ../rules/measures { Unit }
import ../rules/setup { Setup }
import ../rules/stroke { Stroke }

pub data Saved { setup: Setup = Setup {}, unit: Unit = :centimeters, strokes: List<Stroke> }
pub Saved is Json
