// The picture that's being worked on.
import ../art/samples { Sample }
import ../rules/setup { Setup }
import ../rules/sketchbook { Sketchbook }

pub var book = Sketchbook(Setup {}, Sample.cat.strokes())
pub live camera = @book.drawing.camera
