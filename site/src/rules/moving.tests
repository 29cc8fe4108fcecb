import ./geometry { Rect }
import ./model { Percent, between }
import ./photo { Image, usual_card }
import ./trim { Trim }

const pixel = 0.3
const wide = Photo(Image { id: "", width: 4, height: 3 }, Trim {}, Point(0.0, -50.0), 40.0)

test "a drag from inside moves the photo, and one from outside doesn't take hold of it" {
  expect dragged(usual_card, Point(10.0, -30.0), Point(15.0, -70.0), pixel)?.box()
    == Rect { left: -25.0, top: -120.0, right: 35.0, bottom: -60.0 }
  expect dragged(usual_card, Point(40.0, -50.0), Point(0.0, -50.0), pixel) is none
}

test "wherever a corner is dragged, its opposite stays put and the proportions are kept" (
  x: Percent,
  y: Percent,
) {
  to = Point(between(-60.0, 60.0, x), between(-130.0, 20.0, y))
  for i, corner in wide.box().corners() {
    box = dragged(wide, corner + Point(1.0, 1.0), to, pixel)?.box() else panic("it wasn't held")
    expect box.corners()[(i + 2) % 4].distance(wide.box().corners()[(i + 2) % 4]) < 1e-9
    expect box.width() > 3.99 and (box.width() / box.height()).is_near(4.0 / 3.0, 1e-9)
  }
}

test "a corner follows the pointer along its diagonal" {
  expect dragged(wide, Point(20.0, -65.0), Point(40.0, -80.0), pixel)?.box()
    == Rect { left: -20.0, top: -80.0, right: 40.0, bottom: -35.0 }
}

test "a press that doesn't move changes nothing" (x: Percent, y: Percent) {
  at = Point(between(-20.0, 20.0, x), between(-65.0, -35.0, y))
  expect dragged(wide, at, at, pixel) == wide
}

test "the smallest photo can still be moved and enlarged" {
  small = nudged(usual_card, geometry.origin, 0.0)
  expect small.length == 4.0
  expect dragged(small, Point(0.5, -50.0), Point(10.5, -50.0), pixel)?.x == 10.0
  expect dragged(small, Point(2.0, -48.0), Point(6.0, -44.0), pixel)?.length == 8.0
}
