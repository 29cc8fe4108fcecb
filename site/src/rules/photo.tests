import ./camera { Camera }
import ./model { Percent, between }
import ./setup { Setup }
import ./tracing { trace_photo }
import ./trim { Crop }

pub const card = Image { id: "card", width: 200, height: 200 }

// It's 60 wide and centered, with its bottom 20 above the can's foot.
pub const usual_card = Photo(card, Trim {}, Point(0.0, -50.0), 60.0)

test "a photo has the proportions of the part that's kept, as that's turned" {
  wide = Image { id: "wide", width: 400, height: 300 }
  expect Photo(wide, Trim {}, Point(0.0, -50.0), 80.0).box()
    == Rect { left: -40.0, top: -80.0, right: 40.0, bottom: -20.0 }

  // Turned, it's 300 by 400. This keeps the right half of the third quarter down.
  trim = Trim { turns: 1, crop: Crop { left: 500, top: 500, bottom: 750 } }
  part = Photo(wide, trim, geometry.origin, 30.0)
  expect part.box() == Rect { left: -15.0, top: -10.0, right: 15.0, bottom: 10.0 }
  expect part.uncut_box() == Rect { left: -45.0, top: -50.0, right: 15.0, bottom: 30.0 }
}

test "a photo is flagged for missing the paper, for being out of sight, or for both" {
  usual = Camera(Setup {})
  expect not trace_photo(usual, usual_card).is_flagged()
  high = trace_photo(usual, usual_card.moved(1.0, Point(0.0, -40.0)))
  expect high.miss is some(ray) and ray.paper.y > 136.0 and high.unseen is none
  short = trace_photo(Camera(Setup { can_height: 50.0 }), usual_card)
  expect short.miss is none and short.unseen is not none
  huge = trace_photo(usual, usual_card.moved(10.0, Point(0.0, 400.0)))
  expect huge.miss is not none and huge.unseen is not none
}

test "corners that are trimmed off aren't flagged" {
  large = Photo(card, Trim {}, Point(0.0, -50.0), 90.0)
  expect trace_photo(Camera(Setup {}), large).is_flagged()
  expect not trace_photo(Camera(Setup {}), Photo { ..large, trim: Trim { is_oval: true } })
    .is_flagged()
}

// Points all over a photo, out to `reach` times as far as its edge.
pub fn points_over(photo: Photo, reach: F64 = 1.0) -> List<Point> {
  half = Point(photo.box().width(), photo.box().height()) / 2.0 * reach
  List.filled_by(21 * 21, i => {
    square = Point(F64(i % 21 - 10), F64(i / 21 - 10)) / 10.0
    is_bent = photo.trim.is_oval and square.length() > 0.0
    at = if is_bent {
      square * (max(square.x.abs(), square.y.abs()) / square.length())
    } else {
      square
    }

    photo.center() + Point(at.x * half.x, at.y * half.y)
  })
}

test "on any can, a photo is flagged just when some of it would be lost, or within 0.05 mm of it" (
  setup: Setup,
  x: Percent,
  y: Percent,
  size: Percent,
  shape: Percent,
  is_oval: Bool,
) {
  image = Image { id: "", width: 50, height: 10 + 2 * shape }
  center = Point(between(-30.0, 30.0, x), between(0.0, -120.0, y))
  photo = Photo(image, Trim { is_oval }, center, between(5.0, 100.0, size))
  if trace_photo(Camera(setup), photo).is_flagged() {
    just_outside = geometry.subdivided(Photo { ..photo, length: photo.length + 0.1 }.edge(), 0.1)
    safe = setup.ink_area().grown(-0.05)
    expect not just_outside.all(it => model.clearly_seen_at(setup, it) is some(at) and safe.has(at))
  } else {
    expect points_over(photo, reach: 0.999).all(point => model.lands(setup, point))
  }
}

test "a photo is flagged if it only slips off the paper between two of its edge's steps" {
  setup = Setup { can_width: 120.0, can_height: 250.0, eye_height: 800.0, eye_distance: 200.0 }
  sliver = Photo(Image { id: "", width: 9000, height: 1 }, Trim {}, Point(0.0, -50.275), 118.002)
  expect not model.lands(setup, Point(0.0, sliver.box().top))
  expect trace_photo(Camera(setup), sliver).miss is not none
}
