// What the Move tool does to a photo.
import ./geometry { Point }
import ./photo { Photo }

// This is how near a corner a press has to be, in screen pixels. It leaves room for a finger.
const corner_reach = 22.0

// A photo isn't made smaller than this by hand, so that it can still be found and taken hold of.
const least_length = 4.0

// A corner resizes it, and its opposite stays put. Returns none for a drag that began off the
// photo.
pub fn dragged(photo: Photo, from: Point, to: Point, pixel: F64) -> Photo? {
  claim if result is some(it) {
    identical(it.image, photo.image) and identical(it.trim, photo.trim)
  }

  (box, center) = (photo.box(), photo.center())
  corner = Point(
    if from.x < center.x { box.left } else { box.right },
    if from.y < center.y { box.top } else { box.bottom },
  )

  // The middle of even a small photo moves it.
  if from.distance(corner) < min(corner_reach * pixel, from.distance(center)) {
    diagonal = (corner - center) * 2.0
    scale = allowed(photo, 1.0 + (to - from).dot(diagonal) / diagonal.dot(diagonal))
    return nudged(photo, diagonal * ((scale - 1.0) / 2.0), scale)
  }

  if box.grown(4.0 * pixel).has(from) { nudged(photo, to - from, 1.0) } else { none }
}

// It's resized about its own middle.
pub fn nudged(photo: Photo, shift: Point, scale: F64) -> Photo {
  claim identical(result.image, photo.image) and identical(result.trim, photo.trim)

  Photo(photo.image, photo.trim, photo.center() + shift, photo.length * allowed(photo, scale))
}

fn allowed(photo: Photo, scale: F64) -> F64 { max(scale, min(least_length / photo.length, 1.0)) }
