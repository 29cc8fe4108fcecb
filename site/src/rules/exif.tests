// Each has a tag for the camera's make, and then one that gives a quarter turn clockwise.
const big_endian: List<u8> = [
  'M', 'M', 0, 42, 0, 0, 0, 8, 0, 2, 1, 0x0f, 0, 2, 0, 0, 0, 1, 0, 0, 0, 0, 1, 0x12, 0, 3, 0, 0, 0,
  1, 0, 6, 0, 0,
]

const little_endian: List<u8> = [
  'I', 'I', 42, 0, 8, 0, 0, 0, 2, 0, 0x0f, 1, 2, 0, 1, 0, 0, 0, 0, 0, 0, 0, 0x12, 1, 3, 0, 1, 0, 0,
  0, 6, 0, 0, 0,
]

// A chunk of an odd size comes first.
fn webp_with(exif: [u8]) -> List<u8> {
  var webp = concat(["RIFF....WEBPVP8 "])
  webp.put_le32(5)
  webp.extend("EXIF..EXIF")
  webp.put_le32(u32(exif.size))
  webp + exif
}

test "a WebP's mark is read in either byte order, and is left saying that it's upright" {
  heading: List<u8> = if each(false, true) { ['E', 'x', 'i', 'f', 0, 0] } else { [] }
  var webp = webp_with(heading + each(big_endian, little_endian))
  expect take_stance(edit webp) == Stance { across: Point(0.0, 1.0), down: Point(-1.0, 0.0) }
  expect take_stance(edit webp) == Stance {}
}

test "a WebP that's cut off or damaged is never read past its end" (at: u8, byte: u8, size: u8) {
  var webp = webp_with(big_endian)
  webp[at % webp.size] = byte
  webp.truncate(size % (webp.size + 1))
  stance = take_stance(edit webp)
  expect stance is none or webp.size >= 46
}
