// Reads which way up a WebP's camera was held. Browsers do that for a JPEG, but not all for a WebP.
import ./geometry { Point }

// Where a photo's stored rows and columns point, once it stands upright.
pub data Stance { across: Point = Point(1.0, 0.0), down: Point = Point(0.0, 1.0) }

pub fn Stance.is_sideways(self) -> Bool { @across.x == 0.0 }

table stance_for(orientation: Int) -> Stance {
  2    => Stance { across: Point(-1.0, 0.0) }
  3    => Stance { across: Point(-1.0, 0.0), down: Point(0.0, -1.0) }
  4    => Stance { down: Point(0.0, -1.0) }
  5    => Stance { across: Point(0.0, 1.0), down: Point(1.0, 0.0) }
  6    => Stance { across: Point(0.0, 1.0), down: Point(-1.0, 0.0) }
  7    => Stance { across: Point(0.0, -1.0), down: Point(-1.0, 0.0) }
  8    => Stance { across: Point(0.0, -1.0), down: Point(1.0, 0.0) }
  else => Stance {}
}

const orientation_tag = 0x112

// The mark is changed to say "upright", so that no browser turns the photo a second time.
pub fn take_stance(edit webp: [u8]) -> Stance? {
  start = try exif_start(webp)
  is_big_endian = (try webp.get(start)) == 'M'
  directory =
    start + Int(try if is_big_endian { webp.be32(start + 4) } else { webp.le32(start + 4) })
  for i in 0..try short_at(webp, directory, is_big_endian) {
    entry = directory + 2 + 12 * i
    if (try short_at(webp, entry, is_big_endian)) != orientation_tag { continue }
    orientation = try short_at(webp, entry + 8, is_big_endian)
    webp[entry + if is_big_endian { 9 } else { 8 }] = 1
    return stance_for(orientation)
  }

  none
}

fn short_at(bytes: [u8], at: Int, is_big_endian: Bool) -> Int? {
  Int(try if is_big_endian { bytes.be16(at) } else { bytes.le16(at) })
}

// After its header, a WebP is a row of chunks. Each has a name, a size, and an even count of bytes.
fn exif_start(webp: [u8]) -> Int? {
  var at = 12
  loop {
    size = Int(try webp.le32(at + 4))
    if webp[at..].starts_with("EXIF") {
      // Some programs leave in the heading that it had in a JPEG.
      return at + if webp[at + 8..].starts_with("Exif") { 14 } else { 8 }
    }

    at += 8 + size + size % 2
  }
}
