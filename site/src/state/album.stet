// The photos' pixels. They're too large for the save, so each is a file that the save names.
import browser
import page
import ../rules/exif { Stance }
import ../rules/photo { Image }

// This is how many pixels long a photo's copy can be. It leaves enough for a close trim.
const longest_copy = 2400.0

pub const folder = "photo/"

// The photos that are in use, ready to paint.
pub var bitmaps = Map<Text, ImageBitmap>()

pub var unreadable = Set<Text>()

// This tab's own copies, which it can store again if another tab deletes one that Undo brings back.
var files = Map<Text, File>()

// These are the copies that aren't in the browser's storage, and those that it had no room for.
var unstored = Set<Text>()
pub var refused = Set<Text>()

pub fn are_stored(ids: [Text]) -> Bool { not ids.any(id => @unstored.has(id)) }

// Stores a copy of a file that someone chose. Returns none if it can't be read as a photo.
pub fn take_in(file: File) -> Image? {
  start = try await Files.read_bytes(Files.slice(file, 0, 4))
  (source, stance) = if start.starts_with("RIFF") {
    try await unmarked(file)
  } else {
    (file, Stance {})
  }

  original = await window.create_image_bitmap(source) catch _ { return none }
  (width, height) = if stance.is_sideways() {
    (original.height, original.width)
  } else {
    (original.width, original.height)
  }

  image = Image { id: page.uuid(), width, height }
  canvas = upright_copy(original, stance, image)
  original.close()

  // A JPEG is much the smaller, but can't be transparent.
  format = if start is [0xff, 0xd8, ..] { "image/jpeg" } else { "image/png" }
  blob = await canvas.convert_to_blob(type: format, quality: 0.95) catch _ { return none }
  @files[image.id] = File([blob], "photo", type: format)
  @unstored.add(image.id)
  await store([image.id])
  image
}

// Stores any of these that aren't stored, if there's room.
pub fn store(ids: [Text]) {
  for id in ids {
    if not @unstored.has(id) { continue }
    file = @files.get(id) else continue
    if await Storage.set_file(folder + id, file) {
      _ = @unstored.swap_remove(id)
      _ = @refused.swap_remove(id)
    } else {
      @refused.add(id)
    }
  }
}

fn unmarked(webp: File) -> (File, Stance)? {
  var bytes = try await Files.read_bytes(webp)
  stance = exif.take_stance(edit bytes) else return (webp, Stance {})
  (Files.from_bytes("photo", "image/webp", bytes), stance)
}

fn upright_copy(bitmap: ImageBitmap, stance: Stance, image: Image) -> OffscreenCanvas {
  scale = min(longest_copy / F64(max(image.width, image.height)), 1.0)
  (width, height) = (F64(image.width) * scale, F64(image.height) * scale)
  canvas = OffscreenCanvas(max(width.round(), 1.0), max(height.round(), 1.0))
  context =
    canvas.get_context("2d", will_read_frequently: true) else panic("a new canvas has a 2D context")
  context.image_smoothing_quality = :high
  context.scale(canvas.width, canvas.height)
  context.transform(stance.across.x, stance.across.y, stance.down.x, stance.down.y, 0.5, 0.5)
  context.draw_image(bitmap, -0.5, -0.5, 1.0, 1.0)
  canvas
}

// Gets these photos ready to paint, and lets go of the others' bitmaps.
pub fn open(ids: [Text]) {
  @bitmaps.retain((id, _) => ids.has(id))
  for id in ids {
    if @bitmaps.has(id) { continue }
    match await bitmap_of(id) {
      some(bitmap) => {
        @bitmaps[id] = bitmap
        _ = @unreadable.swap_remove(id)
      }
      none => @unreadable.add(id)
    }
  }
}

fn bitmap_of(id: Str) -> ImageBitmap? {
  file = @files.get(id) else try await stored_copy(id)
  bitmap = await window.create_image_bitmap(file) catch _ { return none }
  @files[id] = file
  bitmap
}

// It's read into memory, since some browsers can't read a file once another tab has deleted it.
fn stored_copy(id: Str) -> File? {
  :found(file) = await Storage.get_file(folder + id) else return none
  Files.from_bytes("photo", Files.content_type(file), try await Files.read_bytes(file))
}

// Finds out which photos are stored, since another tab may have changed that. Returns those,
// and this tab's copies. Any that's being taken in has been stored or refused by then.
pub fn take_stock() -> List<Text> {
  copies = @files.keys()
  found = await Storage.files(folder) else return copies
  stored = found.map(((key, _)) => key.replace(folder, ""))
  @unstored = Set.of(@files.keys().filter(id => not stored.has(id)))
  @refused.retain(id => not stored.has(id))
  stored + copies.filter(id => not stored.has(id))
}

// Nothing in this tab can bring these back.
pub fn discard(ids: [Text]) {
  for id in ids {
    _ = @files.swap_remove(id)
    _ = await Storage.set_file(folder + id, none)
  }
}
