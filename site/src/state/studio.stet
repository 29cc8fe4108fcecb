// The picture that's being worked on, and the stroke that's under way.
import browser
import json
import storage
import widgets/toasts
import ../art/samples { Sample }
import ../paint/photos { OpenPhoto }
import ../rules/draft { Draft }
import ../rules/drawing { Drawing }
import ../rules/fitting { fitted, leaves_some_out, placed, trimmed }
import ../rules/geometry { Point }
import ../rules/gesture { Brush, Gesture }
import ../rules/measures { Unit, merged }
import ../rules/moving
import ../rules/setup { Setup }
import ../rules/sketchbook { Sketchbook }
import ../rules/stroke { Side, Stroke }
import ../rules/trim { Trim }
import ./album
import ./saved { Saved }

// A mouse, a pen or a finger, over one of the views. `pixel` is a screen pixel's size there.
pub data Pointer { id: Int, side: Side, at: Point, pixel: F64 }

// Only the `:unsent` area outlasts a crash. Until something is saved there, the page opens on what
// an earlier version of it left in plain local storage.
live earlier = storage.slot("picture", first_visit())

live kept = storage.slot(
  "picture",
  @earlier.value,
  area: :unsent,
  shows_notice: false,
  on.outside_change: load(),
)

live is_damaged = @kept.is_unreadable or (@kept.found is none and @earlier.is_unreadable)
live stored = if @is_damaged { first_visit() } else { @kept.value }

// This is what a reload would open. The slot's value runs ahead of it once a write has failed.
var last_save = @stored

pub var book = @stored.opened()
pub var unit = @stored.unit
pub var brush = Brush {}
pub var gesture: Gesture? = none
pub var pointer: Pointer? = none

pub live camera = @book.drawing.camera
pub live measured = @book.setup()
pub live flags = @book.drawing.flags()
pub live aside = @book.aside
pub live is_blank = @book.drawing.is_blank()
pub live photo = @book.drawing.photo()
live images = @book.images()

live is_photo_refused = @images.any(id => album.refused.has(id))

// Storing a photo takes a moment, which is no reason to flash a warning.
live is_saving = save.running and not @kept.has_failed
pub live is_unsaved = @is_photo_refused or not (@is_saving or @last_save.holds(@book, @unit))

live erased: List<Int> = @gesture?.erased else []

live held_photo = @gesture?.photo
pub live is_holding_photo = @held_photo is not none

// Strokes vanish as the eraser passes and the photo follows a drag, but neither change is made
// until the gesture ends.
pub live shown = if @is_holding_photo {
  @book.drawing.with_photo(@held_photo)
} else {
  @book.drawing.without(@erased)
}

// A gesture keeps the tool that it began with.
pub live tool = @gesture?.brush.tool else @brush.tool

// This is none until the photo's file has been read.
pub live shown_photo = opened(@shown, album.bitmaps)

pub live is_photo_unreadable = @photo is some(it) and album.unreadable.has(it.image.id)
pub live is_photo_opening = @photo is not none and @shown_photo is none and not @is_photo_unreadable
pub live is_flagged = not @flags.is_clear() or @is_photo_unreadable

fn opened(drawing: Drawing, bitmaps: Map<Text, ImageBitmap>) -> OpenPhoto? {
  pair = try drawing.photo_pair
  OpenPhoto { pair, bitmap: try bitmaps.get(pair.photo.image.id) }
}

// This shows the stroke that's under way, if there is one.
pub live draft = @gesture?.draft else Draft()

fn first_visit() -> Saved {
  Saved { strokes: enlarged(Setup {}, Sample.cat.strokes()), is_ready_made: true }
}

// The message stays until it's dismissed, or until there's a save that can be read.
task own_up_to_damage {
  run while @is_damaged

  await warn("Your saved picture couldn't be opened, so this is a fresh start.")
}

task open_photos {
  restart on @images, @outside_changes

  await album.open(@images)
}

// This counts the times that another tab has stored or deleted a photo.
var outside_changes = 0
live other_tabs = storage.watch(album.folder, on.outside_change: @outside_changes += 1)

// Makes the stored photos match the save, and deletes those that nothing can bring back.
task tidy_photos {
  restart on @images, @outside_changes, @book.can_redo()

  ids = await album.take_stock()
  await album.store(ids.filter(id => is_in_save(id)))

  // A photo is stored before the save that names it, and after a crash that save comes back late.
  await sleep(3s)
  within_reach = @book.images_within_reach()
  await album.discard(ids.filter(id => not within_reach.has(id) and not is_in_save(id)))
}

// This goes by the text that's really stored, even if that's damaged or this tab is ahead of it.
fn is_in_save(id: Str) -> Bool { Storage.get(:unsent, "picture")?.contains(id) else false }

task own_up_to_unreadable_photo {
  run while @images.any(id => album.unreadable.has(id))

  await warn("Your saved photo couldn't be opened. Any strokes are still here.")
}

task own_up_to_lack_of_room {
  run while @is_photo_refused

  await warn(
    "There's no room in this browser, so this photo can't be kept. A reload will go back to your last saved picture."
  )
}

fn warn(message: Str) {
  _ = await toasts.show_with_button(message, "OK", kind: :warning, duration: 0s)
}

// A save never names a photo that isn't stored. If one can't be, the earlier save is left alone.
action save() {
  restart if running

  if not album.are_stored(@images) { await album.store(@images) }
  if not album.are_stored(@images) { return }
  @kept.set(Saved.of(@book, @unit))
  if not @kept.has_failed { @last_save = @kept.value }
}

fn load() { take_up(@stored) }

fn take_up(newest: Saved) {
  if newest == @last_save { return }
  @gesture = none
  saved.hear(edit @book, edit @unit, @last_save, newest)
  @last_save = newest
  choose(@brush)
}

// A slot whose write has failed takes nothing from other tabs, so then the page reads for itself.
live other_saves = storage.watch("picture", on.outside_change: catch_up())

fn catch_up() {
  if not @kept.has_failed { return @kept.read_again() }
  text = Storage.get(:unsent, "picture") else return take_up(@earlier.value)
  take_up(json.try_decode<Saved>(text) else first_visit())
}

// Every change goes through here. It ends any gesture, whose strokes may no longer be there.
fn change(make_change: fn(edit Sketchbook)) {
  @gesture = none
  make_change(edit @book)
  choose(@brush)
  save()
}

pub fn undo() {
  if @gesture is none { change(it => it.undo()) } else { cancel() }
}

pub fn redo() { change(it => it.redo()) }

pub fn clear() { change(it => it.start_over([])) }

pub fn start_with(artwork: [Stroke]) { change(it => it.start_over(enlarged(it.setup(), artwork))) }

pub fn bring_back() { change(it => it.bring_back()) }

// The nearer a picture comes to the can's edges, the further its smear wraps around.
fn enlarged(setup: Setup, artwork: [Stroke]) -> List<Stroke> {
  fitted(setup, artwork, largest: 1.2)?.strokes() else artwork
}

pub action add_photo(file: File) {
  queue if running

  image = await album.take_in(file) else {
    toasts.show("That file couldn't be opened as a photo.", kind: :warning)
    return
  }

  change(it => it.add_photo(placed(it.setup(), image, Trim {})))
}

pub fn trim_photo(trim: Trim) {
  current = @photo else return
  change(it => it.change_photo(trimmed(it.setup(), current, trim)))
}

pub fn remove_photo() { change(it => it.change_photo(none)) }

pub fn fit() {
  strokes = @book.drawing.strokes()
  drawing = fitted(@measured, strokes, photo: @book.drawing.photo()) else {
    toasts.show("None of this picture can be moved into the can's sight.")
    return
  }

  change(it => it.refit(drawing.picture()))
  if leaves_some_out(@measured, strokes) {
    toasts.show("What was under or behind the can has been left out. Undo brings it back.")
  }
}

// The picture is saved with each measurement, so it mustn't be older than another tab's.
pub fn measure(next: Setup) {
  before = copy @measured
  catch_up()
  change(it => it.measure(merged(it.setup(), before, next)))
}

pub fn use_unit(chosen: Unit) {
  catch_up()
  @unit = chosen
  save()
}

// With no photo to move, Move gives way to the pen.
pub fn choose(chosen: Brush) {
  @brush = if chosen.tool == :move and @photo is none {
    Brush { ..chosen, tool: :pen }
  } else {
    chosen
  }
}

// While one finger draws, any other is ignored.
fn is_bystander(other: Pointer) -> Bool { @gesture is not none and @pointer?.id != other.id }

pub fn press(pressed: Pointer) {
  if is_bystander(pressed) { return }
  @pointer = pressed
  @gesture = Gesture { brush: @brush, side: pressed.side }
  move(pressed)
}

pub fn move(moved: Pointer) {
  if is_bystander(moved) { return }
  @pointer = moved
  if edit @gesture is some(gesture) and gesture.side == moved.side {
    gesture.move_to(moved.at, @book.drawing, moved.pixel)
  }
}

// A key that's held down is one drag, which lasts until it's released.
pub fn nudge_photo(keyboard: Pointer, shift: Point, scale: F64) {
  if is_bystander(keyboard) { return }
  current = @shown.photo() else return
  @pointer = keyboard
  @gesture = Gesture { brush: @brush, side: :mirror, photo: moving.nudged(current, shift, scale) }
}

pub fn release(released: Pointer) {
  if is_bystander(released) { return }
  finished = @gesture.take() else return
  match finished.stroke() {
    none if finished.brush.tool == :move => {
      if finished.photo is some(moved) { change(it => it.change_photo(moved)) }
      if finished.side == :paper {
        toasts.show("Move the photo in the can, and the paper follows.")
      }
    }
    none => change(it => it.erase(finished.erased))
    some(stroke) => change(it => if not it.add(stroke) { toasts.show(refusal(stroke.side)) })
  }
}

table refusal(side: Side) -> Str {
  :mirror => "That missed the mirror. Draw on the side of the can."
  :paper  => "The can can't show that spot. Draw where the paper isn't shaded."
}

pub fn interrupt(lost: Pointer) {
  if not is_bystander(lost) { cancel() }
}

pub fn cancel() { @gesture = none }

pub fn leave() {
  if @gesture is none { @pointer = none }
}
