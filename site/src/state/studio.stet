// What the tools and the buttons do to the picture, and how it looks while a gesture is under way.
import browser
import widgets/toasts
import ../paint/photos { OpenPhoto }
import ../rules/draft { Draft }
import ../rules/drawing { Drawing }
import ../rules/fitting { enlarged, fitted, leaves_some_out, placed, trimmed }
import ../rules/geometry { Point }
import ../rules/gesture { Brush, Gesture, Grip }
import ../rules/moving
import ../rules/setup { Setup }
import ../rules/sketchbook { Sketchbook }
import ../rules/stroke { Side, Stroke }
import ../rules/trim { Trim }
import ./album
import ./saving

// A mouse, a pen or a finger, over one of the views. `pixel` is a screen pixel's size there.
pub data Pointer { id: Int, side: Side, at: Point, pixel: F64 }

pub var brush = Brush {}
pub var gesture: Gesture? = none
pub var pointer: Pointer? = none

pub live camera = saving.book.drawing.camera
pub live measured = saving.book.setup()
pub live flags = saving.book.drawing.flags()
pub live aside = saving.book.aside
pub live is_blank = saving.book.drawing.is_blank()
pub live photo = saving.book.drawing.photo()

live erased: List<Int> = if @gesture is some(:erasing(sweep)) { sweep.erased } else { [] }
live held_photo = if @gesture is some(:moving(grip)) { grip.photo } else { none }
pub live is_holding_photo = @held_photo is not none

// Strokes vanish as the eraser passes and the photo follows a drag, but neither change is made
// until the gesture ends.
pub live shown = if @is_holding_photo {
  saving.book.drawing.with_photo(@held_photo)
} else {
  saving.book.drawing.without(@erased)
}

// Whether Move is the tool in use. Choosing another doesn't change a gesture that's under way.
pub live is_moving = if @gesture is some(it) { it is :moving(_) } else { @brush.tool == :move }

// This is none until the photo's file has been read.
pub live shown_photo = opened(@shown, album.bitmaps)

pub live is_photo_unreadable = @photo is some(it) and album.unreadable.has(it.image.id)
pub live is_photo_opening = @photo is not none and @shown_photo is none and not @is_photo_unreadable
pub live is_flagged = not @flags.is_clear() or @is_photo_unreadable

fn opened(drawing: Drawing, bitmaps: Map<Text, ImageBitmap>) -> OpenPhoto? {
  pair = try drawing.photo_pair
  OpenPhoto { pair, bitmap: try bitmaps.get(pair.photo.image.id) }
}

// This shows the stroke that's under way, if there is one.
pub live draft = if @gesture is some(:drawing(sketch)) { sketch.draft } else { Draft() }

// Every change goes through here. It ends any gesture, whose strokes may no longer be there.
fn change(make_change: fn(edit Sketchbook)) {
  @gesture = none
  saving.change(make_change)
}

// So does a change that another tab has made.
task end_stale_gesture {
  restart on saving.saves_received

  @gesture = none
}

// With no photo to move, Move gives way to the pen.
task put_move_down {
  run while @brush.tool == :move and @photo is none

  @brush.tool = :pen
}

pub fn undo() {
  if @gesture is none { change(it => it.undo()) } else { cancel() }
}

pub fn redo() { change(it => it.redo()) }

pub fn clear() { change(it => it.start_over([])) }

pub fn start_with(artwork: [Stroke]) { change(it => it.start_over(enlarged(it.setup(), artwork))) }

pub fn bring_back() { change(it => it.bring_back()) }

pub action add_photo(file: File) {
  queue if running

  image = await album.take_in(file) else {
    toasts.show("That file couldn't be opened as a photo.", kind: :warning)
    return
  }

  change(it => it.add_photo(placed(it.setup(), image, Trim {})))
}

pub fn trim_photo(trim: Trim) {
  current = @photo else return
  change(it => it.change_photo(trimmed(it.setup(), current, trim)))
}

pub fn remove_photo() { change(it => it.change_photo(none)) }

pub fn fit() {
  picture = saving.book.drawing.picture()
  drawing = fitted(@measured, picture) else {
    toasts.show("None of this picture can be moved into the can's sight.")
    return
  }

  change(it => it.refit(drawing.picture()))
  if leaves_some_out(@measured, picture) {
    toasts.show("What was under or behind the can has been left out. Undo brings it back.")
  }
}

pub fn measure(next: Setup) {
  @gesture = none
  saving.measure(next)
}

pub fn choose(chosen: Brush) { @brush = chosen }

// While one finger draws, any other is ignored.
fn is_bystander(other: Pointer) -> Bool { @gesture is not none and @pointer?.id != other.id }

pub fn press(pressed: Pointer) {
  if is_bystander(pressed) { return }
  @pointer = pressed
  @gesture = Gesture(@brush, pressed.side, pressed.at, saving.book.drawing, pressed.pixel)
}

pub fn move(moved: Pointer) {
  if is_bystander(moved) { return }
  @pointer = moved
  if edit @gesture is some(gesture) and gesture.side() == moved.side {
    gesture.move_to(moved.at, saving.book.drawing, moved.pixel)
  }
}

// A key that's held down is one drag, which lasts until it's released.
pub fn nudge_photo(keyboard: Pointer, shift: Point, scale: F64) {
  if is_bystander(keyboard) { return }
  current = @shown.photo() else return
  @pointer = keyboard
  nudged = moving.nudged(current, shift, scale)
  @gesture = :moving(Grip { side: :mirror, start: keyboard.at, photo: nudged })
}

pub fn release(released: Pointer) {
  if is_bystander(released) { return }
  finished = @gesture.take() else return
  match finished {
    :drawing(sketch) => add(sketch.stroke())
    :erasing(sweep) => change(it => it.erase(sweep.erased))
    :moving(grip) => put_down(grip)
  }
}

fn put_down(grip: Grip) {
  if grip.photo is some(moved) { change(it => it.change_photo(moved)) }
  if grip.side == :paper {
    toasts.show("Move the photo in the can, and the paper follows.")
  }
}

fn add(stroke: Stroke) {
  change(it => if not it.add(stroke) { toasts.show(refusal(stroke.side)) })
}

table refusal(side: Side) -> Str {
  :mirror => "That missed the mirror. Draw on the side of the can."
  :paper  => "The can can't show that spot. Draw where the paper isn't shaded."
}

pub fn interrupt(lost: Pointer) {
  if not is_bystander(lost) { cancel() }
}

pub fn cancel() { @gesture = none }

pub fn leave() {
  if @gesture is none { @pointer = none }
}
