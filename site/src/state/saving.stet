// The work that outlasts a visit, and how it's saved. saved.stet says what a save holds.
//
// The page opens on the save. Only this file can change the work, and it saves all of it after each
// change. A save that another tab writes comes in by `receive`. Whenever the work is ahead of
// `last_save`, a reload would lose something, and `is_unsaved` says so.
import json
import storage
import ../art/samples { Sample }
import ../rules/fitting { enlarged }
import ../rules/measures { Unit, merged }
import ../rules/setup { Setup }
import ../rules/sketchbook { Sketchbook }
import ./album
import ./saved { Saved }

const key = "picture"

// Only the `:unsent` area outlasts a crash. Until something is saved there, the page opens on what
// an earlier version of it left in plain local storage.
live old_slot = storage.slot(key, first_visit())

live slot = storage.slot(
  key,
  @old_slot.value,
  area: :unsent,
  shows_notice: false,
  on.outside_change: receive(in_slot()),
)

// This is what a reload would open. The slot's value runs ahead of it once a write has failed.
var last_save = in_slot()

pub var book = @last_save.opened()
pub var unit = @last_save.unit

// This counts the saves that have been taken in from other tabs.
pub var saves_received = 0

// The photos that a save of the work would name.
pub live images = @book.images()

pub live is_damaged = @slot.is_unreadable or (@slot.found is none and @old_slot.is_unreadable)
pub live is_photo_refused = @images.any(id => album.refused.has(id))

// Storing a photo takes a moment, which is no reason to flash a warning.
live is_saving = save.running and not @slot.has_failed
pub live is_unsaved = @is_photo_refused or not (@is_saving or @last_save.holds(@book, @unit))

fn in_slot() -> Saved {
  if @slot.is_unreadable { first_visit() } else { @slot.value }
}

fn first_visit() -> Saved {
  Saved { strokes: enlarged(Setup {}, Sample.cat.strokes()), is_ready_made: true }
}

pub fn change(make_change: fn(edit Sketchbook)) {
  make_change(edit @book)
  save()
}

// The picture is saved with each measurement, so it mustn't be older than another tab's.
pub fn measure(next: Setup) {
  before = @book.setup()
  check_for_save()
  change(it => it.measure(merged(it.setup(), before, next)))
}

pub fn use_unit(chosen: Unit) {
  check_for_save()
  @unit = chosen
  save()
}

// A save never names a photo that isn't stored. If one can't be, the earlier save is left alone.
action save() {
  restart if running

  if not album.are_stored(@images) { await album.store(@images) }
  if not album.are_stored(@images) { return }
  @slot.set(Saved.of(@book, @unit))
  if not @slot.has_failed { @last_save = @slot.value }
}

// Every save from another tab comes in here, as does one that comes back after a crash.
fn receive(newest: Saved) {
  if newest == @last_save { return }
  saved.merge(edit @book, edit @unit, @last_save, newest)
  @last_save = newest
  @saves_received += 1
}

// The slot passes on what it reads, but reads nothing once a write has failed. Then the page has
// to watch and read for itself.
live other_tabs = storage.watch(key, on.outside_change: check_for_save())

fn check_for_save() {
  if @slot.has_failed { receive(in_browser()) } else { @slot.read_again() }
}

fn in_browser() -> Saved {
  text = stored_text() else return @old_slot.value
  json.try_decode<Saved>(text) else first_visit()
}

// This goes by the text that's really stored, even if that's damaged or this tab is ahead of it.
pub fn names_photo(id: Str) -> Bool { stored_text()?.contains(id) else false }

fn stored_text() -> Text? { Storage.get(:unsent, key) }
