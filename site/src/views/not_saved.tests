import random
import test_tabs { BrowserTab, css, open_tab }
import ../driving { drag, has_strokes, open_blank_page, saved }
import ../rules/geometry { Point }
import ../state/album
import ../test_photos { add_photo, card }

with test_tabs

const words = "Not saved. A reload will go back to your last saved picture."
const dot = Point(0.0, -30.0)

type Step = draw | clear | bring_back | undo | add_photo | remove_photo | measure | fill_or_free

fn press_if_there(tab: BrowserTab, label: Str) {
  button = test_tabs.role(:button, label)
  if tab.is_visible(button) and tab.is_enabled(button) { tab.press_in(button, "enter") }
}

// Every stroke here is the same dot and there's only one photo, so counts tell pictures apart.
fn is_as_saved(tab: BrowserTab) -> Bool {
  save = saved(tab)
  aside = save.set_aside()
  has_strokes(tab, save.strokes.size)
    and tab.is_visible("Remove photo") == (save.photo is not none)
    and tab.count(css(".bring-back polyline")) == aside.strokes.size
    and (tab.count(css(".bring-back canvas")) == 1) == (aside.photo is not none)
    and tab.value("Eye height slider") == save.setup.eye_height.to_fixed(0)
}

fn expect_truth_through(steps: [Step]) {
  tab = open_blank_page()
  var is_full = true, has_had_photo = false
  tab.set_storage_full(is_full)
  for i, step in steps {
    match step {
      :draw => drag(tab, :mirror, [dot])
      :clear => press_if_there(tab, "Clear")
      :bring_back => press_if_there(tab, "Bring back my picture")
      :undo => press_if_there(tab, "Undo")
      :add_photo => if not replace(edit has_had_photo, true) { add_photo(tab, card()) }
      :remove_photo => press_if_there(tab, "Remove photo")
      :measure => tab.type("Eye height slider", if i % 2 == 0 { "400" } else { "350" })
      :fill_or_free => {
        is_full = not is_full
        tab.set_storage_full(is_full)
      }
    }

    press_if_there(tab, "OK")
    expect test_tabs.becomes_true(1s, () => tab.is_visible(words) != is_as_saved(tab))
  }
}

test "the words show just while what's on the page isn't what's saved" {
  set_time_limit(120s)
  var dice = random.new(u64(each(0..8)))
  expect_truth_through(List.filled_by(20, _ => Step.all[dice.below(Step.all.size)]))
}

test "they go when the unsaved work is undone, and stay while a photo with no room is set aside" {
  set_time_limit(120s)
  undone: List<Step> = [:draw, :undo, :measure, :measure, :add_photo, :remove_photo]
  set_aside: List<Step> = [:draw, :add_photo, :clear, :draw, :fill_or_free, :draw]
  expect_truth_through(each(undone, set_aside))
}

const warning = css(".not-saved")

fn expect_in_sight_above(tab: BrowserTab, target: Str) {
  strip = tab.bounding_box(warning)
  expect tab.texts(warning) == [words] and strip.y == 0.0
  expect not tab.overflows_horizontally(css("html, .not-saved, #under-warning"))
  expect tab.bounding_boxes(target).all(box => box.y >= strip.height)
}

test "they can't be dismissed, and cover no button, view or dialog" {
  tab = open_blank_page()
  tab.resize(each(1280, 390, 360), 640)
  tab.set_storage_full(true)
  tab.press_in("Whale", "enter")
  tab.scroll_by(css(".starters"), 0.0, -5000.0)
  tab.press("escape")
  test_tabs.wait(1m)
  expect tab.count(css(".not-saved button")) == 0
  expect_in_sight_above(tab, css("button, .board"))
  tab.click("Print…")
  test_tabs.wait(1s)
  expect_in_sight_above(tab, css("dialog"))
}

test "on a phone they stay in sight, and the page keeps its place as they come and go" {
  tab = open_blank_page()
  tab.resize(390, 640)
  tab.focus("Eye height slider")
  place = tab.bounding_box("Eye height slider").y
  expect tab.bounding_box(css("h1")).y < -500.0
  tab.set_storage_full(true)
  tab.press("right")
  expect_in_sight_above(tab, css("#under-warning"))
  expect tab.bounding_box("Eye height slider").y == place + tab.bounding_box(warning).height
  tab.set_storage_full(false)
  tab.press("right")
  expect not tab.is_visible(words) and tab.bounding_box("Eye height slider").y == place
}

test "they aren't printed, and don't move the sheet" {
  tab = open_blank_page()
  tab.set_printing(true)
  sheet = tab.bounding_box(css("#printout"))
  tab.set_printing(false)
  tab.set_storage_full(true)
  drag(tab, :mirror, [dot])
  tab.set_printing(true)
  expect not tab.is_visible(words) and tab.bounding_box(css("#printout")) == sheet
}

test "they show while a saved photo is gone from the browser, and can't be stored again" {
  tab = test_photos.open_with_card()
  key = album.folder + test_photos.saved_photo(tab).image.id
  tab.set_storage_full(true)
  tab.store_file(key, none)
  expect test_tabs.becomes_true(10s, () => tab.is_visible(words))
  tab.set_storage_full(false)
  tab.store_file(key, card())
  expect test_tabs.becomes_true(10s, () => not tab.is_visible(words))
}
