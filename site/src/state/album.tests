import test_tabs { BrowserTab, becomes_true, css, open_tab, wait }
import ../driving { drag, has_strokes, views_showing }
import ../rules/geometry { Point }
import ../test_photos {
  add_photo, all_clear, card, card_colors, colors_over, open_with_card, plain_purple, purple, saved,
  saved_photo, shows_photo, usual_place, wait_for_photo,
}

with test_tabs

const dot = Point(0.0, -10.0)
const all_purple = List.filled(4, Text(purple))

fn has_toast(tab: BrowserTab, words: Str) -> Bool { tab.count(css(".toast", showing: words)) > 0 }

fn reload_to_card(tab: BrowserTab) {
  tab.reload()
  wait_for_photo(tab)
  expect colors_over(tab, usual_place) == card_colors and tab.is_visible(all_clear)
}

test "the photo outlasts a reload, and the tabs share it" {
  (first, second) = (open_with_card(), open_tab("/"))
  reload_to_card(first)
  add_photo(second, plain_purple())
  wait_for_photo(first)
  expect colors_over(first, usual_place) == all_purple
  first.click("Remove photo")
  expect not shows_photo(second) and second.is_disabled("Undo")
}

const no_room = "this photo can't be kept"

test "with no room for a photo, the page says so and the earlier save is left sound" {
  tab = open_with_card()
  before = saved(tab)
  tab.set_storage_full(true)
  add_photo(tab, plain_purple())
  expect has_toast(tab, no_room) and colors_over(tab, usual_place) == all_purple
  for button in ["Whale", "Bring back my picture"] { tab.press_in(button, "enter") }
  wait(1m)
  expect has_toast(tab, no_room) and saved(tab) == before
  reload_to_card(tab)
  expect not has_toast(tab, no_room)
}

test "saving goes on once there's room for the photo, or it's undone" {
  set_time_limit(120s)
  is_undone = each(false, true)
  tab = open_with_card()
  tab.set_storage_full(true)
  add_photo(tab, plain_purple())
  tab.set_storage_full(false)
  if is_undone { tab.click("Undo") }
  drag(tab, :mirror, [dot])
  expect becomes_true(10s, () => not has_toast(tab, no_room))
  tab.reload()
  wait_for_photo(tab)
  expect has_strokes(tab, 1)
  expect colors_over(tab, usual_place) == if is_undone { card_colors } else { all_purple }
}

const lost = "Your saved photo couldn't be opened."

test "a saved photo that's missing or damaged is owned up to, and its strokes are kept" {
  set_time_limit(120s)
  tab = open_with_card()
  tab.click("Bold")
  drag(tab, :mirror, [dot])
  tab.store_file(folder + saved_photo(tab).image.id, each(none, some(concat(["not a photo"]))))
  tab.reload()
  expect becomes_true(10s, () => has_toast(tab, lost))
  expect has_strokes(tab, 1) and views_showing(tab, :black, dot) == 2 and not shows_photo(tab)
  tab.click("Print…")
  expect tab.texts(css("dialog .verdict p")) == ["The photo couldn't be opened, so it won't print."]
  expect tab.texts(css("dialog .primary")) == ["Print without the flagged parts"]
  tab.click("Back to drawing")
  tab.click("Remove photo")
  expect not has_toast(tab, lost) and tab.is_visible(all_clear) and has_strokes(tab, 1)
}
