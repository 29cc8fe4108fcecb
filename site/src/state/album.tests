import test_tabs { BrowserTab, becomes_true, css, open_tab, wait }
import ../driving { all_clear, drag, has_strokes, saved, saved_text, views_showing }
import ../rules/geometry { Point }
import ../test_photos {
  add_photo, card, card_colors, colors_over, open_with_card, plain_purple, purple, saved_photo,
  shows_photo, usual_place, wait_for_photo,
}

with test_tabs

const dot = Point(0.0, -10.0)
const all_purple = List.filled(4, Text(purple))

fn has_toast(tab: BrowserTab, words: Str) -> Bool { tab.count(css(".toast", showing: words)) > 0 }

fn reload_to_card(tab: BrowserTab) {
  tab.reload()
  wait_for_photo(tab)
  expect colors_over(tab, usual_place) == card_colors and tab.is_visible(all_clear)
}

test "the photo outlasts a reload, and the tabs share it" {
  (first, second) = (open_with_card(), open_tab("/"))
  reload_to_card(first)
  add_photo(second, plain_purple())
  wait_for_photo(first)
  expect colors_over(first, usual_place) == all_purple
  first.click("Remove photo")
  expect not shows_photo(second) and second.is_disabled("Undo")
}

const no_room = "this photo can't be kept"

test "with no room for a photo, the page says so and the earlier save is left sound" {
  tab = open_with_card()
  before = saved(tab)
  tab.set_storage_full(true)
  add_photo(tab, plain_purple())
  expect has_toast(tab, no_room) and colors_over(tab, usual_place) == all_purple
  for button in ["Whale", "Bring back my picture"] { tab.press_in(button, "enter") }
  wait(1m)
  expect has_toast(tab, no_room) and saved(tab) == before
  reload_to_card(tab)
  expect not has_toast(tab, no_room)
}

test "saving goes on once there's room for the photo, or it's undone" {
  set_time_limit(120s)
  is_undone = each(false, true)
  tab = open_with_card()
  tab.set_storage_full(true)
  add_photo(tab, plain_purple())
  tab.set_storage_full(false)
  if is_undone { tab.click("Undo") }
  drag(tab, :mirror, [dot])
  expect becomes_true(10s, () => not has_toast(tab, no_room))
  tab.reload()
  wait_for_photo(tab)
  expect has_strokes(tab, 1)
  expect colors_over(tab, usual_place) == if is_undone { card_colors } else { all_purple }
}

const lost = "Your saved photo couldn't be opened."

test "a saved photo that's missing or damaged is owned up to, and its strokes are kept" {
  set_time_limit(120s)
  tab = open_with_card()
  tab.click("Bold")
  drag(tab, :mirror, [dot])

  // A tab that has the photo open would store it again, so the save is made to name another.
  tab.store_file(folder + "other", each(none, some(concat(["not a photo"]))))
  tab.store(:unsent, "picture", saved_text(tab).replace(saved_photo(tab).image.id, "other"))
  tab.reload()
  expect becomes_true(10s, () => has_toast(tab, lost))
  expect has_strokes(tab, 1) and views_showing(tab, :black, dot) == 2 and not shows_photo(tab)
  tab.click("Print…")
  expect tab.texts(css("dialog .verdict p")) == ["The photo couldn't be opened, so it won't print."]
  expect tab.texts(css("dialog .primary")) == ["Print without the flagged parts"]
  tab.click("Back to drawing")
  tab.click("Remove photo")
  expect not has_toast(tab, lost) and tab.is_visible(all_clear) and has_strokes(tab, 1)
}

fn add_another(tab: BrowserTab, contents: [u8]) -> Text {
  add_photo(tab, contents)
  saved_photo(tab).image.id
}

// Which of these photos are still stored, once the tabs have had time to tidy up.
fn left_of(tab: BrowserTab, ids: [Text]) -> List<Bool> {
  for _ in 0..2 { wait(5s) }
  ids.map(id => tab.stored_file(folder + id) is not none)
}

test "a photo is deleted just when nothing can bring it back" {
  set_time_limit(120s)
  tab = open_tab("/")
  set_aside = add_another(tab, card())
  tab.click("Whale")
  ids = [set_aside, add_another(tab, card()), add_another(tab, card()), add_another(tab, card())]
  tab.click("Undo")
  expect left_of(tab, ids) == [true, true, true, true]
  drag(tab, :mirror, [dot])
  expect left_of(tab, ids) == [true, true, true, false]
  tab.reload()
  expect left_of(tab, ids) == [true, false, true, false]
  tab.click("Remove photo")
  drag(tab, :mirror, [dot])
  tab.click("Clear")
  tab.reload()
  expect left_of(tab, ids) == [false, false, false, false]
}

test "Undo brings back a photo that another tab has tidied away, and keeps it again" {
  set_time_limit(120s)
  (first, second) = (open_with_card(), open_tab("/"))
  ids = [saved_photo(first).image.id, add_another(first, plain_purple())]
  expect left_of(second, ids) == [false, true]
  first.click("Undo")
  expect left_of(second, ids) == [true, false]
  wait_for_photo(second)
  expect colors_over(second, usual_place) == card_colors
  reload_to_card(first)
}

test "a saved photo that another tab deletes at just the wrong moment is stored again" {
  tab = open_with_card()
  id = saved_photo(tab).image.id
  tab.store_file(folder + id, none)
  expect left_of(tab, [id]) == [true]
  reload_to_card(tab)
}

test "a photo isn't deleted while the save that names it is on its way back from a crash" {
  tab = open_with_card()
  (id, latest) = (saved_photo(tab).image.id, saved_text(tab))
  tab.store(:unsent, "picture", `{"strokes":[]}`)
  tab.reload()
  wait(1s)
  tab.store(:unsent, "picture", latest)
  expect left_of(tab, [id]) == [true]
  expect colors_over(tab, usual_place) == card_colors
}

test "two tabs that add photos by turns always leave a save that opens" {
  set_time_limit(120s)
  tabs = [open_with_card(), open_tab("/")]
  for pause in [0ms, 2990ms, 3s, 3010ms] {
    for tab in tabs {
      add_photo(tab, plain_purple())
      wait(pause)
      tab.click("Undo")
    }
  }

  expect left_of(tabs[0], [saved_photo(tabs[0]).image.id]) == [true]
  for tab in tabs { reload_to_card(tab) }
}
