import test_tabs { BrowserTab, css, open_tab }
import ../driving { drag, has_strokes, open_blank_page }
import ../rules/geometry { Point }
import ../test_photos { add_photo, card, saved }

with test_tabs

const words = "Not saved. A reload will go back to your last saved picture."
const dot = Point(0.0, -30.0)

type Step = draw | clear | bring_back | undo | add_photo | remove_photo | measure | fill_or_free
type Steps = List<Step> where it.size <= 10

fn press_if_there(tab: BrowserTab, button: Str) {
  if tab.is_visible(button) and tab.is_enabled(button) { tab.press_in(button, "enter") }
}

// Every stroke here is the same dot and there's only one photo, so counts tell pictures apart.
fn is_as_saved(tab: BrowserTab) -> Bool {
  save = saved(tab)
  aside = save.set_aside()
  has_strokes(tab, save.strokes.size)
    and tab.is_visible("Remove photo") == (save.photo is not none)
    and tab.count(css(".bring-back polyline")) == aside.strokes.size
    and (tab.count(css(".bring-back canvas")) == 1) == (aside.photo is not none)
    and tab.value("Eye height slider") == save.setup.eye_height.to_fixed(0)
}

fn expect_truth_through(steps: [Step]) {
  tab = open_blank_page()
  var is_full = true, has_had_photo = false
  tab.set_storage_full(is_full)
  for i, step in steps {
    match step {
      :draw => drag(tab, :mirror, [dot])
      :clear => press_if_there(tab, "Clear")
      :bring_back => press_if_there(tab, "Bring back my picture")
      :undo => press_if_there(tab, "Undo")
      :add_photo => if not replace(edit has_had_photo, true) { add_photo(tab, card()) }
      :remove_photo => press_if_there(tab, "Remove photo")
      :measure => tab.type("Eye height slider", if i % 2 == 0 { "400" } else { "350" })
      :fill_or_free => {
        is_full = not is_full
        tab.set_storage_full(is_full)
      }
    }

    press_if_there(tab, "OK")
    expect test_tabs.becomes_true(1s, () => tab.is_visible(words) != is_as_saved(tab))
  }
}

test "the words show just while what's on the page isn't what's saved" (steps: Steps) {
  set_time_limit(120s)
  expect_truth_through(steps)
}

test "they go when the unsaved work is undone, and stay while a photo with no room is set aside" {
  set_time_limit(120s)
  undone: List<Step> = [:draw, :undo, :measure, :measure, :add_photo, :remove_photo]
  set_aside: List<Step> = [:draw, :add_photo, :clear, :draw, :fill_or_free, :draw]
  expect_truth_through(each(undone, set_aside))
}
