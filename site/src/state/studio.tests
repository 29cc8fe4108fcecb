import json
import test_tabs { BrowserTab, TabStorageArea, open_blank_tab, open_tab }
import ../driving { begin_drag, drag, has_strokes, landing, open_blank_page, views_showing }

with test_tabs

const left = Point(-20.0, -50.0)
const right = Point(20.0, -50.0)

test "the picture and the measurements outlast a reload" {
  tab = open_blank_page()
  tab.click("Bold")
  tab.click("Purple")
  drag(tab, :mirror, [left])
  tab.type("Eye height slider", "400")
  tab.type("Units", "Inches")
  tab.reload()
  expect has_strokes(tab, 1) and tab.value("Eye height") == "15.75"
  expect views_showing(tab, :purple, left, Setup { eye_height: 400.0 }) == 2
}

test "two tabs draw on one picture, and neither can undo the other's work" {
  first = open_blank_page()
  second = open_tab("/")
  drag(first, :mirror, [left])
  drag(second, :paper, [landing(right)])
  expect has_strokes(first, 2) and has_strokes(second, 2) and first.is_disabled("Undo")
}

test "a cleared picture can still be brought back after another tab changes the units" {
  first = open_blank_page()
  open_tab("/").type("Units", "Inches")
  first.press("ctrl+z")
  expect has_strokes(first, Sample.cat.strokes().size) and first.value("Can width") == "2.6"
}

test "an eraser that's down while another tab changes the picture erases nothing" {
  first = open_blank_page()
  second = open_tab("/")
  drag(first, :mirror, [left])
  first.click("Eraser")
  begin_drag(first, :mirror, [left])
  second.click("Whale")
  first.pointer_up()
  expect has_strokes(first, Sample.whale.strokes().size)
}

test "a picture that an earlier version saved is opened, and can be drawn on" {
  tab = open_blank_tab()
  dot = `{"side":"mirror","path":[[-20,-50]],"ink":"pink","width":6}`
  tab.store(:local, "picture", `{"unit":"inches","strokes":[` + dot + "]}")
  tab.visit("/")
  drag(tab, :mirror, [right])
  tab.reload()
  expect has_strokes(tab, 2) and views_showing(tab, :pink, left) == 2
  expect tab.value("Can width") == "2.6" and tab.browser_messages().is_empty()
}

test "a damaged save gives way to the cat" {
  tab = open_tab("/")
  area = each(TabStorageArea.local, TabStorageArea.unsent)
  tab.store(area, "picture", `{"setup":{"can_width":0},"strokes":[]}`)
  tab.reload()
  expect has_strokes(tab, Sample.cat.strokes().size)
}

const fresh_start = "Your saved picture couldn't be opened, so this is a fresh start."

test "a save that's cut off is owned up to, until there's a new one" {
  cat = Sample.cat.strokes().size
  tab = open_tab("/")
  expect not tab.is_visible(fresh_start)
  drag(tab, :mirror, [left])
  whole = tab.stored(:unsent, "picture") else ""
  half = whole[..whole.size / 2]
  tab.store(:unsent, "picture", half)
  tab.reload()
  expect has_strokes(tab, cat) and tab.is_visible(fresh_start)
  drag(tab, :mirror, [left])
  tab.reload()
  expect has_strokes(tab, cat + 1) and not tab.is_visible(fresh_start)
  expect tab.stored(:unsent, "picture.unread") == half
}

type Condition = missing | sound | damaged

fn store_dots(tab: BrowserTab, area: TabStorageArea, condition: Condition, count: Size) {
  text = json.encode(Saved { strokes: List.filled(count, Stroke(:mirror, [left])) })
  if condition == :sound { tab.store(area, "picture", text) }
  if condition == :damaged { tab.store(area, "picture", text.replace("mirror", "window")) }
}

test "the newest save is opened, or else the cat shows, with a word just if a save was lost" {
  set_time_limit(120s)
  (older, latest) = (each(Condition.all), each(Condition.all))
  tab = open_tab("/")
  store_dots(tab, :local, older, 1)
  store_dots(tab, :unsent, latest, 2)
  (newest, dots) = if latest == :missing { (older, 1) } else { (latest, 2) }

  // A tab that's already open hears of the latest save, and one that's reloaded finds it.
  for is_reloaded in [false, true] {
    if is_reloaded { tab.reload() } else if latest == :missing { continue }
    expect has_strokes(tab, if newest == :sound { dots } else { Sample.cat.strokes().size })
    expect tab.is_visible(fresh_start) == (newest == :damaged)
  }
}

test "drawing goes on when the browser's storage is full" {
  tab = open_blank_page()
  tab.set_storage_full(true)
  drag(tab, :mirror, [left])
  drag(tab, :mirror, [right])
  expect has_strokes(tab, 2)
}
