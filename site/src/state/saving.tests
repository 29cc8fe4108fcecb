import json
import test_tabs { BrowserTab, TabStorageArea, css, open_blank_tab, open_tab }
import ../driving {
  begin_drag, drag, enter, has_strokes, landing, open_blank_page, saved, saved_text, views_showing,
}
import ../rules/geometry { Point }
import ../rules/stroke { Stroke }
import ../test_photos { add_photo, card, shows_photo }

with test_tabs

const left = Point(-20.0, -50.0)
const right = Point(20.0, -50.0)

test "the picture and the measurements outlast a reload" {
  tab = open_blank_page()
  tab.click("Bold")
  tab.click("Purple")
  drag(tab, :mirror, [left])
  tab.type("Eye height slider", "400")
  tab.type("Units", "Inches")
  tab.reload()
  expect has_strokes(tab, 1) and tab.value("Eye height") == "15.75"
  expect views_showing(tab, :purple, left, Setup { eye_height: 400.0 }) == 2
}

test "two tabs draw on one picture, and neither can undo the other's work" {
  first = open_blank_page()
  second = open_tab("/")
  drag(first, :mirror, [left])
  drag(second, :paper, [landing(right)])
  expect has_strokes(first, 2) and has_strokes(second, 2) and first.is_disabled("Undo")
}

test "a cleared picture can still be brought back after another tab changes the units" {
  first = open_blank_page()
  open_tab("/").type("Units", "Inches")
  first.press("ctrl+z")
  expect has_strokes(first, Sample.cat.strokes().size) and first.value("Can width") == "2.6"
}

test "an eraser that's down while another tab changes the picture erases nothing" {
  first = open_blank_page()
  second = open_tab("/")
  drag(first, :mirror, [left])
  first.click("Eraser")
  begin_drag(first, :mirror, [left])
  second.click("Whale")
  first.pointer_up()
  expect has_strokes(first, Sample.whale.strokes().size)
}

test "a picture that an earlier version saved is opened, and can be drawn on" {
  tab = open_blank_tab()
  dot = `{"side":"mirror","path":[[-20,-50]],"ink":"pink","width":6}`
  tab.store(:local, "picture", `{"unit":"inches","strokes":[` + dot + "]}")
  tab.visit("/")
  drag(tab, :mirror, [right])
  tab.reload()
  expect has_strokes(tab, 2) and views_showing(tab, :pink, left) == 2
  expect tab.value("Can width") == "2.6" and tab.browser_messages().is_empty()
}

test "a damaged save gives way to the cat" {
  tab = open_tab("/")
  area = each(TabStorageArea.local, TabStorageArea.unsent)
  tab.store(area, "picture", `{"setup":{"can_width":0},"strokes":[]}`)
  tab.reload()
  expect has_strokes(tab, Sample.cat.strokes().size)
}

const fresh_start = "Your saved picture couldn't be opened, so this is a fresh start."

test "a save that's cut off is owned up to, until there's a new one" {
  cat = Sample.cat.strokes().size
  tab = open_tab("/")
  expect not tab.is_visible(fresh_start)
  drag(tab, :mirror, [left])
  whole = saved_text(tab)
  half = whole[..whole.size / 2]
  tab.store(:unsent, "picture", half)
  tab.reload()
  expect has_strokes(tab, cat) and tab.is_visible(fresh_start)
  drag(tab, :mirror, [left])
  tab.reload()
  expect has_strokes(tab, cat + 1) and not tab.is_visible(fresh_start)
  expect tab.stored(:unsent, "picture.unread") == half
}

type Condition = missing | sound | damaged

fn store_dots(tab: BrowserTab, area: TabStorageArea, condition: Condition, count: Size) {
  text = json.encode(Saved { strokes: List.filled(count, Stroke(:mirror, [left])) })
  if condition == :sound { tab.store(area, "picture", text) }
  if condition == :damaged { tab.store(area, "picture", text.replace("mirror", "window")) }
}

test "the newest save is opened, or else the cat shows, with a word just if a save was lost" {
  set_time_limit(120s)
  (older, latest) = (each(Condition.all), each(Condition.all))
  tab = open_tab("/")
  store_dots(tab, :local, older, 1)
  store_dots(tab, :unsent, latest, 2)
  (newest, dots) = if latest == :missing { (older, 1) } else { (latest, 2) }

  // A tab that's already open hears of the latest save, and one that's reloaded finds it.
  for is_reloaded in [false, true] {
    if is_reloaded { tab.reload() } else if latest == :missing { continue }
    expect has_strokes(tab, if newest == :sound { dots } else { Sample.cat.strokes().size })
    expect tab.is_visible(fresh_start) == (newest == :damaged)
  }
}

test "drawing goes on when the browser's storage is full" {
  tab = open_blank_page()
  tab.set_storage_full(true)
  drag(tab, :mirror, [left])
  drag(tab, :mirror, [right])
  expect has_strokes(tab, 2)
}

const settings: List<(Text, Text, Text)> = [
  ("Can width", "7", "7"),
  ("Eye height", "36", "36"),
  ("Eye distance", "40", "40"),
  ("Can height", "15", "15"),
  ("Paper", "A3", "a3"),
  ("Units", "Inches", "inches"),
  ("My printer prints at", "97", "97"),
]

fn with_field(tab: BrowserTab, field: Str, use: fn()) {
  is_in_dialog = field == "My printer prints at"
  if is_in_dialog { tab.click("Print…") }
  use()
  if is_in_dialog { tab.click("Back to drawing") }
}

fn is_warned(tab: BrowserTab) -> Bool { tab.count(css(".not-saved")) == 1 }

// One stroke is saved, and a second isn't. The browser is left with room for another tab to save.
fn open_with_unsaved_work(has_photo: Bool) -> BrowserTab {
  tab = open_blank_page()
  drag(tab, :mirror, [left])
  tab.set_storage_full(true)
  if has_photo {
    add_photo(tab, card())
    tab.click("OK")
  }

  drag(tab, :mirror, [right])
  tab.set_storage_full(false)
  tab
}

test "a tab with unsaved work takes each of another's measurements, and keeps all the rest" {
  set_time_limit(120s)
  has_photo = each(true, false)
  (first, second) = (open_with_unsaved_work(has_photo), open_tab("/"))
  for (field, typed, shown) in settings {
    with_field(second, field, () => enter(second, field, typed, key: "tab"))
    with_field(first, field, () => expect first.value(field) == shown)
    expect has_strokes(first, 2) and shows_photo(first) == has_photo and is_warned(first)
    expect has_strokes(second, 1) and not is_warned(second)
  }

  setup = saved(second).setup
  first.click("Undo")
  expect has_strokes(first, 1) and shows_photo(first) == has_photo
  expect test_tabs.becomes_true(10s, () => not is_warned(first)) and saved(first).setup == setup
}

test "it keeps its own unsaved measurement too, and stops warning if the other tab saves that" {
  first = open_blank_page()
  first.set_storage_full(true)
  enter(first, "Can width", "7", key: "tab")
  first.set_storage_full(false)
  second = open_tab("/")
  enter(second, "Eye height", "36", key: "tab")
  expect first.value("Can width") == "7" and first.value("Eye height") == "36" and is_warned(first)
  enter(second, "Can width", "7", key: "tab")
  expect not is_warned(first)
}

test "a tab that changes the picture itself wins over unsaved work" {
  (first, second) = (open_with_unsaved_work(each(true, false)), open_tab("/"))
  second.click("Whale")
  expect has_strokes(first, Sample.whale.strokes().size) and not shows_photo(first)
  expect first.is_disabled("Undo") and not is_warned(first)
  first.click("Bring back my picture")
  expect has_strokes(first, 1) and has_strokes(second, 1)
}

test "a measurement doesn't save an old picture over one that its tab hasn't yet heard of" {
  tab = open_blank_page()
  newer = Saved { setup: Setup { can_width: 70.0 }, strokes: [Stroke(:mirror, [left])] }
  tab.store(:unsent, "picture", json.encode(newer), is_heard: false)
  (field, text) = each(("Eye height slider", "400"), ("Units", "Inches"))
  tab.type(field, text)
  expect saved(tab).strokes == newer.strokes and saved(tab).setup.can_width == 70.0
  expect saved(tab).setup.eye_height == 400.0 or saved(tab).unit == :inches
}

// The page wrote this for the steps in the test below, before its code was tidied.
const save_with_runs = `{"setup":{"can_width":66,"can_height":115,"eye_height":350,"eye_distance":300,"paper":"a4","prints_at":1000},"unit":"centimeters","strokes":[{"side":"mirror","path":[[-20,-50],[-20,-50],[-20,-50]],"ink":"pink","width":2.5,"is_filled":false},{"side":"mirror","path":[[20,-50],[20,-50],[20,-50]],"ink":"blue","width":2.5,"is_filled":false},{"side":"mirror","path":[[0,-70],[0,-70],[0,-70]],"ink":"purple","width":2.5,"is_filled":false}],"is_ready_made":false,"aside":[],"aside_runs":[{"from":0,"to":1,"then":[{"side":"mirror","path":[[0,-30],[0,-30],[0,-30]],"ink":"green","width":2.5,"is_filled":false}]},{"from":1,"to":2,"then":[]}],"photo":null,"aside_photo":null,"is_aside_same":false}`

fn draw_dot(tab: BrowserTab, tool_or_ink: Str, at: Point) {
  tab.click(tool_or_ink)
  drag(tab, :mirror, [at])
}

test "two pictures that share strokes both outlast a reload, each in its own order" {
  tab = open_blank_page()
  (low, high) = (Point(0.0, -30.0), Point(0.0, -70.0))
  if each(true, false) {
    for (ink, at) in [("Pink", left), ("Green", low), ("Blue", right)] { draw_dot(tab, ink, at) }
    for button in ["Clear", "Bring back my picture"] { tab.click(button) }
    draw_dot(tab, "Eraser", low)
    draw_dot(tab, "Purple", high)
    expect saved_text(tab) == save_with_runs
  } else {
    tab.store(:unsent, "picture", save_with_runs)
  }

  tab.reload()
  expect saved(tab).strokes.map(it => it.ink) == [:pink, :blue, :purple] and not is_warned(tab)
  expect views_showing(tab, :purple, high) == 2 and views_showing(tab, :green, low) == 0
  tab.click("Bring back my picture")
  expect saved(tab).strokes.map(it => it.ink) == [:pink, :green, :blue]
  expect views_showing(tab, :purple, high) == 0 and views_showing(tab, :green, low) == 2
  tab.click("Bring back my picture")
  expect saved(tab).strokes.map(it => it.ink) == [:pink, :blue, :purple]
}
