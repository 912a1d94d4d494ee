import test_tabs { BrowserTab, css }
import ../helpers { clear_the_sky, is_at, open_sky, select, sunward, title, wait_for_reading }
import ../light/vector { toward }
import ../scene/camera { Point }

with test_tabs

fn select_left_sun_dog(tab: BrowserTab) {
  sky = tab.bounding_box("The sky")
  select(tab, sunward.lens(sky.width, sky.height).point(toward(-25.6, 20.0)))
  expect title(tab) == "Sun dog"
}

// Drags a knob that's `share` of the way along its slider to the right, a pixel at a time, and
// gives each value that it takes.
fn drag_knob(tab: BrowserTab, slider: Str, share: F64, pixels: Int) -> List<Text> {
  box = tab.bounding_box(slider)
  (x, y) = (8.0 + share * (box.width - 16.0), box.height / 2.0)
  tab.point_at(slider, x, y)
  tab.pointer_down()
  var values = [tab.value(slider)].list()
  for step in 1..=pixels {
    tab.point_at("The sky", box.x + x + F64(step), box.y + y)
    if values.last() != tab.value(slider) { values.push(tab.value(slider)) }
  }

  tab.pointer_up()
  values
}

test "Plates follows a drag that ends the selection" {
  set_time_limit(2m)
  tab = open_sky()
  select_left_sun_dog(tab)
  tab.click("Mix clouds")
  expect drag_knob(tab, "Plates", 0.3, 27) == ["3", "4", "5"]
  expect tab.count(css(".inspector, .marker")) == 0
}

test "in a laptop's window, the sun rises steadily under a drag that ends the selection" {
  set_time_limit(2m)
  tab = open_sky()
  tab.resize(1366, 650)
  select_left_sun_dog(tab)
  heights = drag_knob(tab, "Sun height", 19.0 / 89.0, 20).filter_map(value => value.to_float())
  expect heights == heights.sorted() and heights[0] == 20.0
  expect 23.5 <= heights[heights.size - 1] <= 24.5
  expect tab.count(css(".inspector, .marker")) == 0
}

// The dock makes room for what's open, so each of these can change its layout.
type Opened = nothing | inspector | caption | both

fn open(tab: BrowserTab, opened: Opened) {
  if opened == :nothing { return }
  tab.press_in("The sky", "enter")
  wait_for_reading(tab)
  if opened != :inspector { tab.press_in("Show alone", "enter") }
  if opened == :caption { tab.press_in("The sky", "escape") }
}

fn hold(tab: BrowserTab, slider: Str, box: test_tabs.BoundingBox, is_finger: Bool) {
  if is_finger {
    tab.finger_down(slider, box.width / 2.0, box.height / 2.0)
  } else {
    tab.point_at(slider, box.width / 2.0, box.height / 2.0)
    tab.pointer_down()
  }
}

fn slide(tab: BrowserTab, x: F64, y: F64, is_finger: Bool) {
  if is_finger { tab.finger_move("The sky", x, y) } else { tab.point_at("The sky", x, y) }
}

// There's one of these for each of the dock's layouts.
const windows = [
  (320, 568), (640, 360), (641, 701), (980, 700), (981, 520), (1440, 700), (1441, 520),
]

test "in any window, and whatever is open, a held slider keeps its place and size" {
  set_time_limit(8m)
  (opened, is_finger) = (each(Opened.all), each(false, true))
  tab = open_sky()
  if opened is :caption | :both { open(tab, :caption) }

  // With no cloud there's nothing to trace, so the drags are quick.
  clear_the_sky(tab)
  var faults = List<Text>()
  for slider in ["Gusts", "Sun height"] {
    for (width, height) in windows {
      tab.resize(width, height)

      // On a phone the inspector lies over the sliders.
      if opened is :inspector | :both and width > 640 { tab.press_in("The sky", "enter") }
      tab.focus(slider)
      box = tab.bounding_box(slider)
      hold(tab, slider, box, is_finger)
      slide(tab, box.x + 1.0, box.y + box.height / 2.0, is_finger)
      if tab.bounding_box(slider) != box { faults.push("{slider} at {width} by {height}") }
      if is_finger { tab.finger_up() } else { tab.pointer_up() }
      expect tab.count(css(".inspector")) == 0
      tab.type(slider, "8")
    }

    tab.click("Mix clouds")
  }

  expect faults == []
}

test "whatever the other hand does, a held slider stays put until it's let go" {
  set_time_limit(8m)
  (before, after) = (each(Opened.all), each(Opened.all))
  tab = open_sky()
  tab.resize(900, 600)
  open(tab, after)
  later = tab.bounding_box("Sun height")
  close_all(tab)
  open(tab, before)
  box = tab.bounding_box("Sun height")
  hold(tab, "Sun height", box, is_finger: true)
  close_all(tab)
  expect tab.bounding_box("Sun height") == box

  // Lifting another finger doesn't let go of the slider.
  tab.finger_down("The sky", 300.0, 250.0, finger: 2)
  tab.finger_up(finger: 2)
  close_all(tab)
  open(tab, after)
  expect tab.bounding_box("Sun height") == box
  if before == after or after == :nothing { tab.cancel_touch() } else { tab.finger_up() }
  expect tab.bounding_box("Sun height") == later
}

fn close_all(tab: BrowserTab) {
  if tab.is_visible("Show all light") { tab.press_in("Show all light", "enter") }
  tab.press_in("The sky", "escape")
}

test "a held slider stays put as the hint that it ends is taken away" {
  set_time_limit(2m)
  tab = open_sky()
  tab.resize(320, 360)
  for button in ["Hint", "Show me"] { tab.click(button) }
  box = tab.bounding_box("Sun height")
  hold(tab, "Sun height", box, is_finger: false)
  expect not tab.is_visible("Show me") and tab.bounding_box("Sun height") == box
}

fn has_sun_in_row(tab: BrowserTab, y: F64) -> Bool { is_at(tab, ".grip", Point { x: 640.0, y }) }

test "a view that faces the sun follows it to another day, but the whole sky stays as it is" {
  set_time_limit(2m)
  tab = open_sky()
  tab.click("Summer noon")
  expect has_sun_in_row(tab, 241.0)
  tab.click("Diamond dust")
  expect has_sun_in_row(tab, 443.0)
  tab.click("Whole sky")
  expect has_sun_in_row(tab, 561.0)
  tab.click("Summer noon")
  expect has_sun_in_row(tab, 431.0)
}
