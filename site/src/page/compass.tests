import test_tabs { BrowserTab, css }
import ../helpers {
  book_count, drag_sky, faults_in, middle_of, obstacles, open_sky, select, sun_dog, title,
  wait_for_reading, windows_of,
}
import ../scene/camera { Point }

with test_tabs

// What the inspector shows, and how much is in the book.
fn findings(tab: BrowserTab) -> (List<Text>, Text?) {
  (
    tab.texts(css(".inspector h2, .journey, [aria-pressed=true] .name, .count")),
    tab.attribute(css(".ray"), "d"),
  )
}

fn is_marker_in_the_open(tab: BrowserTab) -> Bool {
  if not tab.is_visible(css(".marker")) { return false }
  (marker, sky) = (tab.bounding_box(css(".marker")), tab.bounding_box("The sky"))
  0.0 <= marker.x <= sky.width - marker.width
    and 0.0 <= marker.y <= sky.height - marker.height
    and not marker.overlaps(tab.bounding_box(css(".inspector")))
}

fn zoom(tab: BrowserTab, control: Str) {
  if control.size == 1 { tab.press_in("The sky", control) } else { tab.click(control) }
}

test "zooming all the way in and back keeps the selected sun dog" {
  set_time_limit(3m)
  (closer, further) = each(("Zoom in", "Zoom out"), ("+", "-"))
  tab = open_sky()
  select(tab, sun_dog)
  (before, small) = (findings(tab), tab.bounding_box(css(".marker")))
  expect title(tab) == "Sun dog" and book_count(tab) == "1/32"
  while not tab.is_disabled("Zoom in") {
    zoom(tab, closer)
    expect findings(tab) == before and is_marker_in_the_open(tab)
  }

  large = tab.bounding_box(css(".marker"))
  expect large.width > 5.0 * small.width
  for _ in 0..3 {
    zoom(tab, further)
    expect findings(tab) == before and is_marker_in_the_open(tab)
  }

  expect tab.bounding_box(css(".marker")).width < 0.75 * large.width
}

// A phone has no zoom buttons, but may have a keyboard.
test "wherever a spot is selected, every zoom leaves it as it was, and in the open" {
  set_time_limit(6m)
  tab = open_sky()
  (width, height) = each((1280, 800), (641, 800), (820, 1100), (360, 740))
  tab.resize(width, height)
  keys: [Str] = ["+", "+", "+", "+", "+", "-", "-", "0"]
  buttons: [Str] = ["Zoom in", "Zoom in", "Zoom in", "Zoom out", "Zoom out", "Show all"]
  for look in ["Sunward", "Overhead", "Whole sky"] {
    for (across, down) in [(0.2, 0.17), (0.97, 0.3), (0.02, 0.65), (0.45, 0.6)] {
      tab.click(look)
      select(tab, Point { x: across * F64(width), y: down * F64(height) })
      before = findings(tab)
      for control in if width == 1280 { buttons } else { keys } {
        zoom(tab, control)
        expect findings(tab) == before and is_marker_in_the_open(tab)
      }

      tab.click("Close")
    }
  }
}

test "a spot that's nearly overhead stays clear of an inspector that covers the middle" {
  set_time_limit(2m)
  tab = open_sky()
  tab.resize(641, 800)
  tab.click("Overhead")
  tab.press_in("The sky", "enter")
  wait_for_reading(tab)
  before = findings(tab)
  for key in ["+", "+", "+", "-", "-", "-", "-", "-"] {
    zoom(tab, key)
    expect findings(tab) == before and is_marker_in_the_open(tab)
  }
}

test "a zoom brings out a selected spot that has been dragged under the inspector" {
  set_time_limit(2m)
  tab = open_sky()
  select(tab, sun_dog)
  before = findings(tab)
  drag_sky(tab, sun_dog, Point { x: 1100.0, y: 400.0 })
  expect not is_marker_in_the_open(tab)
  zoom(tab, each("Zoom in", "Zoom out"))
  expect findings(tab) == before and is_marker_in_the_open(tab)
}

test "with the selected spot out of view, a zoom selects the middle" {
  set_time_limit(2m)
  tab = open_sky()
  select(tab, sun_dog)
  tab.click("Behind")
  for _ in 0..2 { zoom(tab, "Zoom in") }
  wait_for_reading(tab)
  expect title(tab) != "Sun dog" and middle_of(tab, ".marker").x.is_near(640.0, 1.0)
}

test "the wheel selects what it closes in on, even with another spot in view" {
  set_time_limit(2m)
  tab = open_sky()
  select(tab, Point { x: 660.0, y: 400.0 })
  for _ in 0..8 { tab.scroll_by("The sky", 0.0, -120.0) }
  expect middle_of(tab, ".marker").x.is_near(640.0, 1.0)
}

test "the inspector doesn't cover the zoom buttons in a window of middling width" {
  set_time_limit(2m)
  tab = open_sky()
  select(tab, sun_dog)
  for (width, height) in [(641, 800), (820, 1100), (980, 700)] {
    tab.resize(width, height)
    expect obstacles(tab, ".magnifier button") == []
    for button in ["Zoom in", "Zoom out", "Show all", "Zoom in"] { tab.click(button) }
    expect title(tab) == "Sun dog"
  }
}

// These sizes are on both sides of each one at which the layout changes.
test "in any window that shows them, the zoom buttons are on the screen and clear of all else" {
  set_time_limit(5m)
  tab = open_sky()
  if each(false, true) { select(tab, sun_dog) }
  if each(false, true) { tab.click("Mix clouds") }
  windows =
    windows_of([481, 640, 641, 768, 769, 980, 981, 1440, 1441], [360, 520, 521, 700, 701, 1100])
  expect faults_in(tab, windows, () => obstacles(tab, ".magnifier button")) == []
}
