import test_tabs { BrowserTab, css }
import ../helpers { open_sky, select, sunward, title }
import ../light/vector { toward }

with test_tabs

fn select_left_sun_dog(tab: BrowserTab) {
  sky = tab.bounding_box("The sky")
  select(tab, sunward.lens(sky.width, sky.height).point(toward(-25.6, 20.0)))
  expect title(tab) == "Sun dog"
}

// Drags a knob that's `share` of the way along its slider to the right, a pixel at a time, and
// gives each value that it takes.
fn drag_knob(tab: BrowserTab, slider: Str, share: F64, pixels: Int) -> List<Text> {
  box = tab.bounding_box(slider)
  (x, y) = (8.0 + share * (box.width - 16.0), box.height / 2.0)
  tab.point_at(slider, x, y)
  tab.pointer_down()
  var values = [tab.value(slider)].list()
  for step in 1..=pixels {
    tab.point_at("The sky", box.x + x + F64(step), box.y + y)
    if values.last() != tab.value(slider) { values.push(tab.value(slider)) }
  }

  tab.pointer_up()
  values
}

test "Plates follows a drag that ends the selection" {
  set_time_limit(2m)
  tab = open_sky()
  select_left_sun_dog(tab)
  tab.click("Mix clouds")
  expect drag_knob(tab, "Plates", 0.3, 27) == ["3", "4", "5"]
  expect tab.count(css(".inspector, .marker")) == 0
}

test "in a laptop's window, the sun rises steadily under a drag that ends the selection" {
  set_time_limit(2m)
  tab = open_sky()
  tab.resize(1366, 650)
  select_left_sun_dog(tab)
  heights = drag_knob(tab, "Sun height", 19.0 / 89.0, 20).filter_map(value => value.to_float())
  expect heights == heights.sorted() and heights[0] == 20.0
  expect 23.5 <= heights[heights.size - 1] <= 24.5
  expect tab.count(css(".inspector, .marker")) == 0
}
