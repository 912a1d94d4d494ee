import test_tabs { css, wait }
import ../helpers {
  book_count, click_sky, drag_sky, is_at, let_rays_gather, middle, middle_of, on_screen, open_sky,
  row_button, rows, select, sun_dog, sunward, title, wait_for_reading,
}
import ../light/vector { toward }
import ../scene/camera { Camera, Point }

with test_tabs

test "selecting a sun dog shows a plate, with a ray through sides 3 and 5" {
  set_time_limit(2m)
  tab = open_sky()
  select(tab, sun_dog)
  expect title(tab) == "Sun dog"
  expect tab.texts(css(".source"))[0] is "Plates, 23° from the sun" | "Plates, 24° from the sun"
    | "Plates, 25° from the sun"
  expect tab.is_visible("It enters side 3 and leaves by side 5.")
  expect tab.texts(css(".face")) == ["3", "5"]
  expect tab.count(css(".facet")) == 8 and tab.count(css(".facet.met")) == 2
  expect tab.bounding_box(css("text", text: "sun")).x
    < tab.bounding_box(css("text", text: "you")).x - 50.0
  expect middle_of(tab, ".marker").x.is_near(sun_dog.x, 1.0)

  before = tab.attribute(css(".ray"), "d")
  tab.press_in("Turn the plate", "left")
  expect tab.attribute(css(".ray"), "d") != before
  tab.press("escape")
  expect title(tab) == "" and tab.count(css(".marker")) == 0 and tab.is_focused("The sky")
}

test "the halo that's drowned by a sun dog can be seen, but isn't named" {
  set_time_limit(2m)
  tab = open_sky()
  select(tab, sun_dog)
  tab.click(row_button(2))
  expect title(tab) == "Too faint to name" and tab.has_text(css(".source"), "Tumbling prisms")
  expect tab.texts(css(".face")) == ["3", "5"]
  expect not tab.has_text(css(".inspector"), "22° halo")
    and tab.count(css(".inspector .rarity")) == 0
  select(tab, on_screen(sunward, -21.0, 10.0))
  expect title(tab) == "22° halo" and tab.texts(css(".inspector .rarity")) == ["Common"]
}

test "rows that are too faint to name are told apart by their clouds and routes" {
  set_time_limit(2m)
  tab = open_sky()
  wait(200ms)
  select(tab, sun_dog)
  expect rows(tab) == ["Sun dog", "Too faint to name", "Too faint to name"]
  expect tab.texts(css(".strands .path")) == ["Tumbling prisms, 3-5", "Parry columns, 4-1-7"]
}

test "the glow inside the halo has a path and no name" {
  set_time_limit(2m)
  tab = open_sky()
  select(tab, on_screen(sunward, 8.0, 33.0))
  expect title(tab) == "Unrecognized light" and tab.count(css(".ray")) == 1
}

test "a reflection in the lake is the arc that it reflects" {
  set_time_limit(2m)
  tab = open_sky()
  select(tab, on_screen(sunward, -18.0, -5.0))
  expect title(tab) == "22° halo"
}

test "selecting a reflection brings its arc into view" {
  set_time_limit(2m)
  tab = open_sky()
  for _ in 0..21 { tab.press_in("The sky", "down") }
  select(tab, on_screen(Camera(0.0, -45.0, 104.0), 25.6, -20.0))
  expect title(tab) == "Sun dog" and tab.is_visible(css(".marker"))
}

test "a drag selects nothing, but zooming in does, and so does Enter" {
  set_time_limit(2m)
  tab = open_sky()
  drag_sky(tab, sun_dog, middle)
  expect title(tab) == ""
  for _ in 0..8 { tab.scroll_by("The sky", 0.0, -120.0) }
  wait_for_reading(tab)
  expect title(tab) == "Sun dog"
  tab.click("Close")
  tab.press_in("The sky", "enter")
  wait_for_reading(tab)
  expect title(tab) == "Sun dog"
}

test "a change of weather drops a selection, even one that's still being read" {
  set_time_limit(2m)
  tab = open_sky()
  click_sky(tab, sun_dog)
  expect title(tab) == "Gathering rays…"
  tab.click("Passing shower")
  let_rays_gather()
  expect title(tab) == ""
  select(tab, sun_dog)
  expect title(tab) == "Zero-order glow" and tab.count(css(".drop")) == 1
  tab.click("Diamond dust")
  tab.click("Passing shower")
  expect title(tab) == ""
}

test "the view turns to keep a selected spot out from under the inspector" {
  set_time_limit(2m)
  tab = open_sky()
  select(tab, on_screen(sunward, 70.0, 20.0))
  expect title(tab) == "Parhelic circle"
  before = tab.bounding_box(css(".marker"))
  expect not before.overlaps(tab.bounding_box(css(".inspector")))
  tab.click("Magnify this spot")
  expect tab.bounding_box(css(".marker")).width > 1.5 * before.width
    and title(tab) == "Parhelic circle"
}

test "wherever the viewer looks and clicks, the spot ends up in the open" {
  set_time_limit(4m)
  tab = open_sky()
  (width, height) = each((1280, 800), (360, 740))
  tab.resize(width, height)
  for (look, steps_down) in [("Overhead", 0), ("Sunward", 0), ("Sunward", 16)] {
    for (across, down) in [(0.1, 0.2), (0.95, 0.2), (0.02, 0.65), (0.98, 0.65)] {
      tab.click(look)
      for _ in 0..steps_down { tab.press_in("The sky", "down") }
      select(tab, Point { x: across * F64(width), y: down * F64(height) })
      expect tab.is_visible(css(".marker"))
      expect not tab.bounding_box(css(".marker")).overlaps(tab.bounding_box(css(".inspector")))
      tab.click("Close")
    }
  }
}

test "on a phone, the controls fit, and the spot stays above the inspector" {
  set_time_limit(2m)
  tab = open_sky()
  tab.resize(360, 740, pixel_ratio: 2.0)
  for part in [".dock", ".compass", "header"] {
    box = tab.bounding_box(css(part))
    expect box.x >= 0.0 and box.x + box.width <= 360.0 and not tab.overflows_horizontally(css(part))
  }

  select(tab, sunward.lens(360.0, 740.0).point(toward(25.6, 20.0)))
  expect title(tab) == "Sun dog"
  expect not tab.bounding_box(css(".marker")).overlaps(tab.bounding_box(css(".inspector")))
}

test "in a short window, the dock makes room for the inspector" {
  set_time_limit(2m)
  tab = open_sky()
  select(tab, sun_dog)
  tab.resize(1280, 600)
  expect not tab.bounding_box(css(".dock")).overlaps(tab.bounding_box(css(".inspector")))
}

test "in a window of middling width, a long inspector stops short of Hint" {
  set_time_limit(2m)
  tab = open_sky()
  select(tab, on_screen(sunward, 36.0, 20.0))
  for (width, height) in [(700, 800), (1024, 768)] {
    tab.resize(width, height)
    expect not tab.bounding_box("Hint").overlaps(tab.bounding_box(css(".inspector")))
  }
}

test "a sky of nothing but plates gives its sun dog nearly all of the light" {
  set_time_limit(2m)
  tab = open_sky()
  tab.click("Field book")
  tab.click("Hunt for it: Kern arc")
  select(tab, on_screen(Camera(0.0, 20.0, 104.0), 22.7, 6.0))
  expect tab.texts(css(".strands button")) is ["Sun dog 99%"] | ["Sun dog 100%"]
}

test "an answer that comes after the inspector is closed doesn't open it again" {
  set_time_limit(3m)
  tab = open_sky()
  for delay in [5ms, 10ms, 15ms] {
    click_sky(tab, sun_dog)
    wait(delay)
    tab.press("escape")
    wait(20ms)
    expect title(tab) == ""
  }
}

test "Space selects the middle of the window" {
  set_time_limit(2m)
  tab = open_sky()
  drag_sky(tab, sun_dog, middle)
  tab.press_in("The sky", "space")
  wait_for_reading(tab)
  expect title(tab) == "Sun dog" and is_at(tab, ".marker", middle) and book_count(tab) == "1/32"
}
