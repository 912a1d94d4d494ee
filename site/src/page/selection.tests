import sim { always }
import test_tabs { BrowserTab, becomes_true, css, wait }
import ../helpers {
  behind, book_count, bring_thin_rain, click_sky, let_rays_gather, on_screen, open_sky, progress_of,
  row_button, rows, select, sun_dog, sunward, title,
}
import ../scene/camera { Point }

with test_tabs

// After 60,000 rays its brightness is 0.126 by luck, and in the end it's 0.091.
test "an arc that's too faint isn't named by a lucky first reading" {
  set_time_limit(3m)
  tab = open_sky()
  bring_thin_rain(tab, 2)
  click_sky(tab, on_screen(behind, 178.15, 12.68))
  always(
    () => not rows(tab).has("Secondary rainbow"),
    () => {
      expect becomes_true(1s, () => title(tab) == "Too faint to name")
    },
  )
  expect book_count(tab) == "0/32"
}

// Its brightness stays near 0.14, which is over the usual limit and under the early one.
pub fn open_waiting_bow() -> BrowserTab {
  tab = open_sky()
  bring_thin_rain(tab, 3)
  expect becomes_true(1s, () => progress_of(tab) == "240,000 rays, and counting")
  click_sky(tab, on_screen(behind, 178.0, 12.5))
  expect becomes_true(50ms, () => not rows(tab).is_empty())
  expect title(tab) == "Gathering rays…" and rows(tab) == ["Gathering rays…", "Unrecognized light"]
  tab
}

const first_fair_reading = "3,040,000 rays, and counting"

test "an arc that's waiting is named and collected at 3 million rays, with the same ray" {
  set_time_limit(3m)
  tab = open_waiting_bow()
  ray = tab.attribute(css(".ray"), "d")
  always(
    () => title(tab) == "Gathering rays…" and book_count(tab) == "0/32",
    () => {
      expect becomes_true(1s, () => progress_of(tab) == first_fair_reading)
    },
  )
  wait(10ms)
  expect title(tab) == "Secondary rainbow" and book_count(tab) == "1/32"
  expect tab.is_visible("New in your field book") and tab.attribute(css(".ray"), "d") == ray
}

test "a change of weather ends the wait, and nothing is collected" {
  set_time_limit(3m)
  tab = open_waiting_bow()
  tab.click("Diamond dust")
  expect becomes_true(1s, () => progress_of(tab) == first_fair_reading)
  let_rays_gather()
  expect title(tab) == "" and book_count(tab) == "0/32"
}

test "an arc isn't collected at the end of its wait if another row has been chosen" {
  set_time_limit(3m)
  tab = open_waiting_bow()
  tab.click(row_button(2))
  expect becomes_true(1s, () => rows(tab) == ["Secondary rainbow", "Unrecognized light"])
  expect title(tab) == "Unrecognized light" and book_count(tab) == "0/32"
  tab.click(row_button(1))
  expect title(tab) == "Secondary rainbow" and book_count(tab) == "1/32"
}

// Selects a spot in the opening sky, and has it read from the first batch of rays.
fn select_at_once(point: Point) -> BrowserTab {
  tab = open_sky()
  tab.click("Passing shower")
  let_rays_gather()
  tab.click("Diamond dust")
  tab.click("Sunward")
  select(tab, point)
  expect progress_of(tab) == "60,000 rays, and counting"
  tab
}

test "a bright arc is named and collected from the first rays" {
  set_time_limit(2m)
  tab = select_at_once(sun_dog)
  expect title(tab) == "Sun dog" and book_count(tab) == "1/32"
}

// At first the parhelic circle has 22.4% of the light here.
test "an arc doesn't wait for another at its spot, and isn't disturbed by that one's verdict" {
  set_time_limit(3m)
  tab = select_at_once(on_screen(sunward, 31.0, 20.0))
  expect rows(tab)[..2] == ["Sun dog", "Gathering rays…"] and book_count(tab) == "1/32"
  ray = tab.attribute(css(".ray"), "d")
  expect becomes_true(1s, () => rows(tab)[..2] == ["Sun dog", "Parhelic circle"])
  expect title(tab) == "Sun dog" and tab.attribute(css(".ray"), "d") == ray
  expect tab.is_visible("New in your field book") and book_count(tab) == "1/32"
}

test "a lower row that's chosen while it waits is collected once it's named" {
  set_time_limit(3m)
  tab = select_at_once(on_screen(sunward, 31.0, 20.0))
  tab.click(row_button(2))
  expect title(tab) == "Gathering rays…" and book_count(tab) == "1/32"
  expect becomes_true(1s, () => title(tab) == "Parhelic circle")
  expect book_count(tab) == "2/32"
}
