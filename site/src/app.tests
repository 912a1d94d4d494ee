import test_tabs { css, wait }
import ./helpers { drag_sky, green_at, on_screen, open_sky, sunward }
import ./scene/camera { Camera, Point }

with test_tabs

// Under a sun at 20°, a sun dog begins 24.7° along the horizon from it.
const sun_dog = on_screen(sunward, 25.6, 20.0)

test "the page opens on a halo with sun dogs, and the sky is dark inside it" {
  tab = open_sky()
  expect green_at(tab, sun_dog) > 220
  expect green_at(tab, on_screen(sunward, 18.0, 37.5)) > 130
  expect green_at(tab, on_screen(sunward, 10.0, 34.0)) < 90
}

test "the sky follows a drag, and the wheel magnifies it" {
  tab = open_sky()
  goal = Point { x: 640.0, y: 400.0 }
  expect green_at(tab, goal) < 120
  drag_sky(tab, sun_dog, goal)
  expect green_at(tab, goal) > 220
  beyond = Point { x: 640.0, y: 415.0 }
  expect green_at(tab, beyond) < 200
  for _ in 0..8 { tab.scroll_by("The sky", 0.0, -120.0) }
  expect green_at(tab, goal) > 220 and green_at(tab, beyond) > 220
}

test "the buttons turn the view, and the keys turn it too" {
  tab = open_sky()
  tab.click("Whole sky")
  expect green_at(tab, on_screen(Camera(0.0, 90.0, 200.0), 26.0, 20.0)) > 220
  expect tab.is_disabled("Zoom out")
  tab.click("Behind")
  expect green_at(tab, sun_dog) < 180
  tab.click("Sunward")
  for _ in 0..3 { tab.press_in("The sky", "right") }
  tab.press("up")
  expect green_at(tab, on_screen(Camera(10.4, 29.5, 104.0), 25.6, 20.0)) > 220
}
