import test_tabs { BrowserTab, css, wait }
import ./helpers {
  behind, clear_the_sky, drag_sky, green_at, let_rays_gather, on_screen, open_sky, reload_with,
  select, shoreline, sun_dog, sunward, title,
}
import ./scene/camera { Camera, Point }

with test_tabs

test "the page opens on a halo with sun dogs, and the sky is dark inside it" {
  set_time_limit(2m)
  tab = open_sky()
  expect green_at(tab, sun_dog) > 220
  expect green_at(tab, on_screen(sunward, 18.0, 37.5)) > 130
  expect green_at(tab, on_screen(sunward, 10.0, 34.0)) < 90
}

test "the sky follows a drag, and the wheel magnifies it" {
  set_time_limit(2m)
  tab = open_sky()
  goal = Point { x: 640.0, y: 400.0 }
  expect green_at(tab, goal) < 120
  drag_sky(tab, sun_dog, goal)
  expect green_at(tab, goal) > 220
  beyond = Point { x: 640.0, y: 415.0 }
  expect green_at(tab, beyond) < 200
  for _ in 0..8 { tab.scroll_by("The sky", 0.0, -120.0) }
  expect green_at(tab, goal) > 220 and green_at(tab, beyond) > 220
}

test "the buttons turn the view, and the keys turn it too" {
  set_time_limit(2m)
  tab = open_sky()
  tab.click("Whole sky")
  expect green_at(tab, on_screen(Camera(0.0, 78.0, 216.0), 26.0, 20.0)) > 220
  expect tab.is_disabled("Zoom out")
  tab.click("Behind")
  expect green_at(tab, sun_dog) < 180
  tab.click("Sunward")
  for _ in 0..3 { tab.press_in("The sky", "right") }
  tab.press("up")
  expect green_at(tab, on_screen(Camera(10.4, 29.5, 104.0), 25.6, 20.0)) > 220
}

test "raising the sun takes the sun dogs up with it, and out from the halo" {
  set_time_limit(2m)
  tab = open_sky()
  higher_dog = on_screen(sunward, 37.5, 40.0)
  expect green_at(tab, higher_dog) < 150
  tab.type("Sun height", "40")
  let_rays_gather()
  expect tab.texts(css(".height")) == ["40°"] and tab.count(css(".days [aria-pressed=true]")) == 0
  expect green_at(tab, higher_dog) > 200 and green_at(tab, sun_dog) < 180
}

test "dragging the sun moves it, and leaves the shore where it was" {
  set_time_limit(2m)
  tab = open_sky()
  goal = on_screen(sunward, -30.0, 45.0)
  before = shoreline(tab)
  expect Set.of(before).size > 1
  drag_sky(tab, on_screen(sunward, 0.0, 20.0), goal)
  expect tab.value("Sun height") == "45"
  expect green_at(tab, goal) == 253 and shoreline(tab) == before

  drag_sky(tab, goal, on_screen(sunward, -30.0, -5.0))
  expect tab.value("Sun height") == "1"
}

test "the hills are blue by day, and lose their blue at sunset" {
  set_time_limit(2m)
  tab = open_sky()
  hill = on_screen(sunward, -70.0, 0.5)
  by_day = tab.color_at(css("#sky"), hill.x, hill.y)
  tab.type("Sun height", "2")
  at_sunset = tab.color_at(css("#sky"), hill.x, hill.y)
  expect by_day.b > 2 * by_day.r and at_sunset.b < at_sunset.r < 50
}

test "the keys can move the sun along the shore" {
  set_time_limit(2m)
  tab = open_sky()
  before = shoreline(tab)
  for _ in 0..6 { tab.press_in("The sky", "shift+left") }
  expect green_at(tab, on_screen(sunward, -30.0, 20.0)) == 253 and shoreline(tab) == before
}

test "wherever a drag takes the sun, the keyboard can take it too" {
  set_time_limit(2m)
  (steps, height) = each((-12, 5.0), (3, 60.0), (13, 30.0))
  (dragged, typed) = (open_sky(), open_sky())
  drag_sky(dragged, on_screen(sunward, 0.0, 20.0), on_screen(sunward, 5.0 * F64(steps), height))
  typed.type("Sun height", "{height}")
  for _ in 0..steps.abs() {
    typed.press_in("The sky", if steps < 0 { "shift+left" } else { "shift+right" })
  }

  (wanted, got) = (dragged.bounding_box(css(".grip")), typed.bounding_box(css(".grip")))
  expect got.x.is_near(wanted.x, 1.0) and got.y.is_near(wanted.y, 1.0)
  expect shoreline(typed) == shoreline(dragged)
}

test "neither a pinch that begins on the sun nor an interrupted touch moves it" {
  set_time_limit(2m)
  tab = open_sky()
  sun = on_screen(sunward, 0.0, 20.0)
  tab.finger_down("The sky", sun.x, sun.y)
  tab.cancel_touch()
  tab.point_at("The sky", 500.0, 200.0)
  tab.finger_down("The sky", sun.x, sun.y)
  tab.finger_down("The sky", sun.x + 40.0, sun.y, finger: 2)
  tab.finger_move("The sky", sun.x - 400.0, sun.y - 100.0)
  expect tab.value("Sun height") == "20" and tab.is_disabled("Zoom in")
}

test "a shower has a rainbow behind the viewer" {
  set_time_limit(2m)
  tab = open_sky()
  tab.click("Passing shower")
  tab.click("Behind")
  let_rays_gather()
  expect green_at(tab, on_screen(behind, 180.0, 29.0))
    > green_at(tab, on_screen(behind, 180.0, 34.0)) + 60
}

test "with every cloud taken away, nothing glows" {
  set_time_limit(2m)
  tab = open_sky()
  clear_the_sky(tab)
  tab.click("Mix clouds")
  let_rays_gather()
  tab.click("Behind")
  away = green_at(tab, sun_dog)
  tab.click("Sunward")
  expect green_at(tab, sun_dog) == away
  expect tab.is_visible("With no ice or rain to bend the light, there are no halos.")
  select(tab, sun_dog)
  expect title(tab) == "Empty sky"
}

test "gusts smear the sun dogs up and down" {
  set_time_limit(2m)
  tab = open_sky()
  above = on_screen(sunward, 26.5, 24.0)
  still = green_at(tab, above)
  tab.click("Mix clouds")
  tab.type("Gusts", "8")
  let_rays_gather()
  expect green_at(tab, above) > still + 30
}

test "a pinch near the edge keeps the glow between the fingers" {
  set_time_limit(2m)
  tab = open_sky()
  drag_sky(tab, sun_dog, Point { x: 1000.0, y: 400.0 })
  tab.finger_down("The sky", 980.0, 400.0)
  tab.finger_down("The sky", 1020.0, 400.0, finger: 2)
  tab.finger_move("The sky", 900.0, 400.0)
  tab.finger_move("The sky", 1100.0, 400.0, finger: 2)
  expect green_at(tab, Point { x: 1000.0, y: 400.0 }) > 240
}

test "the view glides to where it's sent, unless a key interrupts it" {
  set_time_limit(2m)
  tab = open_sky()
  clear_the_sky(tab)
  tab.click("Mix clouds")
  tab.set_reduced_motion(false)
  tab.set_frame_rate(10)
  start = tab.bounding_box(css(".grip"))
  tab.click("Overhead")
  wait(400ms)
  tab.press_in("The sky", "left")
  stopped = tab.bounding_box(css(".grip"))
  expect stopped.y > start.y + 20.0
  wait(1s)
  expect tab.bounding_box(css(".grip")) == stopped
  tab.click("Sunward")
  wait(1200ms)
  expect tab.bounding_box(css(".grip")) == start
}

// When a control goes, the page as a whole gets the focus unless something better is given it.
test "no button loses the keyboard's place when it's pressed" {
  set_time_limit(3m)
  tab = open_sky()
  reload_with(tab, "spoiled")
  select(tab, sun_dog)
  var lost = List<Text>()
  for button in [
    "Magnify this spot",
    "Show alone",
    "Just this route",
    "Show all light",
    "Close",
    "OK",
    "Hint",
    "Show me",
    "Sunward",
    "Overhead",
    "Behind",
    "Names",
    "Whole sky",
    "Zoom in",
    "Zoom out",
    "Zoom in",
    "Show all",
    "Copy link",
    "Field book",
    "Close the book",
    "Field book",
    "See it again: Sun dog",
    "Field book",
    "Hunt for it: Kern arc",
    "Odd rings",
    "Mix clouds",
    "Mix clouds",
  ] {
    tab.press_in(button, "enter")
    if tab.count(css("main :focus")) == 0 { lost.push(button) }
  }

  expect lost == []
}
