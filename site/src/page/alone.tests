import test_tabs { BrowserTab, css, wait }
import ../light/vector
import ../helpers {
  behind, caption, green_at, let_rays_gather, on_screen, open_sky, progress_of, select, sun_dog,
  sunward, title,
}

with test_tabs

const halo = on_screen(sunward, -21.0, 10.0)
const halo_in_lake = on_screen(sunward, -18.0, -5.0)

fn open_lone_dogs() -> BrowserTab {
  tab = open_sky()
  select(tab, sun_dog)
  tab.click("Show alone")
  let_rays_gather()
  tab
}

fn shows_dogs_alone(tab: BrowserTab) -> Bool {
  green_at(tab, sun_dog) > 220 and green_at(tab, halo) < 70
}

test "the sun dogs alone leave the sun and the shore, and take the halo from the sky and the lake" {
  set_time_limit(2m)
  tab = open_sky()
  select(tab, sun_dog)
  scenery = [on_screen(sunward, 0.0, 20.0), on_screen(sunward, -70.0, 0.5)]
  (before, reflection) = (scenery.map(point => green_at(tab, point)), green_at(tab, halo_in_lake))
  expect not shows_dogs_alone(tab) and caption(tab) == ""
  tab.click("Show alone")
  expect green_at(tab, halo) < 70
  let_rays_gather()
  expect shows_dogs_alone(tab) and green_at(tab, halo_in_lake) < reflection - 30
  expect scenery.map(point => green_at(tab, point)) == before
  expect caption(tab).ends_with("Plates, 3-5 Other routes are included. Sharpening…")
  tab.click("Just this route")
  let_rays_gather()
  expect shows_dogs_alone(tab)
  expect caption(tab) == "Plates, 3-5 No other routes are included. Sharpening…"
}

test "the full sky goes on meanwhile, and comes back at once just as it would have been" {
  set_time_limit(3m)
  (tab, untouched) = (open_sky(), open_sky())
  for each_tab in [tab, untouched] { each_tab.click("South Pole") }
  let_rays_gather()
  click_both(tab, untouched)
  tab.click("Just this route")
  wait(100ms)
  expect progress_of(tab) == progress_of(untouched)
  expect tab.texts(css(".advice, .strands")) == untouched.texts(css(".advice, .strands"))
  points = List.filled_by(30, i => on_screen(sunward, 0.0, F64(2 * i)))
  full = points.map(point => green_at(untouched, point))
  expect points.map(point => green_at(tab, point)) != full
  tab.click("Show all light")
  expect points.map(point => green_at(tab, point)) == full and title(tab) == title(untouched)
}

fn click_both(tab: BrowserTab, other: BrowserTab) {
  for each_tab in [tab, other] { helpers.click_sky(each_tab, on_screen(sunward, 0.0, 34.5)) }
  let_rays_gather()
}

test "a light stays alone when the inspector closes, the sun moves or the clouds change" {
  set_time_limit(2m)
  tab = open_lone_dogs()
  tab.press("escape")
  expect title(tab) == "" and shows_dogs_alone(tab)
  tab.click("Mix clouds")
  tab.type("Tumbling prisms", "10")
  tab.type("Sun height", "40")
  let_rays_gather()
  expect green_at(tab, on_screen(sunward, 37.5, 40.0)) > 200
  expect green_at(tab, on_screen(sunward, 0.0, 17.0)) < 70
  tab.type("Plates", "0")
  let_rays_gather()
  expect green_at(tab, on_screen(sunward, 37.5, 40.0)) < 70
  expect caption(tab)
    == "Plates, 3-5 Other routes are included. This sky has none of that light so far."
}

test "Show me, Hunt for it, See it again and a reload each bring back the full sky" {
  set_time_limit(3m)
  tab = open_lone_dogs()
  match each("Show me", "Hunt for it: 22° halo", "See it again: Sun dog", "reload") {
    "reload" => {
      tab.reload()
      let_rays_gather()
    }
    "Show me" => {
      tab.click("Hint")
      expect shows_dogs_alone(tab)
      tab.click("Show me")
    }
    button => {
      tab.click("Field book")
      tab.click(button)
    }
  }

  tab.click("Sunward")
  expect caption(tab) == "" and green_at(tab, halo) > 130
}

test "on a phone, a shower has no sun dogs, and Enter on Show all light brings its rainbows" {
  set_time_limit(2m)
  tab = open_sky()
  tab.resize(390, 800)
  select(tab, sunward.lens(390.0, 800.0).point(vector.toward(25.6, 20.0)))
  tab.click("Show alone")
  expect title(tab) == "Sun dog" and caption(tab).contains("Plates, 3-5")
  tab.click("Close")
  tab.click("Passing shower")
  tab.click("Behind")
  let_rays_gather()
  expect caption(tab).contains("This sky has none of that light")
  bow = behind.lens(390.0, 800.0).point(vector.toward(180.0, 29.0))
  expect green_at(tab, bow) < 50
  tab.press_in("Show all light", "enter")
  expect green_at(tab, bow) > 110 and caption(tab) == "" and tab.is_focused("The sky")
}
