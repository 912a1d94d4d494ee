import sim { always }
import test_tabs { BrowserTab, becomes_true, css, wait }
import ../light/vector
import ../helpers {
  behind, book_count, caption, chosen_rows, rows, green_at, let_rays_gather, on_screen, open_sky,
  progress_of, select, sun_dog, sunward, title,
}

with test_tabs

const halo = on_screen(sunward, -21.0, 10.0)
const halo_in_lake = on_screen(sunward, -18.0, -5.0)

fn open_lone_dogs() -> BrowserTab {
  tab = open_sky()
  select(tab, sun_dog)
  tab.click("Show alone")
  let_rays_gather()
  tab
}

fn shows_dogs_alone(tab: BrowserTab) -> Bool {
  green_at(tab, sun_dog) > 220 and green_at(tab, halo) < 70
}

test "the sun dogs alone leave the sun and the shore, and take the halo from the sky and the lake" {
  set_time_limit(2m)
  tab = open_sky()
  select(tab, sun_dog)
  scenery = [on_screen(sunward, 0.0, 20.0), on_screen(sunward, -70.0, 0.5)]
  (before, reflection) = (scenery.map(point => green_at(tab, point)), green_at(tab, halo_in_lake))
  expect not shows_dogs_alone(tab) and caption(tab) == ""
  tab.click("Show alone")
  expect green_at(tab, halo) < 70
  let_rays_gather()
  expect shows_dogs_alone(tab) and green_at(tab, halo_in_lake) < reflection - 30
  expect scenery.map(point => green_at(tab, point)) == before
  expect caption(tab) == "Sun dog · Plates, 3-5 Other routes included. Sharpening…"
  tab.click("Just this route")
  let_rays_gather()
  expect shows_dogs_alone(tab)
  expect caption(tab) == "Plates, 3-5 No other routes included. Sharpening…"
}

test "the full sky goes on meanwhile, and comes back at once just as it would have been" {
  set_time_limit(3m)
  (tab, untouched) = (open_sky(), open_sky())
  for each_tab in [tab, untouched] { each_tab.click("South Pole") }
  let_rays_gather()
  click_both(tab, untouched)
  tab.click("Just this route")
  wait(100ms)
  expect progress_of(tab) == progress_of(untouched)
  expect tab.texts(css(".advice, .strands")) == untouched.texts(css(".advice, .strands"))
  points = List.filled_by(30, i => on_screen(sunward, 0.0, F64(2 * i)))
  full = points.map(point => green_at(untouched, point))
  expect points.map(point => green_at(tab, point)) != full
  tab.click("Show all light")
  expect points.map(point => green_at(tab, point)) == full and title(tab) == title(untouched)
}

fn click_both(tab: BrowserTab, other: BrowserTab) {
  for each_tab in [tab, other] { helpers.click_sky(each_tab, on_screen(sunward, 0.0, 34.5)) }
  let_rays_gather()
}

test "a light stays alone when the inspector closes, the sun moves or the clouds change" {
  set_time_limit(2m)
  tab = open_lone_dogs()
  tab.press("escape")
  expect title(tab) == "" and shows_dogs_alone(tab)
  tab.click("Mix clouds")
  tab.type("Tumbling prisms", "10")
  tab.type("Sun height", "40")
  let_rays_gather()
  expect green_at(tab, on_screen(sunward, 37.5, 40.0)) > 200
  expect green_at(tab, on_screen(sunward, 0.0, 17.0)) < 70
  tab.type("Plates", "0")
  let_rays_gather()
  expect green_at(tab, on_screen(sunward, 37.5, 40.0)) < 70
  expect caption(tab)
    == "Plates, 3-5 Other routes included. This sky has none of that light so far."
}

test "Show me, Hunt for it, See it again and a reload each bring back the full sky" {
  set_time_limit(3m)
  tab = open_lone_dogs()
  match each("Show me", "Hunt for it: 22° halo", "See it again: Sun dog", "reload") {
    "reload" => {
      tab.reload()
      let_rays_gather()
    }
    "Show me" => {
      tab.click("Hint")
      expect shows_dogs_alone(tab)
      tab.click("Show me")
    }
    button => {
      tab.click("Field book")
      tab.click(button)
    }
  }

  tab.click("Sunward")
  expect caption(tab) == "" and green_at(tab, halo) > 130
}

test "on a phone, a shower has no sun dogs, and Enter on Show all light brings its rainbows" {
  set_time_limit(2m)
  tab = open_sky()
  tab.resize(390, 800)
  select(tab, sunward.lens(390.0, 800.0).point(vector.toward(25.6, 20.0)))
  tab.click("Show alone")
  expect title(tab) == "Sun dog" and caption(tab).contains("Plates, 3-5")
  tab.click("Close")
  tab.click("Passing shower")
  tab.click("Behind")
  let_rays_gather()
  expect caption(tab).contains("This sky has none of that light")
  bow = behind.lens(390.0, 800.0).point(vector.toward(180.0, 29.0))
  expect green_at(tab, bow) < 50
  tab.press_in("Show all light", "enter")
  expect green_at(tab, bow) > 110 and caption(tab) == "" and tab.is_focused("The sky")
}

test "where the lone light isn't, nothing is chosen or collected until the viewer chooses a row" {
  set_time_limit(2m)
  tab = open_lone_dogs()
  select(tab, halo)
  expect title(tab) == "None of this light yet" and rows(tab)[0] == "22° halo"
  expect chosen_rows(tab) == [] and book_count(tab) == "1/32" and not tab.is_visible("Show alone")
  tab.press_in(css(".strands button:nth-child(1)"), "enter")
  let_rays_gather()
  expect title(tab) == "22° halo" and book_count(tab) == "2/32"
  expect tab.is_focused(css(".strands button:nth-child(1)"))
  expect caption(tab).contains("Tumbling prisms, 3-5 Other routes included.")
  expect green_at(tab, halo) > 130 and green_at(tab, sun_dog) < 200
}

test "Show all light collects nothing from a spot that has no chosen row" {
  set_time_limit(2m)
  tab = open_lone_dogs()
  select(tab, halo)
  before = tab.texts(css(".strands button"))
  tab.click("Show all light")
  let_rays_gather()
  expect title(tab) == "No row is chosen" and tab.texts(css(".strands button")) == before
  expect book_count(tab) == "1/32"
  tab.click(css(".strands button:nth-child(1)"))
  expect title(tab) == "22° halo" and book_count(tab) == "2/32" and caption(tab) == ""
}

test "the lone light's row is chosen however small it is, and the brighter row isn't collected" {
  set_time_limit(2m)
  tab = open_sky()
  select(tab, on_screen(sunward, 8.0, 33.0))
  tab.click("Show alone")
  select(tab, sun_dog)
  expect title(tab) == "Unrecognized light" and chosen_rows(tab) == ["Unrecognized light <1%"]
  expect rows(tab)[0] == "Sun dog" and book_count(tab) == "0/32"
}

test "a route's row gets a ray of that route, and only another row ends the single route" {
  set_time_limit(2m)
  tab = open_sky()
  select(tab, on_screen(sunward, 8.0, 33.0))
  tab.click("Just this route")
  (origin, journey) = (tab.texts(css(".origin")), tab.texts(css(".journey span")))
  for (bearing, height) in [(-10.0, 30.0), (12.0, 10.0), (25.6, 20.0)] {
    select(tab, on_screen(sunward, bearing, height))
    expect becomes_true(1s, () => title(tab) == "Unrecognized light")
    expect tab.texts(css(".journey span")) == journey
  }

  tab.click(css(".strands [aria-pressed=true]"))
  expect tab.texts(css(".origin")) == origin and caption(tab).contains("No other routes")
  tab.click(css(".strands button:nth-child(1)"))
  expect caption(tab).contains("Plates, 3-5 Other routes included.")
}

test "a light that reaches a spot only after it's read gets its row then, and the others stay" {
  set_time_limit(3m)
  tab = open_sky()
  select(tab, halo)
  tab.click("Show alone")
  tab.type("Sun height", "21")
  select(tab, on_screen(sunward, 49.0, 21.0))
  before = tab.texts(css(".strands button"))
  expect title(tab) == "None of this light yet"
  expect becomes_true(1s, () => title(tab) == "Too faint to name")
  expect tab.texts(css(".strands button"))
    == before + ["Too faint to name Tumbling prisms, 3-5 <1%"]
  expect book_count(tab) == "1/32"
}

test "a lone arc that's waiting for its name keeps its route, and is collected when it's named" {
  set_time_limit(3m)
  tab = selection.open_waiting_bow()
  tab.click("Just this route")
  always(
    () => caption(tab).starts_with("Rain, 2 bounces No other routes"),
    () => {
      expect becomes_true(1s, () => title(tab) == "Secondary rainbow")
    },
  )
  expect book_count(tab) == "1/32"
}

test "only the whole arc keeps its label and its name, and a new book takes both" {
  set_time_limit(2m)
  tab = open_sky()
  for point in [halo, sun_dog] { select(tab, point) }
  expect tab.texts(css(".label")) == ["22° halo", "Sun dog"]
  tab.click("Just this route")
  expect tab.texts(css(".label")) == [] and not caption(tab).contains("Sun dog")
  tab.click("Show alone")
  tab.click("Close")
  expect tab.texts(css(".label")) == ["Sun dog"] and caption(tab).starts_with("Sun dog")
  tab.click("Field book")
  for button in ["Start a new book", "Erase", "Close the book"] { tab.click(button) }
  expect tab.texts(css(".label")) == [] and caption(tab).starts_with("Plates, 3-5")
}

test "the circumzenithal arc and its name go when the sun is too high for it, and come back" {
  set_time_limit(8m)
  tab = open_sky()
  smile = on_screen(sunward, 0.0, 66.5)
  select(tab, on_screen(sunward, 0.0, 65.7))
  expect title(tab) == "Circumzenithal arc"
  tab.click("Show alone")
  tab.type("Sun height", "40")
  let_rays_gather()
  none_here = "Plates, 1-3 Other routes included. This sky has none of that light"
  expect caption(tab) == "{none_here} so far."
  expect becomes_true(3s, () => caption(tab) == "{none_here}.")
  for height in 46..66 {
    expect green_at(tab, on_screen(sunward, 0.0, F64(height))) < 40
  }

  expect green_at(tab, smile) < 40
  tab.type("Sun height", "20")
  let_rays_gather()
  expect green_at(tab, smile) > 150 and caption(tab).starts_with("Circumzenithal arc · Plates, 1-3")
}
