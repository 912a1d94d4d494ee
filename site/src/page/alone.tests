import sim { always }
import test_tabs { BrowserTab, becomes_true, css, wait }
import ../light/vector
import ../helpers {
  Look, behind, book_count, caption, choose_row, chosen_rows, click_sky, erase_book, finish_sky,
  finished, green_at, let_rays_gather, middle, on_screen, open_finished_sky, open_sky, progress_of,
  reads, row_button, rows, select, select_spot, sun_dog, sunward, title,
}
import ./selection

with test_tabs

const halo = on_screen(sunward, -21.0, 10.0)
const halo_in_lake = on_screen(sunward, -18.0, -5.0)

fn open_lone_dogs() -> BrowserTab {
  tab = open_sky()
  select(tab, sun_dog)
  tab.click("Show alone")
  let_rays_gather()
  tab
}

fn shows_dogs_alone(tab: BrowserTab) -> Bool {
  green_at(tab, sun_dog) > 220 and green_at(tab, halo) < 70
}

test "the sun dogs alone leave the sun and the shore, and take the halo from the sky and the lake" {
  set_time_limit(2m)
  tab = open_sky()
  select(tab, sun_dog)
  scenery = [on_screen(sunward, 0.0, 20.0), on_screen(sunward, -70.0, 0.5)]
  (before, reflection) = (scenery.map(point => green_at(tab, point)), green_at(tab, halo_in_lake))
  expect not shows_dogs_alone(tab) and caption(tab) == ""
  tab.click("Show alone")
  expect green_at(tab, halo) < 70
  let_rays_gather()
  expect shows_dogs_alone(tab) and green_at(tab, halo_in_lake) < reflection - 30
  expect scenery.map(point => green_at(tab, point)) == before
  expect caption(tab) == "Sun dog · Plates, 3-5 Other routes included. Sharpening…"
  tab.click("Just this route")
  let_rays_gather()
  expect shows_dogs_alone(tab)
  expect caption(tab) == "Plates, 3-5 No other routes included. Sharpening…"
}

test "the full sky goes on meanwhile, and comes back at once just as it would have been" {
  set_time_limit(3m)
  (tab, untouched) = (open_sky(), open_sky())
  for each_tab in [tab, untouched] { each_tab.click("South Pole") }
  let_rays_gather()
  click_both(tab, untouched)
  tab.click("Just this route")
  wait(100ms)
  expect progress_of(tab) == progress_of(untouched)
  expect tab.texts(css(".advice, .strands")) == untouched.texts(css(".advice, .strands"))
  points = List.filled_by(30, i => on_screen(sunward, 0.0, F64(2 * i)))
  full = points.map(point => green_at(untouched, point))
  expect points.map(point => green_at(tab, point)) != full
  tab.click("Show all light")
  expect points.map(point => green_at(tab, point)) == full and title(tab) == title(untouched)
}

fn click_both(tab: BrowserTab, other: BrowserTab) {
  for each_tab in [tab, other] { click_sky(each_tab, on_screen(sunward, 0.0, 34.5)) }
  let_rays_gather()
}

test "a light stays alone when the inspector closes, the sun moves or the clouds change" {
  set_time_limit(2m)
  tab = open_lone_dogs()
  tab.press("escape")
  expect title(tab) == "" and shows_dogs_alone(tab)
  tab.click("Mix clouds")
  tab.type("Tumbling prisms", "10")
  tab.type("Sun height", "40")
  let_rays_gather()
  expect green_at(tab, on_screen(sunward, 37.5, 40.0)) > 200
  expect green_at(tab, on_screen(sunward, 0.0, 17.0)) < 70
  tab.type("Plates", "0")
  let_rays_gather()
  expect green_at(tab, on_screen(sunward, 37.5, 40.0)) < 70
  expect caption(tab)
    == "Plates, 3-5 Other routes included. This sky has none of that light so far."
}

test "Show me, Hunt for it, See it again and a reload each bring back the full sky" {
  set_time_limit(3m)
  tab = open_lone_dogs()
  match each("Show me", "Hunt for it: 22° halo", "See it again: Sun dog", "reload") {
    "reload" => {
      tab.reload()
      let_rays_gather()
    }
    "Show me" => {
      tab.click("Hint")
      expect shows_dogs_alone(tab)
      tab.click("Show me")
    }
    button => {
      tab.click("Field book")
      tab.click(button)
    }
  }

  tab.click("Sunward")
  expect caption(tab) == "" and green_at(tab, halo) > 130
}

test "on a phone, a shower has no sun dogs, and Enter on Show all light brings its rainbows" {
  set_time_limit(2m)
  tab = open_sky()
  tab.resize(390, 800)
  select(tab, sunward.lens(390.0, 800.0).point(vector.toward(25.6, 20.0)))
  tab.click("Show alone")
  expect title(tab) == "Sun dog" and caption(tab).contains("Plates, 3-5")
  tab.click("Close")
  tab.click("Passing shower")
  tab.click("Behind")
  let_rays_gather()
  expect caption(tab).contains("This sky has none of that light")
  bow = behind.lens(390.0, 800.0).point(vector.toward(180.0, 29.0))
  expect green_at(tab, bow) < 50
  tab.press_in("Show all light", "enter")
  expect green_at(tab, bow) > 110 and caption(tab) == "" and tab.is_focused("The sky")
}

test "where the lone light isn't, nothing is chosen or collected until the viewer chooses a row" {
  set_time_limit(2m)
  tab = open_lone_dogs()
  select(tab, halo)
  expect title(tab) == "None of this light yet" and rows(tab)[0] == "22° halo"
  expect chosen_rows(tab) == [] and book_count(tab) == "1/32" and not tab.is_visible("Show alone")
  tab.press_in(row_button(1), "enter")
  let_rays_gather()
  expect title(tab) == "22° halo" and book_count(tab) == "2/32"
  expect tab.is_focused(row_button(1))
  expect caption(tab).contains("Tumbling prisms, 3-5 Other routes included.")
  expect green_at(tab, halo) > 130 and green_at(tab, sun_dog) < 200
}

test "Show all light collects nothing from a spot that has no chosen row" {
  set_time_limit(2m)
  tab = open_lone_dogs()
  select(tab, halo)
  before = tab.texts(css(".strands button"))
  tab.click("Show all light")
  let_rays_gather()
  expect title(tab) == "No row is chosen" and tab.texts(css(".strands button")) == before
  expect book_count(tab) == "1/32"
  tab.click(row_button(1))
  expect title(tab) == "22° halo" and book_count(tab) == "2/32" and caption(tab) == ""
}

test "the lone light's row is chosen however small it is, and the brighter row isn't collected" {
  set_time_limit(2m)
  tab = open_sky()
  select(tab, on_screen(sunward, 8.0, 33.0))
  tab.click("Show alone")
  select(tab, sun_dog)
  expect title(tab) == "Unrecognized light" and chosen_rows(tab) == ["Unrecognized light <1%"]
  expect rows(tab)[0] == "Sun dog" and book_count(tab) == "0/32"
}

test "a route's row gets a ray of that route, and only another row ends the single route" {
  set_time_limit(2m)
  tab = open_sky()
  select(tab, on_screen(sunward, 8.0, 33.0))
  tab.click("Just this route")
  (origin, journey) = (tab.texts(css(".origin")), tab.texts(css(".journey span")))
  for (bearing, height) in [(-10.0, 30.0), (12.0, 10.0), (25.6, 20.0)] {
    select(tab, on_screen(sunward, bearing, height))
    expect becomes_true(1s, () => title(tab) == "Unrecognized light")
    expect tab.texts(css(".journey span")) == journey
  }

  tab.click(css(".strands [aria-pressed=true]"))
  expect tab.texts(css(".origin")) == origin and caption(tab).contains("No other routes")
  tab.click(row_button(1))
  expect caption(tab).contains("Plates, 3-5 Other routes included.")
}

test "a light that reaches a spot only after it's read gets its row then, and the others stay" {
  set_time_limit(3m)
  tab = open_sky()
  select(tab, halo)
  tab.click("Show alone")
  tab.type("Sun height", "21")
  select(tab, on_screen(sunward, 49.0, 21.0))
  before = tab.texts(css(".strands button"))
  expect title(tab) == "None of this light yet"
  expect becomes_true(1s, () => title(tab) == "Too faint to name")
  expect tab.texts(css(".strands button"))
    == before + ["Too faint to name Tumbling prisms, 3-5 <1%"]
  expect book_count(tab) == "1/32"
}

test "a lone arc that's waiting for its name keeps its route, and is collected when it's named" {
  set_time_limit(3m)
  tab = selection.open_waiting_bow()
  tab.click("Just this route")
  always(
    () => caption(tab).starts_with("Rain, 2 bounces No other routes"),
    () => {
      expect becomes_true(1s, () => title(tab) == "Secondary rainbow")
    },
  )
  expect book_count(tab) == "1/32"
}

test "only the whole arc keeps its label and its name, and a new book takes both" {
  set_time_limit(2m)
  tab = open_sky()
  for point in [halo, sun_dog] { select(tab, point) }
  expect tab.texts(css(".label")) == ["22° halo", "Sun dog"]
  tab.click("Just this route")
  expect tab.texts(css(".label")) == [] and not caption(tab).contains("Sun dog")
  tab.click("Show alone")
  tab.click("Close")
  expect tab.texts(css(".label")) == ["Sun dog"] and caption(tab).starts_with("Sun dog")
  erase_book(tab)
  expect tab.texts(css(".label")) == [] and caption(tab).starts_with("Plates, 3-5")
}

test "the circumzenithal arc and its name go when the sun is too high for it, and come back" {
  set_time_limit(8m)
  tab = open_sky()
  smile = on_screen(sunward, 0.0, 66.5)
  select(tab, on_screen(sunward, 0.0, 65.7))
  expect title(tab) == "Circumzenithal arc"
  tab.click("Show alone")
  tab.type("Sun height", "40")
  let_rays_gather()
  none_here = "Plates, 1-3 Other routes included. This sky has none of that light"
  expect caption(tab) == "{none_here} so far."
  select(tab, on_screen(sunward, 20.0, 40.0))
  expect title(tab) == "None of this light yet"
  expect becomes_true(3s, () => caption(tab) == "{none_here}.")
  expect becomes_true(1s, () => title(tab) == "None of this light")
  for height in 46..66 {
    expect green_at(tab, on_screen(sunward, 0.0, F64(height))) < 40
  }

  expect green_at(tab, smile) < 40
  tab.type("Sun height", "20")
  let_rays_gather()
  expect green_at(tab, smile) > 150 and caption(tab).starts_with("Circumzenithal arc · Plates, 1-3")
}

test "a picture that's on its way for one light is never shown for the next" {
  set_time_limit(4m)
  tab = open_sky()
  select(tab, sun_dog)
  tab.click("Show alone")
  for delay in [0ms, 5ms, 10ms, 15ms, 25ms, 50ms] {
    tab.click(row_button(2))
    wait(delay)
    tab.click(row_button(1))
    always(() => green_at(tab, halo) < 70, () => let_rays_gather())
    expect shows_dogs_alone(tab)
  }
}

test "a ray that's on its way for a route is dropped if the viewer has moved on" {
  set_time_limit(4m)
  tab = open_sky()
  for delay in [10ms, 15ms, 20ms, 25ms, 30ms, 40ms] {
    select(tab, on_screen(sunward, 8.0, 33.0))
    tab.click("Just this route")
    click_sky(tab, sun_dog)
    wait(delay)
    if rows(tab).is_empty() { tab.click("Show all light") } else { choose_row(tab, "Sun dog") }
    let_rays_gather()
    expect title(tab) == "Sun dog" and tab.texts(css(".face")) == ["3", "5"]
    if caption(tab) != "" { tab.click("Show all light") }
  }
}

fn finish_light(tab: BrowserTab) {
  expect becomes_true(3s, () => not caption(tab).ends_with("Sharpening…"))
}

// Whether each of these bearings and heights is well above the backdrop, whose green is under 55.
fn glowing(tab: BrowserTab, look: Look, places: [(F64, F64)]) -> List<Bool> {
  tab.click(look.button)
  places.map(((bearing, height)) => green_at(tab, on_screen(look.camera, bearing, height)) > 75)
}

fn shares(tab: BrowserTab) -> List<Text> { tab.texts(css(".strands button > :last-child")) }

test "the Wegener arc alone is one brightened loop, and a sun dog's row takes its place" {
  set_time_limit(12m)
  tab = open_finished_sky()
  points = List.filled_by(40, i => on_screen(sunward, F64(i), 20.0))
  full = points.map(point => green_at(tab, point))
  select_spot(tab, :above, 86.2, 43.5)
  choose_row(tab, "Wegener arc")
  expect reads(tab, "Wegener arc", 48)
  before = (rows(tab), shares(tab))
  tab.click("Show alone")
  finish_light(tab)
  expect caption(tab) == "Wegener arc · Columns, 3-1-5 Other routes included. Brightened 9×."
  expect (rows(tab), shares(tab)) == before and progress_of(tab) == finished
  expect glowing(tab, :above, [(86.2, 43.5), (-86.2, 43.5), (86.2, 55.0)]) == [true, true, false]
  expect glowing(tab, :ahead, [(25.6, 20.0), (-21.0, 10.0), (0.0, 66.5)]) == [false, false, false]

  select_spot(tab, :ahead, 25.2, 19.8)
  expect title(tab) == "None of this light" and chosen_rows(tab) == [] and book_count(tab) == "1/32"
  choose_row(tab, "Sun dog")
  wait(200ms)
  expect reads(tab, "Sun dog", 93) and book_count(tab) == "2/32" and shows_dogs_alone(tab)
  expect caption(tab) == "Sun dog · Plates, 3-5 Other routes included. Sharpening…"
  tab.click("Show all light")
  expect points.map(point => green_at(tab, point)) == full and reads(tab, "Sun dog", 93)
}

test "the tangent arc closes into an oval under a high sun, and is chosen below a brighter arc" {
  set_time_limit(12m)
  tab = open_sky()
  select_spot(tab, :ahead, 0.0, 42.1)
  expect title(tab) == "Tangent arc"
  tab.click("Show alone")
  tab.type("Sun height", "66")
  finish_sky(tab)
  finish_light(tab)
  expect glowing(tab, :above, [(0.0, 43.0), (0.0, 89.0), (55.0, 60.0), (0.0, 55.0), (180.0, 60.0)])
    == [true, true, true, false, false]

  // Under this sun, the middle of the sunward view is at a height of 44°.
  tab.click("Sunward")
  select(tab, middle)
  expect reads(tab, "Tangent arc", 43) and rows(tab)[..2] == ["Lower Parry arc", "Tangent arc"]
  expect book_count(tab) == "1/32"
}

test "a faint loop alone has no name until it's selected where it earns one" {
  set_time_limit(12m)
  tab = open_finished_sky()
  select_spot(tab, :ahead, 21.3, 32.7)
  tab.click(row_button(3))
  expect reads(tab, "Too faint to name", 5) and chosen_rows(tab)[0].contains("Parry columns, 5")
  tab.click("Show alone")
  finish_light(tab)
  expect glowing(tab, :ahead, [(21.3, 32.7), (-21.3, 32.7), (0.0, 43.0)]) == [true, true, false]
  expect glowing(tab, :above, [(129.8, 77.1)]) == [true]
  expect caption(tab).starts_with("Parry columns, 5 Other") and not tab.screen().contains("Helic")
  expect book_count(tab) == "1/32"

  select_spot(tab, :above, 129.8, 77.1)
  expect reads(tab, "Helic arc", 67) and book_count(tab) == "2/32"
  expect caption(tab).starts_with("Helic arc · Parry columns, 5 Other")
  select_spot(tab, :ahead, 21.3, 32.7)
  expect reads(tab, "Too faint to name", 5) and caption(tab).starts_with("Helic arc")
}

test "one route of the helic arc is a horseshoe, and its spots show rays of that route" {
  set_time_limit(12m)
  tab = open_finished_sky(day: "South Pole")
  select_spot(tab, :above, 86.5, 56.9)
  expect tab.texts(css(".face")) == ["5"]
  before = (rows(tab), shares(tab))
  select_spot(tab, :above, 124.1, 67.2)
  tab.click("Just this route")

  // The route's first rays haven't been traced again, so it's too soon to say that there are none.
  select_spot(tab, :ahead, 25.2, 26.6)
  expect title(tab) == "Gathering rays…" and rows(tab).has("Helic arc")
  finish_light(tab)
  expect becomes_true(50ms, () => title(tab) == "None of this light") and chosen_rows(tab) == []
  expect caption(tab).starts_with("Parry columns, 3-4-5 No other routes included.")
  expect glowing(tab, :ahead, [(25.2, 26.6)]) == [false]
  expect glowing(tab, :above, [(124.1, 67.2), (-86.5, 56.9)]) == [true, true]
  select_spot(tab, :above, 86.5, 56.9)
  expect reads(tab, "Helic arc", 91) and tab.texts(css(".face")) == ["3", "4", "5"]
  expect (rows(tab), shares(tab)) == before and not caption(tab).contains("Helic")
}

test "unrecognized light alone is a haze, and one route of it surrounds a dark oval" {
  set_time_limit(12m)
  tab = open_finished_sky(day: "South Pole")
  select_spot(tab, :above, 124.1, 67.2)
  choose_row(tab, "Unrecognized light")
  expect reads(tab, "Unrecognized light", 8) and tab.texts(css(".label")) == ["Helic arc"]
  tab.click("Show alone")
  finish_light(tab)
  expect caption(tab).starts_with("Unrecognized light Other routes included. Brightened")
  expect tab.texts(css(".label")) == [] and glowing(tab, :above, [(0.0, 70.0)]) == [true]
  tab.click("Just this route")
  finish_light(tab)
  expect caption(tab) == "Lowitz plates, 1-4-2 No other routes included. Brightened 30×."
  expect glowing(tab, :above, [(0.0, 70.0), (124.1, 67.2)]) == [false, true]
}
