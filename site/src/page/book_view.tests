import test_tabs { BrowserTab, css }
import ../helpers {
  book_count, cards, let_rays_gather, on_screen, open_sky, reload_with, row_button, saved_book,
  see_again, select, sun_dog, sunward, title, warnings,
}

with test_tabs

test "a named arc goes in the book once, and is still there after a reload" {
  set_time_limit(2m)
  tab = open_sky()
  expect cards(tab).keys() == []
  select(tab, sun_dog)
  expect tab.is_visible("New in your field book")
  select(tab, on_screen(sunward, -25.6, 20.0))
  expect title(tab) == "Sun dog" and not tab.is_visible("New in your field book")
  select(tab, on_screen(sunward, -21.0, 10.0))
  tab.reload()
  expect cards(tab).keys() == ["22° halo", "Sun dog"] and book_count(tab) == "2/32"
  tab.click("Field book")
  expect tab.texts(css(".found p"))
    == ["Tumbling prisms, 3-5. Sun at 20°.", "Plates, 3-5. Sun at 20°."]
  expect tab.count(css(".book li")) == 32 and tab.is_visible("2 of 32 found")
}

test "faint and unrecognized light stay out of the book" {
  set_time_limit(2m)
  tab = open_sky()
  select(tab, sun_dog)
  tab.click(row_button(2))
  select(tab, on_screen(sunward, 8.0, 33.0))
  expect cards(tab).keys() == ["Sun dog"]
}

test "a sighting can be seen again, on its own day and with its own ray" {
  set_time_limit(2m)
  tab = open_sky()
  select(tab, sun_dog)
  journey = tab.texts(css(".journey"))
  tab.click("Passing shower")
  tab.click("Behind")
  see_again(tab, "Sun dog")
  expect title(tab) == "Sun dog" and tab.texts(css(".journey")) == journey
  expect tab.value("Sun height") == "20" and tab.is_visible(css(".marker"))
}

test "the book is erased only once that's confirmed" {
  set_time_limit(2m)
  tab = open_sky()
  select(tab, sun_dog)
  tab.click("Field book")
  tab.click("Start a new book")
  tab.click("Cancel")
  expect tab.is_visible("1 of 32 found")
  tab.click("Start a new book")
  tab.click("Erase")
  expect tab.is_visible("0 of 32 found")
  tab.click("Close the book")
  expect not tab.is_visible("New in your field book")
}

test "two tabs fill one book" {
  set_time_limit(2m)
  (first, second) = (open_sky(), open_sky())
  select(first, sun_dog)
  select(second, on_screen(sunward, -21.0, 10.0))
  expect cards(first).keys() == ["22° halo", "Sun dog"]
    and cards(second).keys() == cards(first).keys()
}

test "an arc that shares a spot with a brighter one is added once its own row is chosen" {
  set_time_limit(2m)
  tab = open_sky()
  select(tab, on_screen(sunward, 36.0, 20.0))
  named = tab.texts(css(".strands .name:not(.unnamed)"))
  expect named == ["Sun dog", "Parhelic circle"] and cards(tab).keys() == ["Sun dog"]
  tab.click(css(".add"))
  expect title(tab) == "Parhelic circle" and cards(tab).keys() == named
}

const warning = "Some of your field book couldn't be confirmed, and is set aside."

fn saved_text(tab: BrowserTab) -> Text { saved_book(tab).values().join("") }

test "a page that no longer earns its name costs only that page, and the viewer is told" {
  set_time_limit(2m)
  tab = open_sky()
  for point in [sun_dog, on_screen(sunward, -21.0, 10.0), on_screen(sunward, 0.0, 43.0)] {
    select(tab, point)
  }

  tab.reload()
  expect cards(tab).keys() == ["22° halo", "Sun dog", "Tangent arc"] and warnings(tab) == []
  for key, text in saved_book(tab) {
    tab.store(:local, key, text.replace("sun_dog", "kern"), is_heard: false)
  }

  tab.reload()
  let_rays_gather()
  expect cards(tab).keys() == ["22° halo", "Tangent arc"] and warnings(tab) == [warning]

  // The warning outlasts a save and a reload, and the page outlasts the warning.
  select(tab, sun_dog)
  tab.reload()
  expect warnings(tab) == [warning]
  tab.click("OK")
  tab.reload()
  expect cards(tab).keys() == ["22° halo", "Sun dog", "Tangent arc"] and warnings(tab) == []
  expect saved_text(tab).contains("kern")
}

test "the viewer is told if her book can't be read at all, and its text is kept" {
  set_time_limit(2m)
  tab = open_sky()
  reload_with(tab, `{"pages":[["circumzen`)
  expect warnings(tab) == [warning]
  tab.click("OK")
  expect warnings(tab) == []
  select(tab, sun_dog)
  expect cards(tab).keys() == ["Sun dog"] and saved_text(tab).contains("circumzen")
}

test "a page that was found before there were early limits stays, and can be seen again" {
  set_time_limit(2m)
  tab = open_sky()
  saved = `{"pages":[["secondary_bow",{`
    + `"weather":{"sun_height":40,"amounts":[0,0,0,0,0,0,2],"wobble":1},`
    + `"strand":{"ray":{"cloud":"rain","wavelength":505,`
    + `"pose":{"x":{"x":-0.273,"y":0.962,"z":-0.008},"y":{"x":-0.8,"y":-0.231,"z":-0.554},`
    + `"z":{"x":0.535,"y":0.145,"z":-0.832}},"arriving":{"x":0.001,"y":-0.765,"z":-0.644},`
    + `"steps":[{"face":0,"point":{"x":0.801,"y":0.149,"z":0.58},`
    + `"leaving":{"x":-0.013,"y":-0.339,"z":-0.941},"strength":0.213},`
    + `{"face":0,"point":{"x":-0.505,"y":0.598,"z":0.622},`
    + `"leaving":{"x":0.024,"y":-0.955,"z":0.297},"strength":0.62},`
    + `{"face":0,"point":{"x":-0.846,"y":-0.095,"z":-0.524},`
    + `"leaving":{"x":0.015,"y":0.254,"z":0.967},"strength":0.132},`
    + `{"face":0,"point":{"x":0.429,"y":-0.606,"z":-0.669},`
    + `"leaving":{"x":-0.023,"y":0.977,"z":-0.21},"strength":0.028}]},`
    + `"rays":57,"brightness":0.126,"share":0.888}}]],"set_aside":[],"has_warning":false}`
  reload_with(tab, saved)
  expect cards(tab).keys() == ["Secondary rainbow"] and warnings(tab) == []

  // It also outlasts being saved again.
  select(tab, sun_dog)
  tab.reload()
  expect cards(tab).keys() == ["Sun dog", "Secondary rainbow"] and warnings(tab) == []
  see_again(tab, "Secondary rainbow")
  let_rays_gather()
  expect title(tab) == "Secondary rainbow"
  expect tab.texts(css(".journey")) == ["One green ray, 505 nm. It bounces twice inside the drop."]
}
