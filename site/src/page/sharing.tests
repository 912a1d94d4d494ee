import test_tabs { BrowserTab, css, wait }
import ../guide/days { Day }
import ../helpers {
  behind, book_count, caption, green_at, let_rays_gather, load, on_screen, open_sky, select,
  shoreline, sun_dog, sunward, title, warnings,
}
import ../light/weather { Weather }

with test_tabs

const shower = Link { weather: Day.shower.weather(), sun_bearing: 0.0, camera: behind }

fn address_of(sky: Link) -> Text { "/#{sky.fragment()}" }

fn pressed_days(tab: BrowserTab) -> List<Text> { tab.texts(css(".days [aria-pressed=true]")) }

fn shows_rainbow(tab: BrowserTab) -> Bool {
  pressed_days(tab) == ["Passing shower"]
    and green_at(tab, on_screen(behind, 180.0, 29.0))
      > green_at(tab, on_screen(behind, 180.0, 34.0)) + 60
}

fn shows_usual_sky(tab: BrowserTab) -> Bool {
  pressed_days(tab) == ["Diamond dust"] and green_at(tab, sun_dog) > 220 and title(tab) == ""
}

test "a link opens on its weather and view, and so does a reload after the weather has changed" {
  set_time_limit(2m)
  tab = load(address_of(shower))
  let_rays_gather()
  expect shows_rainbow(tab) and warnings(tab) == [] and title(tab) == ""
  for button in ["Odd rings", "Overhead"] { tab.click(button) }
  tab.reload()
  let_rays_gather()
  expect shows_rainbow(tab)
}

test "a pasted link ends a selection and a lone light, and is undone by Back" {
  set_time_limit(2m)
  tab = open_sky()
  select(tab, sun_dog)
  tab.click("Show alone")
  tab.visit(address_of(shower))
  let_rays_gather()
  expect shows_rainbow(tab) and title(tab) == "" and caption(tab) == ""
  tab.back()
  let_rays_gather()
  expect shows_usual_sky(tab) and warnings(tab) == [] and book_count(tab) == "1/32"
}

test "a link that's pasted into a tab that already has its address opens again" {
  set_time_limit(2m)
  tab = load(address_of(shower))
  for button in ["Odd rings", "Overhead"] { tab.click(button) }
  tab.visit(address_of(shower))
  let_rays_gather()
  expect shows_rainbow(tab)
}

test "a pasted link that only moves the sun along the shore redraws the shore" {
  set_time_limit(2m)
  clear = Link { ..usual_sky, weather: Weather(20.0, []) }
  moved = address_of(Link { ..clear, sun_bearing: -16.0 })
  tab = load(address_of(clear))
  wait(200ms)
  before = shoreline(tab)
  tab.visit(moved)
  pasted = shoreline(tab)
  tab.reload()
  expect pasted != before and pasted == shoreline(tab)
}

test "a link that can't be read opens the usual sky, and says so until OK is pressed" {
  set_time_limit(2m)
  whole = address_of(shower)
  broken = each(whole[..whole.size - 10], "/#s", "/#%zz")
  tab = load(broken)
  let_rays_gather()
  expect shows_usual_sky(tab) and warnings(tab) == ["This link couldn't be read."]
  tab.press_in("OK", "enter")
  expect warnings(tab) == [] and tab.is_focused(css("#advice"))
}

test "a pasted link that can't be read does the same, even with the mixer open" {
  set_time_limit(2m)
  tab = load(address_of(shower))
  tab.click("Mix clouds")
  tab.visit("/#sky=00")
  let_rays_gather()
  expect shows_usual_sky(tab) and warnings(tab) == ["This link couldn't be read."]
  tab.visit(address_of(shower))
  expect warnings(tab) == []
}
