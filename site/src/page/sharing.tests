import sim { always }
import test_tabs { BrowserTab, becomes_true, css, wait }
import ../guide/days { Day }
import ../guide/find { Find }
import ../helpers {
  chosen_rows, click_sky, progress_of, rows, behind, book_count, caption, green_at, let_rays_gather,
  load, on_screen, open_sky, select, shoreline, sun_dog, sunward, title, warnings,
}
import ../light/weather { Weather }
import ../scene/camera { Camera }

with test_tabs

const shower = Link { weather: Day.shower.weather(), sun_bearing: 0.0, camera: behind }

fn address_of(sky: Link) -> Text { "/#{sky.fragment()}" }

fn pressed_days(tab: BrowserTab) -> List<Text> { tab.texts(css(".days [aria-pressed=true]")) }

fn shows_rainbow(tab: BrowserTab) -> Bool {
  pressed_days(tab) == ["Passing shower"]
    and green_at(tab, on_screen(behind, 180.0, 29.0))
      > green_at(tab, on_screen(behind, 180.0, 34.0)) + 60
}

fn shows_usual_sky(tab: BrowserTab) -> Bool {
  pressed_days(tab) == ["Diamond dust"] and green_at(tab, sun_dog) > 220 and title(tab) == ""
}

test "a link opens on its weather and view, and so does a reload after the weather has changed" {
  set_time_limit(2m)
  tab = load(address_of(shower))
  let_rays_gather()
  expect shows_rainbow(tab) and warnings(tab) == [] and title(tab) == ""
  for button in ["Odd rings", "Overhead"] { tab.click(button) }
  tab.reload()
  let_rays_gather()
  expect shows_rainbow(tab)
}

test "a pasted link ends a selection and a lone light, and is undone by Back" {
  set_time_limit(2m)
  tab = open_sky()
  select(tab, sun_dog)
  tab.click("Show alone")
  tab.visit(address_of(shower))
  let_rays_gather()
  expect shows_rainbow(tab) and title(tab) == "" and caption(tab) == ""
  tab.back()
  let_rays_gather()
  expect shows_usual_sky(tab) and warnings(tab) == [] and book_count(tab) == "1/32"
}

test "a link that's pasted into a tab that already has its address opens again" {
  set_time_limit(2m)
  tab = load(address_of(shower))
  for button in ["Odd rings", "Overhead"] { tab.click(button) }
  tab.visit(address_of(shower))
  let_rays_gather()
  expect shows_rainbow(tab)
}

test "a pasted link that only moves the sun along the shore redraws the shore" {
  set_time_limit(2m)
  clear = Link { ..usual_sky, weather: Weather(20.0, []) }
  moved = address_of(Link { ..clear, sun_bearing: -16.0 })
  tab = load(address_of(clear))
  wait(200ms)
  before = shoreline(tab)
  tab.visit(moved)
  pasted = shoreline(tab)
  tab.reload()
  expect pasted != before and pasted == shoreline(tab)
}

test "a link that can't be read opens the usual sky, and says so until OK is pressed" {
  set_time_limit(2m)
  whole = address_of(shower)
  broken = each(whole[..whole.size - 10], "/#s", "/#%zz")
  tab = load(broken)
  let_rays_gather()
  expect shows_usual_sky(tab) and warnings(tab) == ["This link couldn't be read."]
  tab.press_in("OK", "enter")
  expect warnings(tab) == [] and tab.is_focused(css("#advice"))
}

test "a pasted link that can't be read does the same, even with the mixer open" {
  set_time_limit(2m)
  tab = load(address_of(shower))
  tab.click("Mix clouds")
  tab.visit("/#sky=00")
  let_rays_gather()
  expect shows_usual_sky(tab) and warnings(tab) == ["This link couldn't be read."]
  tab.visit(address_of(shower))
  expect warnings(tab) == []
}

const dog = Find { bearing: 25.2, height: 19.8, radius: 1.0, source: :sun_dog, is_faint: false }

// This arc has its 40 rays only after about a million have been traced.
const wegener = Link {
  ..usual_sky,
  camera: Camera(0.0, 85.0, 90.0),
  find: Find { ..dog, bearing: 86.2, height: 43.5, source: :wegener },
}

const gathering = "Gathering rays for the find in this link…"

fn shows_nothing_found(tab: BrowserTab) -> Bool {
  tab.count(css(".inspector, .marker")) == 0 and book_count(tab) == "0/32"
}

fn wait_for_rays(tab: BrowserTab, rays: Str) {
  expect becomes_true(2s, () => progress_of(tab) == "{rays} rays, and counting")
}

test "a dim find shows nothing until it has its name, and is then chosen below a brighter row" {
  set_time_limit(3m)
  tab = load(address_of(wegener))
  always(() => shows_nothing_found(tab), () => wait_for_rays(tab, "840,000"))
  expect tab.is_visible(gathering)

  // Looking around doesn't drop it.
  tab.press_in("The sky", "escape")
  tab.click("Behind")
  expect becomes_true(50ms, () => title(tab) == "Wegener arc")
  expect rows(tab) == ["Unrecognized light", "Wegener arc"] and book_count(tab) == "1/32"
  expect tab.is_visible(css(".marker")) and not tab.is_visible(gathering)
}

test "a find is dropped if the friend changes the weather first, even if she changes it back" {
  set_time_limit(3m)
  tab = load(address_of(wegener))
  wait(20ms)
  tab.click("Passing shower")
  is_back = each(false, true)
  if is_back { tab.click("Diamond dust") }
  always(() => shows_nothing_found(tab), () => wait_for_rays(tab, "1,440,000"))
  expect pressed_days(tab) == [if is_back { "Diamond dust" } else { "Passing shower" }]
  expect not tab.is_visible(gathering)
}

test "a find is dropped if the friend first selects, revisits a page or opens another link" {
  set_time_limit(3m)
  tab = open_sky()
  select(tab, sun_dog)
  tab.visit(address_of(wegener))
  tab.reload()
  match each("select", "revisit", "link") {
    "select" => click_sky(tab, sun_dog)
    "revisit" => for button in ["Field book", "See it again: Sun dog"] { tab.click(button) }
    else => tab.visit(address_of(usual_sky))
  }

  tab.press_in("The sky", "escape")
  always(() => title(tab) == "", () => wait_for_rays(tab, "1,440,000"))
  expect book_count(tab) == "1/32"
}

// Opens what the sender copies in another browser.
fn send(sender: BrowserTab) -> BrowserTab {
  sender.click("Copy link")
  address = (sender.copied() else "").cut('#').1 else ""
  sender.close()
  load("/#{address}", browser: "friend")
}

test "a find in a wide view keeps its spot and its size, and a faint row stays faint" {
  set_time_limit(3m)
  sender = open_sky()
  sender.click("Whole sky")
  select(sender, on_screen(Camera(0.0, 78.0, 216.0), 25.6, 20.0))
  row = rows(sender).find("Too faint to name") else panic("no row is faint")
  sender.click(css(".strands button:nth-child({row + 1})"))
  ring = sender.bounding_box(css(".marker"))
  friend = send(sender)
  expect becomes_true(1s, () => title(friend) == "Too faint to name")
  expect friend.bounding_box(css(".marker")) == ring
  expect rows(friend)[0] == "Sun dog" and book_count(friend) == "0/32"
}

test "a spot that has no chosen row isn't sent, and nor is the light that's alone" {
  set_time_limit(3m)
  sender = open_sky()
  select(sender, sun_dog)
  sender.click("Show alone")
  select(sender, on_screen(sunward, -21.0, 10.0))
  expect chosen_rows(sender) == [] and rows(sender) != []
  friend = send(sender)
  expect not friend.is_visible(gathering)
  let_rays_gather()
  expect shows_nothing_found(friend) and caption(friend) == "" and shows_usual_sky(friend)
}

// After 60,000 rays this bow is lucky to be waiting, and in the end it's too faint.
test "a link can't give light a name or a page, and its find appears in the finished sky" {
  set_time_limit(12m)
  bow = Find { ..dog, bearing: 178.15, height: 12.68, source: :secondary_bow }
  thin_rain = Link { ..shower, weather: Weather(40.0, [(:rain, 2)]), find: bow }
  tab = load(address_of(thin_rain))
  always(() => book_count(tab) == "0/32", () => helpers.finish_sky(tab))
  expect becomes_true(50ms, () => title(tab) == "Too faint to name") and book_count(tab) == "0/32"

  // There's no such light here at all.
  tab.visit(address_of(Link { ..thin_rain, find: Find { ..bow, height: 1.0, source: :kern } }))
  expect becomes_true(50ms, () => title(tab) == "No row is chosen") and book_count(tab) == "0/32"
}
