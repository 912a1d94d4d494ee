import test_tabs { BrowserTab, css, role, wait }
import ../guide/link
import ../helpers {
  caption, caption_windows, clear_the_sky, faults_in, load, obstacles, on_screen, open_sky,
  saved_book, select, sun_dog, sunward, title, windows_of,
}

with test_tabs

// All that the page shows, apart from what changes as time passes.
fn state(tab: BrowserTab) -> (Text, List<Text>, Text?, Map<Text, Text>) {
  (
    tab.address(),
    tab.texts(css(".inspector, .caption, .dock, .count")),
    tab.attribute(css(".marker"), "style"),
    saved_book(tab),
  )
}

test "Enter on Copy link copies the link, says so for a while, and changes nothing else" {
  set_time_limit(2m)
  tab = open_sky()
  select(tab, sun_dog)
  tab.click("Show alone")
  before = state(tab)
  expect not tab.is_visible("Link copied")
  tab.press_in("Copy link", "enter")
  expect tab.is_visible("Link copied") and tab.is_focused("Copy link") and state(tab) == before
  (plain, fragment) = (tab.copied() else "").cut('#')
  expect plain.starts_with("http") and plain.ends_with("/")
  expect link.from_fragment(fragment else "")?.camera == sunward
}

test "the notice goes after a while, and a link has nothing of the address that was opened" {
  set_time_limit(2m)
  tab = load("/?from=mail#broken")
  clear_the_sky(tab)
  tab.click("Copy link")
  (plain, fragment) = (tab.copied() else "").cut('#')
  expect plain.ends_with("/") and link.from_fragment(fragment else "")?.weather.is_clear() == true
  wait(2900ms)
  expect tab.is_visible("Link copied")
  wait(200ms)
  expect not tab.is_visible("Link copied")
}

type Refuser {}

Refuser is Copier {
  fn write(self, _text: Str) -> Copier.write { :refused }
}

test "if the browser refuses, the link is shown to copy by hand" with Copier = Refuser {} {
  set_time_limit(2m)
  tab = open_sky()
  select(tab, sun_dog)
  tab.resize(320, 568)
  tab.press_in("Copy link", "enter")
  expect not tab.is_visible("Link copied") and tab.is_focused(css("#link"))
  expect link.from_fragment(tab.value(css("#link")).cut('#').1 else "")?.camera == sunward
  box = tab.bounding_box(role(:dialog))
  expect 0.0 <= box.x <= 320.0 - box.width
  if each(false, true) { tab.press("escape") } else { tab.click("Done") }
  expect not tab.is_visible(css("#link")) and tab.is_focused("Copy link")
  expect title(tab) == "Sun dog"
}

test "in any window, the button and its notice are on the screen and clear of all else" {
  set_time_limit(8m)
  tab = open_sky()
  shown = each("nothing", "inspector", "caption")
  if shown != "nothing" { select(tab, on_screen(sunward, 0.0, 48.5)) }
  if shown == "caption" { tab.click("Show alone") }
  if each(false, true) { tab.click("Mix clouds") }
  tab.click("Copy link")
  expect tab.is_visible("Link copied") and (caption(tab) != "") == (shown == "caption")

  // In a small window, the notice stands in for the count of rays.
  windows = caption_windows + windows_of([700, 701, 768, 769], [360, 521])
  faults = faults_in(tab, windows, () => {
    obstacles(tab, ".copier button", except: [".copier"])
      + obstacles(tab, ".copied", except: [".copier", "hgroup"])
  })

  expect faults == []
}
