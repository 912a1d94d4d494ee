import sim { always }
import test_tabs { BrowserTab, becomes_true, css, wait }
import ../guide/days { Day }
import ../helpers {
  address_of, behind, book_count, caption, cards, choose_row, chosen_rows, click_sky,
  copied_address, finish_sky, green_at, is_at, let_rays_gather, load, on_screen, open_finished_sky,
  open_sky, progress_of, reads, rows, saved_book, see_again, select, select_spot, shoreline, sky_in,
  sun_dog, sunward, title, warnings,
}
import ../light/weather { Cloud, Weather }
import ../scene/camera { Camera, Point }

with test_tabs

const shower = Link { weather: Day.shower.weather(), sun_bearing: 0.0, camera: behind }

fn pressed_days(tab: BrowserTab) -> List<Text> { tab.texts(css(".days [aria-pressed=true]")) }

fn shows_rainbow(tab: BrowserTab) -> Bool {
  pressed_days(tab) == ["Passing shower"]
    and green_at(tab, on_screen(behind, 180.0, 29.0))
      > green_at(tab, on_screen(behind, 180.0, 34.0)) + 60
}

fn shows_usual_sky(tab: BrowserTab) -> Bool {
  pressed_days(tab) == ["Diamond dust"] and green_at(tab, sun_dog) > 220 and title(tab) == ""
}

test "a link opens on its weather and view, and so does a reload after the weather has changed" {
  set_time_limit(2m)
  tab = load(address_of(shower))
  let_rays_gather()
  expect shows_rainbow(tab) and warnings(tab) == [] and title(tab) == ""
  for button in ["Odd rings", "Overhead"] { tab.click(button) }
  tab.reload()
  let_rays_gather()
  expect shows_rainbow(tab)
}

test "a pasted link ends a selection and a lone light, and is undone by Back" {
  set_time_limit(2m)
  tab = open_sky()
  select(tab, sun_dog)
  tab.click("Show alone")
  tab.visit(address_of(shower))
  let_rays_gather()
  expect shows_rainbow(tab) and title(tab) == "" and caption(tab) == ""
  tab.back()
  let_rays_gather()
  expect shows_usual_sky(tab) and warnings(tab) == [] and book_count(tab) == "1/32"
}

test "a pasted link closes the field book, which would hide its sky" {
  set_time_limit(2m)
  tab = load("/")
  tab.click("Field book")
  expect tab.is_visible("Close the book")
  tab.visit(address_of(shower))
  expect not tab.is_visible("Close the book") and pressed_days(tab) == ["Passing shower"]
}

test "a link that's pasted into a tab that already has its address opens again" {
  set_time_limit(2m)
  tab = load(address_of(shower))
  for button in ["Odd rings", "Overhead"] { tab.click(button) }
  tab.visit(address_of(shower))
  let_rays_gather()
  expect shows_rainbow(tab)
}

test "a pasted link that only moves the sun along the shore redraws the shore" {
  set_time_limit(2m)
  clear = Link { ..usual_sky, weather: Weather(20.0, []) }
  moved = address_of(Link { ..clear, sun_bearing: -16.0 })
  tab = load(address_of(clear))
  wait(200ms)
  before = shoreline(tab)
  tab.visit(moved)
  pasted = shoreline(tab)
  tab.reload()
  expect pasted != before and pasted == shoreline(tab)
}

test "a link that can't be read opens the usual sky, and says so until OK is pressed" {
  set_time_limit(2m)
  whole = address_of(shower)
  broken = each(whole[..whole.size - 10], "/#s", "/#%zz")
  tab = load(broken)
  let_rays_gather()
  expect shows_usual_sky(tab) and warnings(tab) == ["This link couldn't be read."]
  tab.press_in("OK", "enter")
  expect warnings(tab) == [] and tab.is_focused(css("#advice"))
}

test "a pasted link that can't be read does the same, even with the mixer open" {
  set_time_limit(2m)
  tab = load(address_of(shower))
  tab.click("Mix clouds")
  tab.visit("/#sky=00")
  let_rays_gather()
  expect shows_usual_sky(tab) and warnings(tab) == ["This link couldn't be read."]
  tab.visit(address_of(shower))
  expect warnings(tab) == []
}

const dog = Find { bearing: 25.2, height: 19.8, radius: 1.0, source: :sun_dog, is_faint: false }

// This arc has its 40 rays only after about a million have been traced.
const wegener = Link {
  ..usual_sky,
  camera: Camera(0.0, 85.0, 90.0),
  find: Find { ..dog, bearing: 86.2, height: 43.5, source: :wegener },
}

const gathering = "Gathering rays for the find in this link…"

fn shows_nothing_found(tab: BrowserTab) -> Bool {
  tab.count(css(".inspector, .marker")) == 0 and book_count(tab) == "0/32"
}

fn wait_for_rays(tab: BrowserTab, rays: Str) {
  expect becomes_true(2s, () => progress_of(tab) == "{rays} rays, and counting")
}

test "a dim find shows nothing until it has its name, and is then chosen below a brighter row" {
  set_time_limit(3m)
  tab = load(address_of(wegener))
  always(() => shows_nothing_found(tab), () => wait_for_rays(tab, "840,000"))
  expect tab.is_visible(gathering)

  // None of these selects anything or changes the weather.
  for key in ["escape", "shift+left"] { tab.press_in("The sky", key) }
  tab.click("Behind")
  expect becomes_true(50ms, () => title(tab) == "Wegener arc")
  expect rows(tab) == ["Unrecognized light", "Wegener arc"] and book_count(tab) == "1/32"
  expect tab.is_visible(css(".marker")) and not tab.is_visible(gathering)
}

test "a find is dropped if the friend changes the weather first, even if she changes it back" {
  set_time_limit(3m)
  tab = load(address_of(wegener))
  wait(20ms)
  tab.click("Passing shower")
  is_back = each(false, true)
  if is_back { tab.click("Diamond dust") }
  always(() => shows_nothing_found(tab), () => wait_for_rays(tab, "1,440,000"))
  expect pressed_days(tab) == [if is_back { "Diamond dust" } else { "Passing shower" }]
  expect not tab.is_visible(gathering)
}

test "a find is dropped if the friend first selects, revisits a page or opens another link" {
  set_time_limit(3m)
  tab = open_sky()
  select(tab, sun_dog)
  tab.visit(address_of(wegener))
  tab.reload()
  match each("select", "revisit", "link") {
    "select" => click_sky(tab, sun_dog)
    "revisit" => see_again(tab, "Sun dog")
    else => tab.visit(address_of(usual_sky))
  }

  tab.press_in("The sky", "escape")
  always(() => title(tab) == "", () => wait_for_rays(tab, "1,440,000"))
  expect book_count(tab) == "1/32"
}

// Opens what the sender copies in another browser.
fn send(sender: BrowserTab) -> BrowserTab {
  address = copied_address(sender)
  sender.close()
  load(address, browser: "friend")
}

test "a find in a wide view keeps its spot and its size, and a faint row stays faint" {
  set_time_limit(3m)
  sender = open_sky()
  sender.click("Whole sky")
  select(sender, on_screen(Camera(0.0, 78.0, 216.0), 25.6, 20.0))
  choose_row(sender, "Too faint to name")
  ring = sender.bounding_box(css(".marker"))
  friend = send(sender)
  expect becomes_true(1s, () => title(friend) == "Too faint to name")
  expect friend.bounding_box(css(".marker")) == ring
  expect rows(friend)[0] == "Sun dog" and book_count(friend) == "0/32"
}

test "a spot that has no chosen row isn't sent, and nor is the light that's alone" {
  set_time_limit(3m)
  sender = open_sky()
  select(sender, sun_dog)
  sender.click("Show alone")
  select(sender, on_screen(sunward, -21.0, 10.0))
  expect chosen_rows(sender) == [] and rows(sender) != []
  friend = send(sender)
  expect not friend.is_visible(gathering)
  let_rays_gather()
  expect shows_nothing_found(friend) and caption(friend) == "" and shows_usual_sky(friend)
}

// After 60,000 rays this bow is lucky to be waiting, and in the end it's too faint.
test "a link can't give light a name or a page, and its find appears in the finished sky" {
  set_time_limit(12m)
  bow = Find { ..dog, bearing: 178.15, height: 12.68, source: :secondary_bow }
  thin_rain = Link { ..shower, weather: Weather(40.0, [(:rain, 2)]), find: bow }
  tab = load(address_of(thin_rain))
  always(() => book_count(tab) == "0/32", () => finish_sky(tab))
  expect becomes_true(50ms, () => title(tab) == "Too faint to name") and book_count(tab) == "0/32"

  // There's no such light here at all.
  tab.visit(address_of(Link { ..thin_rain, find: Find { ..bow, height: 1.0, source: :kern } }))
  expect becomes_true(50ms, () => title(tab) == "No row is chosen") and book_count(tab) == "0/32"
}

// Colors from all over the window, and from the shore.
fn picture(tab: BrowserTab) -> List<test_tabs.TestColor> {
  List.filled_by(120, i => {
    (x, y) = (F64(i * 211 % 1280), if i < 60 { F64(i * 13) } else { F64(540 + i) })
    tab.color_at(css("#sky"), x, y)
  })
}

fn sliders(tab: BrowserTab) -> List<Text> {
  (Cloud.all.map(cloud => cloud.title) + ["Gusts", "Sun height"]).map(name => tab.value(name))
}

test "a mix of one's own comes back with the same sliders, and as the same picture" {
  set_time_limit(12m)
  sender = load("/")
  sender.click("Mix clouds")
  for cloud in ["Tumbling prisms", "Columns", "Parry columns"] { sender.type(cloud, "0") }
  for (name, value) in [("Plates", "6"), ("Rain", "4"), ("Gusts", "3"), ("Sun height", "33.5")] {
    sender.type(name, value)
  }

  for _ in 0..3 { sender.press_in("The sky", "shift+right") }
  for button in ["Behind", "Zoom in"] { sender.click(button) }
  friend = load(copied_address(sender), browser: "friend")
  friend.click("Mix clouds")
  expect sliders(friend) == ["0", "6", "0", "0", "0", "0", "4", "3", "33.5"]
  for tab in [sender, friend] { finish_sky(tab) }
  expect pressed_days(friend) == [] and shows_nothing_found(friend)
  expect picture(friend) == picture(sender)
}

test "a friend gets a sun dog at once, again at a reload, and keeps her own if she has one" {
  set_time_limit(12m)
  sender = open_finished_sky()
  select_spot(sender, :ahead, 25.2, 19.8)
  address = copied_address(sender)

  friend = load(address, browser: "friend")
  expect becomes_true(50ms, () => title(friend) == "Sun dog")
  expect progress_of(friend) == "60,000 rays, and counting" and book_count(friend) == "1/32"
  expect friend.is_visible("New in your field book")
  expect is_at(friend, ".marker", on_screen(sunward, 25.2, 19.8))
  friend.click("Odd rings")
  friend.reload()
  expect becomes_true(50ms, () => title(friend) == "Sun dog")
  expect pressed_days(friend) == ["Diamond dust"] and book_count(friend) == "1/32"
  friend.close()

  collector = load("/", browser: "collector")
  collector.click("Frosty sunset")
  select(collector, on_screen(Camera(0.0, 16.0, 104.0), 22.7, 2.0))
  (book, pages) = (saved_book(collector), cards(collector))
  expect pages.keys() == ["Sun dog"] and pages["Sun dog"].words == "Plates, 3-5. Sun at 2°."
  collector.visit(address)
  expect becomes_true(50ms, () => title(collector) == "Sun dog")
  expect pressed_days(collector) == ["Diamond dust"]
  expect not collector.is_visible("New in your field book")
  expect cards(collector) == pages and saved_book(collector) == book
}

test "a Wegener arc that's shown alone is sent in the full sky, unless the friend moves on" {
  set_time_limit(12m)
  sender = open_finished_sky()
  select_spot(sender, :above, 86.2, 43.5)
  choose_row(sender, "Wegener arc")
  expect reads(sender, "Wegener arc", 48) and rows(sender)[0] == "Unrecognized light"
  sender.click("Show alone")
  address = copied_address(sender)
  expect caption(sender).starts_with("Wegener arc")
  sender.close()

  friend = load(address, browser: "friend")
  expect becomes_true(200ms, () => title(friend) == "Wegener arc")
  expect caption(friend) == ""
    and cards(friend).keys()[0] == "Wegener arc"
    and book_count(friend) == "1/32"
  friend.close()

  hasty = load(address, browser: "hasty")
  wait(20ms)
  hasty.click("Passing shower")
  always(() => shows_nothing_found(hasty), () => wait_for_rays(hasty, "1,440,000"))
  expect pressed_days(hasty) == ["Passing shower"]
}

test "unrecognized light is sent without the helic arc above it, and a cut link changes no book" {
  set_time_limit(12m)
  sender = open_finished_sky(day: "South Pole")
  select_spot(sender, :above, 124.1, 67.2)
  choose_row(sender, "Unrecognized light")
  expect reads(sender, "Unrecognized light", 8)
  (address, ring) = (copied_address(sender), sender.bounding_box(css(".marker")))

  friend = load(address, browser: "friend")
  expect becomes_true(200ms, () => title(friend) == "Unrecognized light")
  let_rays_gather()
  expect friend.texts(css(".strands button"))[0].starts_with("Helic arc Add to book")
  expect book_count(friend) == "0/32"
  choose_row(friend, "Helic arc")
  book = saved_book(friend)
  expect book_count(friend) == "1/32"
  friend.close()

  again = load(address[..address.size - 10], browser: "friend")
  let_rays_gather()
  expect shows_usual_sky(again) and warnings(again) == ["This link couldn't be read."]
  expect saved_book(again) == book
  select(again, sun_dog)
  expect title(again) == "Sun dog" and book_count(again) == "2/32"

  again.visit(address)
  expect becomes_true(200ms, () => title(again) == "Unrecognized light")
  expect pressed_days(again) == ["South Pole"] and again.bounding_box(css(".marker")) == ring
}

test "on a phone, the view turns to bring a sent rainbow out from under the inspector" {
  set_time_limit(12m)
  sender = open_finished_sky(day: "Passing shower")
  select_spot(sender, :back, 180.0, 29.5)
  address = copied_address(sender)

  friend = load(address, browser: "friend", window: (390, 800))
  expect becomes_true(200ms, () => title(friend) == "Rainbow")
  (ring, inspector) = (friend.bounding_box(css(".marker")), friend.bounding_box(css(".inspector")))
  expect 0.0 <= ring.x <= 390.0 - ring.width and 0.0 <= ring.y <= inspector.y - ring.height
  friend.press_in("Copy link", "enter")
  expect friend.is_visible("Link copied")
}

test "a Lowitz arc that's sent from the book is the one that was found, and has its name" {
  set_time_limit(12m)
  sender = open_finished_sky(day: "South Pole")
  select_spot(sender, :ahead, 26.0, 14.0)
  expect reads(sender, "Lowitz arc", 61)
  sender.click("Odd rings")
  sender.reload()
  see_again(sender, "Lowitz arc")
  address = copied_address(sender)
  is_ring_there = is_at(sender, ".marker", on_screen(sky_in(address).camera, 26.0, 14.0))
  sender.close()

  friend = load(address, browser: "friend")
  expect becomes_true(3s, () => title(friend) != "")
  expect title(friend) == "Lowitz arc" and book_count(friend) == "1/32"
  expect is_ring_there
}
