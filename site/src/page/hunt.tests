import sim { always }
import test_tabs { BrowserTab, becomes_true, css, wait }
import ../helpers {
  advice_in, behind, book_count, bring_thin_rain, choose_row, faults_in, finished, is_at, labels_in,
  let_rays_gather, load, middle, middle_of, names_at, obstacles, on_screen, open_finished_sky,
  open_sky, progress_of, reload_with, row_button, select, sun_dog, title, wait_for_reading,
  warnings, windows_of,
}
import ../scene/camera { Point }

with test_tabs

test "the advice counts down a shower's three arcs, and those that are found get labels" {
  set_time_limit(3m)
  tab = open_sky()
  tab.click("Passing shower")
  let_rays_gather()
  expect tab.texts(css(".label")) == []
  select(tab, sun_dog)
  expect tab.is_visible("This sky has 2 more arcs for your book.")
  expect tab.texts(css(".label")) == ["Zero-order glow"]
  tab.click("Names")
  expect tab.texts(css(".label")) == []
  tab.click("Names")

  tab.click("Hint")
  expect tab.is_visible("Rainbow: look behind you, for a bright bow.")
  tab.click("Behind")
  select(tab, on_screen(behind, 180.0, 29.5))
  expect tab.is_visible("This sky has 1 more arc for your book.")
  select(tab, on_screen(behind, 180.0, 40.0))
  expect title(tab) == "Secondary rainbow" and tab.count(css(".touch")) == 4
  expect advice_in(tab) == "Fainter arcs may still appear."

  // The old sky's labels go at once, before the new one has been traced.
  tab.click("Odd rings")
  expect tab.texts(css(".label")) == []
}

test "a hunt brings on the weather and points the way, but the viewer has to make the find" {
  set_time_limit(2m)
  tab = open_sky()
  tab.click("Field book")
  tab.click("Hunt for it: Circumhorizontal arc")
  let_rays_gather()
  expect tab.value("Sun height") == "66"
  tab.click("Show me")
  expect tab.is_visible(css(".beacon")) and book_count(tab) == "0/32"
  select(tab, middle)
  expect title(tab) == "Circumhorizontal arc" and book_count(tab) == "1/32"
  expect not tab.is_visible(css(".beacon")) and not tab.is_visible("Show me")
}

test "Enter on Hint puts the focus on Show me, and Enter again turns to the hint's point" {
  set_time_limit(2m)
  tab = open_sky()
  tab.press_in("Hint", "enter")
  expect tab.is_focused("Show me")
  tab.press("enter")
  expect is_at(tab, ".beacon", middle)
}

test "a hunt is called off when the weather changes" {
  set_time_limit(2m)
  tab = open_sky()
  tab.click("Hint")
  tab.click("Show me")
  tab.type("Sun height", "30")
  let_rays_gather()
  expect tab.is_visible("Hint") and not tab.is_visible(css(".beacon"))
}

test "a hint is taken back if more rays show that its arc is too faint" {
  set_time_limit(2m)
  tab = open_sky()
  bring_thin_rain(tab, 3)
  for _ in 0..20 {
    if not tab.is_visible("Hint") { wait(5ms) }
  }

  tab.click("Hint")
  expect advice_in(tab).starts_with("Secondary rainbow") and tab.is_visible("Show me")
  let_rays_gather()
  expect not tab.is_visible("Show me") and tab.is_focused(css("#advice"))
  tab.click("Hint")
  expect advice_in(tab).starts_with("Zero-order glow")
}

// With the zero-order glow in the book, a hint could only be for the secondary rainbow.
fn open_hunt_for_secondary(rain: Int) -> BrowserTab {
  tab = open_sky()
  tab.click("Passing shower")
  select(tab, sun_dog)
  expect title(tab) == "Zero-order glow" and tab.is_visible("Hint")
  bring_thin_rain(tab, rain)
  tab
}

test "an arc that's under the early limits gets its hint at 3 million rays" {
  set_time_limit(3m)
  tab = open_hunt_for_secondary(3)
  expect becomes_true(1s, () => progress_of(tab) == "2,840,000 rays, and counting")
  expect not tab.is_visible("Hint")
  wait(10ms)
  expect progress_of(tab) == "3,040,000 rays, and counting"
  tab.click("Hint")
  expect advice_in(tab).starts_with("Secondary rainbow")
}

test "an arc that's too faint is never hinted at, from the first rays to the last" {
  set_time_limit(8m)
  tab = open_hunt_for_secondary(2)
  always(
    () => not tab.is_visible("Hint"),
    () => { expect becomes_true(3s, () => progress_of(tab) == finished) },
  )
}

test "a thin arc is still named at its label when the whole sky is in view" {
  set_time_limit(2m)
  tab = open_sky()
  tab.click("Field book")
  tab.click("Hunt for it: 23° halo")
  let_rays_gather()
  tab.click("Show me")
  expect names_at(tab, middle) == ["22° halo", "23° halo"]
  tab.click(row_button(2))
  tab.click("Close")
  tab.click("Whole sky")
  label = labels_in(tab).get("23° halo") else panic("it has no label")
  expect names_at(tab, label).has("23° halo")

  // A near miss will do, but the label doesn't take clicks from further off.
  expect names_at(tab, label + Point { x: 4.0, y: -4.0 }).has("23° halo")
  expect names_at(tab, label + Point { x: 6.0, y: -6.0 }) == ["18° halo", "20° halo"]
}

test "the advice waits for the last ray, and even then doesn't write off a low rainbow" {
  set_time_limit(8m)
  tab = open_sky()
  tab.click("Passing shower")
  tab.type("Sun height", "41")
  select(tab, sun_dog)
  tab.click("Behind")
  select(tab, on_screen(behind, 180.0, 11.0))
  always(
    () => progress_of(tab) == finished or advice_in(tab) == "Fainter arcs may still appear.",
    () => { expect becomes_true(3s, () => progress_of(tab) == finished) },
  )
  expect advice_in(tab) == "There are no more hints for this sky. Move the sun, or try another day."
  select(tab, on_screen(behind, 180.0, 0.8))
  expect title(tab) == "Rainbow" and book_count(tab) == "3/32"
}

test "the helic arc's hint speaks of its loop overhead" {
  set_time_limit(2m)
  tab = open_sky()
  tab.click("Field book")
  tab.click("Hunt for it: Helic arc")
  expect advice_in(tab)
    == "Helic arc: look overhead, for a white loop that comes down to cross itself at the sun."
}

fn hunt_for(tab: BrowserTab, name: Str) {
  for button in ["Field book", "Hunt for it: {name}"] { tab.press_in(button, "enter") }
  expect becomes_true(1s, () => tab.is_visible("Show me"))
}

test "on a phone on its side, Show me leaves the sun dog where it can be tapped" {
  set_time_limit(2m)
  tab = load("/", is_touch: true)
  tab.resize(640, each(360, 400))
  hunt_for(tab, "Sun dog")
  tab.tap("Show me")
  expect obstacles(tab, ".beacon") == []
  ring = middle_of(tab, ".beacon")
  tab.finger_down("The sky", ring.x, ring.y)
  tab.finger_up()
  wait_for_reading(tab)
  expect title(tab) == "Sun dog" and book_count(tab) == "1/32"
}

fn faults_of_show_me(tab: BrowserTab, windows: [(Int, Int)]) -> List<Text> {
  faults_in(tab, windows, () => {
    tab.press_in("Show me", "enter")
    obstacles(tab, ".beacon")
  })
}

test "Show me leaves every arc's ring in the open, even in the smallest windows" {
  set_time_limit(10m)
  tab = load("/", is_touch: each(true, false))
  var faults = List<Text>()
  for arc in Arc.all {
    hunt_for(tab, arc.title)
    for fault in faults_of_show_me(tab, [(320, 360), (641, 360), (320, 521)]) {
      faults.push("{arc.title}: {fault}")
    }
  }

  expect faults == []
}

// The Hastings arc has the longest advice, and the Kern arc is the nearest to the zenith.
test "in any window, Show me leaves the ring in the open, after a hunt or a hint or under warnings" {
  set_time_limit(8m)
  tab = load("/", is_touch: each(true, false))
  match each("hunt", "hint", "warnings") {
    "hunt" => hunt_for(tab, "Hastings arc")
    "hint" => {
      let_rays_gather()
      tab.click("Hint")
    }
    else => {
      tab.visit("/#broken")
      reload_with(tab, "spoiled")
      expect warnings(tab).size == 2
      hunt_for(tab, "Kern arc")
    }
  }

  windows = windows_of([320, 481, 640, 641, 700, 769, 981], [360, 440, 520, 521, 701])
  expect faults_of_show_me(tab, windows) == []
}

// The 23° halo stands out best in one place among the first rays, and then in another.
test "the ring stays in the open when more rays move it, unless the viewer has looked elsewhere" {
  set_time_limit(3m)
  tab = load("/")
  hunt_for(tab, "23° halo")
  tab.click("Show me")
  has_turned = each(false, true)
  if has_turned { tab.click("Sunward") }
  sun = tab.bounding_box(css(".grip"))
  wait(100ms)
  expect tab.is_visible("Show me") and obstacles(tab, ".beacon") == []
  expect (tab.bounding_box(css(".grip")) == sun) == has_turned
}

test "in a finished sky, every hint and every label leads to its own arc, in any view" {
  set_time_limit(8m)
  tab = open_finished_sky()
  var hinted = List<Text>()
  while tab.is_visible("Hint") {
    tab.click("Hint")
    name = Text(advice_in(tab).cut(':').0)
    tab.click("Show me")
    beacon = middle_of(tab, ".beacon")
    tab.click("Show all")
    expect names_at(tab, beacon).has(name)
    for _ in 0..2 { tab.click("Zoom in") }
    expect names_at(tab, beacon).has(name)
    expect not hinted.has(name)
    choose_row(tab, name)
    hinted.push(name)
  }

  expect ["22° halo", "Sun dog", "Circumzenithal arc", "120° parhelion"].all(
    name => hinted.has(name)
  )
  tab.click("Close")
  for (width, height) in [(1280, 800), (360, 740)] {
    tab.resize(width, height)
    for look in ["Sunward", "Whole sky"] { follow_labels(tab, look) }
  }
}

fn follow_labels(tab: BrowserTab, look: Str) {
  tab.click(look)
  labels = labels_in(tab)
  expect labels.size >= 6
  for label, _ in labels {
    expect names_at(tab, uncovered(tab, label)).has(label)
    tab.click("Close")
    tab.click(look)
  }
}

// A label can pass behind the compass, as any part of the sky can. Looking up brings it out.
fn uncovered(tab: BrowserTab, label: Str) -> Point {
  compass = tab.bounding_box(css(".compass"))
  loop {
    point = labels_in(tab).get(label) else panic("it has no label")
    is_covered = compass.x <= point.x <= compass.x + compass.width
      and compass.y <= point.y <= compass.y + compass.height
    if not is_covered { return point }
    tab.press_in("The sky", "up")
  }
}

test "the ring stays in the open as the window changes size, with nothing pressed" {
  set_time_limit(2m)
  tab = open_sky()
  hunt_for(tab, "Sun dog")
  tab.click("Show me")
  expect is_at(tab, ".beacon", middle)
  tab.resize(320, 360)
  (ring, compass) = (tab.bounding_box(css(".beacon")), tab.bounding_box(css(".compass")))
  expect obstacles(tab, ".beacon") == []
  expect compass.y + compass.height <= ring.y <= tab.bounding_box(css(".advice")).y - ring.height
  tab.resize(1280, 800)
  expect is_at(tab, ".beacon", middle)
}
