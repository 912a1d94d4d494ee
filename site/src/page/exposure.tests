import test_tabs { BrowserTab, becomes_true, css, wait }
import ../helpers {
  behind, finished, green_at, labels_in, let_rays_gather, names_at, on_screen, open_sky,
  progress_of, select, sun_dog, title,
}
import ../scene/camera { Point }

with test_tabs

// This traces every one of the rays, which takes about half a minute.
fn open_finished_sky() -> BrowserTab {
  tab = open_sky()
  expect becomes_true(3s, () => progress_of(tab) == finished)
  tab
}

test "a finished sky stops at 20 million rays, and can still be read and changed" {
  set_time_limit(8m)
  tab = open_finished_sky()
  wait(1s)
  expect progress_of(tab) == finished and green_at(tab, sun_dog) > 220
  select(tab, sun_dog)
  expect title(tab) == "Sun dog" and tab.texts(css(".count")) == ["1/32"]
  select(tab, on_screen(helpers.sunward, -21.0, 10.0))
  wait(1s)
  expect title(tab) == "22° halo" and progress_of(tab) == finished

  tab.click("Passing shower")
  tab.click("Behind")
  let_rays_gather()
  expect progress_of(tab) == "440,000 rays, and counting"
  bow = on_screen(behind, 180.0, 29.0)
  expect green_at(tab, bow) > green_at(tab, on_screen(behind, 180.0, 34.0)) + 60
  select(tab, bow)
  expect title(tab) == "Rainbow"
}

test "in a finished sky, every hint and every label leads to its own arc, in any view" {
  set_time_limit(8m)
  tab = open_finished_sky()
  var hinted = List<Text>()
  while tab.is_visible("Hint") {
    tab.click("Hint")
    name = Text(tab.texts(css(".advice span"))[0].cut(':').0)
    tab.click("Show me")
    box = tab.bounding_box(css(".beacon"))
    beacon = Point { x: box.x + box.width / 2.0, y: box.y + box.height / 2.0 }
    tab.click("Show all")
    expect names_at(tab, beacon).has(name)
    for _ in 0..2 { tab.click("Zoom in") }
    expect names_at(tab, beacon).has(name)
    expect not hinted.has(name)
    row = tab.texts(css(".strands .name")).find(name) else panic("it isn't listed")
    tab.click(css(".strands button:nth-child({row + 1})"))
    hinted.push(name)
  }

  expect ["22° halo", "Sun dog", "Circumzenithal arc", "120° parhelion"].all(
    name => hinted.has(name)
  )
  tab.click("Close")
  for (width, height) in [(1280, 800), (360, 740)] {
    tab.resize(width, height)
    for look in ["Sunward", "Whole sky"] { follow_labels(tab, look) }
  }
}

fn follow_labels(tab: BrowserTab, look: Str) {
  tab.click(look)
  labels = labels_in(tab)
  expect labels.size >= 6
  for label, point in labels {
    expect names_at(tab, point).has(label)
    tab.click("Close")
    tab.click(look)
  }
}
