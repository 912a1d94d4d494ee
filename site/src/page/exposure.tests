import test_tabs { BrowserTab, css, wait }
import ../helpers {
  advice_in, behind, book_count, cards, choose_row, finish_sky, finished, green_at, labels_in,
  let_rays_gather, middle_of, names_at, on_screen, open_finished_sky, open_sky, progress_of, reads,
  reload_with, row_button, rows, select, select_spot, sun_dog, sunward, title, warnings,
}
import ../scene/camera { Point }

with test_tabs

test "a finished sky stops at 20 million rays, and can still be read and changed" {
  set_time_limit(8m)
  tab = open_finished_sky()
  wait(1s)
  expect progress_of(tab) == finished and green_at(tab, sun_dog) > 220
  select(tab, sun_dog)
  expect title(tab) == "Sun dog" and book_count(tab) == "1/32"
  select(tab, on_screen(sunward, -21.0, 10.0))
  wait(1s)
  expect title(tab) == "22° halo" and progress_of(tab) == finished

  tab.click("Passing shower")
  tab.click("Behind")
  let_rays_gather()
  expect progress_of(tab) == "440,000 rays, and counting"
  bow = on_screen(behind, 180.0, 29.0)
  expect green_at(tab, bow) > green_at(tab, on_screen(behind, 180.0, 34.0)) + 60
  select(tab, bow)
  expect title(tab) == "Rainbow"
}

test "in a finished sky, every hint and every label leads to its own arc, in any view" {
  set_time_limit(8m)
  tab = open_finished_sky()
  var hinted = List<Text>()
  while tab.is_visible("Hint") {
    tab.click("Hint")
    name = Text(advice_in(tab).cut(':').0)
    tab.click("Show me")
    beacon = middle_of(tab, ".beacon")
    tab.click("Show all")
    expect names_at(tab, beacon).has(name)
    for _ in 0..2 { tab.click("Zoom in") }
    expect names_at(tab, beacon).has(name)
    expect not hinted.has(name)
    choose_row(tab, name)
    hinted.push(name)
  }

  expect ["22° halo", "Sun dog", "Circumzenithal arc", "120° parhelion"].all(
    name => hinted.has(name)
  )
  tab.click("Close")
  for (width, height) in [(1280, 800), (360, 740)] {
    tab.resize(width, height)
    for look in ["Sunward", "Whole sky"] { follow_labels(tab, look) }
  }
}

fn follow_labels(tab: BrowserTab, look: Str) {
  tab.click(look)
  labels = labels_in(tab)
  expect labels.size >= 6
  for label, _ in labels {
    expect names_at(tab, uncovered(tab, label)).has(label)
    tab.click("Close")
    tab.click(look)
  }
}

// A label can pass behind the compass, as any part of the sky can. Looking up brings it out.
fn uncovered(tab: BrowserTab, label: Str) -> Point {
  compass = tab.bounding_box(css(".compass"))
  loop {
    point = labels_in(tab).get(label) else panic("it has no label")
    is_covered = compass.x <= point.x <= compass.x + compass.width
      and compass.y <= point.y <= compass.y + compass.height
    if not is_covered { return point }
    tab.press_in("The sky", "up")
  }
}

test "the white loop of the opening day is the helic arc, except where a halo drowns it" {
  set_time_limit(8m)
  tab = open_finished_sky()
  select_spot(tab, :above, 129.8, 77.1)
  expect reads(tab, "Helic arc", 69) and tab.is_visible("New in your field book")
  select_spot(tab, :above, -129.8, 77.1)
  expect reads(tab, "Helic arc", 69) and book_count(tab) == "1/32"
  select_spot(tab, :above, 67.8, 58.6)
  expect reads(tab, "Helic arc", 64)

  // The listed routes alone are enough for these two.
  for (name, bearing, height) in [("Helic arc", 16.4, 29.9), ("Subhelic arc", 69.5, 16.4)] {
    select_spot(tab, :ahead, bearing, height)
    expect rows(tab).has(name)
  }

  select_spot(tab, :ahead, 21.3, 32.7)
  expect reads(tab, "22° halo", 89)
  tab.click(row_button(3))
  expect reads(tab, "Too faint to name", 5) and tab.has_text(css(".source"), "Parry columns")
}

test "the helic arc has nearly all of its loop's light at the South Pole" {
  set_time_limit(8m)
  tab = open_finished_sky(day: "South Pole")
  select_spot(tab, :above, 124.1, 67.2)
  expect reads(tab, "Helic arc", 93) and tab.texts(css(".face")) == ["3", "4", "5"]
  expect tab.has_text(css(".story"), "The light leaves as if off a mirror")
  tab.reload()
  expect cards(tab).values().map(card => card.words) == ["Parry columns, 3-4-5. Sun at 12°."]
}

test "the 120° parhelion is named at a frosty sunset" {
  set_time_limit(8m)
  tab = open_finished_sky(day: "Frosty sunset")
  select_spot(tab, :back, 120.0, 2.0)
  choose_row(tab, "120° parhelion")
  expect reads(tab, "120° parhelion", 36)
  expect rows(tab).has("Parhelic circle")
  expect tab.count(css(".face")) > 4 and tab.has_text(css(".story"), "The bounces add up")
}

test "a saved helic arc keeps its glancing ray when the loop is selected" {
  set_time_limit(8m)
  tab = open_sky()
  saved = `{"pages":[["helic",{`
    + `"weather":{"sun_height":12,"amounts":[0,1,8,4,1,0,0],"wobble":1},`
    + `"strand":{"ray":{"cloud":"parry","wavelength":572,`
    + `"pose":{"x":{"x":0.007,"y":0.004,"z":1},"y":{"x":0.974,"y":-0.224,"z":-0.006},`
    + `"z":{"x":0.224,"y":0.975,"z":-0.006}},"arriving":{"x":0,"y":-0.979,"z":-0.204},`
    + `"steps":[{"face":7,"point":{"x":-0.707,"y":-0.592,"z":-0.897},`
    + `"leaving":{"x":-0.147,"y":-0.945,"z":-0.29},"strength":0.383}]},`
    + `"rays":60,"brightness":1.062,"share":0.639,"is_early":true}}]],`
    + `"set_aside":[],"has_warning":false}`
  reload_with(tab, saved)
  expect book_count(tab) == "1/32" and warnings(tab) == []
  finish_sky(tab)
  select_spot(tab, :above, 129.8, 77.1)
  expect title(tab) == "Helic arc" and not tab.is_visible("New in your field book")
  tab.reload()
  expect cards(tab).values().map(card => card.words) == ["Parry columns, 5. Sun at 12°."]
    and warnings(tab) == []
}
