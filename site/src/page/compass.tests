import test_tabs { BrowserTab, css }
import ../helpers { open_sky, select, sun_dog, title }

with test_tabs

// What the inspector shows, and how much is in the book.
fn findings(tab: BrowserTab) -> (List<Text>, Text?) {
  (
    tab.texts(css(".inspector h2, .journey, [aria-pressed=true] .name, .count")),
    tab.attribute(css(".ray"), "d"),
  )
}

fn is_marker_in_the_open(tab: BrowserTab) -> Bool {
  if not tab.is_visible(css(".marker")) { return false }
  (marker, sky) = (tab.bounding_box(css(".marker")), tab.bounding_box("The sky"))
  0.0 <= marker.x <= sky.width - marker.width
    and 0.0 <= marker.y <= sky.height - marker.height
    and not marker.overlaps(tab.bounding_box(css(".inspector")))
}

fn zoom(tab: BrowserTab, control: Str) {
  if control.size == 1 { tab.press_in("The sky", control) } else { tab.click(control) }
}

test "zooming all the way in and back keeps the selected sun dog" {
  set_time_limit(3m)
  (closer, further) = each(("Zoom in", "Zoom out"), ("+", "-"))
  tab = open_sky()
  select(tab, sun_dog)
  (before, small) = (findings(tab), tab.bounding_box(css(".marker")))
  expect title(tab) == "Sun dog" and tab.texts(css(".count")) == ["1/32"]
  while not tab.is_disabled("Zoom in") {
    zoom(tab, closer)
    expect findings(tab) == before and is_marker_in_the_open(tab)
  }

  large = tab.bounding_box(css(".marker"))
  expect large.width > 5.0 * small.width
  for _ in 0..3 {
    zoom(tab, further)
    expect findings(tab) == before and is_marker_in_the_open(tab)
  }

  expect tab.bounding_box(css(".marker")).width < 0.75 * large.width
}
