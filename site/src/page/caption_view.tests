import test_tabs { BrowserTab, css }
import ../helpers { caption, let_rays_gather, on_screen, open_sky, select, sun_dog, sunward }

with test_tabs

// What the caption overlaps, or "edge" if some of it is off the screen.
fn obstacles(tab: BrowserTab) -> List<Text> {
  (box, sky) = (tab.bounding_box(css(".caption")), tab.bounding_box("The sky"))
  is_whole = 0.0 <= box.x <= sky.width - box.width and 0.0 <= box.y <= sky.height - box.height
  if not is_whole or tab.overflows_horizontally(css(".caption")) { return ["edge"] }
  parts: List<Text> = [".inspector", ".compass", ".dock .glass", ".magnifier button", "header > *"]
  parts.filter(
    part => tab.is_visible(css(part))
      and tab.bounding_boxes(css(part)).any(other => other.overlaps(box))
  )
}

// These sizes are on both sides of each one at which the layout changes.
pub const windows: List<(Int, Int)> = [(320, 568), (360, 640), (390, 800)]
  + [481, 640, 641, 780, 781, 980, 981, 1440, 1441].flat_map(
    width => [360, 520, 521, 700, 701, 1100].map(height => (width, height))
  )

test "in any window, a long caption is on the screen and clear of all else" {
  set_time_limit(8m)
  tab = open_sky()
  select(tab, on_screen(sunward, 0.0, 48.5))
  tab.click("Show alone")
  let_rays_gather()
  expect caption(tab).starts_with("Upper suncave Parry arc")
  state = each("chosen", "closed", "unchosen")
  if state != "chosen" {
    tab.click("Passing shower")
    let_rays_gather()
    expect caption(tab).contains("none of that light")
  }

  if state == "unchosen" { select(tab, sun_dog) }
  expect tab.is_visible(css(".inspector")) == (state != "closed")
  if each(false, true) { tab.click("Mix clouds") }
  var faults = List<Text>()
  for (width, height) in windows {
    tab.resize(width, height)
    for part in obstacles(tab) { faults.push("{part} at {width} by {height}") }
  }

  expect faults == []
}
