import test_tabs { css }
import ../helpers {
  caption, caption_windows, faults_in, let_rays_gather, obstacles, on_screen, open_sky, select,
  sun_dog, sunward,
}

with test_tabs

test "in any window, a long caption is on the screen and clear of all else" {
  set_time_limit(8m)
  tab = open_sky()
  select(tab, on_screen(sunward, 0.0, 48.5))
  tab.click("Show alone")
  let_rays_gather()
  expect caption(tab).starts_with("Upper suncave Parry arc")
  state = each("chosen", "closed", "unchosen")
  if state != "chosen" {
    tab.click("Passing shower")
    let_rays_gather()
    expect caption(tab).contains("none of that light")
  }

  if state == "unchosen" { select(tab, sun_dog) }
  expect tab.is_visible(css(".inspector")) == (state != "closed")
  if each(false, true) { tab.click("Mix clouds") }
  faults = faults_in(tab, caption_windows, () => {
    if tab.overflows_horizontally(css(".caption")) { return ["overflow"] }
    obstacles(tab, ".caption")
  })

  expect faults == []
}
