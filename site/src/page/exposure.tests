import test_tabs { wait }
import ../helpers {
  advice_in, behind, book_count, clear_the_sky, finished, green_at, let_rays_gather, on_screen,
  open_finished_sky, open_sky, progress_of, select, sun_dog, sunward, title,
}

with test_tabs

test "a finished sky stops at 20 million rays, and can still be read and changed" {
  set_time_limit(8m)
  tab = open_finished_sky()
  wait(1s)
  expect progress_of(tab) == finished and green_at(tab, sun_dog) > 220
  select(tab, sun_dog)
  expect title(tab) == "Sun dog" and book_count(tab) == "1/32"
  select(tab, on_screen(sunward, -21.0, 10.0))
  wait(1s)
  expect title(tab) == "22° halo" and progress_of(tab) == finished

  tab.click("Passing shower")
  tab.click("Behind")
  let_rays_gather()
  expect progress_of(tab) == "440,000 rays, and counting"
  bow = on_screen(behind, 180.0, 29.0)
  expect green_at(tab, bow) > green_at(tab, on_screen(behind, 180.0, 34.0)) + 60
  select(tab, bow)
  expect title(tab) == "Rainbow"
}

test "a clear sky has nothing to trace, and tracing begins again with the first cloud" {
  set_time_limit(2m)
  tab = open_sky()
  clear_the_sky(tab)
  let_rays_gather()
  expect progress_of(tab) == "Nothing to trace"
  tab.type("Plates", "1")
  tab.click("Mix clouds")
  let_rays_gather()
  expect progress_of(tab) == "240,000 rays, and counting"
  expect advice_in(tab) == "This day is your own. Look overhead and behind you, too."
}
