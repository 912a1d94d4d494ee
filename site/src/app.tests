import test_tabs { css, open_tab, wait }

with test_tabs

test "the page opens on a halo, which is brighter than the sky inside it" {
  tab = open_tab("/")
  wait(60ms)
  expect tab.color_at(css("#sky"), 815.0, 450.0).g > tab.color_at(css("#sky"), 740.0, 390.0).g + 60
}
