// What the page calls the four white arcs. catalog.tests compares their routes with traced light.
import test_tabs { css }
import ../helpers {
  book_count, cards, choose_row, open_finished_sky, reads, row_button, rows, select_spot,
}

with test_tabs

test "the white loop of the opening day is the helic arc, except where a halo drowns it" {
  set_time_limit(8m)
  tab = open_finished_sky()
  select_spot(tab, :above, 129.8, 77.1)
  expect reads(tab, "Helic arc", 69) and tab.is_visible("New in your field book")
  select_spot(tab, :above, -129.8, 77.1)
  expect reads(tab, "Helic arc", 69) and book_count(tab) == "1/32"
  select_spot(tab, :above, 67.8, 58.6)
  expect reads(tab, "Helic arc", 64)

  // The listed routes alone are enough for these two.
  for (name, bearing, height) in [("Helic arc", 16.4, 29.9), ("Subhelic arc", 69.5, 16.4)] {
    select_spot(tab, :ahead, bearing, height)
    expect rows(tab).has(name)
  }

  select_spot(tab, :ahead, 21.3, 32.7)
  expect reads(tab, "22° halo", 89)
  tab.click(row_button(3))
  expect reads(tab, "Too faint to name", 5) and tab.has_text(css(".source"), "Parry columns")
}

test "the helic arc has nearly all of its loop's light at the South Pole" {
  set_time_limit(8m)
  tab = open_finished_sky(day: "South Pole")
  select_spot(tab, :above, 124.1, 67.2)
  expect reads(tab, "Helic arc", 93) and tab.texts(css(".face")) == ["3", "4", "5"]
  expect tab.has_text(css(".story"), "The light leaves as if off a mirror")
  tab.reload()
  expect cards(tab).values().map(card => card.words) == ["Parry columns, 3-4-5. Sun at 12°."]
}

test "the 120° parhelion is named at a frosty sunset" {
  set_time_limit(8m)
  tab = open_finished_sky(day: "Frosty sunset")
  select_spot(tab, :back, 120.0, 2.0)
  choose_row(tab, "120° parhelion")
  expect reads(tab, "120° parhelion", 36)
  expect rows(tab).has("Parhelic circle")
  expect tab.count(css(".face")) > 4 and tab.has_text(css(".story"), "The bounces add up")
}
