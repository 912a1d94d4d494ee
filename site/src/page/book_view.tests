import test_tabs { BrowserTab, becomes_true, css }
import ../guide/link_find { Find }
import ../guide/link { Link }
import ../helpers {
  address_of, book_count, caption, cards, choose_row, chosen_rows, copied_address, let_rays_gather,
  on_screen, open_sky, row_button, rows, see_again, select, select_spot, sky_in, sun_dog, sunward,
  title,
}
import ../scene/camera { Camera }

with test_tabs

test "a named arc goes in the book once, and is still there after a reload" {
  set_time_limit(2m)
  tab = open_sky()
  expect cards(tab).keys() == []
  select(tab, sun_dog)
  expect tab.is_visible("New in your field book")
  select(tab, on_screen(sunward, -25.6, 20.0))
  expect title(tab) == "Sun dog" and not tab.is_visible("New in your field book")
  select(tab, on_screen(sunward, -21.0, 10.0))
  tab.reload()
  expect cards(tab).keys() == ["22° halo", "Sun dog"] and book_count(tab) == "2/32"
  tab.click("Field book")
  expect tab.texts(css(".found p"))
    == ["Tumbling prisms, 3-5. Sun at 20°.", "Plates, 3-5. Sun at 20°."]
  expect tab.count(css(".book li")) == 32 and tab.is_visible("2 of 32 found")
}

test "faint and unrecognized light stay out of the book" {
  set_time_limit(2m)
  tab = open_sky()
  select(tab, sun_dog)
  tab.click(row_button(2))
  select(tab, on_screen(sunward, 8.0, 33.0))
  expect cards(tab).keys() == ["Sun dog"]
}

test "a sighting can be seen again, on its own day and with its own ray" {
  set_time_limit(2m)
  tab = open_sky()
  select(tab, sun_dog)
  journey = tab.texts(css(".journey"))
  tab.click("Passing shower")
  tab.click("Behind")
  see_again(tab, "Sun dog")
  expect title(tab) == "Sun dog" and tab.texts(css(".journey")) == journey
  expect tab.value("Sun height") == "20" and tab.is_visible(css(".marker"))
}

test "the book is erased only once that's confirmed" {
  set_time_limit(2m)
  tab = open_sky()
  select(tab, sun_dog)
  tab.click("Field book")
  tab.click("Start a new book")
  tab.click("Cancel")
  expect tab.is_visible("1 of 32 found")
  tab.click("Start a new book")
  tab.click("Erase")
  expect tab.is_visible("0 of 32 found")
  tab.click("Close the book")
  expect not tab.is_visible("New in your field book")
}

test "an arc that shares a spot with a brighter one is added once its own row is chosen" {
  set_time_limit(2m)
  tab = open_sky()
  select(tab, on_screen(sunward, 36.0, 20.0))
  named = tab.texts(css(".strands .name:not(.unnamed)"))
  expect named == ["Sun dog", "Parhelic circle"] and cards(tab).keys() == ["Sun dog"]
  tab.click(css(".add"))
  expect title(tab) == "Parhelic circle" and cards(tab).keys() == named
}

// The selected spot and its size, as a link has them, and the ray that's shown.
fn selected(tab: BrowserTab) -> (Find?, Text?) {
  (sky_in(copied_address(tab)).find, tab.attribute(css(".inspector .ray"), "d"))
}

test "however a page was found, See it again selects that very spot, at its size and with its ray" {
  set_time_limit(6m)
  tab = open_sky()
  match each("click", "lake", "wide view", "second row", "link") {
    "click" => select(tab, on_screen(sunward, -21.0, 10.0))
    "lake" => select(tab, on_screen(sunward, -19.5, -8.0))
    "wide view" => {
      tab.click("Whole sky")
      select(tab, on_screen(Camera(0.0, 78.0, 216.0), 25.6, 20.0))
    }
    "second row" => {
      select(tab, on_screen(sunward, 36.0, 20.0))
      choose_row(tab, "Parhelic circle")
    }
    else => {
      find = Find { bearing: 25.2, height: 19.8, radius: 1.7, source: :sun_dog, is_faint: false }
      tab.visit(address_of(Link { ..sky_in(copied_address(tab)), find }))
      expect becomes_true(50ms, () => title(tab) == "Sun dog")
    }
  }

  expect tab.is_visible("New in your field book")
  (name, found) = (title(tab), selected(tab))

  // Selecting the arc somewhere else doesn't move its page.
  select_spot(tab, :ahead, -25.6, 20.0)
  tab.click("Odd rings")
  tab.reload()
  see_again(tab, name)
  expect title(tab) == name and selected(tab) == found
}

test "See it again lists only the page's own row, with its first share, even when it's alone" {
  set_time_limit(2m)
  tab = open_sky()
  select(tab, sun_dog)
  found = chosen_rows(tab)
  expect rows(tab)[..2] == ["Sun dog", "Too faint to name"]
  see_again(tab, "Sun dog")
  let_rays_gather()
  expect tab.texts(css(".strands button")) == found
  tab.click("Show alone")
  let_rays_gather()
  expect tab.texts(css(".strands button")) == found
  expect caption(tab).starts_with("Sun dog · Plates, 3-5")
}
