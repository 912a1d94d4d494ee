import test_tabs { BrowserTab, becomes_true, css, open_blank_tab }
import ../helpers { book_count, load, on_screen, open_sky, saved_book, select, sunward, title }

with test_tabs

const sun_dog_link = "/#sky=0503030100000001000000000000344000000000000000000000000000000000"
  + "0000000000003a400000000000005a403333333333333940cdcccccccccc3340000000000000f03f0073756e5f646f"
  + "67451f2e09"

const rainbow_link = "/#sky=0000000000000701000000000000284000000000000000000000000000806640"
  + "0000000000003a400000000000005a4000000000008066400000000000803d40000000000000f03f007072696d6172"
  + "795f626f77baf4600a"

fn open_find(tab: BrowserTab, address: Str) {
  tab.visit(address)
  expect becomes_true(100ms, () => tab.is_visible("New in your field book"))
}

fn erase_book(tab: BrowserTab) {
  for button in ["Field book", "Start a new book", "Erase", "Close the book"] { tab.click(button) }
}

// Each card's name, words and drawing.
fn cards(tab: BrowserTab) -> Map<Text, (Text, Text?)> {
  tab.click("Field book")
  found = Map.of(tab.texts(css(".found h4")), name => {
    card = ".found:has([aria-label=\"See it again: {name}\"])"
    (name, (tab.texts(css("{card} p")).join(""), tab.attribute(css("{card} .ray"), "d")))
  })

  tab.click("Close the book")
  found
}

// A real tab hears of another's writes a few milliseconds late. To hold that moment open, each of
// these has a browser of its own, until `deliver` gives it the others' writes.
fn open_apart(browser: Str, saved: Map<Text, Text>) -> BrowserTab {
  tab = open_blank_tab(browser: browser)
  for key, text in saved { tab.store(:local, key, text) }
  tab.set_reduced_motion(true)
  tab.visit("/")
  tab
}

// Every tab gets the writes in the same order, as it does in a browser.
fn deliver(tabs: [BrowserTab], before: Map<Text, Text>) {
  for after in tabs.map(saved_book) {
    for key in Set.of(before.keys() + after.keys()) {
      if after.get(key) == before.get(key) { continue }
      for tab in tabs { tab.store(:local, key, after.get(key)) }
    }
  }
}

test "links that are opened together both go in the book, and erasing it empties every tab" {
  set_time_limit(3m)
  first = open_sky()
  select(first, on_screen(sunward, -21.0, 10.0))
  (before, halo) = (saved_book(first), cards(first)["22° halo"])
  first.close()

  (dog, bow) = (open_apart("dog", before), open_apart("bow", before))
  open_find(dog, sun_dog_link)
  open_find(bow, rainbow_link)
  deliver([dog, bow], before)
  expect book_count(dog) == "3/32" and book_count(bow) == "3/32"
  bow.reload()
  expect book_count(bow) == "3/32" and cards(bow) == cards(dog) and cards(dog)["22° halo"] == halo

  bow.close()
  third = load("/", browser: "dog")
  erase_book(third)
  helpers.let_rays_gather()
  expect book_count(dog) == "0/32" and book_count(third) == "0/32" and title(dog) == "Sun dog"
  expect book_count(load("/", browser: "dog")) == "0/32"
}
