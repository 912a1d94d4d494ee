import test_tabs { BrowserTab, becomes_true, css }
import ../helpers {
  book_count, cards, erase_book, finish_sky, let_rays_gather, load, on_screen, open_sky,
  reload_with, saved_book, see_again, select, select_spot, sun_dog, sunward, title, warnings,
}

with test_tabs

const sun_dog_link = "/#sky=0503030100000001000000000000344000000000000000000000000000000000"
  + "0000000000003a400000000000005a403333333333333940cdcccccccccc3340000000000000f03f0073756e5f646f"
  + "67451f2e09"

const rainbow_link = "/#sky=0000000000000701000000000000284000000000000000000000000000806640"
  + "0000000000003a400000000000005a4000000000008066400000000000803d40000000000000f03f007072696d6172"
  + "795f626f77baf4600a"

fn open_find(tab: BrowserTab, address: Str) {
  tab.visit(address)
  expect becomes_true(100ms, () => tab.is_visible("New in your field book"))
}

// A real tab hears of another's writes a few milliseconds late. To hold that moment open, each tab
// has a browser of its own, until this gives it the others' writes. Every tab gets them in the same
// order, as it does in a browser.
fn deliver(tabs: [BrowserTab], before: Map<Text, Text>) {
  for after in tabs.map(saved_book) {
    for key in Set.of(before.keys() + after.keys()) {
      if after.get(key) == before.get(key) { continue }
      for tab in tabs { tab.store(:local, key, after.get(key)) }
    }
  }
}

test "links that are opened together both go in the book, and erasing it empties every tab" {
  set_time_limit(3m)
  first = open_sky()
  select(first, on_screen(sunward, -21.0, 10.0))
  (before, halo) = (saved_book(first), cards(first)["22° halo"])
  first.close()

  (dog, bow) = (load("/", browser: "dog", saved: before), load("/", browser: "bow", saved: before))
  open_find(dog, sun_dog_link)
  open_find(bow, rainbow_link)
  deliver([dog, bow], before)
  expect book_count(dog) == "3/32" and book_count(bow) == "3/32"
  bow.reload()
  expect book_count(bow) == "3/32" and cards(bow) == cards(dog) and cards(dog)["22° halo"] == halo

  bow.close()
  third = load("/", browser: "dog")
  erase_book(third)
  let_rays_gather()
  expect book_count(dog) == "0/32" and book_count(third) == "0/32" and title(dog) == "Sun dog"
  expect book_count(load("/", browser: "dog")) == "0/32"
}

// The page saved this while it kept the whole book under one key. The numbers have been rounded.
const older_book = `{"pages":[["sun_dog",{"weather":{"sun_height":20,`
  + `"amounts":[5,3,3,1,0,0,0],"wobble":1},"strand":{"ray":{"cloud":"plates","wavelength":424,`
  + `"pose":{"x":{"x":-0.761,"y":-0.649,"z":-0.013},"y":{"x":-0.649,"y":0.761,"z":-0.011},`
  + `"z":{"x":-0.017,"y":0.001,"z":1}},"arriving":{"x":-0.002,"y":-0.94,"z":-0.34},`
  + `"steps":[{"face":6,"point":{"x":-0.866,"y":0.028,"z":0.051},"leaving":{"x":0.935,"y":-0.14,`
  + `"z":-0.324},"strength":0.032},{"face":8,"point":{"x":0.357,"y":-0.794,"z":-0.342},`
  + `"leaving":{"x":-0.407,"y":-0.845,"z":-0.347},"strength":0.874}]},"rays":892,`
  + `"brightness":104.969,"share":0.929,`
  + `"is_early":true}}],["wegener",{"weather":{"sun_height":20,"amounts":[5,3,3,1,0,0,0],`
  + `"wobble":1},"strand":{"ray":{"cloud":"columns","wavelength":447,"pose":{"x":{"x":0.388,`
  + `"y":0.536,"z":-0.75},"y":{"x":0.444,"y":0.605,"z":0.662},"z":{"x":-0.808,"y":0.589,`
  + `"z":0.003}},"arriving":{"x":0,"y":-0.939,"z":-0.343},"steps":[{"face":5,"point":{"x":-0.682,`
  + `"y":0.606,"z":-1.732},"leaving":{"x":0.215,"y":-0.651,"z":0.728},`
  + `"strength":0.046},{"face":2,"point":{"x":-0.69,"y":0.03,"z":-2},"leaving":{"x":-0.748,`
  + `"y":-0.306,"z":-0.589},"strength":0},{"face":7,"point":{"x":-0.699,"y":-0.596,"z":-1.709},`
  + `"leaving":{"x":-0.725,"y":-0.049,"z":-0.686},"strength":1.002}]},"rays":44,`
  + `"brightness":0.262,"share":0.443,"is_early":true}}]],`
  + `"set_aside":[["kern",{"weather":{"sun_height":20,"amounts":[5,3,3,1,0,0,0],"wobble":1},`
  + `"strand":{"ray":{"cloud":"tumbling","wavelength":586,"pose":{"x":{"x":-0.031,"y":-0.867,`
  + `"z":-0.497},"y":{"x":0.934,"y":-0.202,"z":0.295},"z":{"x":-0.356,"y":-0.455,"z":0.816}},`
  + `"arriving":{"x":-0.004,"y":-0.939,"z":-0.343},"steps":[{"face":7,"point":{"x":-0.407,`
  + `"y":-0.765,"z":-0.695},"leaving":{"x":-0.903,"y":-0.25,"z":-0.351},`
  + `"strength":0.041},{"face":3,"point":{"x":0.866,"y":-0.265,"z":-0.538},"leaving":{"x":0.365,`
  + `"y":-0.916,"z":-0.169},"strength":0.947}]},"rays":48,"brightness":5.033,"share":0.92,`
  + `"is_early":true}}]],"has_warning":true}`

fn keeps_set_aside_page(tab: BrowserTab) -> Bool {
  saved_book(tab).any((_, text) => text.contains(`["kern",{"weather"`))
}

// The two tabs find the halo in different places, so that their pages differ.
type Deed = find_halo | find_rainbow | dismiss_warning | erase

fn carry_out(tab: BrowserTab, deed: Deed, halo_bearing: F64) {
  match deed {
    :find_halo => select(tab, on_screen(sunward, halo_bearing, 10.0))
    :find_rainbow => open_find(tab, rainbow_link)
    :dismiss_warning => tab.click("OK")
    :erase => erase_book(tab)
  }
}

test "whatever two tabs do at once, they agree on a book that has lost and regained nothing" {
  set_time_limit(8m)
  deeds = [each(Deed.all), each(Deed.all)]
  before = Map.of([older_book], text => (Text("field-book"), Text(text)))
  tabs = [load("/", browser: "one", saved: before), load("/", browser: "other", saved: before)]
  older = cards(tabs[0])
  for i, tab in tabs { carry_out(tab, deeds[i], halo_bearing: [-21.0, 21.0][i]) }
  own = tabs.map(cards)
  deliver(tabs, before)

  book = cards(tabs[0])
  expect cards(tabs[1]) == book
  tabs[0].visit("/")
  tabs[0].reload()
  expect cards(tabs[0]) == book

  // Each page is one that a tab had, and only erasing takes any away.
  expect book.all((name, card) => own.any(pages => pages.get(name) == card))
  if deeds.has(:erase) {
    expect older.all((name, _) => not book.has(name)) and not keeps_set_aside_page(tabs[0])
  } else {
    expect own.all(pages => pages.all((name, _) => book.has(name)))
    expect older.all((name, card) => book.get(name) == card) and keeps_set_aside_page(tabs[0])
  }

  is_warned = not deeds.has(:erase) and not deeds.has(:dismiss_warning)
  expect tabs.all(tab => warnings(tab).size == Int(is_warned))
}

fn journey_of(tab: BrowserTab, name: Str) -> Text {
  see_again(tab, name)
  expect title(tab) == name
  tab.texts(css(".journey")).join("")
}

test "a book that was saved under one key opens whole, and keeps its set-aside page" {
  set_time_limit(3m)
  tab = load("/")
  reload_with(tab, older_book)
  expect book_count(tab) == "2/32"
  expect journey_of(tab, "Sun dog")
    == "One violet ray, 424 nm. It enters side 3 and leaves by side 5."
  expect journey_of(tab, "Wegener arc")
    == "One blue ray, 447 nm. It enters side 3, bounces off end 1, and leaves by side 5."
  open_find(tab, rainbow_link)
  tab.visit("/")
  tab.reload()
  expect book_count(tab) == "3/32" and keeps_set_aside_page(tab)
}

const failure = "Your changes couldn't be saved on this device."

test "if storage is full the viewer is told, and her page is saved with the next one" {
  set_time_limit(3m)
  tab = open_sky()
  tab.set_storage_full(true)
  select(tab, sun_dog)
  expect book_count(tab) == "1/32" and tab.is_visible(failure)
  tab.set_storage_full(false)
  select(tab, on_screen(sunward, -21.0, 10.0))
  expect not tab.is_visible(failure)
  tab.reload()
  expect book_count(tab) == "2/32"
}

test "a page that couldn't be saved is erased with the rest, from any tab" {
  set_time_limit(3m)
  tab = open_sky()
  select(tab, sun_dog)
  tab.set_storage_full(true)
  select(tab, on_screen(sunward, -21.0, 10.0))
  tab.set_storage_full(false)
  expect book_count(tab) == "2/32"
  erase_book(if each(false, true) { tab } else { load("/") })
  expect book_count(tab) == "0/32"
  open_find(tab, rainbow_link)
  expect book_count(tab) == "1/32" and book_count(load("/")) == "1/32"
}

test "a tab that has missed another's page doesn't replace it" {
  set_time_limit(3m)
  tab = open_sky()
  tab.store(:local, "field-book", older_book, is_heard: false)
  select(tab, sun_dog)
  expect book_count(tab) == "2/32"
  expect journey_of(tab, "Sun dog").starts_with("One violet ray, 424 nm.")
}

test "two tabs fill one book" {
  set_time_limit(2m)
  (first, second) = (open_sky(), open_sky())
  select(first, sun_dog)
  select(second, on_screen(sunward, -21.0, 10.0))
  expect cards(first).keys() == ["22° halo", "Sun dog"]
    and cards(second).keys() == cards(first).keys()
}

const warning = "Some of your field book couldn't be confirmed, and is set aside."

fn saved_text(tab: BrowserTab) -> Text { saved_book(tab).values().join("") }

test "a page that no longer earns its name costs only that page, and the viewer is told" {
  set_time_limit(2m)
  tab = open_sky()
  for point in [sun_dog, on_screen(sunward, -21.0, 10.0), on_screen(sunward, 0.0, 43.0)] {
    select(tab, point)
  }

  tab.reload()
  expect cards(tab).keys() == ["22° halo", "Sun dog", "Tangent arc"] and warnings(tab) == []
  for key, text in saved_book(tab) {
    tab.store(:local, key, text.replace("sun_dog", "kern"), is_heard: false)
  }

  tab.reload()
  let_rays_gather()
  expect cards(tab).keys() == ["22° halo", "Tangent arc"] and warnings(tab) == [warning]

  // The warning outlasts a save and a reload, and the page outlasts the warning.
  select(tab, sun_dog)
  tab.reload()
  expect warnings(tab) == [warning]
  tab.click("OK")
  tab.reload()
  expect cards(tab).keys() == ["22° halo", "Sun dog", "Tangent arc"] and warnings(tab) == []
  expect saved_text(tab).contains("kern")
}

test "the viewer is told if her book can't be read at all, and its text is kept" {
  set_time_limit(2m)
  tab = open_sky()
  reload_with(tab, `{"pages":[["circumzen`)
  expect warnings(tab) == [warning]
  tab.click("OK")
  expect warnings(tab) == []
  select(tab, sun_dog)
  expect cards(tab).keys() == ["Sun dog"] and saved_text(tab).contains("circumzen")
}

test "a page that was found before there were early limits stays, and can be seen again" {
  set_time_limit(2m)
  tab = open_sky()
  older = `{"pages":[["secondary_bow",{`
    + `"weather":{"sun_height":40,"amounts":[0,0,0,0,0,0,2],"wobble":1},`
    + `"strand":{"ray":{"cloud":"rain","wavelength":505,`
    + `"pose":{"x":{"x":-0.273,"y":0.962,"z":-0.008},"y":{"x":-0.8,"y":-0.231,"z":-0.554},`
    + `"z":{"x":0.535,"y":0.145,"z":-0.832}},"arriving":{"x":0.001,"y":-0.765,"z":-0.644},`
    + `"steps":[{"face":0,"point":{"x":0.801,"y":0.149,"z":0.58},`
    + `"leaving":{"x":-0.013,"y":-0.339,"z":-0.941},"strength":0.213},`
    + `{"face":0,"point":{"x":-0.505,"y":0.598,"z":0.622},`
    + `"leaving":{"x":0.024,"y":-0.955,"z":0.297},"strength":0.62},`
    + `{"face":0,"point":{"x":-0.846,"y":-0.095,"z":-0.524},`
    + `"leaving":{"x":0.015,"y":0.254,"z":0.967},"strength":0.132},`
    + `{"face":0,"point":{"x":0.429,"y":-0.606,"z":-0.669},`
    + `"leaving":{"x":-0.023,"y":0.977,"z":-0.21},"strength":0.028}]},`
    + `"rays":57,"brightness":0.126,"share":0.888}}]],"set_aside":[],"has_warning":false}`
  reload_with(tab, older)
  expect cards(tab).keys() == ["Secondary rainbow"] and warnings(tab) == []

  // It also outlasts being saved again.
  select(tab, sun_dog)
  tab.reload()
  expect cards(tab).keys() == ["Sun dog", "Secondary rainbow"] and warnings(tab) == []
  see_again(tab, "Secondary rainbow")
  let_rays_gather()
  expect title(tab) == "Secondary rainbow"
  expect tab.texts(css(".journey")) == ["One green ray, 505 nm. It bounces twice inside the drop."]
}

test "a saved helic arc keeps its glancing ray when the loop is selected" {
  set_time_limit(8m)
  tab = open_sky()
  older = `{"pages":[["helic",{`
    + `"weather":{"sun_height":12,"amounts":[0,1,8,4,1,0,0],"wobble":1},`
    + `"strand":{"ray":{"cloud":"parry","wavelength":572,`
    + `"pose":{"x":{"x":0.007,"y":0.004,"z":1},"y":{"x":0.974,"y":-0.224,"z":-0.006},`
    + `"z":{"x":0.224,"y":0.975,"z":-0.006}},"arriving":{"x":0,"y":-0.979,"z":-0.204},`
    + `"steps":[{"face":7,"point":{"x":-0.707,"y":-0.592,"z":-0.897},`
    + `"leaving":{"x":-0.147,"y":-0.945,"z":-0.29},"strength":0.383}]},`
    + `"rays":60,"brightness":1.062,"share":0.639,"is_early":true}}]],`
    + `"set_aside":[],"has_warning":false}`
  reload_with(tab, older)
  expect book_count(tab) == "1/32" and warnings(tab) == []
  finish_sky(tab)
  select_spot(tab, :above, 129.8, 77.1)
  expect title(tab) == "Helic arc" and not tab.is_visible("New in your field book")
  tab.reload()
  expect cards(tab).values().map(card => card.words) == ["Parry columns, 5. Sun at 12°."]
    and warnings(tab) == []
}

test "keys that aren't the book's are neither read nor erased" {
  set_time_limit(2m)
  tab = load("/")
  for (key, text) in [("other", "x"), ("field-books", "y")] { tab.store(:local, key, text) }
  tab.reload()
  select(tab, sun_dog)
  expect book_count(tab) == "1/32" and warnings(tab) == []
  erase_book(tab)
  tab.click("Field book")
  expect book_count(tab) == "0/32" and tab.is_disabled("Start a new book")
  expect tab.stored_keys(:local).sorted() == ["field-books", "other"]
  expect tab.stored(:local, "other") == "x" and tab.stored(:local, "field-books") == "y"
}

test "the notice that storage is full goes at the next press of a button, and the page stays" {
  set_time_limit(2m)
  tab = open_sky()
  tab.set_storage_full(true)
  select(tab, sun_dog)
  expect tab.is_visible(failure)
  tab.click("Overhead")
  expect not tab.is_visible(failure) and book_count(tab) == "1/32"
}
