// Steps that the page tests share. The window is 1280 by 800, and a batch of rays takes 10 ms.
import test_tabs { BrowserTab, becomes_true, css, open_blank_tab, wait }
import ./guide/link { Link }
import ./light/vector { toward }
import ./scene/camera { Camera, Point }

pub const sunward = Camera(0.0, 26.0, 104.0)
pub const behind = Camera(180.0, 26.0, 104.0)

// Under a sun at 20°, a sun dog begins about 24° along the horizon from it.
pub const sun_dog = on_screen(sunward, 25.6, 20.0)

pub const middle = Point { x: 640.0, y: 400.0 }

// The view jumps where it would glide, since each moment of waiting traces more rays.
pub fn open_sky() -> BrowserTab {
  tab = load("/")
  let_rays_gather()
  tab
}

// `saved` is what the browser has in its storage beforehand.
pub fn load(
  address: Str,
  browser: Str = "tab",
  window: (Int, Int)? = none,
  is_touch: Bool = false,
  saved: Map<Text, Text> = Map(),
) -> BrowserTab {
  tab = open_blank_tab(browser: browser)
  if window is some((width, height)) { tab.resize(width, height) }
  if is_touch { tab.add_touch_screen() }
  for key, text in saved { tab.store(:local, key, text) }
  tab.set_reduced_motion(true)
  tab.visit(address)
  tab
}

pub fn let_rays_gather() { wait(50ms) }

// Takes all of the opening sky's clouds away, and leaves the mixer open.
pub fn clear_the_sky(tab: BrowserTab) {
  tab.click("Mix clouds")
  expect tab.value("Plates") == "3"
  for cloud in ["Tumbling prisms", "Plates", "Columns", "Parry columns"] { tab.type(cloud, "0") }
}

// Rain alone, with the sun at 40° and the viewer's back to it. No ray has been traced yet.
pub fn bring_thin_rain(tab: BrowserTab, amount: Int) {
  tab.click("Passing shower")
  tab.click("Mix clouds")
  tab.type("Rain", "{amount}")
  tab.click("Mix clouds")
  tab.type("Sun height", "40")
  tab.click("Behind")
}

pub fn on_screen(camera: Camera, bearing: F64, height: F64) -> Point {
  camera.lens(1280.0, 800.0).point(toward(bearing, height))
}

pub fn middle_of(tab: BrowserTab, selector: Str) -> Point {
  box = tab.bounding_box(css(selector))
  Point { x: box.x + box.width / 2.0, y: box.y + box.height / 2.0 }
}

pub fn is_at(tab: BrowserTab, selector: Str, point: Point) -> Bool {
  middle_of(tab, selector).distance_to(point) < 1.0
}

pub fn green_at(tab: BrowserTab, point: Point) -> Int {
  tab.color_at(css("#sky"), point.x, point.y).g
}

// Whether there's a tree at each of some places on the shore.
pub fn shoreline(tab: BrowserTab) -> List<Bool> {
  List.filled_by(16, i => green_at(tab, on_screen(sunward, -4.0 * F64(i), 0.3)) < 25)
}

pub fn drag_sky(tab: BrowserTab, from: Point, to: Point) {
  tab.point_at("The sky", from.x, from.y)
  tab.pointer_down()
  tab.point_at("The sky", to.x, to.y)
  tab.pointer_up()
}

pub fn click_sky(tab: BrowserTab, point: Point) {
  tab.point_at("The sky", point.x, point.y)
  tab.pointer_down()
  tab.pointer_up()
}

pub fn select(tab: BrowserTab, point: Point) {
  click_sky(tab, point)
  wait_for_reading(tab)
}

pub fn wait_for_reading(tab: BrowserTab) {
  for _ in 0..100 {
    if title(tab) != "Gathering rays…" { return }
    wait(10ms)
  }
}

pub fn title(tab: BrowserTab) -> Text { tab.texts(css(".inspector h2")).join("") }

pub fn names_at(tab: BrowserTab, point: Point) -> List<Text> {
  select(tab, point)
  tab.texts(css(".strands .name:not(.unnamed)"))
}

// Each label's words, and the point that they hang from.
pub fn labels_in(tab: BrowserTab) -> Map<Text, Point> {
  var points = Map<Text, Point>()
  names = tab.texts(css(".label"))
  for i, box in tab.bounding_boxes(css(".label")) {
    points[names[i]] = Point { x: box.x - 10.0, y: box.y - 18.0 }
  }

  points
}

pub const finished = "20,000,000 rays traced"

pub fn progress_of(tab: BrowserTab) -> Text { tab.texts(css(".progress")).join("") }

// All that the browser has saved of the book, under whatever keys.
pub fn saved_book(tab: BrowserTab) -> Map<Text, Text> {
  keys = tab.stored_keys(:local).filter(key => key.starts_with("field-book"))
  Map.of(keys, key => (key, tab.stored(:local, key) else ""))
}

// Changes the saved book behind the page's back, and opens the page again.
pub fn reload_with(tab: BrowserTab, saved: Str) {
  tab.store(:local, "field-book", saved, is_heard: false)
  tab.reload()
  let_rays_gather()
}

pub data Card { words: Text, drawing: Text? }

// The card of each arc that's in the book, by its name.
pub fn cards(tab: BrowserTab) -> Map<Text, Card> {
  tab.click("Field book")
  found = Map.of(tab.texts(css(".found h4")), name => {
    card = ".found:has([aria-label=\"See it again: {name}\"])"
    words = tab.texts(css("{card} p")).join("")
    (name, Card { words, drawing: tab.attribute(css("{card} .ray"), "d") })
  })

  tab.click("Close the book")
  found
}

pub fn see_again(tab: BrowserTab, name: Str) {
  for button in ["Field book", "See it again: {name}"] { tab.click(button) }
}

pub fn erase_book(tab: BrowserTab) {
  for button in ["Field book", "Start a new book", "Erase", "Close the book"] { tab.click(button) }
}

pub fn advice_in(tab: BrowserTab) -> Text { tab.texts(css(".advice span")).join("") }
pub fn warnings(tab: BrowserTab) -> List<Text> { tab.texts(css(".advice [role=alert]")) }

pub fn caption(tab: BrowserTab) -> Text { tab.texts(css(".caption strong, .caption p")).join(" ") }
pub fn rows(tab: BrowserTab) -> List<Text> { tab.texts(css(".strands .name")) }
pub fn book_count(tab: BrowserTab) -> Text { tab.texts(css(".count")).join("") }

pub fn chosen_rows(tab: BrowserTab) -> List<Text> { tab.texts(css(".strands [aria-pressed=true]")) }

// The top row is number 1.
pub fn row_button(number: Int) -> Text { css(".strands button:nth-child({number})") }

pub fn choose_row(tab: BrowserTab, name: Str) {
  row = rows(tab).find(name) else panic("it isn't listed")
  tab.click(row_button(row + 1))
}

// This traces every one of the rays, which takes about half a minute.
pub fn finish_sky(tab: BrowserTab) { expect becomes_true(3s, () => progress_of(tab) == finished) }

pub fn open_finished_sky(day: Str = "Diamond dust") -> BrowserTab {
  tab = open_sky()
  tab.click(day)
  let_rays_gather()
  finish_sky(tab)
  tab
}

// In each of these views, a spot has a radius of 1°.
pub table Look | button: Str | camera: Camera {
  ahead        | "Sunward"   | sunward
  above        | "Overhead"  | Camera(0.0, 85.0, 90.0)
  back         | "Behind"    | behind
}

pub fn select_spot(tab: BrowserTab, look: Look, bearing: F64, height: F64) {
  tab.press("escape")
  tab.click(look.button)
  select(tab, on_screen(look.camera, bearing, height))
}

// Whether the chosen row has this title, and this share to within 6 points.
pub fn reads(tab: BrowserTab, name: Str, percent: Int) -> Bool {
  share = tab.texts(css(".strands [aria-pressed=true] > :last-child")).join("").cut('%').0
  title(tab) == name and share.to_int() is some(shown) and (shown - percent).abs() <= 6
}

// All that floats over the sky. The box of `.copier` has the button and its notice.
const panels: List<Text> = [
  ".inspector", ".caption", ".compass", ".magnifier button", ".dock .glass", "hgroup",
  "header > button", ".copier", ".copier button",
]

// The other panels that a part of the page overlaps, or "edge" unless all of it is in the window.
pub fn obstacles(tab: BrowserTab, part: Str, except: [Str] = []) -> List<Text> {
  if not tab.is_visible(css(part)) { return ["edge"] }
  (boxes, sky) = (tab.bounding_boxes(css(part)), tab.bounding_box("The sky"))
  is_whole = boxes.all(
    box => 0.0 <= box.x <= sky.width - box.width and 0.0 <= box.y <= sky.height - box.height
  )
  if not is_whole { return ["edge"] }

  // Each question is a trip to the browser, so it's first asked about all of them at once.
  others = panels.filter(panel => panel != part and not except.has(panel))
  if not meets(tab, others.join(", "), boxes) { return [] }
  others.filter(panel => meets(tab, panel, boxes))
}

fn meets(tab: BrowserTab, selector: Str, boxes: [test_tabs.BoundingBox]) -> Bool {
  tab.is_visible(css(selector))
    and tab.bounding_boxes(css(selector)).any(other => boxes.any(box => box.overlaps(other)))
}

// Tries each window in turn, and says in which one each fault was found.
pub fn faults_in(tab: BrowserTab, windows: [(Int, Int)], find: fn() -> List<Text>) -> List<Text> {
  windows.flat_map(((width, height)) => {
    tab.resize(width, height)
    find().map(fault => "{fault} at {width} by {height}")
  })
}

pub fn windows_of(widths: [Int], heights: [Int]) -> List<(Int, Int)> {
  widths.flat_map(width => heights.map(height => (width, height)))
}

// These sizes are on both sides of each one at which the caption's place changes.
pub const caption_windows: List<(Int, Int)> = [(320, 568), (360, 640), (390, 800)]
  + windows_of([481, 640, 641, 780, 781, 980, 981, 1440, 1441], [360, 520, 521, 700, 701, 1100])

pub fn address_of(sky: Link) -> Text { "/#{sky.fragment()}" }

pub fn sky_in(address: Str) -> Link {
  link.from_fragment(address[2..]) else panic("it can't be read")
}

pub fn copied_address(sender: BrowserTab) -> Text {
  sender.click("Copy link")
  fragment = (sender.copied() else "").cut('#').1 else panic("no link was copied")
  expect fragment.size < 300
  "/#{fragment}"
}
