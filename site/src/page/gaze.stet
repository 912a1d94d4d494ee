// Where the viewer is looking.
import browser
import page { Rect }
import extra/gestures { Motion }
import ../dome/spot { Spot }
import ../light/vector { Vector }
import ../scene/camera { Camera, Point }
import ../scene/framing { Frame }
import ./day

const glide_milliseconds = 900.0
const close_field = 50.0
pub const opening_view = Camera(0.0, 26.0, 104.0)

pub var camera = opening_view
pub var window_size = Window.size()
var glide_goal = opening_view

// The view, once it has come to rest.
pub live destination = if glide_to.running { @glide_goal } else { @camera }

pub live width = F64(max(@window_size.0, 1))
pub live height = F64(max(@window_size.1, 1))
pub live lens = @camera.lens(@width, @height)

// No event tells of a new font size, so it's read each time.
fn frame() -> Frame {
  root: HTMLElement = document.element("html")
  font_size = window.get_computed_style(root).get_property_value("font-size")
  rem = font_size.strip_suffix("px")?.to_float() else panic("a computed size is in pixels")
  Frame { width: @width, height: @height, rem }
}

task follow_window {
  loop {
    await Window.wait_for(["resize"])
    @window_size = Window.size()
  }
}

// Follows a drag, a pinch or the wheel, so that the sky stays under the pointer.
pub fn follow(motion: Motion) {
  glide_to.stop()
  held = @lens.direction(Point { x: motion.x - motion.dx, y: motion.y - motion.dy })
  pointer = Point { x: motion.x, y: motion.y }
  @camera = @camera.magnified(motion.scale).holding(held, pointer, @width, @height)
}

// Follows a key. Unlike a drag, this can turn the view while it's centered on the zenith.
pub fn nudge(motion: Motion) {
  glide_to.stop()
  step = @camera.field / 30.0
  @camera =
    @camera.turned(-motion.dx.sign() * step, motion.dy.sign() * step).magnified(motion.scale)
}

pub fn zoom_on(spot: Spot, factor: F64) {
  glide_to.stop()
  @camera = frame().zoomed(@camera, spot, factor)
}

pub fn turn(degrees: F64) {
  glide_to.stop()
  @camera = @camera.turned(degrees, 0.0)
}

pub fn jump_to(goal: Camera) {
  glide_to.stop()
  @camera = goal
}

// This keeps the horizon in view for as long as the sun's halos fit above it.
pub fn look_sunward() {
  sun_height = day.weather.sun_height
  glide_to(Camera(0.0, max(min(sun_height + 14.0, 26.0), sun_height - 22.0), 104.0))
}

// The view that has a hint's ring at this direction in the open, as the page is now laid out.
pub fn view_of_beacon(direction: Vector) -> Camera {
  upper_controls = boxes_of("hgroup, header button, .compass, .magnifier button")
  dock_top = page.rect(".dock")?.y else @height
  point = frame().beacon_point(upper_controls, dock_top)
  Camera(0.0, 0.0, close_field).placing(direction, point, @width, @height)
}

fn boxes_of(selector: Str) -> List<Rect> {
  document.query_selector_all(selector).list().map(element => {
    box = element.get_bounding_client_rect()
    Rect { x: box.x, y: box.y, width: box.width, height: box.height }
  })
}

pub fn inspect(spot: Spot, field: F64 = close_field) { glide_to(frame().inspecting(spot, field)) }

pub fn keep_in_view(spot: Spot) {
  if frame().hides(@camera, spot) { inspect(spot, field: @camera.field) }
}

pub action glide_to(goal: Camera) {
  restart if running

  @glide_goal = goal
  if not Window.matches_media("(prefers-reduced-motion: reduce)") {
    start = @camera
    began = await Window.next_frame()
    loop {
      share = (await Window.next_frame() - began) / glide_milliseconds
      if share >= 1.0 { break }
      @camera = start.toward(goal, share * share * (3.0 - 2.0 * share))
    }
  }

  @camera = goal
}
