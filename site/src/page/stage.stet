// The sky as something to handle, by pointer or by keys.
import extra/gestures { Motion }
import ../dome/spot { Spot }
import ../scene/camera { Point }
import ../scene/labels
import ./alone
import ./canvas { SkyCanvas }
import ./day
import ./exposure
import ./field_book
import ./gaze
import ./hunt
import ./selection

// A press this many pixels from the sun takes hold of it.
const sun_grip = 22.0

// A key moves the sun this many degrees along the shore.
const sun_step = 5.0

// Magnifying past this field selects the glow that the viewer is closing in on.
const closeup_field = 30.0

var pointers = gestures.Pointers.new()
var holds_sun = false
pub var shows_names = true

live sun_point = gaze.lens.point(day.sun)

// An arc has a label once it's in the book, unless some other light is shown alone.
live labeled_spots = exposure.spots
  .map((arc, spot) => (arc, spot))
  .filter(
    ((arc, _)) => field_book.pages.has(arc)
      and (alone.filter is none or alone.filter == :source(arc))
  )

live names: List<labels.Label> = if @shows_names {
  labels.placed(@labeled_spots, gaze.lens)
} else {
  []
}

live beacon = hunt.pointed_out.map(spot => gaze.lens.point(spot))
live marks = @names.map(label => label.point) + [@beacon].filter_map(point => point)

// The selected spot, while it's on the screen.
live marked: Spot? = if selection.current is some(it)
    and gaze.lens.shows(gaze.lens.point(it.spot.direction)) {
  it.spot
} else {
  none
}

pub fn toggle_names() { @shows_names = not @shows_names }

fn press(event: PointerEvent) {
  if event.button != 0 { return }
  @pointers.press(event)

  // A second finger makes it a pinch, even if the first was on the sun.
  is_on_sun = @sun_point.distance_to(Point { x: event.x, y: event.y }) <= sun_grip
  @holds_sun = is_on_sun and @pointers.count() == 1
}

fn move(event: PointerEvent) {
  motion = @pointers.move(event) else return
  if @holds_sun { drag_sun(motion) } else { follow(motion) }
}

fn lift(event: PointerEvent) {
  if @pointers.lift(event) { pick(Point { x: event.x, y: event.y }) }
}

// A zoom selects too, but without this turn, which would pull the sky from under the pointer.
fn pick(point: Point) {
  selection.select_at(point, @marks)
  if selection.current is some(it) { gaze.keep_in_view(it.spot) }
}

fn follow(motion: Motion) {
  before = gaze.camera.field
  gaze.follow(motion)
  if gaze.camera.field < closeup_field <= before {
    selection.select_at(Point { x: motion.x, y: motion.y }, @marks)
  }
}

// Keys and buttons zoom on the selected spot while it's in view. Otherwise they act on the middle.
pub fn nudge(motion: Motion) {
  if motion.scale != 1.0 and @marked is some(spot) { return gaze.zoom_on(spot, motion.scale) }

  before = gaze.camera.field
  gaze.nudge(motion)
  if gaze.camera.field < closeup_field <= before { selection.select_at(gaze.lens.center, @marks) }
}

fn drag_sun(motion: Motion) {
  goal = gaze.lens.direction(Point { x: motion.x, y: motion.y })
  day.set_sun_height(goal.height())
  move_sun_along(goal.bearing())
}

// Bearings are measured from the sun, so the view has to turn back for the shore to stay still.
fn move_sun_along(degrees: F64) {
  day.move_sun_along(degrees)
  gaze.turn(-degrees)
}

fn press_key(event: KeyEvent) {
  if event.key is "Enter" | " " { pick(gaze.lens.center) }
  if event.shift and event.key is "ArrowLeft" | "ArrowRight" {
    event.prevent_default()
    move_sun_along(if event.key == "ArrowLeft" { -sun_step } else { sun_step })
    return
  }

  motion = gestures.key(event, gaze.width, gaze.height) else return
  event.prevent_default()
  nudge(motion)
}

pub view Stage() {
  <div
    id="stage"
    role="application"
    aria-label="The sky"
    aria-describedby="keys"
    tabindex="0"
    on.pointerdown={press(event)}
    on.pointermove={move(event)}
    on.pointerup={lift(event)}
    on.pointercancel={@pointers.cancel(event)}
    on.wheel.prevent={follow(gestures.wheel(event, always_zooms: true))}
    on.keydown={press_key(event)}
  >
    <SkyCanvas/>
    if gaze.lens.shows(@sun_point) {
      <div class="grip" style.left="{@sun_point.x}px" style.top="{@sun_point.y}px"></div>
    }
    for label in @names {
      <span class="label" style.left="{label.point.x}px" style.top="{label.point.y}px">
        {label.arc.title}
      </span>
    }
    if @beacon is some(point) and gaze.lens.shows(point) {
      <div class="beacon" style.left="{point.x}px" style.top="{point.y}px"></div>
    }
    if @marked is some(spot) { <Marker spot={spot}/> }
    <p id="keys">
      "Arrows turn, + and − magnify, and Enter selects the middle. Shift with ← or → moves the sun."
    </p>
  </div>
}

view Marker(spot: Spot) {
  live point = gaze.lens.point(spot.direction)
  live size = gaze.lens.ring_size(spot.radius)

  <div
    class="marker"
    style.left="{@point.x}px"
    style.top="{@point.y}px"
    style.width="{@size}px"
  ></div>
}
