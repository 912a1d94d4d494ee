// Keeps a selected spot out from under the inspector, and a hint's ring clear of the controls.
import page { Rect }
import ../dome/spot { Spot }
import ./camera { Camera, Point }
import ./layout { beacon_reach }

// A spot is well away from the inspector if it's this many pixels beside it, or on a phone, if it's
// this percentage of the window's height above it.
const gap_beside = 15.0
const gap_above = 3.0

// The window's size and the browser's font size, in pixels.
pub data Frame { width: F64, height: F64, rem: F64 }

fn Frame.is_phone(self) -> Bool { @width <= layout.phone_width_rem * @rem }

// The inspector never comes above or to the left of this. It's along the bottom of a phone, and on
// the right of a wider window.
fn Frame.inspector_corner(self) -> Point {
  if @is_phone() {
    return Point { x: 0.0, y: layout.phone_sky_percent / 100.0 * @height }
  }

  is_short = @height <= layout.short_height_rem * @rem
  edge = if is_short { layout.tight_edge } else { layout.wide_edge }
  top = if is_short { 0.0 } else { layout.header_height_rem * @rem }
  Point { x: @width - edge - layout.inspector_width_rem * @rem, y: top }
}

// The far corner of the part of the window that's well away from the inspector.
fn Frame.free_corner(self) -> Point {
  if @is_phone() {
    return Point { x: @width, y: (layout.phone_sky_percent - gap_above) / 100.0 * @height }
  }

  Point { x: @inspector_corner().x - gap_beside, y: @height }
}

// Whether a spot that has just been selected is out of the window, or too near the inspector.
pub fn Frame.hides(self, view: Camera, spot: Spot) -> Bool {
  lens = view.lens(@width, @height)
  (point, free) = (lens.point(spot.direction), @free_corner())
  not lens.shows(point)
    or point.x > free.x
    or point.y > free.y
    or @covers(point, lens.ring_size(spot.radius) / 2.0)
}

fn Frame.covers(self, point: Point, reach: F64) -> Bool {
  corner = @inspector_corner()
  point.x + reach >= corner.x and point.y + reach >= corner.y
}

// Whether all of the spot's ring is on the screen, and clear of the inspector.
fn Frame.shows_ring(self, view: Camera, spot: Spot) -> Bool {
  lens = view.lens(@width, @height)
  (point, reach) = (lens.point(spot.direction), lens.ring_size(spot.radius) / 2.0)
  reach <= point.x <= @width - reach
    and reach <= point.y <= @height - reach
    and not @covers(point, reach)
}

// Puts a spot in the middle of the part of the window that the inspector leaves free.
pub fn Frame.inspecting(self, spot: Spot, field: F64) -> Camera {
  facing = Camera(spot.direction.bearing(), spot.direction.height(), field)
  @uncovered(facing.holding(spot.direction, @free_corner() * 0.55, @width, @height), spot)
}

// The spot stays where it is on the screen, unless its ring would then be cut off or covered.
pub fn Frame.zoomed(self, before: Camera, spot: Spot, factor: F64) -> Camera {
  point = before.lens(@width, @height).point(spot.direction)
  @uncovered(before.magnified(factor).holding(spot.direction, point, @width, @height), spot)
}

fn Frame.uncovered(self, held: Camera, spot: Spot) -> Camera {
  if @shows_ring(held, spot) { return held }

  corner = @inspector_corner()
  (across, down) = if corner.x > 0.0 { (corner.x, @height) } else { (@width, corner.y) }
  middle = Point { x: across / 2.0, y: down / 2.0 }

  // A high spot can get further from the middle line near the top, or may fit above the inspector.
  top = held.lens(@width, @height).ring_size(spot.radius) / 2.0 + 1.0
  rows = [0.0, 0.25, 0.5, 0.75, 1.0].map(share => middle.y + (top - middle.y) * share)
  views = rows.map(y => held.placing(spot.direction, Point { ..middle, y }, @width, @height))
  views.first_where(view => @shows_ring(view, spot)) else views[0]
}

// Where to put a hint's ring. That's the window's middle if it's free, or else halfway between the
// dock and the controls above. It stays on the middle line, which even the zenith can be brought
// to.
pub fn Frame.beacon_point(self, upper_controls: [Rect], dock_top: F64) -> Point {
  middle = Point { x: @width / 2.0, y: @height / 2.0 }
  column = Rect { x: middle.x - beacon_reach, y: 0.0, width: 2.0 * beacon_reach, height: @height }
  top = upper_controls.filter(it => it.overlaps(column)).map(it => it.y + it.height).max() else 0.0
  if top + beacon_reach <= middle.y <= dock_top - beacon_reach { return middle }
  Point { ..middle, y: (top + dock_top) / 2.0 }
}
