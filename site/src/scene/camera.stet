// Where the viewer is looking, and how that maps the sky onto her screen.
//
// The projection is stereographic. It keeps circles round, so a halo looks like one even at the
// edge of the widest view.
import ../light/vector { Axes, Vector, facing, up }

pub const narrowest = 12.0
pub const widest = 216.0

// These are degrees, and the bearing is from the sun. `field` is the angle across the shorter side
// of the screen.
pub type Camera { pub readonly bearing: F64, pub readonly height: F64, pub readonly field: F64 }
  // No gesture can turn the sky upside down or lose it, whatever numbers the browser reports.
  claim -180.0 <= @bearing <= 180.0 and -45.0 <= @height <= 90.0 and narrowest <= @field <= widest

pub fn Camera.new(bearing: F64, height: F64, field: F64) -> Camera {
  Camera {
    bearing: within(shortest_turn(bearing), -180.0, 180.0),
    height: within(height, -45.0, 90.0),
    field: within(field, narrowest, widest),
  }
}

// This refuses numbers that `new` would change to fit.
pub fn Camera.exactly(bearing: F64, height: F64, field: F64) -> Camera? {
  if -180.0 <= bearing <= 180.0 and -45.0 <= height <= 90.0 and narrowest <= field <= widest {
    Camera { bearing, height, field }
  } else {
    none
  }
}

fn within(value: F64, low: F64, high: F64) -> F64 {
  value.max_ignoring_nan(low).min_ignoring_nan(high)
}

fn shortest_turn(degrees: F64) -> F64 { (degrees + 180.0).floor_mod(360.0) - 180.0 }

pub fn Camera.turned(self, right: F64, upward: F64) -> Camera {
  Camera(@bearing + right, @height + upward, @field)
}

pub fn Camera.magnified(self, factor: F64) -> Camera { Camera(@bearing, @height, @field / factor) }

// The view that's `share` of the way to another.
pub fn Camera.toward(self, other: Camera, share: F64) -> Camera {
  @turned(shortest_turn(other.bearing - @bearing) * share, (other.height - @height) * share)
    .magnified((@field / other.field).pow(share))
}

// A place on the screen, in pixels from its top left corner.
pub data Point { x: F64, y: F64 }
pub Point is vector

// A point at the origin has no direction, and stays there.
pub fn Point.unit(self) -> Point { self / max(@x.hypot(@y), 1e-9) }
pub fn Point.distance_to(self, other: Point) -> F64 { (@x - other.x).hypot(@y - other.y) }

// A camera's view on a screen of some size.
pub data Lens { axes: Axes, center: Point, scale: F64 }

pub fn Camera.lens(self, width: F64, height: F64) -> Lens {
  Lens {
    axes: facing(@bearing, @height),
    center: Point { x: width / 2.0, y: height / 2.0 },
    scale: min(width, height) / 2.0 / (@field / 4.0).to_radians().tan(),
  }
}

pub inline fn Lens.direction(self, point: Point) -> Vector {
  (x, y) = ((point.x - @center.x) / @scale, (@center.y - point.y) / @scale)
  stretch = 2.0 / (1.0 + x * x + y * y)
  @axes.to_sky(Vector { x: x * stretch, y: y * stretch, z: stretch - 1.0 })
}

// What's straight behind the viewer is put very far off the screen.
pub fn Lens.point(self, direction: Vector) -> Point {
  local = @axes.to_local(direction)
  stretch = @scale / max(1.0 + local.z, 1e-9)
  off_center = if local.z < 0.0 and local.x.abs() < 1e-6 { 1e-6 } else { local.x }
  Point { x: @center.x + off_center * stretch, y: @center.y - local.y * stretch }
}

pub fn Lens.shows(self, point: Point) -> Bool {
  0.0 <= point.x <= 2.0 * @center.x and 0.0 <= point.y <= 2.0 * @center.y
}

// This holds at the middle of the screen.
pub fn Lens.pixels_per_degree(self) -> F64 { @scale * 0.5.to_radians() }

// How many pixels wide the ring is that marks a spot with this radius.
pub fn Lens.ring_size(self, radius: F64) -> F64 { 2.0 * radius * @pixels_per_degree() + 8.0 }

// Turns so that `held` comes under `point`, as nearly as it can while the horizon stays level.
pub fn Camera.holding(self, held: Vector, point: Point, width: F64, height: F64) -> Camera {
  var camera = self
  for _ in 0..12 {
    under = camera.lens(width, height).direction(point)
    camera = camera.turned(turn_along(under.cross(up), held - under), 0.0)
    lens = camera.lens(width, height)
    now_under = lens.direction(point)
    camera = camera.turned(0.0, turn_along(lens.axes.x.cross(now_under), held - now_under))
  }

  camera
}

// The turn that best closes a gap, given how fast turning moves the point. It's held back where
// turning does little, or a drag across the zenith would spin the sky wildly.
fn turn_along(motion: Vector, gap: Vector) -> F64 {
  (gap.dot(motion) / max(motion.dot(motion), 0.3)).to_degrees()
}

// Draws a direction at a point, wherever the camera was looking before. The zenith is always on the
// screen's middle line, so a high direction may stop short of the point, in the same row.
pub fn Camera.placing(self, direction: Vector, point: Point, width: F64, height: F64) -> Camera {
  level = Camera(0.0, 0.0, @field).lens(width, height)
  reach = level.reach(direction, point.y)
  goal = Point { ..point, x: within(point.x, level.center.x - reach, level.center.x + reach) }
  under = level.direction(goal)
  rise = min(direction.z / under.y.hypot(under.z), 1.0).asin() - under.z.atan2(under.y)
  tilted = Camera(0.0, rise.to_degrees(), @field)
  tilted.turned(direction.bearing() - tilted.lens(width, height).direction(goal).bearing(), 0.0)
}

// How many pixels from the middle line a direction can be taken, in one row of the screen. That's
// where the angle from the line is the direction's own angle from the zenith.
fn Lens.reach(self, direction: Vector, row: F64) -> F64 {
  (sine, y) = (direction.x.hypot(direction.y), (@center.y - row) / @scale)
  stretch = 1.0 + y * y
  @scale * sine * stretch / (1.0 + max(1.0 - sine * sine * stretch, 0.0).sqrt())
}
