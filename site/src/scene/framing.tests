import ../light/vector { Vector }

// This goes by the most room that layout.css gives the inspector. It has its own copy of the sizes,
// to check those that are read.
fn is_clear_of_inspector(frame: Frame, point: Point, reach: F64) -> Bool {
  if frame.width <= 40.0 * frame.rem {
    point.y + reach <= 0.45 * frame.height
  } else if frame.height <= 32.5 * frame.rem {
    point.x + reach <= frame.width - 21.5 * frame.rem - 10.0
  } else {
    point.x + reach <= frame.width - 21.5 * frame.rem - 16.0 or point.y + reach <= 4.5 * frame.rem
  }
}

fn is_in_the_open(frame: Frame, point: Point, reach: F64) -> Bool {
  is_clear_of_inspector(frame, point, reach)
    and reach <= point.x <= frame.width - reach
    and reach <= point.y <= frame.height - reach
}

// The directions of the sky at a grid of points, which includes the screen's edges.
fn directions_in(frame: Frame, view: Camera) -> List<Vector> {
  lens = view.lens(frame.width, frame.height)
  List
    .filled_by(49, i => lens.direction(Point {
      x: frame.width * F64(i % 7) / 6.0,
      y: frame.height * F64(i / 7) / 6.0,
    }))
    .filter(direction => direction.z >= 0.0)
}

// Each window has its font size, and the height up to which there's room. Above that, a spot is too
// near the zenith to be taken far enough from the middle line, and is only kept on the screen.
const windows = [
  (1280.0, 800.0, 16.0, 90.0),
  (2560.0, 400.0, 16.0, 90.0),
  (1100.0, 480.0, 16.0, 90.0),
  (640.0, 360.0, 16.0, 90.0),
  (360.0, 740.0, 16.0, 90.0),
  (980.0, 700.0, 16.0, 89.0),
  (820.0, 1100.0, 16.0, 88.0),
  (641.0, 800.0, 16.0, 85.0),
  (641.0, 1400.0, 16.0, 85.0),
  (641.0, 500.0, 16.0, 79.0),
  (1280.0, 800.0, 20.0, 90.0),
  (1280.0, 800.0, 24.0, 89.0),
  (1024.0, 600.0, 20.0, 88.0),
  (1024.0, 600.0, 24.0, 85.0),
  (1024.0, 1400.0, 24.0, 85.0),
]

test "from any view, a zoom leaves the spot's ring whole and clear of the inspector" {
  set_time_limit(2m)
  (width, height, rem, highest) = each(windows)
  frame = Frame { width, height, rem }
  for field in [12.0, 17.0, 26.0, 60.0, 104.0, 216.0] {
    for tilt in [-45.0, 26.0, 60.0, 86.0, 90.0] {
      before = Camera(30.0, tilt, field)
      for direction in directions_in(frame, before) {
        for (radius, factor) in [(1.0, 2.0), (2.5, 2.0), (1.0, 0.5), (2.5, 0.5), (2.5, 0.0)] {
          after = frame.zoomed(before, Spot { direction, radius }, factor)
          lens = after.lens(width, height)
          expect after.field == before.magnified(factor).field and lens.shows(lens.point(direction))
          expect direction.height() > highest
            or is_in_the_open(frame, lens.point(direction), lens.ring_size(radius) / 2.0)
        }
      }
    }
  }
}

test "a spot that has room stays where it is" {
  (before, point) = (Camera(0.0, 26.0, 104.0), Point { x: 800.0, y: 430.0 })
  direction = before.lens(1280.0, 800.0).direction(point)
  after = Frame { width: 1280.0, height: 800.0, rem: 16.0 }.zoomed(
    before,
    Spot { direction, radius: 1.0 },
    each(2.0, 0.5),
  )
  expect after.lens(1280.0, 800.0).point(direction).distance_to(point) < 0.1
}

test "in any view, a click leaves the spot's ring clear of the inspector, or turns until it is" {
  set_time_limit(2m)
  (width, height, rem, highest) = each(windows)
  frame = Frame { width, height, rem }
  for field in [12.0, 26.0, 60.0, 104.0, 216.0] {
    for tilt in [-45.0, 26.0, 60.0, 86.0, 90.0] {
      before = Camera(30.0, tilt, field)
      for direction in directions_in(frame, before).filter(it => it.height() <= highest) {
        for radius in [1.0, 2.5] {
          is_hidden = frame.hides(before, Spot { direction, radius })
          after = if is_hidden {
            frame.inspecting(Spot { direction, radius }, field)
          } else {
            before
          }

          lens = after.lens(width, height)
          (point, reach) = (lens.point(direction), lens.ring_size(radius) / 2.0)
          expect is_clear_of_inspector(frame, point, reach) and lens.shows(point)
          expect not is_hidden or is_in_the_open(frame, point, reach)
        }
      }
    }
  }
}
