import ../light/vector { toward }

test "the field spans the shorter side, with up at the top and right on the right" {
  lens = Camera(40.0, 30.0, 80.0).lens(1000.0, 600.0)
  expect lens.point(toward(40.0, 30.0)).distance_to(Point { x: 500.0, y: 300.0 }) < 1e-6
  expect lens.point(toward(40.0, 70.0)).distance_to(Point { x: 500.0, y: 0.0 }) < 1e-6
  expect lens.point(toward(50.0, 30.0)).x > 550.0
}

test "what's straight behind is never on the screen" {
  lens = Camera(0.0, 0.0, widest).lens(2000.0, 600.0)
  expect not lens.shows(lens.point(Vector { y: -1.0 }))
}

test "a pixel's direction is drawn at that pixel" (
  bearing: F64,
  height: F64,
  field: F64,
  x: u8,
  y: u8,
) {
  lens = Camera(bearing, height, field).lens(255.0, 200.0)
  point = Point { x: F64(x), y: F64(y) }
  expect lens.point(lens.direction(point)).distance_to(point) < 0.01
}

test "the sky stays under the pointer through a drag and a zoom" {
  before = Camera(170.0, 30.0, 90.0)
  held = before.lens(1000.0, 600.0).direction(Point { x: 700.0, y: 200.0 })
  to = Point { x: 560.0, y: 260.0 }
  after = before.magnified(each(1.0, 3.0)).holding(held, to, 1000.0, 600.0)
  expect after.lens(1000.0, 600.0).point(held).distance_to(to) < 0.1
}

test "a glide takes the short way round" {
  halfway = Camera(160.0, 10.0, 20.0).toward(Camera(-170.0, 30.0, 80.0), 0.5)
  expect halfway == Camera(175.0, 20.0, 40.0)
}

test "a direction is placed exactly, from any view and even high in the sky" {
  (direction, point) =
    (toward(each(-170.0, 25.0), each(0.0, 40.0, 84.0)), Point { x: 140.0, y: each(150.0, 400.0) })
  camera = Camera(90.0, each(-45.0, 90.0), 12.0).placing(direction, point, 700.0, 800.0)
  expect camera.field == 12.0
    and camera.lens(700.0, 800.0).point(direction).distance_to(point) < 0.01
}

test "the zenith is placed as near as it can be" {
  camera = Camera(0.0, 0.0, 12.0).placing(up, Point { x: 140.0, y: 300.0 }, 700.0, 800.0)
  expect camera.lens(700.0, 800.0).point(up).distance_to(Point { x: 350.0, y: 300.0 }) < 1.0
}
