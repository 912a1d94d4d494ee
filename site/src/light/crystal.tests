import random

fn Crystal.face(self, number: Int) -> Face {
  @faces.first_where(face => face.number == number) else panic("there's no such face")
}

// The angle of the prism that two faces make.
fn Crystal.wedge(self, a: Int, b: Int) -> F64 { 180.0 - @face(a).normal.angle_to(@face(b).normal) }

test "the faces make the wedges that are listed for ice" {
  crystal = Crystal(1.0, cap: 0.5)
  expect crystal.faces.size == 20
  for (a, b, wedge) in [
    (3, 5, 60.0),
    (1, 3, 90.0),
    (3, 6, 0.0),
    (3, 26, 28.0),
    (13, 25, 52.4),
    (13, 16, 56.0),
    (1, 23, 62.0),
    (3, 15, 63.8),
    (13, 15, 80.2),
  ] {
    expect crystal.wedge(a, b).is_near(wedge, 0.06)
  }
}

test "every corner is on or inside every face" {
  crystal = Crystal(each(0.4, 4.0), cap: each(0.0, 1.0))
  for face in crystal.faces {
    for other in crystal.faces {
      expect other.corners.all(corner => corner.dot(face.normal) <= face.distance + 1e-12)
    }
  }
}

test "points are spread evenly over a face" {
  end = Crystal(1.0).face(1)
  expect end.area.is_near(2.598, 0.001)
  var rng = random.new(1)
  points = List.filled_by(20_000, _ => end.point(rng.float(), rng.float(), rng.float()))

  // A circle of radius 0.5 covers 30.2% of the hexagon.
  expect (points.count(point => point.x.hypot(point.y) < 0.5) - 6046).abs() < 200
  expect (points.count(point => point.x > 0.0 and point.y > 0.0) - 5000).abs() < 200
}

test "light inside goes to the nearest face ahead of it" {
  crystal = Crystal(1.0)
  (steep, point) = crystal.next_face(Vector {}, Vector { x: 0.6, z: -0.8 })
  expect crystal.faces[steep].number == 2 and point.x.is_near(0.375, 1e-12)
  (shallow, _) = crystal.next_face(Vector {}, Vector { x: -0.96, z: -0.28 })
  expect crystal.faces[shallow].number == 6
}
