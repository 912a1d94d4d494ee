import ../light/tracer { Tracer }
import ../light/weather { Cloud, Weather }

fn some_ray(cloud: Cloud, number: Int, step: Int) -> Ray {
  ray = Tracer(Weather(25.0, [(cloud, 1)])).trace(number)
  ray.ending_at(step % ray.steps.size)
}

fn covers(facet: Facet, point: Point) -> Bool {
  sides = List.filled_by(facet.corners.size, i => {
    (a, b) = (facet.corners[i] - point, facet.corners[(i + 1) % facet.corners.size] - point)
    a.x * b.y - a.y * b.x
  })

  sides.all(side => side > -1e-6) or sides.all(side => side < 1e-6)
}

test "the ray fits the drawing, and bends only on marked faces" (
  cloud: Cloud,
  number: u16,
  step: u8,
  bearing: u8,
  tilt: i8,
  is_mirrored: Bool,
) {
  traced = some_ray(cloud, number, step)
  ray = if is_mirrored { traced.mirrored() } else { traced }
  diagram = Diagram(ray, Angle { bearing: F64(bearing), height: F64(tilt) })
  points = diagram.touches.map(touch => touch.label) + [diagram.sun, diagram.eye]
  expect points.all(point => point.x.abs() < width / 2.0 and point.y.abs() < height / 2.0)
  expect diagram.touches.map(touch => touch.face) == ray.route()
  for touch in diagram.touches {
    expect cloud == :rain
      or diagram.facets.any(facet => facet.is_met and covers(facet, touch.point))
  }
}

test "from the side, a plate is level and the sunlight comes down from the left at 25°" {
  diagram = Diagram(some_ray(:plates, 0, 1), Angle { bearing: 90.0 })
  expect diagram.facets[0].corners.all(corner => corner.y.is_near(-27.8, 2.5))
  beam = diagram.touches[0].point - diagram.sun
  expect beam.y.atan2(beam.x).to_degrees().is_near(25.0, 0.3)
}
