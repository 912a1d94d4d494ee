import ../dome/film { Film }
import ../dome/grid { Grid }
import ../light/vector { toward }
import ./camera { Camera }

fn green_toward(direction: Vector, shown: Picture, camera: Camera) -> u8 {
  lens = camera.lens(120.0, 100.0)
  point = lens.point(direction)
  pixels(shown, 20.0, lens, 120, 100)[
    4 * (point.y.to_int_clamped() * 120 + point.x.to_int_clamped()) + 1
  ]
}

test "with no rays, the sky toward the sun is the same as the sky away from it" {
  sun_height = each(1.0, 20.0)
  views = [0.0, 180.0].map(bearing => {
    pixels(picture.dark, sun_height, Camera(bearing, 20.0, 90.0).lens(60.0, 40.0), 60, 40)
  })

  expect views[0] == views[1]
}

test "a glow is painted where its rays were, on both sides, and more dimly in the lake" {
  var film = Film(Grid { width: 24 })
  spot = film.grid.direction(film.grid.cell(toward(30.0, 15.0)) else 0)
  film.expose(spot, Color { green: 100.0 })
  (lit, camera) = (Picture(film, 1.0), Camera(10.0, 5.0, 80.0))
  expect green_toward(spot, lit, camera) > 180
  expect green_toward(spot.mirrored(), lit, camera) > 180
  expect 50 < green_toward(Vector { ..spot, z: -spot.z }, lit, camera) < 100
  expect green_toward(toward(10.0, 15.0), lit, camera) < 50
}
