import arrays
import ../light/vector { toward }

fn traced(weather: Weather, rays: Size) -> Sky {
  var sky = Sky(weather)
  sky.gather(rays)
  sky
}

test "nothing glows without a cloud, or before a ray has been traced" {
  expect traced(Weather(20.0, []), 1000).picture().levels.all(level => level == 0)
  expect traced(Weather(20.0, [(:plates, 10)]), 0).picture().levels.all(level => level == 0)
}

test "a rainbow is red outside and blue inside, with a dark band above it" {
  picture = traced(Weather(28.0, [(:rain, 10)]), 150_000).picture()
  [inside, blue, red, band] =
    arrays.map([8.0, 11.8, 14.2, 18.0], height => picture.glow(toward(180.0, height)))
  expect red.red > 2.0 * red.blue and blue.blue > blue.green
  expect inside.brightness() > 2.0 * band.brightness()
}

test "more rays make the sky no brighter, and more cloud does" {
  [few, many, thin] = arrays.map([(10, 50_000), (10, 160_000), (2, 50_000)], ((amount, rays)) => {
    traced(Weather(40.0, [(:tumbling, amount)]), rays).picture().glow(toward(0.0, 68.0)).green
  })

  expect few.is_near(many, 0.03) and thin < few - 0.15
}
