import random
import ../light/vector { toward }

const small = Grid { width: 64 }
const white = Color { red: 1.0, green: 1.0, blue: 1.0 }

fn Film.total(self) -> F64 { @cells.sum(cell => F64(cell.green)) }

fn Film.green_at(self, bearing: F64, height: F64) -> F64 {
  @color(@grid.cell(toward(bearing, height)) else panic("it's off the grid")).green
}

// About two rays for each cell of the sky.
fn evenly_lit() -> Film {
  var film = Film(small), rng = random.new(3)
  for _ in 0..24_000 {
    film.expose(Vector { x: rng.normal(), y: rng.normal(), z: rng.normal() }.unit(), white)
  }

  film
}

test "smoothing makes no light where there were no rays" {
  expect Film(small).smoothed().cells.all(cell => cell == Cell {})
}

test "scattered rays become an even glow with the same light" {
  film = evenly_lit()
  smooth = film.smoothed()
  expect (smooth.total() / film.total()).is_near(1.0, 0.01)
  expected = 24_000.0 * small.cell_share()
  for height in 1..18 {
    expect (smooth.green_at(F64(height * 10), F64(height * 5)) / expected).is_near(1.0, 0.2)
  }
}

test "a thin bright arc stays thin and bright" {
  var film = evenly_lit()
  for step in 0..18_000 { film.expose(toward(F64(step) / 100.0, 40.0), white) }
  smooth = film.smoothed()
  expect smooth.green_at(90.0, 40.0) > 0.8 * film.green_at(90.0, 40.0)
  expect smooth.green_at(90.0, 44.0) < 0.05 * film.green_at(90.0, 40.0)
}

test "a coarser film has the same light in the same place" {
  var film = Film(small)
  film.expose(toward(-100.0, 33.0), white)
  coarse = film.coarsened(4)
  expect coarse.total() == 1.0 and coarse.green_at(100.0, 33.0) == 1.0
}
