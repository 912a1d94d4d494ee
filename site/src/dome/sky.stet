// One weather's sky, which grows clearer as more rays are traced. This runs as Wasm, in a worker.
import ../light/spectrum { Color }
import ../light/tracer { Tracer }
import ../light/weather { Cloud, Weather, thickest }
import ./film { Film }
import ./grid { Grid }
import ./picture { Picture }

// A cell is about a sixth of a degree across, or a third of the sun's width.
const film_grid = Grid { width: 512 }

pub unique type Sky { weather: Weather, rays: Int = 0, sunlight: List<Color>, film: Film }

export fn Sky.new(weather: Weather) -> Sky {
  Sky { weather, sunlight: spectrum.sunlight(weather.sun_height), film: Film(film_grid) }
}

// A shower stops more of the sunlight than a veil of ice does.
table density(cloud: Cloud) -> F64 {
  :rain => 4.0
  else  => 1.0
}

// Traces `count` more rays.
export fn Sky.gather(edit self, count: Size) {
  if @weather.is_clear() { return }
  tracer = Tracer(@weather)
  for number in @rays..@rays + count {
    ray = tracer.trace(number)
    color = @sunlight[ray.wavelength - spectrum.shortest] * density(ray.cloud)
    for step in ray.steps {
      if ray.scatters(step) { @film.expose(step.seen_at(), color * step.strength) }
    }
  }

  @rays += count
}

// Turns the light in a cell into a brightness. The thickest veil of one kind of ice would have a
// brightness of 1, if it spread its light evenly.
fn Sky.gain(self, grid: Grid) -> F64 {
  F64(@weather.cover()) / F64(thickest) / F64(max(@rays, 1)) / grid.cell_share()
}

export fn Sky.picture(self) -> Picture {
  // The first few rays can't fill a fine grid, and a coarse one keeps up with a moving sun.
  factor = if @rays < 150_000 { 4 } else if @rays < 1_500_000 { 2 } else { 1 }
  film = @film.coarsened(factor).smoothed()
  Picture(film, @gain(film.grid))
}
