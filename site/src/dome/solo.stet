// One light of a weather's sky, by itself. This runs as Wasm, in a worker of its own.
//
// A film for each of the thousands of routes would be too large to keep. So the sky's rays are
// traced again by their numbers, and only the light that passes the filter is gathered.
import ../light/filter { Filter }
import ../light/ray { Ray }
import ../light/spectrum { Color }
import ../light/tracer { Tracer }
import ../light/weather { Weather }
import ./film { Film }
import ./grid { is_above_horizon }
import ./picture { Brightening, Picture, brightening_for }
import ./sky { density, developed, film_grid, gain }

pub unique type Solo {
  weather: Weather,
  filter: Filter,
  sunlight: List<Color>,
  film: Film,
  rays: Int = 0,
  has_arrived: Bool = false,
}

export fn Solo.new(weather: Weather, filter: Filter) -> Solo {
  Solo { weather, filter, sunlight: spectrum.sunlight(weather.sun_height), film: Film(film_grid) }
}

// Unlike making a new Solo from the page, this frees the old one's memory at once.
export fn Solo.start_over(edit self, weather: Weather) { self = Solo(weather, @filter) }

// Traces `count` more of the sky's rays.
export fn Solo.gather(edit self, count: Size) {
  if @weather.is_clear() { return }
  tracer = Tracer(@weather)
  for _ in 0..count { @receive(tracer.trace(@rays)) }
}

fn Solo.receive(edit self, ray: Ray) {
  color = @sunlight[ray.wavelength - spectrum.shortest] * density(ray.cloud)
  route = ray.route()
  for i, step in ray.steps {
    if not ray.scatters(step) or step.seen_at().z < grid.lowest { continue }
    if not @filter.passes(ray.cloud, route[..=i]) { continue }
    @film.expose(step.seen_at(), color * step.strength)
    if is_above_horizon(step.seen_at()) { @has_arrived = true }
  }

  @rays += 1
}

// A picture that's brighter than the full sky's by one factor.
pub data Portrait { picture: Picture, brightening: Brightening }

// This is none until a ray has come from above the horizon. The film may have light from below it,
// but smoothing would only spread that into a sky that has none.
export fn Solo.portrait(self) -> Portrait? {
  if not @has_arrived { return none }
  film = developed(@film, @rays)
  usual = gain(@weather, @rays, film.grid)
  brightening = brightening_for(film, usual)
  Portrait { picture: Picture(film, usual * F64(brightening)), brightening }
}
