// One light of a weather's sky, by itself. This runs as Wasm, in a worker of its own.
//
// A film for each of the thousands of routes would be too large to keep. So the sky's rays are
// traced again by their numbers, and only the light that passes the filter is gathered.
import random { Rng }
import ../light/filter { Filter }
import ../light/ray { Ray }
import ../light/spectrum { Color }
import ../light/tracer { Tracer }
import ../light/vector { Vector }
import ../light/weather { Weather }
import ./census { brings, is_traced }
import ./film { Film }
import ./gathering { color_of, developed, film_grid, gain, reaches_film, retraced }
import ./grid { is_above_horizon }
import ./ledger { RayId, patches }
import ./picture { Brightening, Picture, brightening_for }
import ./spot { least_radius }

part proofs/solo

// Each exit draws a ticket, and the one with the highest stays as its patch's example.
data Example { id: RayId, ticket: F64 }

pub unique type Solo {
  weather: Weather,
  filter: Filter,
  sunlight: List<Color>,
  film: Film,
  examples: List<Example?>,
  lottery: Rng,
  rays: Int = 0,
}
  claim @rays >= 0 and identical(@sunlight, spectrum.sunlight(@weather.sun_height))
  claim @examples.size == patches.size()
  // A patch has an example just when some of this light has reached it.
  claim is_sampled(@examples, @weather, @filter, @rays, 0)

export fn Solo.new(weather: Weather, take filter: Filter) -> Solo {
  Solo {
    weather,
    filter,
    sunlight: spectrum.sunlight(weather.sun_height),
    film: Film(film_grid),
    examples: List.filled(patches.size(), none),
    lottery: random.new(0),
  }
}

// Unlike making a new Solo from the page, this frees the old one's memory at once.
export fn Solo.start_over(edit self, weather: Weather) { self = Solo(weather, @filter) }

// Traces `count` more of the sky's rays.
export fn Solo.gather(edit self, count: Size) {
  claim identical(@weather, old @weather) and @filter == old @filter
  claim @rays == old @rays + if @weather.is_clear() { 0 } else { count }

  if @weather.is_clear() { return }
  tracer = Tracer(@weather)
  for _ in 0..count { @receive(tracer.trace(@rays)) }
}

fn Solo.receive(edit self, ray: Ray) {
  proved require identical(census.ray_of(@weather, @rays), some(ray))
  claim identical(@weather, old @weather) and @filter == old @filter and @rays == old @rays + 1

  // The film gets all of the ray's light that passes the filter, just once, and no other.
  claim Film.expose.calls.size == census.exposures(ray, ray.steps.size, old @filter)
  claim before Film.expose(_, direction, light) {
    census.is_next_exposure(
      old @weather,
      ray,
      old @filter,
      Film.expose.calls.size,
      direction,
      light,
    )
  }

  number = u32(@rays)
  color = color_of(ray, @sunlight)
  route = ray.route()
  for i, step in ray.steps {
    invariant is_sampled(@examples, @weather, @filter, @rays, i)
    invariant Film.expose.calls.size == census.exposures(ray, i, @filter)

    spec before = @examples
    proof judges_step_alone(@filter, ray, i)
    proof skips_step(before, @weather, @filter, @rays, ray, i)
    if not reaches_film(ray, step) { continue }
    if not @filter.passes(ray.cloud, route[..=i]) { continue }
    @film.expose(step.seen_at(), color * step.strength)
    if not is_above_horizon(step.seen_at()) { continue }

    // A brighter ray is likelier to be the one that's shown.
    patch = patches.cell(step.seen_at()) else continue
    ticket = color.brightness() * step.strength / (1.0 - @lottery.float())
    example = Example { id: RayId { number, step: u8(i) }, ticket }
    is_beaten = @examples[patch] is some(held) and held.ticket >= ticket
    if not is_beaten { @examples[patch] = example }
    proof samples_step(before, @examples, @weather, @filter, @rays, ray, i, patch)
  }

  proof ends_ray(@examples, @weather, @filter, @rays, ray)
  @rays += 1
}

// A picture that's brighter than the full sky's by one factor.
pub data Portrait { picture: Picture, brightening: Brightening }

// This is none until a ray has come from above the horizon. The film may have light from below it,
// but smoothing would only spread that into a sky that has none.
export fn Solo.portrait(self) -> Portrait? {
  claim (result is none) == not any patch in 0..patches.size() { @has_reached(patch) }

  if @examples.all(example => example is none) { return none }
  film = developed(@film, @rays)
  usual = gain(@weather, @rays, film.grid)
  brightening = brightening_for(film, usual)
  Portrait { picture: Picture(film, usual * F64(brightening)), brightening }
}

// One of this light's rays, from the patches that the full sky reads for the same spot.
export fn Solo.ray_at(self, direction: Vector, radius: F64) -> Ray? {
  spec area = ledger.patches_near(direction, max(radius, least_radius))
  claim (result is none) == not any patch in area { @has_reached(patch) }
  claim if result is some(ray) {
    @filter.shows(ray) and any id: RayId {
      id.number < @rays
        and is_traced(ray, @weather, id)
        and any patch in area { brings(@weather, @filter, id, patch) }
    }
  }

  near = ledger.patches_near(direction, max(radius, least_radius))
  best = try near.filter_map(patch => @examples[patch]).max_by(example => example.ticket)
  ray = retraced(@weather, best.id, direction)
  proof example_is_shown(@weather, @filter, best.id, ray)
  ray
}

spec fn Solo.has_reached(self, patch: Int) -> Bool {
  any id: RayId { id.number < @rays and brings(@weather, @filter, id, patch) }
}
