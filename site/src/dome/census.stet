// Says whose light is where by tracing every ray afresh, and numbering each way out by itself. It
// would be far too slow to run. The sky's claims compare its ledger with this.
import ../light/arcs { Arc, identify }
import ../light/filter { Filter }
import ../light/ray { Ray, Step }
import ../light/spectrum { Color }
import ../light/tracer { Tracer }
import ../light/vector { Vector }
import ../light/weather { Weather }
import ./gathering { density }
import ./ledger { Ledger, RayId, Tally, patches }
import ./sky { is_repeat }

pub spec fn agrees(kept: Ledger, weather: Weather, rays: Int) -> Bool {
  opaque

  every source: Arc? {
    every patch: Int {
      account = Account { weather, source, patch }
      account.matches(kept.tally(source, patch), account.count(rays), rays)
    }
  }
}

// The light of one arc, or else of none, that reaches one patch of a weather's sky.
pub data Account { weather: Weather, source: Arc?, patch: Int }

pub spec data Count { exits: Int = 0, rays: Int = 0, light: F32 = 0.0 }

// Whether a tally has this count, and one of the account's own rays as its example.
pub spec fn Account.matches(self, tally: Tally, count: Count, rays: Int) -> Bool {
  tally.rays == count.rays
    and tally.exits == count.exits
    and identical(tally.light, count.light)
    and (tally.exits == 0 or (tally.example.number < rays and @has(tally.example)))
}

pub spec fn Account.has(self, id: RayId) -> Bool {
  ray_of(@weather, id.number) is some(ray) and @owns(ray, id.step)
}

// What the first `rays` rays of the weather bring to it.
pub spec fn Account.count(self, rays: Int) -> Count {
  claim result.exits > 0 or identical(result, Count {})

  if rays <= 0 { return Count {} }
  last = ray_of(@weather, rays - 1) else return Count {}
  @count_on(@count(rays - 1), last, last.steps.size)
}

pub spec fn Account.count_on(self, start: Count, ray: Ray, steps: Int) -> Count {
  require steps <= ray.steps.size
  claim result.exits > start.exits or identical(result, start)

  if steps <= 0 { return start }
  before = @count_on(start, ray, steps - 1)
  if not @owns(ray, steps - 1) { return before }
  light = light_of(@weather, ray, ray.steps[steps - 1])
  rays = before.rays + Int(not is_repeat(ray, ray.route(), steps - 1))
  Count { exits: before.exits + 1, rays, light: before.light + light }
}

// Whether the light that leaves the ray at this step belongs to the account.
pub spec fn Account.owns(self, ray: Ray, at: Int) -> Bool {
  opaque

  ray.steps.get(at) is some(step)
    and reaches_dome(ray, step)
    and patches.cell(step.seen_at()) == @patch
    and source_of(ray.ending_at(at)) == @source
}

pub fn ray_of(weather: Weather, number: Int) -> Ray? {
  if weather.is_clear() { none } else { Tracer(weather).trace(number) }
}

pub spec fn source_of(ray: Ray) -> Arc? { identify(ray.cloud, ray.route()) }

pub spec fn reaches_dome(ray: Ray, step: Step) -> Bool {
  ray.scatters(step) and step.seen_at().z >= 0.0
}

pub spec fn light_of(weather: Weather, ray: Ray, step: Step) -> F32 {
  color = spectrum.sunlight(weather.sun_height)[ray.wavelength - spectrum.shortest]
  F32((color * density(ray.cloud)).brightness() * step.strength)
}

// Some patches of a weather's sky, after this many rays.
pub data Area { weather: Weather, rays: Int, patches: List<Int> }

pub spec fn Area.rays_from(self, source: Arc?) -> Int {
  @patches.sum(patch => Account { weather: @weather, source, patch }.count(@rays).rays)
}

pub spec fn Area.exits_from(self, source: Arc?) -> Int {
  @patches.sum(patch => Account { weather: @weather, source, patch }.count(@rays).exits)
}

pub spec fn Area.light_from(self, source: Arc?) -> F32 {
  opaque

  @patches.sum(patch => Account { weather: @weather, source, patch }.count(@rays).light)
}

pub spec fn Area.light_from_all(self, sources: [Arc?]) -> F64 {
  sources.sum(source => F64(@light_from(source)))
}

pub spec fn Area.has(self, source: Arc?, id: RayId) -> Bool {
  opaque

  id.number < @rays
    and any patch in @patches { Account { weather: @weather, source, patch }.has(id) }
}

// Whether this is one of the rays that were counted for the source.
pub spec fn Area.counted(self, source: Arc?, ray: Ray) -> Bool {
  opaque

  any id: RayId { @has(source, id) and is_traced(ray, @weather, id) }
}

// Whether it's the ray with this id, on either side of the sun.
pub spec fn is_traced(ray: Ray, weather: Weather, id: RayId) -> Bool {
  opaque

  ray_of(weather, id.number) is some(whole)
    and id.step < whole.steps.size
    and (identical(ray, whole.ending_at(id.step))
      or identical(ray, whole.ending_at(id.step).mirrored()))
}

// Whether the light that leaves at this step goes on a film. The full sky's has no filter.
pub spec fn is_exposed(ray: Ray, at: Int, filter: Filter?) -> Bool {
  ray.steps.get(at) is some(step)
    and ray.scatters(step)
    and not (step.seen_at().z < -0.3)
    and (if filter is some(it) { it.shows(ray.ending_at(at)) })
}

// How many of the ray's first `steps` do.
pub spec fn exposures(ray: Ray, steps: Int, filter: Filter?) -> Int {
  if steps <= 0 { return 0 }
  exposures(ray, steps - 1, filter) + Int(is_exposed(ray, steps - 1, filter))
}

// Whether this is the ray's next light for the film, after `done` others, and is where it's seen.
pub spec fn is_next_exposure(
  weather: Weather,
  ray: Ray,
  filter: Filter?,
  done: Int,
  direction: Vector,
  light: Color,
) -> Bool {
  own = spectrum.sunlight(weather.sun_height)[ray.wavelength - spectrum.shortest]
    * density(ray.cloud)
  any at, step in ray.steps {
    is_exposed(ray, at, filter)
      and exposures(ray, at, filter) == done
      and identical(direction, step.seen_at())
      and identical(light, own * step.strength)
  }
}

// Whether this exit is some of the filter's light, and reaches this patch from above the horizon.
pub spec fn brings(weather: Weather, filter: Filter, id: RayId, patch: Int) -> Bool {
  opaque

  ray_of(weather, id.number) is some(ray)
    and ray.steps.get(id.step) is some(step)
    and reaches_dome(ray, step)
    and patches.cell(step.seen_at()) == patch
    and filter.shows(ray.ending_at(id.step))
}
