// Carries the examples' agreement with the census through one ray, a step at a time.
part of solo

import ../../light/route { beginnings_are_routes }

// Whether the examples are right for the first `rays` rays, and some steps of the next.
spec fn is_sampled(
  examples: [Example?],
  weather: Weather,
  filter: Filter,
  rays: Int,
  steps: Int,
) -> Bool {
  opaque

  every patch, example in examples {
    if example is some(it) {
      is_past(it.id, rays, steps) and brings(weather, filter, it.id, patch)
    } else {
      every id: RayId {
        not (is_past(id, rays, steps) and brings(weather, filter, id, patch))
      }
    }
  }
}

spec fn is_past(id: RayId, rays: Int, steps: Int) -> Bool {
  id.number < rays or (id.number == rays and id.step < steps)
}

proof fn judges_step_alone(filter: Filter, ray: Ray, i: Int) {
  require 0 <= i < ray.steps.size
  claim filter.shows(ray.ending_at(i)) == filter.passes(ray.cloud, ray.route()[..=i])

  beginnings_are_routes(ray.cloud, ray.faces(), i + 1)
}

// The patch that this step brings the filter's light to.
spec fn landing(filter: Filter, ray: Ray, i: Int) -> Int? {
  require 0 <= i < ray.steps.size

  is_seen = census.reaches_dome(ray, ray.steps[i]) and filter.shows(ray.ending_at(i))
  if is_seen { patches.cell(ray.steps[i].seen_at()) } else { none }
}

proof fn skips_step(
  examples: [Example?],
  weather: Weather,
  filter: Filter,
  rays: Int,
  ray: Ray,
  i: Int,
) {
  require 0 <= i < ray.steps.size, identical(census.ray_of(weather, rays), some(ray))
  require is_sampled(examples, weather, filter, rays, i)
  claim landing(filter, ray, i) is not none or is_sampled(examples, weather, filter, rays, i + 1)
}

proof fn samples_step(
  before: [Example?],
  examples: [Example?],
  weather: Weather,
  filter: Filter,
  rays: Int,
  ray: Ray,
  i: Int,
  patch: Int,
) {
  require 0 <= i < ray.steps.size, identical(census.ray_of(weather, rays), some(ray))
  require is_sampled(before, weather, filter, rays, i), landing(filter, ray, i) == patch
  require examples.size == before.size, 0 <= patch < examples.size
  require every at, example in examples { at == patch or identical(example, before[at]) }
  require examples[patch] is some(it)
    and (identical(examples[patch], before[patch]) or (it.id.number == rays and it.id.step == i))
  claim is_sampled(examples, weather, filter, rays, i + 1)
}

proof fn ends_ray(examples: [Example?], weather: Weather, filter: Filter, rays: Int, ray: Ray) {
  require identical(census.ray_of(weather, rays), some(ray))
  require is_sampled(examples, weather, filter, rays, ray.steps.size)
  claim is_sampled(examples, weather, filter, rays + 1, 0)
}

proof fn example_is_shown(weather: Weather, filter: Filter, id: RayId, ray: Ray) {
  require is_traced(ray, weather, id)
  claim every patch: Int {
    if brings(weather, filter, id, patch) { filter.shows(ray) }
  }

  if census.ray_of(weather, id.number) is some(whole) {
    mirror_is_shown(filter, whole.ending_at(id.step))
  }
}

proof fn mirror_is_shown(filter: Filter, ray: Ray) {
  claim filter.shows(ray.mirrored()) == filter.shows(ray)
}
