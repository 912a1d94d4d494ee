// Carries the ledger's agreement with the census through one ray, a step at a time.
part of sky

import ../../light/route { beginnings_are_routes }

// The ledger agrees with the census of `rays` rays, and of some steps of the next.
spec fn is_partway(kept: Ledger, weather: Weather, rays: Int, next: Ray, steps: Int) -> Bool {
  opaque

  require steps <= next.steps.size

  every source: Arc? {
    every patch: Int {
      is_counted(kept, Account { weather, source, patch }, rays, next, steps)
    }
  }
}

spec fn is_counted(kept: Ledger, account: Account, rays: Int, next: Ray, steps: Int) -> Bool {
  require steps <= next.steps.size

  count = account.count_on(account.count(rays), next, steps)
  account.matches(kept.tally(account.source, account.patch), count, rays + 1)
}

proof fn begins_ray(kept: Ledger, weather: Weather, rays: Int, ray: Ray) {
  require census.agrees(kept, weather, rays)
  claim is_partway(kept, weather, rays, ray, 0)
}

proof fn skips_step(kept: Ledger, weather: Weather, rays: Int, ray: Ray, i: Int) {
  require 0 <= i < ray.steps.size, is_partway(kept, weather, rays, ray, i)
  claim census.reaches_dome(ray, ray.steps[i]) or is_partway(kept, weather, rays, ray, i + 1)
}

proof fn records_step(
  before: Ledger,
  kept: Ledger,
  weather: Weather,
  rays: Int,
  ray: Ray,
  i: Int,
  entry: Tally,
) {
  require 0 <= i < ray.steps.size, is_partway(before, weather, rays, ray, i)

  step = ray.steps[i]

  require identical(census.ray_of(weather, rays), some(ray)), census.reaches_dome(ray, step)
  require entry.exits == 1, entry.rays == Int(not is_repeat(ray, ray.route(), i))
  require identical(entry.light, census.light_of(weather, ray, step))
  require entry.example.number == rays, entry.example.step == i

  (owner, place) = (identify(ray.cloud, ray.route()[..=i]), ledger.patches.cell(step.seen_at()))

  require kept.follows(before, owner, place, entry)

  claim is_partway(kept, weather, rays, ray, i + 1)

  numbers_step_alone(ray, i)
  prove every account: Account {
    account.owns(ray, i) == (account.source == owner and place == account.patch)
  }
}

proof fn numbers_step_alone(ray: Ray, i: Int) {
  require 0 <= i < ray.steps.size
  claim source_of(ray.ending_at(i)) == identify(ray.cloud, ray.route()[..=i])

  beginnings_are_routes(ray.cloud, ray.faces(), i + 1)
}

proof fn ends_ray(kept: Ledger, weather: Weather, rays: Int, ray: Ray) {
  require 0 <= rays <= u32.max_value(), identical(census.ray_of(weather, rays), some(ray))
  require is_partway(kept, weather, rays, ray, ray.steps.size)
  claim census.agrees(kept, weather, rays + 1)
}

proof fn light_needs_exits(area: Area, source: Arc?) {
  decreases area.patches.size
  claim area.exits_from(source) > 0
    or (area.exits_from(source) == 0 and area.light_from(source) == 0.0)

  if not area.patches.is_empty() {
    smaller = Area { ..area, patches: area.patches[..area.patches.size - 1] }
    light_needs_exits(smaller, source)
  }
}

proof fn example_was_counted(area: Area, source: Arc?, id: RayId, ray: Ray) {
  require area.has(source, id), is_traced(ray, area.weather, id)
  claim area.counted(source, ray) and source_of(ray) == source and ray.seen_at().z >= 0.0

  unfold area.has(source, id)
  unfold is_traced(ray, area.weather, id)
  if census.ray_of(area.weather, id.number) is some(whole) {
    prove every account: Account {
      if account.owns(whole, id.step) {
        source_of(whole.ending_at(id.step)) == account.source
          and whole.ending_at(id.step).seen_at().z >= 0.0
      }
    }

    mirror_keeps_source(whole.ending_at(id.step))
  }
}

proof fn mirror_keeps_source(ray: Ray) { claim source_of(ray.mirrored()) == source_of(ray) }

proof fn names_follow_measures(
  sky: Sky,
  strands: [Strand],
  lit: [Arc?],
  area: Area,
  all_light: F64,
  arc: Arc,
) {
  require strands.map(strand => source_of(strand.ray)) == lit
  require lit.has(some(arc)) == (area.light_from(arc) > 0.0)
  require every strand in strands { sky.measures(strand, area, all_light) }
  claim (any strand in strands { strand.verdict() == :named(arc) })
    == sky.stands_out(arc, area, all_light)

  prove every i, strand in strands {
    (strand.verdict() == :named(arc))
      == (lit[i] == some(arc) and sky.stands_out(arc, area, all_light))
  } by {
    unfold sky.measures(strand, area, all_light)
  }

  if lit.find(some(arc)) is some(i) {
    prove (strands[i].verdict() == :named(arc)) == sky.stands_out(arc, area, all_light)
  }
}
