// One weather's sky, which grows clearer as more rays are traced. This runs as Wasm, in a worker.
import random { Rng }
import ../light/arcs { Arc, identify }
import ../light/crystal { FaceNumber }
import ../light/ray { Ray }
import ../light/spectrum { Color }
import ../light/strand { Strand, fair_exposure }
import ../light/tracer { Tracer }
import ../light/vector { Vector }
import ../light/weather { Weather }
import ./census { Account, Area, is_traced, source_of }
import ./film { Film }
import ./gathering { color_of, developed, film_grid, gain, reaches_film, retraced }
import ./grid { Grid, folded, is_above_horizon }
import ./ledger { Ledger, RayId, Tally }
import ./picture { Picture }
import ./spot { least_radius, most_radius }

part proofs/sky

// The cosine of the widest angle in one spot, whose patches stick out by less than a degree.
const across_spot = (2.0 * (most_radius + 1.0)).to_radians().cos()

// The hills would hide a spot that's lower than this many degrees.
const least_label_height = 3.0

// Light comes from one of the arcs, or from none.
const sources: List<Arc?> = [none] + Arc.all.map(arc => some(arc))

claim every source: Arc? { sources.count(other => other == source) == 1 }

// The film has the light as the eye sees it, and the ledger has the same light by its source.
pub unique type Sky {
  weather: Weather,
  sunlight: List<Color>,
  film: Film,
  ledger: Ledger,
  lottery: Rng,
  rays: Int = 0,
  leads: Map<Arc, Vector> = Map(),
  surveyed: Map<Arc, Vector> = Map(),
}
  claim @rays >= 0 and identical(@sunlight, spectrum.sunlight(@weather.sun_height))
  // The ledger has every ray so far, just once, under its own arc and where it's seen.
  claim census.agrees(@ledger, @weather, @rays)

export fn Sky.new(weather: Weather) -> Sky {
  sunlight = spectrum.sunlight(weather.sun_height)
  Sky { weather, sunlight, film: Film(film_grid), ledger: Ledger(), lottery: random.new(0) }
}

// Unlike making a new Sky from the page, this frees the old one's memory at once.
export fn Sky.start_over(edit self, weather: Weather) {
  claim identical(@weather, weather) and @rays == 0

  self = Sky(weather)
}

// Traces `count` more rays.
export fn Sky.gather(edit self, count: Size) {
  claim identical(@weather, old @weather)
  claim @rays == old @rays + if @weather.is_clear() { 0 } else { count }

  if @weather.is_clear() { return }
  tracer = Tracer(@weather)
  for _ in 0..count { @receive(tracer.trace(@rays)) }
}

fn Sky.receive(edit self, ray: Ray) {
  proved require identical(census.ray_of(@weather, @rays), some(ray))
  claim identical(@weather, old @weather) and @rays == old @rays + 1

  // The film gets all of this ray's light and no other, just once, in its own color, where it's
  // seen and as strong as it left.
  claim Film.expose.calls.size == census.exposures(ray, ray.steps.size, none)
  claim before Film.expose(_, direction, light) {
    census.is_next_exposure(old @weather, ray, none, Film.expose.calls.size, direction, light)
  }

  number = u32(@rays)
  color = color_of(ray, @sunlight)
  route = ray.route()
  proof begins_ray(@ledger, @weather, @rays, ray)
  for i, step in ray.steps {
    // The ledger has all the earlier rays, and this one's steps so far.
    invariant is_partway(@ledger, @weather, @rays, ray, i)
    invariant Film.expose.calls.size == census.exposures(ray, i, none)

    spec before = @ledger
    proof skips_step(before, @weather, @rays, ray, i)
    if not reaches_film(ray, step) { continue }
    @film.expose(step.seen_at(), color * step.strength)
    if not is_above_horizon(step.seen_at()) { continue }

    // A brighter ray is likelier to be the one that's shown.
    light = F32(color.brightness() * step.strength)
    ticket = light / F32(1.0 - @lottery.float())
    rays: u32 = if is_repeat(ray, route, i) { 0 } else { 1 }
    entry = Tally { light, exits: 1, rays, example: RayId { number, step: u8(i) }, ticket }
    @ledger.record(identify(ray.cloud, route[..=i]), step.seen_at(), entry)
    proof records_step(before, @ledger, @weather, @rays, ray, i, entry)
  }

  proof ends_ray(@ledger, @weather, @rays, ray)
  @rays += 1
}

// Whether a spot could take in both this step and an earlier one from the same source. Then the ray
// isn't counted again, since it's no more evidence for having left by two faces.
pub fn is_repeat(ray: Ray, route: [FaceNumber], at: Int) -> Bool {
  seen = folded(ray.steps[at].seen_at())
  for i, earlier in ray.steps[..at] {
    if folded(earlier.seen_at()).dot(seen) < across_spot { continue }
    if not ray.scatters(earlier) or not is_above_horizon(earlier.seen_at()) { continue }
    if identify(ray.cloud, route[..=i]) == identify(ray.cloud, route[..=at]) { return true }
  }

  false
}

fn Sky.gain(self, cells: Grid) -> F64 { gain(@weather, @rays, cells) }

export fn Sky.picture(self) -> Picture {
  film = developed(@film, @rays)
  Picture(film, @gain(film.grid))
}

// Takes apart the light within `radius` degrees of a direction. The brightest strand is first.
export fn Sky.strands_at(self, direction: Vector, radius: F64) -> List<Strand> {
  spec area = @area(ledger.patches_near(direction, max(radius, least_radius)))
  spec listed = result.map(strand => source_of(strand.ray))

  // Each source that has any light there is listed, so none is left out of a share.
  claim is_permutation(listed, sources.filter(source => area.light_from(source) > 0.0))

  // A strand's numbers are its own arc's, so an arc is named just where its own rays earn that.
  claim every strand in result { @measures(strand, area, area.light_from_all(listed)) }
  claim every arc: Arc {
    (any strand in result { strand.verdict() == :named(arc) }) == @earns_name(arc, area.patches)
  }

  // The viewer is never shown a ray that the ground would have stopped.
  claim every strand in result { strand.ray.seen_at().z >= 0.0 }

  near = ledger.patches_near(direction, max(radius, least_radius))
  lit = @brightest_first(near)
  all_light = @light_from(lit, near)
  strands = lit.map(source => @strand(source, near, direction, all_light))
  prove strands.map(strand => source_of(strand.ray)) == lit
  prove every arc: Arc {
    (any strand in strands { strand.verdict() == :named(arc) }) == @earns_name(arc, near)
  } by {
    names_follow_measures(self, strands, lit, area, all_light, arc)
  }

  strands
}

spec fn Sky.area(self, near: [Int]) -> Area {
  Area { weather: @weather, rays: @rays, patches: near }
}

// Whether the strand's ray reached the area, and its numbers are those of that ray's own arc.
spec fn Sky.measures(self, strand: Strand, area: Area, all_light: F64) -> Bool {
  opaque

  source = source_of(strand.ray)
  light = F64(area.light_from(source))
  strand.rays == area.rays_from(source)
    and identical(strand.brightness, light * @gain(ledger.patches) / F64(area.patches.size))
    and identical(strand.share, light / all_light)
    and strand.is_early == (area.rays < 3_000_000)
    and area.counted(source, strand.ray)
}

// Whether the arc's own rays make it plain to see in these patches.
spec fn Sky.earns_name(self, arc: Arc, near: [Int]) -> Bool {
  opaque

  @stands_out(arc, @area(near), @area(near).light_from_all(@brightest_first(near)))
}

// Until there are 3 million rays, that takes half as much again.
spec fn Sky.stands_out(self, arc: Arc, area: Area, all_light: F64) -> Bool {
  (brightness, share) = if area.rays < 3_000_000 { (0.18, 0.225) } else { (0.12, 0.15) }
  light = F64(area.light_from(arc))
  area.light_from(arc) > 0.0
    and area.rays_from(arc) >= 40
    and light * @gain(ledger.patches) / F64(area.patches.size) >= brightness
    and light / all_light >= share
}

fn Sky.brightest_first(self, near: [Int]) -> List<Arc?> {
  claim is_permutation(result, sources.filter(source => @area(near).light_from(source) > 0.0))
  claim every source: Arc? { result.has(source) == (@area(near).light_from(source) > 0.0) }

  sources
    .filter(source => @total(source, near).light > 0.0)
    .sorted_by(source => -@total(source, near).light)
}

fn Sky.light_from(self, lit: [Arc?], near: [Int]) -> F64 {
  claim identical(result, @area(near).light_from_all(lit))

  var light = 0.0
  for source in lit { light += F64(@total(source, near).light) }
  light
}

fn Sky.total(self, source: Arc?, near: [Int]) -> Tally {
  claim result.rays == @area(near).rays_from(source)
  claim identical(result.light, @area(near).light_from(source))
  claim if result.light > 0.0 { @area(near).has(source, result.example) }

  proof unfold census.agrees(@ledger, @weather, @rays)
  total = @ledger.total(source, near)
  proof light_needs_exits(@area(near), source)
  total
}

fn Sky.strand(self, source: Arc?, near: [Int], direction: Vector, all_light: F64) -> Strand {
  claim if @area(near).light_from(source) > 0.0 {
    source_of(result.ray) == source
      and result.ray.seen_at().z >= 0.0
      and @measures(result, @area(near), all_light)
  }

  total = @total(source, near)
  ray = retraced(@weather, total.example, direction)
  proof if total.light > 0.0 { example_was_counted(@area(near), source, total.example, ray) }
  Strand {
    ray,
    rays: total.rays,
    brightness: F64(total.light) * @gain(ledger.patches) / F64(near.size),
    share: F64(total.light) / all_light,
    is_early: @rays < fair_exposure,
  }
}

// The arcs that earn their names where they stand out best above the hills, and where. A spot from
// the last survey is kept while it's good, so that labels don't jump about.
//
// An arc's lead is a spot that's kept in the same way, but always by the usual limits. Only an arc
// with a lead is listed, so the early limits have no effect on what a finished sky names. Nor
// does a survey that `is_extra`, since it leaves the leads alone.
export fn Sky.survey(edit self, is_extra: Bool = false) -> Map<Arc, Vector> {
  // A label may be put on either side of the sun, so the arc earns its name on both.
  claim every arc, spot in result {
    (old self).earns_name(arc, around(spot)) and (old self).earns_name(arc, around(spot.mirrored()))
  }

  // No arc is left out that earns its name where it stands out best.
  claim every arc, best in (old @ledger).best_spots(least_label_height) {
    if (old self).earns_name(arc, around(best)) { result.has(arc) }
  }

  claim identical(self, Sky { ..old self, leads: @leads, surveyed: result })

  var leads = Map<Arc, Vector>(), spots = Map<Arc, Vector>()
  bests = @ledger.best_spots(least_label_height)
  for arc, best in bests {
    invariant every done, spot in bests {
      _rest.has(done) or spots.has(done) or not @earns_name(done, around(spot))
    }

    candidates = [@leads.get(arc) else best, best]
    lead = candidates.first_where(spot => @meets_usual_limits(arc, spot)) else continue
    leads[arc] = lead
    choices = [@surveyed.get(arc) else lead, lead, best]
    if choices.first_where(spot => @names(arc, spot)) is some(spot) { spots[arc] = spot }
  }

  if not is_extra { @leads = leads }
  @surveyed = spots
  spots
}

// A label's spot is judged as finely as a selection can be.
spec fn around(spot: Vector) -> [Int] { ledger.patches_near(spot, least_radius) }

fn Sky.names(self, arc: Arc, spot: Vector) -> Bool {
  claim result == @earns_name(arc, around(spot))
  claim result == @earns_name(arc, around(spot.mirrored()))

  @strands_at(spot, least_radius).any(strand => strand.verdict() == :named(arc))
}

fn Sky.meets_usual_limits(self, arc: Arc, spot: Vector) -> Bool {
  claim if @earns_name(arc, around(spot)) { result }

  @strands_at(spot, least_radius)
    .any(strand => Strand { ..strand, is_early: false }.verdict() == :named(arc))
}
