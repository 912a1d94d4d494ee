import ../light/vector { toward }
import ./progress { Progress }

fn traced(weather: Weather, rays: Size) -> Sky {
  var sky = Sky(weather)
  sky.gather(rays)
  sky
}

pub fn full_film(weather: Weather, rays: Size) -> Film { traced(weather, rays).film }

test "nothing glows without a cloud, or before a ray has been traced" {
  expect traced(Weather(20.0, []), 1000).picture().levels.all(level => level == 0)
  expect traced(Weather(20.0, [(:plates, 10)]), 0).picture().levels.all(level => level == 0)
}

test "a rainbow is red outside and blue inside, with a dark band above it" {
  picture = traced(Weather(28.0, [(:rain, 10)]), 150_000).picture()
  (inside, blue) = (picture.glow(toward(180.0, 8.0)), picture.glow(toward(180.0, 11.8)))
  (red, band) = (picture.glow(toward(180.0, 14.2)), picture.glow(toward(180.0, 18.0)))
  expect red.red > 2.0 * red.blue and blue.blue > blue.green
  expect inside.brightness() > 2.0 * band.brightness()
}

fn halo_level(amount: weather.Amount, rays: Size) -> F64 {
  traced(Weather(40.0, [(:tumbling, amount)]), rays).picture().glow(toward(0.0, 68.0)).green
}

test "more rays make the sky no brighter, and more cloud does" {
  (few, many, thin) = (halo_level(10, 50_000), halo_level(10, 160_000), halo_level(2, 50_000))
  expect few.is_near(many, 0.03) and thin < few - 0.15
}

fn Sky.title_at(self, bearing: F64, height: F64) -> Text {
  @strands_at(toward(bearing, height), 1.0)[0].verdict().title()
}

test "the arcs of a classic display are named where the books put them" {
  sky = traced(Weather(20.0, [(:tumbling, 4), (:plates, 3), (:columns, 3)]), 150_000)
  expect sky.title_at(25.5, 20.0) == "Sun dog" and sky.title_at(-25.5, 20.0) == "Sun dog"
  expect sky.title_at(21.0, 10.0) == "22° halo"
  expect sky.title_at(0.0, 43.0) == "Tangent arc"
  expect sky.title_at(0.0, 66.5) == "Circumzenithal arc"
  expect sky.title_at(90.0, 20.0) == "Parhelic circle"
  expect sky.title_at(120.0, 20.0) == "120° parhelion"
  expect sky.strands_at(toward(100.0, 75.0), 1.0).all(strand => strand.verdict() is not :named(_))
}

test "the place of a sun dog isn't called one when there are no plates" {
  expect traced(Weather(20.0, [(:tumbling, 10)]), 40_000).title_at(25.5, 20.0) == "22° halo"
}

test "a bright arc has no name until enough rays agree" {
  var sky = traced(Weather(20.0, [(:plates, 10)]), 300)
  expect sky.title_at(25.5, 20.0) == "Too faint to name"
  sky.gather(3000)
  expect sky.title_at(25.5, 20.0) == "Sun dog"
}

test "a rainbow that has sunk below the horizon isn't found there" {
  expect traced(Weather(41.0, [(:rain, 7)]), 150_000).names_on_horizon().has("Rainbow")
  expect not traced(Weather(43.5, [(:rain, 7)]), 150_000).names_on_horizon().has("Rainbow")
}

fn Sky.names_on_horizon(self) -> List<Text> {
  @strands_at(toward(180.0, 0.0), 2.5).map(strand => strand.verdict().title())
}

test "each strand's ray is seen at the spot, no arc is listed twice, and the shares add up" {
  sky = traced(Weather { sun_height: 25.0, amounts: [1; 7], wobble: 1 }, 60_000)
  for i in 0..30 {
    spot = toward(F64(i * 77), F64(i * 3))
    strands = sky.strands_at(spot, 2.0)
    expect strands.all(strand => strand.ray.seen_at().angle_to(spot) < 2.7)
    expect Set.of(strands.map(strand => identify(strand.ray.cloud, strand.ray.route()))).size
      == strands.size
    expect strands.sum(strand => strand.share).is_near(1.0, 1e-9)
  }
}

test "the glint off raindrops is as bright as Fresnel's law says" {
  // Water reflects 2.8% at 45°, and a sphere spreads its reflection evenly. Rain counts four times.
  sky = traced(Weather(10.0, [(:rain, 10)]), 100_000)
  glint = sky.strands_at(toward(180.0, 80.0), 15.0)[0]
  expect glint.verdict() == :unrecognized and glint.brightness.is_near(4.0 * 0.028, 0.008)
}

test "a clear sky has nothing to take apart" {
  expect traced(Weather(20.0, []), 1000).strands_at(toward(22.0, 20.0), 1.0) == []
}

test "a survey's spots are above the hills, name their arcs, and stay put while they do" {
  set_time_limit(2m)
  var sky = traced(Weather(20.0, [(:tumbling, 4), (:plates, 3), (:columns, 3)]), 60_000)
  early = sky.survey()
  sky.gather(60_000)
  later = sky.survey()
  expect [Arc.halo_22, :sun_dog, :tangent].all(
    arc => early.has(arc) and early.get(arc) == later.get(arc)
  )
  for arc, spot in later {
    expect spot.height() >= 3.0
    for side in [spot, spot.mirrored()] {
      expect sky.strands_at(side, 1.0).any(strand => strand.verdict() == :named(arc))
    }
  }

  sky.start_over(Weather(12.0, [(:rain, 7)]))
  expect sky.survey().is_empty()
  sky.gather(60_000)
  expect sky.survey() == traced(Weather(12.0, [(:rain, 7)]), 60_000).survey()
}

// The 20° halo is too faint where it stands out best. It only just earns its name at a spot that
// an early survey comes upon.
test "the early limits cost a later survey none of its arcs" {
  set_time_limit(5m)
  var sky = Sky(Weather(53.0, [(:tumbling, 3), (:pyramids, 3), (:rain, 2)]))
  var so_far = Progress(), found = List<Arc>()
  while so_far.rays < 3_440_000 and so_far.after_batch() is some(next) {
    sky.gather(next.rays - so_far.rays)
    so_far = next
    if not next.is_developed() { continue }
    found = sky.survey().keys()
    if next.rays == 2_840_000 { expect not found.has(:halo_20) }
  }

  // This is what's found with the usual limits from the first ray on.
  expect found == [:halo_22, :zero_order, :halo_46, :halo_9, :halo_18, :halo_20, :halo_24, :halo_35]
}

test "the light that glows is the light that's counted, patch by patch" {
  sky = traced(Weather { sun_height: each(2.0, 60.0), amounts: [1; 7], wobble: 3 }, 30_000)
  film = sky.film.coarsened(film_grid.width / ledger.patches.width)
  var all_light = 0.0
  for patch in 0..ledger.patches.size() {
    counted = sky.light_from(sources, [patch])
    (glow, height) = (film.color(patch).brightness(), ledger.patches.direction(patch).height())

    // The horizon may cross a patch whose middle is within 0.7° of it.
    expect counted <= glow * (1.0 + 1e-5)
    if height > 0.7 { expect glow.is_near(counted, 1e-5 * counted) }
    if height < -0.7 { expect counted == 0.0 }
    all_light += counted
  }

  expect all_light > 10_000.0
}

// The census shares `scatters`, `density`, `gain` and the grid with the sky. This uses none of
// them.
test "a strand's numbers agree with a plain count of the rays around its spot" {
  weather = Weather(20.0, [(:plates, 3), (:rain, 2)])
  (spot, tracer, colors) = (toward(-26.0, 20.0), Tracer(weather), spectrum.sunlight(20.0))
  var rays = 0, dog_light = 0.0, all_light = 0.0
  for number in 0..20_000 {
    ray = tracer.trace(number)
    for i, step in ray.steps {
      seen = Vector { ..step.seen_at(), x: -step.seen_at().x.abs() }
      if step.strength == 0.0 or seen.angle_to(spot) > 10.0 { continue }
      light = colors[ray.wavelength - 400].brightness() * step.strength
      all_light += if ray.cloud == :rain { 4.0 * light } else { light }
      if identify(ray.cloud, ray.ending_at(i).route()) == some(:sun_dog) {
        (rays, dog_light) = (rays + 1, dog_light + light)
      }
    }
  }

  // The spot and its mirror image are 1.52% of the sphere, and the cloud is half of the thickest.
  dog = traced(weather, 20_000)
      .strands_at(spot, 10.0)
      .first_where(strand => strand.verdict() == :named(:sun_dog))
    else panic("there's no sun dog")
  expect (F64(dog.rays) / F64(rays)).is_near(1.0, 0.02)
  expect (dog.brightness / (0.5 * dog_light / 20_000.0 / 0.0152)).is_near(1.0, 0.02)
  expect dog.share.is_near(dog_light / all_light, 0.01)
}

// The numbers of the rays that each source has sent to each patch.
type Arrivals = Map<(Arc?, Int), List<Int>>

// With `is_first_only`, a ray is listed just where it first sends light from each source.
fn Sky.arrivals(self, is_first_only: Bool = false) -> Arrivals {
  var arrivals = Arrivals()
  if @weather.is_clear() { return arrivals }
  tracer = Tracer(@weather)
  for number in 0..@rays {
    ray = tracer.trace(number)
    var sent = List<Arc?>()
    for i, step in ray.steps {
      if not ray.scatters(step) or step.seen_at().z < 0.0 { continue }
      patch = ledger.patches.cell(step.seen_at()) else panic("it's off the grid")
      source = identify(ray.cloud, ray.ending_at(i).route())
      if is_first_only and sent.has(source) { continue }
      sent.push(source)
      arrivals.get_or_insert((source, patch), []).push(number)
    }
  }

  arrivals
}

fn different_rays(arrivals: Arrivals, source: Arc?, near: [Int]) -> Int {
  Set.of(near.flat_map(patch => arrivals.get((source, patch)) else [])).size
}

test "a few rays don't earn a name by each leaving their crystal twice" {
  sky = traced(Weather(55.0, [(:tumbling, 2), (:plates, 4), (:columns, 3)]), 60_000)
  spot = toward(179.0, 57.5)
  expect different_rays(sky.arrivals(), :parhelic, ledger.patches_near(spot, 1.0)) == 32
  expect sky.strands_at(spot, 1.0).all(strand => strand.verdict() != :named(:parhelic))
}

test "no strand counts a ray twice, in any weather" (weather: Weather, is_wide: Bool) {
  set_time_limit(2m)
  sky = traced(weather, 400)
  (arrivals, radius) = (sky.arrivals(), if is_wide { most_radius } else { least_radius })
  firsts = sky.arrivals(is_first_only: true)
  for (_, patch) in arrivals.keys().chunks(40).map(places => places[0]) {
    spot = ledger.patches.direction(patch)
    near = ledger.patches_near(spot, radius)
    for strand in sky.strands_at(spot, radius) {
      source = identify(strand.ray.cloud, strand.ray.route())
      rays = different_rays(arrivals, source, near)

      // Only these can send one ray to places a little apart, where it may count for just the
      // first.
      expect if source is none | some(:parhelic | :parhelion_120 | :helic) {
        different_rays(firsts, source, near) <= strand.rays <= rays
      } else {
        strand.rays == rays
      }
    }
  }
}
