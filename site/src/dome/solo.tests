import ../light/arcs { Arc }
import ../light/vector { toward }
import ../light/weather { Cloud }
import ./sky { Sky, full_film }

fn traced(weather: Weather, filter: Filter, rays: Size) -> Solo {
  var solo = Solo(weather, filter)
  solo.gather(rays)
  solo
}

// Whether the filters' films add up to the full sky's, in each color and in every cell.
fn adds_up(weather: Weather, filters: [Filter], rays: Size) -> Bool {
  full = full_film(weather, rays)
  var rest = List.filled_by(film_grid.size(), at => full.color(at))
  for filter in filters {
    solo = traced(weather, filter, rays)
    for at, edit color in rest { color -= solo.film.color(at) }
  }

  for at, color in rest {
    if max(color.strongest(), (-color).strongest()) > 1e-5 * full.color(at).strongest() {
      return false
    }
  }

  true
}

const every_source: List<Filter> = [:source(none)] + Arc.all.map(arc => Filter.source(arc))

test "the arcs and the unrecognized light add up to the full sky" {
  set_time_limit(2m)
  weather = Weather { sun_height: each(2.0, 60.0), amounts: [1; 7], wobble: 3 }
  expect adds_up(weather, every_source, 5000)
  expect not adds_up(weather, every_source[1..], 5000)
}

test "the routes add up to the full sky" {
  set_time_limit(2m)
  weather = Weather { sun_height: 25.0, amounts: [1; 7], wobble: 1 }
  var routes = Set<Filter>()
  for number in 0..40 {
    ray = Tracer(weather).trace(number)
    for i, _ in ray.steps { routes.add(Filter.for_route_of(ray.ending_at(i))) }
  }

  expect routes.size > 50 and adds_up(weather, routes.keys(), 40)
}

fn glows(solo: Solo, bearing: F64, height: F64) -> Bool {
  solo.portrait() is some(it) and it.picture.glow(toward(bearing, height)).brightness() > 0.1
}

test "an arc alone has all of its clouds, and a route has just its own" {
  weather = Weather(20.0, [(:tumbling, 4), (:plates, 3), (:parry, 3)])
  dogs = traced(weather, :route(:plates, [3, 5]), 60_000)
  expect glows(dogs, 25.5, 20.0) and not glows(dogs, 21.0, 10.0) and not glows(dogs, 0.0, 48.0)
  expect glows(traced(weather, :route(:tumbling, [3, 5]), 60_000), 21.0, 10.0)
  for cloud in [Cloud.plates, :parry] {
    smile = traced(Weather(20.0, [(cloud, 5)]), :source(:circumzenithal), 60_000)
    expect glows(smile, 0.0, 67.0) and not glows(smile, 25.5, 20.0)
  }
}

test "light that's only below the horizon hasn't reached the sky, and nor has a clear sky's" {
  bow: Filter = :source(:primary_bow)
  expect traced(Weather(41.0, [(:rain, 7)]), bow, 20_000).portrait() is not none
  expect traced(Weather(43.5, [(:rain, 7)]), bow, 20_000).portrait() is none
  expect traced(Weather(20.0, []), :source(none), 1000).portrait() is none
}

test "starting over leaves none of the old light" {
  var solo = traced(Weather(30.0, [(:rain, 3)]), :source(:primary_bow), 2000)
  solo.start_over(Weather(12.0, [(:rain, 7)]))
  expect solo.portrait() is none
  solo.gather(2000)
  expect solo.portrait()
    == traced(Weather(12.0, [(:rain, 7)]), :source(:primary_bow), 2000).portrait()
}

fn portrait_of(solo: Solo) -> Portrait { solo.portrait() else panic("no ray has arrived") }

test "bright light isn't brightened, and fainter light is brightened more, up to 30 times" {
  weather = Weather(20.0, [(:tumbling, 5), (:plates, 3), (:columns, 3), (:parry, 1)])
  factors = [Arc.sun_dog, :halo_46, :kern].map(
    arc => portrait_of(traced(weather, :source(arc), 60_000)).brightening
  )
  expect factors[0] == 1 and 3 <= factors[1] <= 6 and factors[2] == 30
}

// Thinner rain has the very same rays, so brightening just makes up for it.
test "brightening is by the factor that's given, all over the sky and in every color" {
  thick = portrait_of(traced(Weather(12.0, [(:rain, 8)]), :source(:primary_bow), 60_000))
  thin = portrait_of(traced(Weather(12.0, [(:rain, 4)]), :source(:primary_bow), 60_000))
  expect thick.brightening == 1 and thin.brightening == 2 and thin.picture == thick.picture
}

test "a light that has the sky to itself is as sharp and as bright as it is in the full sky" {
  set_time_limit(3m)
  (weather, rays) = (Weather(20.0, [(:plates, 10)]), each(60_000, 160_000, 1_500_000))
  var sky = Sky(weather)
  sky.gather(rays)
  (full, alone) = (sky.picture(), portrait_of(traced(weather, :source(:circumzenithal), rays)))
  expect alone.brightening == 1 and alone.picture.grid == full.grid
  for tenths in 660..=675 {
    direction = toward(0.0, F64(tenths) / 10.0)
    expect alone.picture.glow(direction).strongest().is_near(full.glow(direction).strongest(), 0.03)
  }
}

test "a light has a ray just where the full sky has a row for it, and the ray is seen there" {
  set_time_limit(2m)
  weather = Weather(12.0, [(:plates, 1), (:columns, 8), (:parry, 4), (:lowitz, 1)])
  filter = Filter.source(each(none, some(Arc.helic), some(Arc.tangent)))
  var sky = Sky(weather), hits = 0
  sky.gather(10_000)
  solo = traced(weather, filter, 10_000)
  for i in 0..120 {
    (spot, radius) = (toward(F64(i * 77), F64(i % 30 * 3)), F64(i % 4))
    ray = solo.ray_at(spot, radius)
    expect (ray is not none) == sky.strands_at(spot, radius).any(strand => filter.shows(strand.ray))
    found = ray else continue
    expect filter.shows(found) and found.seen_at().angle_to(spot) < max(radius, 1.0) + 0.7
    hits += 1
  }

  expect 0 < hits < 120
}

test "a route has rays on its own part of an arc, and none on the rest" {
  solo = traced(Weather(12.0, [(:parry, 4)]), :route(:parry, [3, 4, 5]), 60_000)
  expect solo.ray_at(toward(-86.5, 56.9), 1.0)?.route() == [3, 4, 5]
  expect solo.ray_at(toward(25.2, 26.6), 1.0) is none
}
