// Works out which arc each route makes from geometry alone, which never sees a face's number. A
// gust tips an arc along with its crystal, so each ray is judged in a sky that's tipped to match.
// That makes the formulas exact in any wind.
import random
import ./arcs { grazing_deviation, least_deviation, most_deviation, wedge_of }
import ../guide/days { Day }
import ./crystal { Crystal }
import ./pose { shape }
import ./ray { Ray, Step }
import ./route { numberings }
import ./spectrum { refractive_index }
import ./tracer { Tracer, retraced }
import ./vector { Vector, up }
import ./weather { Weather, gustiest, highest_sun, lowest_sun }

// These directions are in the crystal's axes, and `zenith` is where it would be if the crystal
// weren't tipped.
data Sight { sun: Vector, seen: Vector, zenith: Vector, entry: Vector, index: F64 }

fn Sight.new(ray: Ray, step: Step) -> Sight {
  true_zenith = ray.pose.to_local(up)
  Sight {
    sun: ray.pose.to_local(-ray.arriving),
    seen: ray.pose.to_local(step.seen_at()),
    zenith: match ray.cloud {
      :plates => Vector { z: 1.0 }
      :parry => Vector { x: 1.0 }
      :columns => Vector { ..true_zenith, z: 0.0 }.unit()
      :lowitz => Vector { ..true_zenith, y: 0.0 }.unit()
      :tumbling | :pyramids | :rain => true_zenith
    },
    entry: ray.steps[0].point,
    index: refractive_index(if ray.cloud == :rain { :water } else { :ice }, ray.wavelength),
  }
}

fn agree(a: F64, b: F64) -> Bool { a.is_near(b, 1e-6) }

// How far the light has been turned around an axis, in degrees.
fn Sight.turn_around(self, axis: Vector) -> F64 { @seen.cross(axis).angle_to(@sun.cross(axis)) }

// Crossing a right-angled prism changes the square of the part along one face's normal by n² - 1.
// This is 1 if the light enters that face, and -1 if it leaves by it.
fn Sight.gain_along(self, normal: Vector) -> F64 {
  (@seen.dot(normal).powi(2) - @sun.dot(normal).powi(2)) / (@index * @index - 1.0)
}

// By Bravais's law, slanting light is turned around a prism's edge as if the index were higher.
fn Sight.crosses_60_degree_prism(self) -> Bool {
  index = ((@index * @index - @sun.z * @sun.z) / (1.0 - @sun.z * @sun.z)).sqrt()
  least_deviation(60.0, index) - 1e-6 <= @turn_around(up) <= grazing_deviation(60.0, index) + 1e-6
}

// Seen along the axis, white arcs are the sun's image in one of a hexagon's lines of symmetry.
fn Sight.is_mirror_image(self) -> Bool {
  shift = Vector { ..@seen - @sun, z: 0.0 }
  agree(shift.length() * (6.0 * shift.bearing()).to_radians().sin(), 0.0)
}

// Seen along a Parry column, from the end where the light seems raised, this is the height halfway
// between the sun and the light. It's near the slope of the prism's base, and over 90° below the
// sun.
fn Sight.is_near_slope(self, slope: F64) -> Bool {
  side = (@sun.y * @seen.x - @sun.x * @seen.y).sign()
  middle = Vector { y: side * (@sun.y + @seen.y), z: @sun.x + @seen.x }
  middle.angle_to(vector.toward(0.0, slope)) < 39.0
}

// This is Descartes's formula for a drop.
fn Sight.is_bow(self, bounces: F64) -> Bool {
  outside = @entry.angle_to(@sun)
  inside = (outside.to_radians().sin() / @index).asin().to_degrees()
  deviation = 2.0 * (outside - inside) + bounces * (180.0 - 2.0 * inside)
  agree(deviation.to_radians().cos(), @seen.dot(@sun))
}

fn Sight.fits(self, arc: Arc) -> Bool {
  (away, aside) = (@seen.angle_to(@sun), @turn_around(@zenith))
  (is_plate, is_column, is_parry) = (@zenith.z == 1.0, @zenith.z == 0.0, @zenith.x == 1.0)
  (rolls, spins) = (is_column and not is_parry, @zenith.y == 0.0 and not is_plate and not is_parry)
  (keeps_slant, reverses_slant) = (agree(@seen.z, @sun.z), agree(@seen.z, -@sun.z))
  is_refracted = keeps_slant and @crosses_60_degree_prism() and not @is_mirror_image()
  is_off_side = @is_mirror_image() and not agree(@turn_around(up), 0.0)
  (rise, gain) = (@gain_along(@zenith), @gain_along(up))
  is_hidden = @seen.dot(@zenith) < 0.0
  wedge = wedge_of(arc)
  fits_wedge = least_deviation(wedge, @index) - 0.05 < away < most_deviation(wedge, @index) + 0.05
  match arc {
    :halo_9 | :halo_18 | :halo_20 | :halo_22 | :halo_23 | :halo_24 | :halo_35 | :halo_46 =>
      fits_wedge and @zenith.y != 0.0 and not is_column
    :zero_order => @is_bow(0.0)
    :primary_bow => @is_bow(1.0)
    :secondary_bow => @is_bow(2.0)
    :pillar => agree((@sun - @zenith * (2.0 * @sun.dot(@zenith)) - @seen).length(), 0.0)
    :parhelic => agree(@seen.dot(@zenith), @sun.dot(@zenith)) and @is_mirror_image()
    :circumzenithal => agree(rise, 1.0) and fits_wedge
    :circumhorizontal => agree(rise, -1.0) and fits_wedge
    :sun_dog => is_plate and is_refracted
    :parhelion_120 => is_plate and keeps_slant and agree(aside, 120.0)
    :liljequist => is_plate and keeps_slant and aside > 140.0 and not @is_mirror_image()
    :kern => is_plate and agree(rise, 1.0) and aside > 60.0
    :lowitz => spins and is_refracted
    :tangent => rolls and is_refracted
    :supralateral => rolls and agree(gain, -1.0) and fits_wedge
    :infralateral => rolls and agree(gain, 1.0) and fits_wedge
    :wegener => rolls and reverses_slant and @crosses_60_degree_prism()
    :diffuse => rolls and reverses_slant and is_off_side and (aside > 90.0 or is_hidden)
    :subhelic => is_column and keeps_slant and agree(@turn_around(up), 120.0)
    :sunvex_parry => is_parry and is_refracted and @is_near_slope(0.0)
    :suncave_parry => is_parry and is_refracted and @is_near_slope(60.0)
    :lower_parry => is_parry and is_refracted and (@is_near_slope(120.0) or @is_near_slope(180.0))
    :tape => is_parry and agree(gain.abs(), 1.0) and fits_wedge and aside > 40.0
    :hastings => is_parry and reverses_slant and @crosses_60_degree_prism() and @is_near_slope(60.0)
    :helic => is_parry and keeps_slant and agree((@seen - @sun).unit().x.abs(), 0.5)
  }
}

// The arcs that fit every ray of one route, and those whose least deviation some ray has reached.
data Evidence { fitting: List<Arc> = Arc.all, edges: Set<Arc> = Set() }

// Rings overlap, so they're told apart by their inner edges.
fn Evidence.arcs(self) -> List<Arc?> {
  @fitting.filter(arc => @edges.has(arc) or not arc.title.ends_with("halo")).map(arc => some(arc))
}

type Findings = Map<(Cloud, List<FaceNumber>), Evidence>

fn weigh(ray: Ray, edit findings: Findings) {
  route = ray.route()
  for i, step in ray.steps {
    if step.strength == 0.0 or identify(ray.cloud, route[..=i]) is none { continue }
    sight = Sight(ray, step)
    edit evidence = findings.get_or_insert((ray.cloud, route[..=i]), Evidence {})
    evidence.fitting.retain(arc => sight.fits(arc))
    away = sight.seen.angle_to(sight.sun)
    for arc in evidence.fitting {
      if away < least_deviation(wedge_of(arc), sight.index) + 0.1 { evidence.edges.add(arc) }
    }
  }
}

fn misnamed(findings: Findings) -> Findings {
  findings.filter((path, evidence) => evidence.arcs() != [identify(path.0, path.1)])
}

// These are in the books, but the sky's plates are too thick for the longest, and too thin for the
// others.
const out_of_reach: List<List<FaceNumber>> = [[1, 3, 5], [3, 2, 1, 2, 1, 5], [1, 3, 5, 2]]

test "each route's rays fit its own arc and no other, in any wind and under any sun" {
  set_time_limit(3m)
  var findings = Findings()
  for wobble in 1..=gustiest {
    for sun_height in [lowest_sun, 10.0, 20.0, 30.0, 45.0, 60.0, 75.0, 85.0, highest_sun] {
      tracer = Tracer(Weather { sun_height, amounts: [1; 7], wobble })
      for number in 0..4000 {
        ray = tracer.trace(4000 * wobble + number)
        weigh(ray, edit findings)

        // The tipped sky is never far from the true one.
        expect ray.pose.to_sky(Sight(ray, ray.steps[0]).zenith).angle_to(up) < 3.0 * F64(wobble)
      }
    }
  }

  expect misnamed(findings) == Findings()
  for cloud in Cloud.all {
    untaken = listed_routes(cloud).filter(route => not findings.has((cloud, route)))
    expect untaken == if cloud == :plates { out_of_reach } else { [] }
  }
}

test "plates of other thicknesses take the remaining routes, which fit their arcs too" {
  set_time_limit(2m)
  var findings = Findings(), rng = random.new(1)
  for (thickness, sun_height) in [(2.0, 10.0), (2.0, 25.0), (0.2, 25.0), (0.2, 45.0)] {
    (tracer, plate) = (Tracer(Weather(sun_height, [(:plates, 1)], wobble: 4)), Crystal(thickness))
    for number in 0..5000 {
      weigh(retraced(tracer.trace(number), plate, edit rng), edit findings)
    }
  }

  expect misnamed(findings) == Findings()
  expect out_of_reach.filter(route => not findings.has((:plates, route))) == []
}

// The normals that a route's light bounces off, in each numbering that suits its cloud.
fn mirrors_of(cloud: Cloud, model: [FaceNumber]) -> List<List<Vector>> {
  faces = shape(cloud).faces
  numberings(cloud, model).map(numbering => {
    bounces = if model.size == 1 { numbering[..] } else { numbering[1..model.size - 1] }
    bounces.map(face => faces[face - 1].normal)
  })
}

// Something that a white arc's own route does to light.
data Example { cloud: Cloud, arc: Arc, mirrors: List<Vector> }

const examples: List<Example> = Cloud.all.flat_map(cloud => {
  white_arcs.flat_map(arc => {
    model_routes(cloud, arc)
      .flat_map(model => mirrors_of(cloud, model))
      .map(mirrors => Example { cloud, arc, mirrors })
  })
})

// The white arc whose route would have sent this very light the same way. It never sees the faces
// that the ray met.
fn turned_like(ray: Ray, step: Step) -> Arc? {
  (arriving, leaving) = (ray.pose.to_local(ray.arriving), ray.pose.to_local(step.leaving))
  for example in examples {
    if example.cloud != ray.cloud { continue }
    var heading = arriving
    for mirror in example.mirrors { heading -= mirror * (2.0 * heading.dot(mirror)) }
    if (heading - leaving).length() < 1e-9 { return example.arc }
  }

  none
}

// Each route that's given a white arc's name without turning light as it does, or is denied it.
fn misfiled(weather: Weather, rays: Int) -> Set<(Cloud, List<FaceNumber>)> {
  var routes = Set<(Cloud, List<FaceNumber>)>()
  if weather.is_clear() { return routes }
  tracer = Tracer(weather)
  for number in 0..rays {
    ray = tracer.trace(number)
    route = ray.route()
    for i, step in ray.steps {
      if not ray.scatters(step) { continue }
      name = identify(ray.cloud, route[..=i])
      white_name = if name is some(arc) and white_arcs.has(arc) { name } else { none }
      if white_name != turned_like(ray, step) { routes.add((ray.cloud, route[..=i])) }
    }
  }

  routes
}

test "light has a white arc's name just when it's turned as that arc's is" (weather: Weather) {
  set_time_limit(2m)
  expect misfiled(weather, 500).size == 0
}

test "none of a white arc's light goes unrecognized on any of the six days" {
  set_time_limit(2m)
  expect misfiled(each(Day.all).weather(), 20_000).size == 0
}

// A ray isn't counted again near an earlier part of it that has the same name. So if this failed,
// an arc's other routes could take rays from a spot that its listed ones would have named.
test "no unlisted beginning of a listed route belongs to the same white arc" {
  (cloud, arc) = (each(Cloud.all), each(white_arcs))
  models = model_routes(cloud, arc)
  for model in models {
    for size in 1..model.size {
      expect identify(cloud, model[..size]) != arc or models.has(model[..size])
    }
  }
}
