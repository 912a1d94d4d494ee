// The names are checked against something that `identify` never sees, which is where each ray is in
// the sky. The formulas are the classical ones, and use no tracing.
import ./ray { Ray }
import ./route { route_of }
import ./spectrum { refractive_index }
import ./tracer { Tracer }
import ./vector { Vector }
import ./weather { Weather }

expect identify(:plates, [3, 5]) == some(:sun_dog)
expect identify(:columns, [3, 5]) == some(:tangent)
expect identify(:tumbling, [3, 5]) == some(:halo_22)

test "a route that only resembles a famous one has no name" {
  expect identify(:plates, [3, 2, 5]) is none
  expect identify(:plates, [3, 5, 6, 7, 8, 3, 4]) is none
  expect identify(:plates, [2, 3]) is none
  expect identify(:tumbling, [3, 1, 5]) is none
  expect identify(:rain, [0, 0, 0, 0, 0]) is none
}

test "a route that turns light as a white arc's does belongs to that arc" {
  expect identify(:parry, each([3, 4, 5], [1, 4, 2], [1, 5, 2], [4, 8, 6])) == some(:helic)
  expect identify(:plates, [1, 2, 3, 1, 4, 2]) == some(:parhelion_120)
  expect identify(:plates, [3, 5, 6, 7, 8, 3, 5]) == some(:parhelic)
  expect identify(:columns, [1, 3, 4, 5, 6, 2]) == some(:subhelic)
}

test "the same faces in another cloud, or a turn that splits colors, don't make that arc" {
  expect identify(:tumbling, [3, 4, 5]) is none and identify(:columns, [3, 4, 5]) is none
  expect identify(:plates, [3, 4, 5]) == some(:parhelic)
  expect identify(:lowitz, [1, 4, 2]) is none
  expect identify(:parry, [4, 8, 7, 6]) is none
}

// The least that a prism of this angle bends light, in degrees.
pub fn least_deviation(wedge: F64, index: F64) -> F64 {
  2.0 * (index * (wedge / 2.0).to_radians().sin()).asin().to_degrees() - wedge
}

// The most that it bends light which is square to its edge. That light grazes one face.
pub fn grazing_deviation(wedge: F64, index: F64) -> F64 {
  90.0 + (index * (wedge.to_radians() - (1.0 / index).asin()).sin()).asin().to_degrees() - wedge
}

// Light that slants along the edge may be bent further, by grazing both faces.
pub fn most_deviation(wedge: F64, index: F64) -> F64 {
  slanting = ((index * index - 1.0).sqrt() * (wedge / 2.0).to_radians().sin()).asin()
  max(grazing_deviation(wedge, index), 2.0 * slanting.to_degrees())
}

pub table wedge_of(arc: Arc) -> F64 {
  :halo_9                                     => 28.0
  :halo_18                                    => 52.4
  :halo_20                                    => 56.0
  :halo_22 or :sun_dog or :tangent or :lowitz => 60.0
  :suncave_parry or :sunvex_parry or :lower_parry => 60.0
  :halo_23                                    => 62.0
  :halo_24                                    => 63.8
  :halo_35                                    => 80.2
  :halo_46 or :circumzenithal or :circumhorizontal => 90.0
  :supralateral or :infralateral or :tape     => 90.0
  else                                        => 0.0
}

// Whether light that's seen in this direction could be part of the arc. It allows for the slight
// tilt of the crystals.
fn is_in_place(arc: Arc, ray: Ray, seen: Vector) -> Bool {
  sun = -ray.arriving
  (away, rise, aside) = (seen.angle_to(sun), seen.height() - sun.height(), seen.bearing().abs())
  (sun_along, seen_along) = (sun.dot(ray.pose.z), seen.dot(ray.pose.z))

  // Crossing one end and one side changes the square of the part along the axis by n² - 1.
  gain = (seen_along.powi(2) - sun_along.powi(2))
    / (refractive_index(:ice, ray.wavelength).powi(2) - 1.0)

  // This is how far the light has been turned around the crystal's axis.
  swing = (seen - ray.pose.z * seen_along).angle_to(sun - ray.pose.z * sun_along)
  keeps_slant = seen_along.is_near(sun_along, 1e-9)
  reverses_slant = seen_along.is_near(-sun_along, 1e-9)
  match arc {
    :halo_9 | :halo_18 | :halo_20 | :halo_22 | :halo_23 | :halo_24 | :halo_35 | :halo_46 =>
      away < most_deviation(wedge_of(arc), refractive_index(:ice, ray.wavelength)) + 0.05
    :lowitz => keeps_slant and away < 51.0
    :zero_order => away < 84.0
    :primary_bow => away > 137.5
    :secondary_bow => away < 130.0
    :sun_dog => keeps_slant and rise.abs() < 2.5 and 21.0 < aside < 62.0
    :pillar => aside < 1.0 and reverses_slant
    :parhelic => rise.abs() < 6.0
    :parhelion_120 => keeps_slant and swing.is_near(120.0, 1e-6)
    :liljequist => keeps_slant and aside > 140.0
    :circumzenithal => gain.abs().is_near(1.0, 1e-6) and seen.height() > 54.0 and away < 76.0
    :kern => gain.is_near(1.0, 1e-6) and seen.height() > 54.0 and swing > 60.0
    :circumhorizontal => gain.abs().is_near(1.0, 1e-6) and sun.height() > 55.0 and rise < -43.0
    :supralateral => gain.is_near(-1.0, 1e-6) and sun.height() < 33.0
    :infralateral => gain.is_near(1.0, 1e-6) and seen.height() < 34.0
    :tape => gain.abs().is_near(1.0, 1e-6) and aside > 15.0
    :tangent => keeps_slant and 21.0 < swing < 120.0
    :suncave_parry | :sunvex_parry => keeps_slant and (rise > 0.0 or aside > 10.0) and swing > 21.0
    :lower_parry => keeps_slant and (rise < 0.0 or aside > 10.0) and swing > 21.0
    :wegener | :hastings => reverses_slant and 21.0 < swing < 120.0
    :subhelic => keeps_slant and swing.is_near(120.0, 1e-6)
    :diffuse => reverses_slant and aside > 120.0
    :helic => (seen - sun).height().abs().is_near(30.0, 1.5)
  }
}

test "every named ray is seen where its arc belongs, and every arc gets some rays" {
  set_time_limit(2m)
  var nearest = Map<Arc, F64>(), strays = Set<Text>()
  for sun_height in [1.0, 12.0, 25.0, 45.0, 68.0] {
    tracer = Tracer(Weather { sun_height, amounts: [1; 7], wobble: 1 })
    for number in 0..20_000 {
      ray = tracer.trace(number)
      route = route_of(ray.cloud, ray.faces())
      for i, step in ray.steps {
        if step.strength == 0.0 or step.seen_at().z < 0.0 { continue }
        arc = identify(ray.cloud, route[..=i]) else continue
        away = step.leaving.angle_to(ray.arriving)
        expect away >= least_deviation(wedge_of(arc), refractive_index(:ice, ray.wavelength)) - 0.05
        if not is_in_place(arc, ray, step.seen_at()) {
          strays.add("{arc.title}, {away.to_fixed(0)}° from a sun at {sun_height}°")
        }

        nearest[arc] = min(away, nearest.get(arc) else away)
      }
    }
  }

  expect strays == Set<Text>()
  expect Arc.all.filter(arc => not nearest.has(arc)) == []

  // A ring's inner edge is at the radius in its name.
  for arc in Arc.all.filter(arc => arc.title.ends_with("° halo")) {
    (radius, _) = arc.title.cut_text("°")
    expect (nearest.get(arc) else 0.0).is_near(radius.to_float() else 0.0, 0.9)
  }
}

// How much higher an upper Parry arc's wings are than its middle, under a low sun.
fn rise_of_wings(arc: Arc) -> F64 {
  tracer = Tracer(Weather(12.0, [(:parry, 1)]))
  places = List
    .filled_by(8000, number => tracer.trace(number))
    .filter(ray => ray.steps.size > 1 and ray.steps[1].strength > 0.0)
    .filter(ray => identify(:parry, ray.route()[..2]) == arc)
    .map(ray => ray.steps[1].seen_at())
  mean_height(places.filter(place => place.bearing().abs() > 8.0))
    - mean_height(places.filter(place => place.bearing().abs() < 3.0))
}

fn mean_height(places: [Vector]) -> F64 { places.sum(place => place.height()) / F64(places.size) }

test "the suncave arc curves toward the sun, and the sunvex arc away from it" {
  expect rise_of_wings(:suncave_parry) < -1.0 and rise_of_wings(:sunvex_parry) > 1.0
}
