import ./vector { toward }
import ./weather { Amount }

fn rays(cloud: Cloud, sun_height: F64, count: Int) -> List<Ray> {
  tracer = Tracer(Weather(sun_height, [(cloud, 1)]))
  List.filled_by(count, number => tracer.trace(number))
}

// How far from the sun each ray of about this wavelength is seen, when it leaves at this step.
fn angles(traced: [Ray], wavelength: Int, step: Int) -> List<F64> {
  traced
    .filter(ray => (ray.wavelength - wavelength).abs() <= 10)
    .filter(ray => ray.steps.size > step and ray.steps[step].strength > 0.0)
    .map(ray => ray.steps[step].leaving.angle_to(ray.arriving))
}

fn least_above(floor: F64, values: [F64]) -> F64 {
  values.filter(value => value > floor).min() else panic("there are no rays there")
}

test "tumbling prisms leave a hole of 22°, with red on the inside" {
  traced = rays(:tumbling, 30.0, 20_000)
  expect least_above(1.0, angles(traced, 650, 1)).is_near(21.7, 0.15)
  expect least_above(1.0, angles(traced, 420, 1)).is_near(22.4, 0.15)
}

test "drops make bows of 42° and 51°, whose reds face each other" {
  traced = rays(:rain, 30.0, 10_000)
  expect (180.0 - least_above(0.0, angles(traced, 650, 2))).is_near(42.3, 0.15)
  expect (180.0 - least_above(0.0, angles(traced, 420, 2))).is_near(40.9, 0.15)
  expect least_above(0.0, angles(traced, 650, 3).map(angle => 180.0 - angle)).is_near(50.4, 0.15)
  expect least_above(0.0, angles(traced, 420, 3).map(angle => 180.0 - angle)).is_near(52.9, 0.15)
}

test "a drop reflects 6.6% of the light, and gives back nearly all of the rest" {
  traced = rays(:rain, 30.0, 10_000)
  expect (traced.sum(ray => ray.steps[0].strength) / 10_000.0).is_near(0.066, 0.004)
  totals = traced.map(ray => ray.steps.sum(step => step.strength))
  expect totals.all(total => total <= 1.0) and totals.sum() > 9_950.0
}

test "plates catch more of a high sun than of a low one" {
  caught = [5.0, 85.0].map(height => {
    rays(:plates, height, 2000).sum(ray => ray.steps.sum(step => step.strength)) / 2000.0
  })

  // Their shadows are 1.56 and 2.70, and the mean is 2.35.
  expect caught[0].is_near(0.66, 0.02) and caught[1].is_near(1.15, 0.02)
}

test "every ray comes from the sun's disk" {
  sun_height = each(1.0, 40.0, 90.0)
  offsets =
    rays(:plates, sun_height, 500).map(ray => (-ray.arriving).angle_to(toward(0.0, sun_height)))
  expect 0.25 < (offsets.max() else 0.0) < 0.268
}

test "each step is on the face that it names" {
  cloud = each(Cloud.all.filter(cloud => cloud != :rain))
  crystal = shape(cloud)
  for ray in rays(cloud, each(1.0, 35.0, 90.0), 200) {
    for step in ray.steps {
      for face in crystal.faces {
        beyond = step.point.dot(face.normal) - face.distance
        expect if face.number == step.face { beyond.abs() < 1e-9 } else { beyond < 1e-9 }
      }
    }
  }
}

test "rays are shared among the clouds by their amounts" {
  tracer = Tracer(Weather(20.0, [(:plates, 3), (:rain, 1)]))
  clouds = List.filled_by(4000, number => tracer.trace(number).cloud)
  expect (clouds.count(cloud => cloud == :rain) - 1000).abs() < 90
  expect clouds.all(cloud => cloud is :plates | :rain)
}

test "a ray's number is enough to trace it again" (number: u32) {
  weather = Weather(20.0, Cloud.all.map(cloud => (cloud, Amount(1))))
  expect Tracer(weather).trace(number) == Tracer(weather).trace(number)
}

// The outward normal that halo books give a face's number. It doesn't come from the crystal's
// shape.
fn book_normal(step: Step) -> Vector {
  if step.face == 0 { return step.point }
  if step.face <= 2 { return Vector { z: 3.0 - 2.0 * F64(step.face) } }
  toward(90.0 - 60.0 * F64(step.face % 10 - 3), [0.0, 28.0, -28.0][step.face / 10])
}

// The proof is about headings. This goes by the points that are drawn in the crystal.
test "the line through a ray's points bends by its own color's index at every face" {
  cloud = each(Cloud.all)
  tracer = Tracer(Weather(each(1.0, 35.0, 90.0), [(cloud, 1)], wobble: each(1, 8)))
  for number in 0..300 {
    ray = tracer.trace(number)
    index = spectrum.refractive_index(if cloud == :rain { :water } else { :ice }, ray.wavelength)
    for i, step in ray.steps {
      (normal, leaving) = (book_normal(step), ray.pose.to_local(step.leaving))
      coming = if i == 0 {
        ray.pose.to_local(ray.arriving)
      } else {
        (step.point - ray.steps[i - 1].point).unit() * index
      }

      // An index times the sine of the angle is the same on both sides. One nanometer changes the
      // index by at least 2e-5.
      sine = coming.cross(normal)
      expect step.strength >= 0.0 and (step.strength > 0.0) == (sine.length() < 1.0)
      if step.strength > 0.0 {
        expect (leaving.cross(normal) - sine).length() < 1e-8 and leaving.dot(normal) > 0.0
        expect leaving.dot(leaving).is_near(1.0, 1e-9)
      }

      if ray.steps.get(i + 1) is some(next) {
        expect ((next.point - step.point).unit().cross(normal) * index - sine).length() < 1e-8
      }
    }
  }
}

// The same light, sent through a crystal of another shape.
pub fn retraced(original: Ray, crystal: Crystal, edit rng: Rng) -> Ray {
  var ray = Ray { ..original, steps: [] }
  heading = ray.pose.to_local(ray.arriving)
  shadow = crystal.faces.sum(face => face.lit_area(heading))
  first = strike_crystal(crystal, heading, shadow, edit rng)
  follow(edit ray, :ice, 1.0, first, (from, along) => cross_crystal(crystal, from, along))
  ray
}
