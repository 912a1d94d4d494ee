// Follows sunlight through one drop or crystal at a time.
//
// A ray depends only on the weather and its number. So the sky needn't keep its millions of rays:
// given the number, it can trace any of them again.
import random { Rng }
import ./bending { Passage, normal_at }
import ./crystal { Crystal, Face, FaceNumber }
import ./pose { in_disk, random_pose, shape }
import ./ray { Ray, Step }
import ./spectrum { Material }
import ./surface { split }
import ./vector { Axes, Vector, facing }
import ./weather { Cloud, Weather, Wobble }

// This is the tangent of 0.267°.
const sun_radius = 0.00466

// A ray is followed until this little of it is still inside, or it has met this many faces.
const least_strength = 0.004
pub const most_steps = 8

const seed = 22

// `lots` has each cloud as many times as its amount.
pub type Tracer { sun: Axes, wobble: Wobble, lots: List<Cloud>, crystals: List<Crystal> }
  claim @crystals.size == Cloud.all.size
  claim every cloud: Cloud { identical(@crystals[Int(cloud)], shape(cloud)) }

pub fn Tracer.new(weather: Weather) -> Tracer {
  require not weather.is_clear()

  Tracer {
    sun: facing(0.0, weather.sun_height),
    wobble: weather.wobble,
    lots: Cloud.all.flat_map(cloud => List.filled(weather.amount(cloud), cloud)),
    crystals: Cloud.all.map(shape),
  }
}

pub fn Tracer.trace(self, number: Int) -> Ray {
  claim bending.is_bent_by_its_color(result)

  var rng = random.stream(seed, number)
  cloud = @lots[rng.below(@lots.size)]
  on_sun = @sun.z + @sun.to_sky(in_disk(edit rng) * sun_radius)
  var ray = Ray {
    cloud,
    wavelength: rng.between(spectrum.shortest, spectrum.longest),
    pose: random_pose(cloud, @wobble, edit rng),
    arriving: -on_sun.unit(),
    steps: [],
  }

  ray.steps.reserve(most_steps)
  crystal = @crystals[Int(cloud)]
  heading = ray.pose.to_local(ray.arriving)
  if cloud == :rain {
    follow(edit ray, :water, 1.0, strike_drop(heading, edit rng), cross_drop)
  } else {
    // A crystal catches light in proportion to its shadow.
    shadow = crystal.faces.sum(face => face.lit_area(heading))
    first = strike_crystal(crystal, heading, shadow, edit rng)
    strength = shadow / crystal.mean_shadow()
    follow(edit ray, :ice, strength, first, (from, along) => cross_crystal(crystal, from, along))
  }

  ray
}

// Where light meets a face. The normal points outward.
data Hit { face: FaceNumber, point: Vector, normal: Vector }

spec fn Hit.is_on(self, crystal: Crystal) -> Bool {
  identical(@normal, normal_at(crystal, @face, @point))
}

// At each face, some of the light leaves and the rest goes on inside. `next_hit` is given a point
// and a heading.
fn follow(
  edit ray: Ray,
  material: Material,
  strength: F64,
  first: Hit,
  next_hit: fn(Vector, Vector) -> Hit,
) {
  spec passage = Passage.of(old ray)
  proved require ray.steps.is_empty() and (material == :water) == (ray.cloud == :rain)
  proved require first.is_on(passage.crystal)
  proved require every from: Vector {
    every along: Vector {
      if next_hit(from, along) returns hit { hit.is_on(passage.crystal) }
    }
  }

  claim identical(ray, Ray { ..old ray, steps: ray.steps }) and passage.explains(ray.steps)

  index = spectrum.refractive_index(material, ray.wavelength)
  entry = split(ray.pose.to_local(ray.arriving), first.normal, 1.0 / index)
  leave(edit ray, first, entry.reflected, strength * (1.0 - entry.passed))

  var point = first.point, heading = entry.refracted, inside = strength * entry.passed
  while inside >= least_strength and ray.steps.size < most_steps {
    invariant identical(ray, Ray { ..old ray, steps: ray.steps }) and passage.explains(ray.steps)
    invariant identical(heading, passage.heading_after(ray.steps))

    hit = next_hit(point, heading)
    parts = split(heading, -hit.normal, index)
    leave(edit ray, hit, parts.refracted, inside * parts.passed)
    (point, heading) = (hit.point, parts.reflected)
    inside *= 1.0 - parts.passed
  }
}

fn leave(edit ray: Ray, hit: Hit, heading: Vector, strength: F64) {
  ray.steps.push(Step {
    face: hit.face,
    point: hit.point,
    leaving: ray.pose.to_sky(heading),
    strength,
  })
}

fn strike_crystal(crystal: Crystal, heading: Vector, shadow: F64, edit rng: Rng) -> Hit {
  claim result.is_on(crystal)

  var left = rng.float() * shadow, struck = 0
  for i, face in crystal.faces {
    lit = face.lit_area(heading)
    if lit > 0.0 and left >= 0.0 { struck = i }
    left -= lit
  }

  face = crystal.faces[struck]
  hit_on(face, face.point(rng.float(), rng.float(), rng.float()))
}

fn cross_crystal(crystal: Crystal, from: Vector, heading: Vector) -> Hit {
  claim result.is_on(crystal)

  (at, point) = crystal.next_face(from, heading)
  hit_on(crystal.faces[at], point)
}

fn hit_on(face: Face, point: Vector) -> Hit {
  Hit { face: face.number, point, normal: face.normal }
}

// A drop has a radius of 1, so each point of it is its own normal. The light sees it as a disk.
fn strike_drop(heading: Vector, edit rng: Rng) -> Hit {
  spot = in_disk(edit rng)
  across = heading.cross(vector.up).unit()
  depth = (1.0 - spot.dot(spot)).sqrt()
  point = across * spot.x + heading.cross(across) * spot.y - heading * depth
  Hit { face: 0, point, normal: point }
}

fn cross_drop(from: Vector, heading: Vector) -> Hit {
  point = from - heading * (2.0 * from.dot(heading))
  Hit { face: 0, point, normal: point }
}
