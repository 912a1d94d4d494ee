// What happens to light where it meets a surface, by the laws of Snell and Fresnel.
import ./vector { Vector }

part proofs/surface

// `passed` is the share of the light that crosses the surface. Where it's 0, the surface is a
// perfect mirror, and `refracted` means nothing.
pub data Split { reflected: Vector, refracted: Vector, passed: F64 }

// `normal` points back toward the light. `ratio` is the refractive index on the light's side,
// divided by the index beyond.
pub fn split(heading: Vector, normal: Vector, ratio: F64) -> Split {
  spec are_directions = is_direction(heading) and is_direction(normal)

  // What's reflected keeps its part along the surface, and the rest of it is reversed.
  claim if are_directions {
    is_within(result.reflected.cross(normal) - heading.cross(normal), 1e-6)
      and (result.reflected.dot(normal) + heading.dot(normal)).abs() <= 1e-6
  }

  claim if are_directions and 0.5 <= ratio <= 2.0 and result.passed != 0.0 {
    obeys_snell(heading, normal, ratio, result.refracted)
  }

  cos_in = -heading.dot(normal)
  reflected = heading + normal * (2.0 * cos_in)
  cos_out_squared = 1.0 - ratio * ratio * (1.0 - cos_in * cos_in)
  if cos_out_squared <= 0.0 {
    return Split { reflected, refracted: reflected, passed: 0.0 }
  }

  // Sunlight is an even mix of the two polarizations.
  cos_out = cos_out_squared.sqrt()
  proof if are_directions and 0.5 <= ratio <= 2.0 { refracts(heading, normal, ratio, cos_out) }
  across = (ratio * cos_in - cos_out) / (ratio * cos_in + cos_out)
  along = (cos_in - ratio * cos_out) / (cos_in + ratio * cos_out)
  Split {
    reflected,
    refracted: heading * ratio + normal * (ratio * cos_in - cos_out),
    passed: 1.0 - (across * across + along * along) / 2.0,
  }
}

spec fn is_within(v: Vector, limit: F64) -> Bool {
  v.x.abs() <= limit and v.y.abs() <= limit and v.z.abs() <= limit
}

spec fn is_direction(v: Vector) -> Bool { is_within(v, 1.1) and (v.dot(v) - 1.0).abs() <= 1e-9 }

// The sine of the angle is scaled by the ratio, and the light goes on through, in the same plane.
spec fn obeys_snell(heading: Vector, normal: Vector, ratio: F64, refracted: Vector) -> Bool {
  opaque

  is_within(refracted.cross(normal) - heading.cross(normal) * ratio, 1e-6)
    and (refracted.dot(refracted) - 1.0).abs() <= 1e-6
    and refracted.dot(normal) <= 1e-6
}
