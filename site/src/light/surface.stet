// What happens to light where it meets a surface, by the laws of Snell and Fresnel.
import ./vector { Vector }

// `passed` is the share of the light that crosses the surface. Where it's 0, the surface is a
// perfect mirror, and `refracted` means nothing.
pub data Split { reflected: Vector, refracted: Vector, passed: F64 }

// `normal` points back toward the light. `ratio` is the refractive index on the light's side,
// divided by the index beyond.
pub fn split(heading: Vector, normal: Vector, ratio: F64) -> Split {
  cos_in = -heading.dot(normal)
  reflected = heading + normal * (2.0 * cos_in)
  cos_out_squared = 1.0 - ratio * ratio * (1.0 - cos_in * cos_in)
  if cos_out_squared <= 0.0 {
    return Split { reflected, refracted: reflected, passed: 0.0 }
  }

  // Sunlight is an even mix of the two polarizations.
  cos_out = cos_out_squared.sqrt()
  across = (ratio * cos_in - cos_out) / (ratio * cos_in + cos_out)
  along = (cos_in - ratio * cos_out) / (cos_in + ratio * cos_out)
  Split {
    reflected,
    refracted: heading * ratio + normal * (ratio * cos_in - cos_out),
    passed: 1.0 - (across * across + along * along) / 2.0,
  }
}
