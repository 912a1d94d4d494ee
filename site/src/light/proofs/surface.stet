// The algebra behind Snell's law, in pieces that are small enough to follow the rounding through.
part of surface

proof fn refracts(heading: Vector, normal: Vector, ratio: F64, cos_out: F64) {
  cos_in = -heading.dot(normal)
  refracted = heading * ratio + normal * (ratio * cos_in - cos_out)

  require is_direction(heading), is_direction(normal), 0.5 <= ratio <= 2.0, 0.0 <= cos_out <= 10.0
  require (cos_out * cos_out - (1.0 - ratio * ratio * (1.0 - cos_in * cos_in))).abs() <= 1e-9

  claim obeys_snell(heading, normal, ratio, refracted)

  scales_sine(heading, normal, ratio, ratio * cos_in - cos_out)
  prove refracted.dot(normal) <= 1e-6
  squares_sum(heading, normal, ratio, ratio * cos_in - cos_out)
  comes_to_one(
    refracted.dot(refracted),
    heading.dot(heading),
    heading.dot(normal),
    normal.dot(normal),
    ratio,
    cos_out,
  )
}

proof fn scales_sine(heading: Vector, normal: Vector, ratio: F64, shift: F64) {
  require is_within(heading, 1.1), is_within(normal, 1.1), 0.5 <= ratio <= 2.0, shift.abs() <= 100.0
  claim is_within(
    (heading * ratio + normal * shift).cross(normal) - heading.cross(normal) * ratio,
    1e-6,
  )
}

proof fn squares_sum(a: Vector, b: Vector, ratio: F64, shift: F64) {
  require is_within(a, 1.1), is_within(b, 1.1), 0.5 <= ratio <= 2.0, shift.abs() <= 20.0

  sum = a * ratio + b * shift
  claim (sum.dot(sum) - expanded(a.dot(a), a.dot(b), b.dot(b), ratio, shift)).abs() <= 1e-9
  claim sum.dot(sum).abs() <= 1e4 and a.dot(b).abs() <= 4.0
}

spec fn expanded(aa: F64, ab: F64, bb: F64, ratio: F64, shift: F64) -> F64 {
  ratio * ratio * aa + 2.0 * ratio * shift * ab + shift * shift * bb
}

proof fn comes_to_one(squared: F64, aa: F64, ab: F64, bb: F64, ratio: F64, cos_out: F64) {
  cos_in = -ab

  require squared.abs() <= 1e4, (aa - 1.0).abs() <= 1e-9, ab.abs() <= 4.0, (bb - 1.0).abs() <= 1e-9
  require 0.5 <= ratio <= 2.0, 0.0 <= cos_out <= 10.0
  require (cos_out * cos_out - (1.0 - ratio * ratio * (1.0 - cos_in * cos_in))).abs() <= 1e-9
  require (squared - expanded(aa, ab, bb, ratio, ratio * cos_in - cos_out)).abs() <= 1e-9

  claim (squared - 1.0).abs() <= 1e-6
}
