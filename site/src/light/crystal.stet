// The shapes of six-sided ice crystals, with their faces numbered as halo books number them.
//
// The ends are 1 and 2, and the sides are 3 to 8, in order. A pointed crystal also has slopes, 13
// to 18 around end 1 and 23 to 28 around end 2, each beside the side that has its last digit. In a
// crystal's own axes, z points out of end 1, and x out of side 3.
import ./vector { Vector }

// A raindrop has a single face, whose number is 0.
pub type FaceNumber = Int where 0 <= it <= 28

// The lattice of ice fixes how far a slope leans from its side, in degrees.
const slope_lean = 28.0

// A face lies `distance` from the crystal's center, along its outward `normal`.
pub data Face {
  number: FaceNumber,
  corners: List<Vector>,
  normal: Vector,
  distance: F64,
  area: F64,
}

// The corners go counterclockwise, as seen from outside.
fn Face.new(number: FaceNumber, take corners: List<Vector>) -> Face {
  normal = (corners[1] - corners[0]).cross(corners[2] - corners[0]).unit()
  var area = 0.0
  for i in 2..corners.size {
    area += triangle_area(corners[0], corners[i - 1], corners[i])
  }

  Face { number, normal, distance: normal.dot(corners[0]), area, corners }
}

fn triangle_area(a: Vector, b: Vector, c: Vector) -> F64 { (b - a).cross(c - a).length() / 2.0 }

// The area that the face presents to light, which is 0 if it's in the shade.
pub fn Face.lit_area(self, heading: Vector) -> F64 { @area * max(-heading.dot(@normal), 0.0) }

// Turns three numbers that are spread evenly from 0 to 1 into a point that's spread evenly over the
// face. The first picks a triangle, and the others a point in it.
pub fn Face.point(self, which: F64, u: F64, v: F64) -> Vector {
  first = @corners[0]
  var left = which * @area, i = 2
  while i < @corners.size - 1 {
    left -= triangle_area(first, @corners[i - 1], @corners[i])
    if left < 0.0 { break }
    i += 1
  }

  (a, b) = if u + v > 1.0 { (1.0 - u, 1.0 - v) } else { (u, v) }
  first + (@corners[i - 1] - first) * a + (@corners[i] - first) * b
}

pub type Crystal { pub readonly faces: List<Face> }
  // No two faces share a number.
  claim every later, face in @faces {
    every earlier in 0..later { @faces[earlier].number < face.number }
  }

// A raindrop has no flat faces.
pub fn Crystal.round() -> Crystal { Crystal { faces: [] } }

// `length` is that of the sides, and `cap` is the height of the slopes at each end. Both are
// measured against the distance from the axis to an edge.
pub fn Crystal.new(length: F64, cap: F64 = 0.0) -> Crystal {
  end_radius = 1.0 - cap * slope_lean.to_radians().tan() / 30.0.to_radians().cos()
  (top, bottom) =
    (hexagon(end_radius, length / 2.0 + cap), hexagon(end_radius, -length / 2.0 - cap))
  (upper, lower) = (hexagon(1.0, length / 2.0), hexagon(1.0, -length / 2.0))

  var faces: List<Face> = [Face(1, top), Face(2, bottom.reversed())]
  faces += band(3, lower, upper)
  if cap > 0.0 { faces += band(13, upper, top) + band(23, bottom, lower) }
  Crystal { faces }
}

fn hexagon(radius: F64, z: F64) -> List<Vector> {
  List.filled_by(6, i => {
    angle = (60.0 * F64(i) - 30.0).to_radians()
    Vector { x: radius * angle.cos(), y: radius * angle.sin(), z }
  })
}

// The six faces between two hexagons.
fn band(first_number: Int, lower: [Vector], upper: [Vector]) -> List<Face> {
  List.filled_by(6, i => {
    next = (i + 1) % 6
    Face(first_number + i, [lower[i], lower[next], upper[next], upper[i]])
  })
}

// The area of the crystal's shadow, averaged over every way that it can be turned. For any convex
// solid, that's a quarter of its surface.
pub fn Crystal.mean_shadow(self) -> F64 { @faces.sum(face => face.area) / 4.0 }

// The position in `faces` of the face that light inside the crystal meets next, and the point where
// it does.
pub fn Crystal.next_face(self, from: Vector, heading: Vector) -> (Int, Vector) {
  var nearest = 0, least = F64.infinity()
  for i, face in @faces {
    approach = heading.dot(face.normal)
    if approach <= 0.0 { continue }
    distance = (face.distance - from.dot(face.normal)) / approach
    if distance < least { (nearest, least) = (i, distance) }
  }

  (nearest, from + heading * least)
}
