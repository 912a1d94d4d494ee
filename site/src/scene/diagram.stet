// Lays out the drawing of one crystal or drop with its ray. The middle of the drawing is at (0, 0).
import ../light/crystal { FaceNumber }
import ../light/pose { shape }
import ../light/ray { Ray }
import ../light/vector { Axes, Vector, facing }
import ./camera { Point }

pub const width = 320.0
pub const height = 224.0

// How far the crystal's furthest corner, or the drop's edge, may be from the middle.
pub const radius = 84.0

// The direction in which the crystal is looked at, in degrees. Up stays up, so that its
// orientation shows.
pub data Angle { bearing: F64 = 0.0, height: F64 = 0.0 }
pub Angle is vector

// `shine` is from 0 to 1, and is greatest for a face that's turned to the sun.
pub data Facet { corners: List<Point>, is_in_front: Bool, is_met: Bool, shine: F64 }
pub data Touch { face: FaceNumber, point: Point, label: Point }

// The ray goes from `sun`, through each of the touches, to `eye`.
pub data Diagram { facets: List<Facet>, sun: Point, touches: List<Touch>, eye: Point }

pub fn Diagram.new(ray: Ray, angle: Angle) -> Diagram {
  faces = shape(ray.cloud).faces
  eyes = facing(angle.bearing, angle.height)
  scale =
    radius / (faces.flat_map(face => face.corners).map(corner => corner.length()).max() else 1.0)
  facets = faces.map(face => {
    normal = ray.pose.to_sky(face.normal)
    Facet {
      corners: face.corners.map(corner => flattened(ray.pose.to_sky(corner), eyes) * scale),
      is_in_front: normal.dot(eyes.z) < 0.0,
      is_met: ray.faces().has(face.number),
      shine: (1.0 - normal.dot(ray.arriving)) / 2.0,
    }
  })

  points = ray.steps.map(step => flattened(ray.pose.to_sky(step.point), eyes) * scale)
  sun = to_margin(points[0], flattened(-ray.arriving, eyes))
  eye = to_margin(points[points.size - 1], flattened(ray.leaving(), eyes))
  Diagram { facets, sun, touches: touches(ray.route(), [sun] + points + [eye]), eye }
}

fn flattened(point: Vector, eyes: Axes) -> Point {
  Point { x: point.dot(eyes.x), y: -point.dot(eyes.y) }
}

// Goes on in a line to near the drawing's edge, leaving room there for a word.
fn to_margin(from: Point, heading: Point) -> Point {
  along = heading.unit()
  across = (width / 2.0 - 24.0 - from.x * along.x.sign()) / max(along.x.abs(), 1e-9)
  down = (height / 2.0 - 16.0 - from.y * along.y.sign()) / max(along.y.abs(), 1e-9)
  from + along * min(across, down)
}

// Each label is on the outside of its bend, where it can't cover the ray.
fn touches(route: [FaceNumber], path: [Point]) -> List<Touch> {
  List.filled_by(route.size, i => {
    point = path[i + 1]
    outward = (point - path[i]).unit() + (point - path[i + 2]).unit()
    Touch { face: route[i], point, label: point + outward.unit() * 15.0 }
  })
}

// The angle from which the ray is most spread out, with the sun on the left.
pub fn clearest_angle(ray: Ray) -> Angle {
  angles = [-20.0, -35.0, -50.0, -62.0].flat_map(tilt => {
    List.filled_by(11, i => Angle { bearing: 15.0 * F64(i + 1), height: tilt })
  })

  angles.max_by(angle => spread(ray, facing(angle.bearing, angle.height))) else Angle {}
}

// Square roots favor a view in which no two points coincide.
fn spread(ray: Ray, eyes: Axes) -> F64 {
  inside = ray.steps.map(step => ray.pose.to_sky(step.point))
  ends = [inside[0] - ray.arriving, inside[inside.size - 1] + ray.leaving()]
  points = (inside + ends).map(point => flattened(point, eyes))
  bend = ray.arriving.cross(ray.leaving()).dot(eyes.z).abs()

  // A level column that's seen end on would look as if it were standing up.
  breadth = if ray.cloud is :columns | :parry { ray.pose.z.dot(eyes.x).abs().sqrt() } else { 0.0 }
  2.0 * (bend + breadth)
    + points.sum(a => points.sum(b => a.distance_to(b).sqrt())) / F64(points.size)
}
