// What it means for two routes through a prism to turn light alike. Only claims use this, so it
// shares no code with what names a route.
import ./crystal { FaceNumber }
import ./symmetry { Symmetry }
import ./weather { Cloud }

// A direction, as so many of the normals of side 3, side 4 and end 1.
spec data Direction { a: Int = 0, b: Int = 0, c: Int = 0 }

spec fn normal(face: Int) -> Direction {
  match face {
    1 => Direction { c: 1 }
    2 => Direction { c: -1 }
    3 => Direction { a: 1 }
    4 => Direction { b: 1 }
    5 => Direction { a: -1, b: 1 }
    6 => Direction { a: -1 }
    7 => Direction { b: -1 }
    8 => Direction { a: 1, b: -1 }
    else => Direction {}
  }
}

// This is the law of reflection. Sides 3 and 4 are 60° apart, so their normals' product is a half.
spec fn Direction.reflected(self, mirror: Direction) -> Direction {
  twice = 2 * (@a * mirror.a + @b * mirror.b + @c * mirror.c) + @a * mirror.b + @b * mirror.a
  Direction { a: @a - twice * mirror.a, b: @b - twice * mirror.b, c: @c - twice * mirror.c }
}

spec fn face_toward(direction: Direction) -> Int {
  [1, 2, 3, 4, 5, 6, 7, 8].first_where(face => normal(face) == direction) else 0
}

// Light that heads straight for `face` would head for this one, after a bounce off `mirror`.
pub spec fn bounced(face: Int, mirror: Int) -> Int {
  opaque

  face_toward(normal(face).reflected(normal(mirror)))
}

pub spec fn after_bounces(face: Int, mirrors: [FaceNumber]) -> Int {
  last = mirrors.last() else return face
  bounced(after_bounces(face, mirrors[..mirrors.size - 1]), last)
}

// The same for all the faces that a route bounces off, inside the crystal or outside it.
pub spec fn after_route(face: Int, route: [FaceNumber]) -> Int {
  after_bounces(face, if route.size < 2 { route } else { route[1..route.size - 1] })
}

// Light stays white if it only glances off, or if it leaves at the slant at which it came in. Then
// the two bends cancel in every color, and it's turned by its bounces alone. Light that came in
// squarely would head for the opposite face, so that's the one to follow.
pub spec fn stays_white(route: [FaceNumber]) -> Bool {
  route.size > 0
    and route.all(face => face is 1..=8)
    and (route.size == 1
      or after_route(bounced(route[0], route[0]), route) == route[route.size - 1])
}

// Whether a route turns light of any color and heading as a white one does, in some numbering that
// suits the cloud.
pub spec fn turn_alike(cloud: Cloud, route: [FaceNumber], model: [FaceNumber]) -> Bool {
  stays_white(route) and stays_white(model) and any way: Symmetry {
    way.suits(cloud) and every face in 1..=8 {
      after_route(way.number_for(face), route) == way.number_for(after_route(face, model))
    }
  }
}
