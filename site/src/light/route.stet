// A route is the list of faces that a ray met, in their standard numbering.
//
// A crystal's faces are alike, so 6-8 and 5-3 through a plate are both the route 3-5. But a falling
// crystal has less symmetry than its shape does. The top of a plate isn't its bottom, so there 1-3
// and 2-3 are different routes.
import ./crystal { FaceNumber }
import ./weather { Cloud }

// The least number of sides by which a crystal can be turned, and still be falling in the same way.
table least_turn(cloud: Cloud) -> Int {
  :parry  => 6
  :lowitz => 3
  else    => 1
}

// Renumbers the faces so that they come as early in order as the crystal's symmetry allows. A
// face's new number depends only on those before it, so each beginning of the result is a route
// too.
pub fn route_of(cloud: Cloud, faces: [FaceNumber]) -> List<FaceNumber> {
  claim result.size == faces.size

  first_side = side_of(faces.first_where(is_around) else 3)
  turn = (first_side + least_turn(cloud) / 2) / least_turn(cloud) * least_turn(cloud)
  first_aside = faces.first_where(face => is_around(face) and side_of(turned(face, turn)) % 3 != 0)
  is_mirrored = first_aside is some(face) and side_of(turned(face, turn)) > 3
  first_off_middle = faces.first_where(face => face is not 3..=8)
  is_flipped = cloud != :plates and first_off_middle is some(2 | 23..=28)
  faces.map(face => {
    var renumbered = turned(face, turn)
    if is_mirrored { renumbered = mirrored(renumbered) }
    if is_flipped { flipped(renumbered) } else { renumbered }
  })
}

// Whether it's one of six faces that go around the crystal.
fn is_around(face: FaceNumber) -> Bool { face is 3..=8 | 13..=18 | 23..=28 }

// Which of those six it is, from 0.
fn side_of(face: FaceNumber) -> Int { face % 10 - 3 }

fn on_side(face: FaceNumber, side: Int) -> FaceNumber {
  if is_around(face) { face - side_of(face) + side.floor_mod(6) } else { face }
}

fn turned(face: FaceNumber, sides: Int) -> FaceNumber { on_side(face, side_of(face) - sides) }
fn mirrored(face: FaceNumber) -> FaceNumber { on_side(face, -side_of(face)) }

fn flipped(face: FaceNumber) -> FaceNumber {
  match face {
    1 | 2 => 3 - face
    13..=18 => face + 10
    23..=28 => face - 10
    else => face
  }
}
