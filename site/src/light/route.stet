// A route is the list of faces that a ray met, in their standard numbering.
//
// A crystal's faces are alike, so 6-8 and 5-3 through a plate are both the route 3-5. But a falling
// crystal has less symmetry than its shape does. The top of a plate isn't its bottom, so there 1-3
// and 2-3 are different routes.
import ./crystal { FaceNumber }
import ./symmetry { Symmetry, comes_before, is_on_crystal }
import ./weather { Cloud }

part proofs/route

// The least number of sides by which a crystal can be turned, and still be falling in the same way.
table least_turn(cloud: Cloud) -> Int {
  :parry  => 6
  :lowitz => 3
  else    => 1
}

// Renumbers the faces so that they come as early in order as the crystal's symmetry allows. A
// face's new number depends only on those before it, so each beginning of the result is a route
// too.
pub fn route_of(cloud: Cloud, faces: [FaceNumber]) -> List<FaceNumber> {
  claim result.size == faces.size

  // The four proofs below say what kind of numbering this is.
  claim chosen(cloud, faces).takes(faces, result)

  first_side = side_of(faces.first_where(is_around) else 3)
  turn = (first_side + least_turn(cloud) / 2) / least_turn(cloud) * least_turn(cloud)
  first_aside = faces.first_where(face => is_around(face) and side_of(turned(face, turn)) % 3 != 0)
  is_mirrored = first_aside is some(face) and side_of(turned(face, turn)) > 3
  first_off_middle = faces.first_where(face => face is not 3..=8)
  is_flipped = cloud != :plates and first_off_middle is some(2 | 23..=28)
  prove turn == turn_of(cloud, faces)
  prove is_mirrored == needs_mirror(faces, turn) and is_flipped == needs_flip(cloud, faces)
  proof uses_chosen(cloud, faces)
  proof is_tabled(turn, is_mirrored, is_flipped)
  numbers = renumberings[turn][Int(is_mirrored)][Int(is_flipped)]
  faces.map(face => numbers[face])
}

// Every ray is renumbered, so each face's new numbers are worked out ahead of time.
const renumberings = List.filled_by(7, turn => {
  [false, true].map(is_mirrored => {
    [false, true].map(
      is_flipped => List.filled_by(29, face => moved(face, turn, is_mirrored, is_flipped))
    )
  })
})

// A route is the very path that the ray took, through a crystal that's falling in the same way.
pub proof fn route_is_a_numbering(cloud: Cloud, faces: [FaceNumber]) {
  claim any way: Symmetry {
    way.suits(cloud) and way.takes(faces, route_of(cloud, faces))
  }

  uses_chosen(cloud, faces)
}

// It's the standard one, since no other such numbering comes before it.
pub proof fn route_is_first(cloud: Cloud, faces: [FaceNumber], way: Symmetry, other: [FaceNumber]) {
  require way.suits(cloud), way.takes(faces, other), every face in faces { is_on_crystal(face) }
  claim not comes_before(other, route_of(cloud, faces))

  route = route_of(cloud, faces)
  prove every i in 0..faces.size {
    if every j in 0..i { other[j] == route[j] } { route[i] <= other[i] }
  } by {
    chosen_is_least(cloud, faces, way, i)
  }
}

// So a ray's name can't depend on which of its crystal's like faces happens to be called side 3.
pub proof fn like_paths_share_a_route(
  cloud: Cloud,
  a: [FaceNumber],
  way: Symmetry,
  b: [FaceNumber],
) {
  require way.suits(cloud), way.takes(a, b), every face in a { is_on_crystal(face) }
  claim route_of(cloud, a) == route_of(cloud, b)

  prove every i, face in a {
    way.undone().number_for(b[i]) == face and is_on_crystal(b[i])
  } by {
    symmetry.undoes(way, face)
  }

  // Neither route comes before the other.
  is_no_later(cloud, a, way, b)
  is_no_later(cloud, b, way.undone(), a)
  agree_up_to(route_of(cloud, a), route_of(cloud, b), a.size)
}

// The sky numbers a whole ray at once, but a name is given to just the part that left at one face.
pub proof fn beginnings_are_routes(cloud: Cloud, faces: [FaceNumber], size: Int) {
  require 0 <= size <= faces.size
  claim route_of(cloud, faces)[..size] == route_of(cloud, faces[..size])

  prove every i in 0..size {
    chosen(cloud, faces).number_for(faces[i]) == chosen(cloud, faces[..size]).number_for(faces[i])
  } by {
    later_faces_are_ignored(cloud, faces, size, i)
  }
}

// Whether it's one of six faces that go around the crystal.
fn is_around(face: FaceNumber) -> Bool { face is 3..=8 | 13..=18 | 23..=28 }

// Which of those six it is, from 0.
fn side_of(face: FaceNumber) -> Int { face % 10 - 3 }

fn on_side(face: FaceNumber, side: Int) -> FaceNumber {
  if is_around(face) { face - side_of(face) + side.floor_mod(6) } else { face }
}

fn moved(face: FaceNumber, turn: Int, is_mirrored: Bool, is_flipped: Bool) -> FaceNumber {
  spun = if is_mirrored { mirrored(turned(face, turn)) } else { turned(face, turn) }
  if is_flipped { flipped(spun) } else { spun }
}

fn turned(face: FaceNumber, sides: Int) -> FaceNumber { on_side(face, side_of(face) - sides) }
fn mirrored(face: FaceNumber) -> FaceNumber { on_side(face, -side_of(face)) }

fn flipped(face: FaceNumber) -> FaceNumber {
  match face {
    1 | 2 => 3 - face
    13..=18 => face + 10
    23..=28 => face - 10
    else => face
  }
}
