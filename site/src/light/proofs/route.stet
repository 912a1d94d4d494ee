// Three faces of a path settle how `route_of` numbers all of it. So each proof here comes down to a
// fact about those and one more.
part of route

spec fn turn_for(cloud: Cloud, first: FaceNumber) -> Int {
  opaque

  require is_around(first)
  claim 0 <= result <= 6

  (side_of(first) + least_turn(cloud) / 2) / least_turn(cloud) * least_turn(cloud)
}

spec fn turn_of(cloud: Cloud, faces: [FaceNumber]) -> Int {
  turn_for(cloud, faces.first_where(is_around) else 3)
}

spec fn is_aside(face: FaceNumber, turn: Int) -> Bool {
  is_around(face) and side_of(turned(face, turn)) % 3 != 0
}

spec fn needs_mirror(faces: [FaceNumber], turn: Int) -> Bool {
  faces.first_where(face => is_aside(face, turn)) is some(face) and side_of(turned(face, turn)) > 3
}

spec fn needs_flip(cloud: Cloud, faces: [FaceNumber]) -> Bool {
  cloud != :plates and faces.first_where(face => face is not 3..=8) is some(2 | 23..=28)
}

// The code turns backward and then mirrors, where a Symmetry mirrors and then turns forward.
spec fn symmetry_of(turn: Int, is_mirrored: Bool, is_flipped: Bool) -> Symmetry {
  require 0 <= turn <= 6

  Symmetry { turn: (if is_mirrored { turn } else { 6 - turn }) % 6, is_mirrored, is_flipped }
}

spec fn chosen(cloud: Cloud, faces: [FaceNumber]) -> Symmetry {
  opaque

  turn = turn_of(cloud, faces)
  symmetry_of(turn, needs_mirror(faces, turn), needs_flip(cloud, faces))
}

proof fn is_tabled(turn: Int, is_mirrored: Bool, is_flipped: Bool) {
  require 0 <= turn <= 6

  numbers = renumberings[turn][Int(is_mirrored)][Int(is_flipped)]
  claim numbers.size == 29
  claim every face: FaceNumber { numbers[face] == moved(face, turn, is_mirrored, is_flipped) }
}

proof fn renumbers_one(face: FaceNumber, turn: Int, is_mirrored: Bool, is_flipped: Bool) {
  require 0 <= turn <= 6
  claim symmetry_of(turn, is_mirrored, is_flipped).number_for(face)
    == moved(face, turn, is_mirrored, is_flipped)

  cases face
}

proof fn uses_chosen(cloud: Cloud, faces: [FaceNumber]) {
  turn = turn_of(cloud, faces)
  (is_mirrored, is_flipped) = (needs_mirror(faces, turn), needs_flip(cloud, faces))
  claim chosen(cloud, faces).suits(cloud)
  claim every face in faces {
    chosen(cloud, faces).number_for(face) == moved(face, turn, is_mirrored, is_flipped)
  } by {
    renumbers_one(face, turn, is_mirrored, is_flipped)
  }
}

proof fn later_faces_are_ignored(cloud: Cloud, faces: [FaceNumber], size: Int, i: Int) {
  require 0 <= i < size <= faces.size
  claim chosen(cloud, faces).number_for(faces[i])
    == chosen(cloud, faces[..size]).number_for(faces[i])

  (face, start, turn) = (faces[i], faces[..size], turn_of(cloud, faces))
  prove start[i] == face
  prove if is_around(face) { turn_of(cloud, start) == turn }
  prove if is_aside(face, turn) { needs_mirror(start, turn) == needs_mirror(faces, turn) }
  prove if face is not 3..=8 { needs_flip(cloud, start) == needs_flip(cloud, faces) }
  unfold chosen(cloud, faces)
  unfold chosen(cloud, start)
  renumbers_one(face, turn, needs_mirror(faces, turn), needs_flip(cloud, faces))
  renumbers_one(
    face,
    turn_of(cloud, start),
    needs_mirror(start, turn_of(cloud, start)),
    needs_flip(cloud, start),
  )
}

proof fn chosen_is_least(cloud: Cloud, faces: [FaceNumber], way: Symmetry, i: Int) {
  require 0 <= i < faces.size, way.suits(cloud), every face in faces { is_on_crystal(face) }
  require every j in 0..i {
    way.number_for(faces[j]) == chosen(cloud, faces).number_for(faces[j])
  }

  claim chosen(cloud, faces).number_for(faces[i]) <= way.number_for(faces[i])

  (face, turn, ours) = (faces[i], turn_of(cloud, faces), chosen(cloud, faces))
  unfold chosen(cloud, faces)
  first = faces.first_where(is_around) else 3
  aside = faces.first_where(other => is_aside(other, turn)) else 3
  off_middle = faces.first_where(other => other is not 3..=8) else 1
  prove if is_around(face) { is_settled(first, face, ours, way) }
  prove if face is not 3..=8 { is_settled(off_middle, face, ours, way) }
  band_is_least(cloud, off_middle, face, ours, way)
  if is_around(face) { side_is_least(cloud, first, aside, face, ours, way) }
}

// A face that decided something is either the one at hand, or an earlier one that both ways agree
// on.
spec fn is_settled(decider: FaceNumber, face: FaceNumber, ours: Symmetry, way: Symmetry) -> Bool {
  decider == face or ours.number_for(decider) == way.number_for(decider)
}

proof fn band_is_least(
  cloud: Cloud,
  off_middle: FaceNumber,
  face: FaceNumber,
  ours: Symmetry,
  way: Symmetry,
) {
  require way.suits(cloud), is_on_crystal(face), is_on_crystal(off_middle), off_middle is not 3..=8
  require ours.is_flipped == (cloud != :plates and off_middle is 2 | 23..=28)
  require if face is not 3..=8 { is_settled(off_middle, face, ours, way) }
  claim if face <= 2 { ours.number_for(face) <= way.number_for(face) }
  claim ours.number_for(face) / 10 <= way.number_for(face) / 10
}

proof fn side_is_least(
  cloud: Cloud,
  first: FaceNumber,
  aside: FaceNumber,
  face: FaceNumber,
  ours: Symmetry,
  way: Symmetry,
) {
  require way.suits(cloud), is_around(first), is_around(face), is_settled(first, face, ours, way)

  turn = turn_for(cloud, first)

  require ours == symmetry_of(turn, ours.is_mirrored, ours.is_flipped)
  require if is_aside(face, turn) {
    is_settled(aside, face, ours, way)
      and is_aside(aside, turn)
      and ours.is_mirrored == (side_of(turned(aside, turn)) > 3)
  }

  claim ours.number_for(face) % 10 <= way.number_for(face) % 10
}

// The route of `b` is one more numbering of `a`.
proof fn is_no_later(cloud: Cloud, a: [FaceNumber], way: Symmetry, b: [FaceNumber]) {
  require way.suits(cloud), way.takes(a, b), every face in a { is_on_crystal(face) }
  claim not comes_before(route_of(cloud, b), route_of(cloud, a))

  both = way.followed_by(chosen(cloud, b))
  prove every i, face in a { route_of(cloud, b)[i] == both.number_for(face) } by {
    symmetry.composes(way, chosen(cloud, b), face)
  }

  route_is_first(cloud, a, both, route_of(cloud, b))
}

proof fn agree_up_to(a: [FaceNumber], b: [FaceNumber], size: Int) {
  require 0 <= size <= a.size, a.size == b.size, not comes_before(a, b), not comes_before(b, a)
  claim every i in 0..size { a[i] == b[i] }

  if size > 0 { agree_up_to(a, b, size - 1) }
}
