// The ways to renumber a crystal's faces. Only claims use these, to say what a route is, so they
// share no code with route.stet.
import ./crystal { FaceNumber }
import ./weather { Cloud }

// The crystal may be mirrored through the middle of side 3, then turned by some sides about its
// axis, and may have its ends exchanged.
pub data Symmetry { turn: Int where 0 <= it < 6, is_mirrored: Bool, is_flipped: Bool }

// Whether it leaves this cloud's crystals falling as they were.
pub spec fn Symmetry.suits(self, cloud: Cloud) -> Bool {
  match cloud {
    :plates => not @is_flipped
    :parry => @turn == 0
    :lowitz => @turn is 0 | 3
    :tumbling | :columns | :pyramids | :rain => true
  }
}

pub spec fn is_on_crystal(face: Int) -> Bool { face is 1..=8 | 13..=18 | 23..=28 }

pub spec fn Symmetry.number_for(self, face: Int) -> Int {
  opaque

  if not is_on_crystal(face) { return face }
  if face <= 2 {
    return if @is_flipped { 3 - face } else { face }
  }

  (band, side) = (face / 10, face % 10 - 3)
  new_band = if @is_flipped and band > 0 { 3 - band } else { band }
  new_side = (@turn + if @is_mirrored { 6 - side } else { side }) % 6
  10 * new_band + 3 + new_side
}

pub spec fn Symmetry.takes(self, faces: [FaceNumber], route: [FaceNumber]) -> Bool {
  route.size == faces.size and every i, face in faces { route[i] == @number_for(face) }
}

// Whether `a` has the lower number, at the first face where they differ.
pub spec fn comes_before(a: [FaceNumber], b: [FaceNumber]) -> Bool {
  any i in 0..min(a.size, b.size) {
    a[i] < b[i] and every j in 0..i { a[j] == b[j] }
  }
}

pub spec fn Symmetry.undone(self) -> Symmetry {
  Symmetry { ..self, turn: if @is_mirrored { @turn } else { (6 - @turn) % 6 } }
}

pub spec fn Symmetry.followed_by(self, next: Symmetry) -> Symmetry {
  Symmetry {
    turn: (next.turn + if next.is_mirrored { 6 - @turn } else { @turn }) % 6,
    is_mirrored: @is_mirrored != next.is_mirrored,
    is_flipped: @is_flipped != next.is_flipped,
  }
}

pub proof fn undoes(way: Symmetry, face: FaceNumber) {
  require is_on_crystal(face)
  claim way.undone().number_for(way.number_for(face)) == face
    and is_on_crystal(way.number_for(face))
}

pub proof fn composes(way: Symmetry, next: Symmetry, face: FaceNumber) {
  claim way.followed_by(next).number_for(face) == next.number_for(way.number_for(face))
}
