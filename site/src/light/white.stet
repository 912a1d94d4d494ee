// Four white arcs are each made by one kind of turn, whichever route gives it.
//
// Light that leaves at the slant at which it came in is bent back by just as much as it was bent.
// So it stays white, and only its bounces turn it.
import ./arcs { Arc }
import ./crystal { FaceNumber }
import ./mirrors { after_bounces, after_route, bounced, stays_white }
import ./weather { Cloud }

part proofs/white

pub inline fn white_arc(cloud: Cloud, route: [FaceNumber]) -> Arc? {
  arc_of(cloud, (try white_image(route)).turn())
}

// What all of a route's bounces amount to. Opposite sides are the same mirror, so the side is 3, 4
// or 5. A third of a circle is around the crystal's axis, in either direction.
type Turn = off_end | off_side(FaceNumber) | third_of_circle | other

table arc_of(cloud: Cloud, turn: Turn) -> Arc? {
  :plates            | :off_side(_)     => :parhelic
  :plates            | :third_of_circle => :parhelion_120
  :columns or :parry | :off_end         => :parhelic
  :columns or :parry | :third_of_circle => :subhelic
  :parry             | :off_side(4 | 5) => :helic
  _                  | _                => none
}

// Where side 3 and end 1 are, in the image of the crystal that some bounces make.
data Image { side: Int where 3 <= it <= 8, end: Int where 1 <= it <= 2 }

fn Image.turn(self) -> Turn {
  match (@side, @end) {
    (3, 2) => :off_end
    (6, 1) => :off_side(3)
    (8, 1) => :off_side(4)
    (4, 1) => :off_side(5)
    (5 | 7, 1) => :third_of_circle
    else => :other
  }
}

// This is none if the route splits light into colors.
fn white_image(route: [FaceNumber]) -> Image? {
  claim (result is not none) == stays_white(route)
  claim if result is some(image) {
    every face in 1..=8 { image.place_of(face) == after_route(face, route) }
  }

  entry = try route.first()
  if route.size == 1 { return image_in(route) }
  if entry is not 1..=8 { return none }
  image = try image_in(route[1..route.size - 1])
  if image.place_of(opposite(entry)) == route[route.size - 1] { image } else { none }
}

fn image_in(mirrors: [FaceNumber]) -> Image? {
  claim (result is not none) == mirrors.all(mirror => mirror is 1..=8)
  claim if result is some(image) {
    every face in 1..=8 { image.place_of(face) == after_bounces(face, mirrors) }
  }

  var image = Image { side: 3, end: 1 }
  for at, mirror in mirrors {
    invariant every face in 1..=8 { image.place_of(face) == after_bounces(face, mirrors[..at]) }

    if mirror is not 1..=8 { return none }
    image = image.seen_in(mirror)
  }

  image
}

fn Image.seen_in(self, mirror: FaceNumber) -> Image {
  require mirror is 1..=8
  claim every face in 1..=8 { result.place_of(face) == bounced(@place_of(face), mirror) }

  if mirror <= 2 {
    Image { ..self, end: 3 - @end }
  } else {
    Image { ..self, side: 3 + (2 * mirror + 6 - @side) % 6 }
  }
}

fn Image.place_of(self, face: Int) -> Int {
  // Each bounce off a side reverses the sides' order, and moves side 3 by an odd number of them.
  order = if @side % 2 == 0 { -1 } else { 1 }
  match face {
    1 => @end
    2 => 3 - @end
    else => 3 + (@side + 3 + order * (face - 3)) % 6
  }
}

fn opposite(face: FaceNumber) -> FaceNumber {
  claim if face is 1..=8 { result == bounced(face, face) }

  if face is 1 | 2 { 3 - face } else { 3 + face % 6 }
}
