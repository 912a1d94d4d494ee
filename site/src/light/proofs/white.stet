// There are only twelve images, so whether two routes turn light alike is a matter of cases.
part of white

import ../mirrors { turn_alike }
import ../symmetry { Symmetry }

pub proof fn names_follow_turns(cloud: Cloud, route: [FaceNumber], model: [FaceNumber]) {
  require white_arc(cloud, model) is not none
  claim turn_alike(cloud, route, model) == (white_arc(cloud, route) == white_arc(cloud, model))

  if white_image(route) is some(ours) and white_image(model) is some(theirs) {
    if arc_of(cloud, ours.turn()) == arc_of(cloud, theirs.turn()) {
      way_is_found(cloud, ours, theirs)
    } else {
      prove every way: Symmetry {
        not (way.suits(cloud) and every face in 1..=8 {
          after_route(way.number_for(face), route) == way.number_for(after_route(face, model))
        })
      } by {
        no_way_between(cloud, ours, theirs, way)
      }
    }
  }
}

spec fn agree_at(face: Int, way: Symmetry, ours: Image, theirs: Image) -> Bool {
  ours.place_of(way.number_for(face)) == way.number_for(theirs.place_of(face))
}

// Any side of a plate can be turned to any other. The rest need at most a mirror.
spec fn way_between(cloud: Cloud, ours: Image, theirs: Image) -> Symmetry {
  if cloud == :plates and ours.turn() is :off_side(_) {
    Symmetry { turn: (ours.side + 6 - theirs.side) / 2, is_mirrored: false, is_flipped: false }
  } else {
    Symmetry { turn: 0, is_mirrored: ours != theirs, is_flipped: false }
  }
}

proof fn way_is_found(cloud: Cloud, ours: Image, theirs: Image) {
  require arc_of(cloud, theirs.turn()) is not none
  require arc_of(cloud, ours.turn()) == arc_of(cloud, theirs.turn())
  claim way_between(cloud, ours, theirs).suits(cloud)
  claim every face in 1..=8 {
    agree_at(face, way_between(cloud, ours, theirs), ours, theirs)
  }
}

proof fn no_way_between(cloud: Cloud, ours: Image, theirs: Image, way: Symmetry) {
  require arc_of(cloud, theirs.turn()) is not none, way.suits(cloud)
  require arc_of(cloud, ours.turn()) != arc_of(cloud, theirs.turn())
  claim not (agree_at(1, way, ours, theirs) and agree_at(3, way, ours, theirs))
}

pub spec fn arc_by_mirrors(cloud: Cloud, route: [FaceNumber]) -> Arc? {
  (side, end) = (after_route(3, route), after_route(1, route))
  if not stays_white(route) or side is not 3..=8 or end is not 1..=2 { return none }
  arc_of(cloud, Image { side, end }.turn())
}

pub proof fn agrees_with_mirrors(cloud: Cloud, route: [FaceNumber]) {
  claim white_arc(cloud, route) == arc_by_mirrors(cloud, route)
}
