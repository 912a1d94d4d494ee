// The arcs that have names, and how to tell which one a ray belongs to.
import json { Json }
import ./crystal { FaceNumber }
import ./weather { Cloud }
import ./white { white_arc }

pub table Arc      | title: Str {
  halo_22          | "22° halo"
  sun_dog          | "Sun dog"
  tangent          | "Tangent arc"
  primary_bow      | "Rainbow"
  secondary_bow    | "Secondary rainbow"
  zero_order       | "Zero-order glow"
  pillar           | "Sun pillar"
  circumzenithal   | "Circumzenithal arc"
  parhelic         | "Parhelic circle"
  circumhorizontal | "Circumhorizontal arc"
  halo_46          | "46° halo"
  supralateral     | "Supralateral arc"
  infralateral     | "Infralateral arc"
  parhelion_120    | "120° parhelion"
  suncave_parry    | "Upper suncave Parry arc"
  sunvex_parry     | "Upper sunvex Parry arc"
  lowitz           | "Lowitz arc"
  wegener          | "Wegener arc"
  diffuse          | "Diffuse anthelic arc"
  halo_9           | "9° halo"
  halo_18          | "18° halo"
  halo_20          | "20° halo"
  halo_23          | "23° halo"
  halo_24          | "24° halo"
  halo_35          | "35° halo"
  lower_parry      | "Lower Parry arc"
  tape             | "Tape arc"
  helic            | "Helic arc"
  subhelic         | "Subhelic arc"
  liljequist       | "Liljequist parhelion"
  hastings         | "Hastings arc"
  kern             | "Kern arc"
}

pub Arc is Json

// The name depends on nothing but the crystal's orientation and the whole of the ray's route. In
// particular, it doesn't depend on where in the sky the ray is seen.
pub fn identify(cloud: Cloud, route: [FaceNumber]) -> Arc? {
  // Ice never gets the credit for a rainbow, nor rain for a halo.
  claim if result is some(arc) {
    (cloud == :rain) == (arc is :zero_order | :primary_bow | :secondary_bow)
  }

  // Crystals that tumble make only rings, and no others make rings.
  claim if result is some(arc) { (cloud is :tumbling | :pyramids) == is_ring(arc) }

  // Light that never entered the ice wasn't split into colors, so it's part of no colored arc.
  claim if route.size <= 1 { result is none | some(:pillar | :parhelic | :helic) }

  // Light that went straight through two parallel faces is only the sun itself.
  claim if route is [entry, exit] and are_parallel(entry, exit) { result is none }

  match cloud {
    :rain => through_drop(route)
    :tumbling => through_tumbling(route)
    :pyramids => through_pyramid(route)
    :plates => through_plate(route) else white_arc(cloud, route)
    :columns => through_column(route) else white_arc(cloud, route)
    :parry => through_parry(route) else white_arc(cloud, route)
    :lowitz => through_lowitz(route)
  }
}

spec fn is_ring(arc: Arc) -> Bool {
  arc is :halo_9 | :halo_18 | :halo_20 | :halo_22 | :halo_23 | :halo_24 | :halo_35 | :halo_46
}

spec fn are_parallel(a: FaceNumber, b: FaceNumber) -> Bool {
  (min(a, b), max(a, b)) is (1, 2) | (3, 6) | (4, 7) | (5, 8)
    or (a / 10 + b / 10 == 3 and (a % 10 - b % 10).abs() == 3)
}

table through_drop(route: [FaceNumber]) -> Arc? {
  [0, 0]       => :zero_order
  [0, 0, 0]    => :primary_bow
  [0, 0, 0, 0] => :secondary_bow
  else         => none
}

table through_tumbling(route: [FaceNumber]) -> Arc? {
  [3, 5]           => :halo_22
  [1, 3] or [3, 1] => :halo_46
  else             => none
}

table through_pyramid(route: [FaceNumber]) -> Arc? {
  [3, 16] or [13, 6] => :halo_9
  [13, 25]           => :halo_18
  [13, 16]           => :halo_20
  [1, 23] or [13, 2] => :halo_23
  [3, 15] or [13, 5] => :halo_24
  [13, 15]           => :halo_35
  else               => through_tumbling(route)
}

// A bounce off the bottom and another off the top undo each other, so several routes share an arc.
table through_plate(route: [FaceNumber]) -> Arc? {
  [3, 5] or [3, 2, 1, 5] or [3, 2, 1, 2, 1, 5] => :sun_dog
  [1] or [2] or [1, 2, 1] or [2, 1, 2] or [3, 1, 6] or [3, 2, 6] => :pillar
  [1, 3] or [1, 2, 1, 3]                       => :circumzenithal
  [3, 2] or [3, 2, 1, 2]                       => :circumhorizontal
  [3, 4, 5, 7] or [3, 5, 6, 7]                 => :liljequist
  [3, 2, 4, 5, 1, 7] or [3, 2, 5, 6, 1, 7]     => :liljequist
  [1, 3, 5] or [1, 3, 2, 1, 5] or [1, 2, 3, 1, 5] => :kern
  else                                         => none
}

table through_column(route: [FaceNumber]) -> Arc? {
  [3, 5]    => :tangent
  [3, 1]    => :supralateral
  [1, 3]    => :infralateral
  [3, 1, 5] => :wegener
  [3, 1, 5, 7] or [3, 1, 5, 6, 7, 3] or [3, 5, 1, 6, 7, 3] => :diffuse
  [3, 5, 1, 7] or [3, 5, 6, 1, 7, 3] or [3, 5, 6, 7, 1, 3] => :diffuse
  else      => none
}

// Side 3 is on top, 4 and 8 face upward, 5 and 7 face downward, and 6 is underneath.
table through_parry(route: [FaceNumber]) -> Arc? {
  [3, 5]           => :suncave_parry
  [4, 8]           => :sunvex_parry
  [4, 6] or [5, 7] => :lower_parry
  [4, 1] or [1, 5] => :tape
  [3, 1]           => :circumzenithal
  [1, 6]           => :circumhorizontal
  [3] or [6]       => :pillar
  [3, 1, 5]        => :hastings
  else             => none
}

// The plate spins about the diagonal that's parallel to sides 3 and 6.
table through_lowitz(route: [FaceNumber]) -> Arc? {
  [3, 5] or [4, 6] or [4, 8] => :lowitz
  else                       => none
}
