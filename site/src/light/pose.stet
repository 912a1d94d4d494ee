// The shape of each cloud's crystals, and how they're turned as they fall.
import random { Rng }
import ./crystal { Crystal }
import ./vector { Axes, Vector, up }
import ./weather { Cloud, Wobble }

// How far a crystal typically tips for each step of wobble, in radians. These are 0.6° and 0.3°.
const plate_tilt = 0.0105
const column_tilt = 0.0052

pub fn shape(cloud: Cloud) -> Crystal {
  match cloud {
    :tumbling => Crystal(2.0)
    :plates | :lowitz => Crystal(0.7)
    :columns | :parry => Crystal(4.0)
    :pyramids => Crystal(0.7, cap: 0.85)
    :rain => Crystal.round()
  }
}

pub fn random_pose(cloud: Cloud, wobble: Wobble, edit rng: Rng) -> Axes {
  match cloud {
    :tumbling | :pyramids | :rain => axes(any_direction(edit rng), any_direction(edit rng))
    :plates => axes(nearly_up(plate_tilt * F64(wobble), edit rng), in_disk(edit rng))
    :columns => axes(nearly_level(column_tilt * F64(wobble), edit rng), any_direction(edit rng))
    :parry => {
      top = nearly_up(column_tilt * F64(wobble), edit rng)
      axes(top.cross(in_disk(edit rng)), top)
    }
    :lowitz => {
      spindle = nearly_level(column_tilt * F64(wobble), edit rng)
      main_axis = spindle.cross(any_direction(edit rng))
      axes(main_axis, spindle.cross(main_axis))
    }
  }
}

// Points end 1 along `main_axis`, and side 3 as nearly along `side` as that allows. Neither has to
// have a length of 1.
fn axes(main_axis: Vector, side: Vector) -> Axes {
  z = main_axis.unit()
  y = z.cross(side).unit()
  Axes { x: y.cross(z), y, z }
}

fn any_direction(edit rng: Rng) -> Vector {
  Vector { x: rng.normal(), y: rng.normal(), z: rng.normal() }
}

fn nearly_up(tilt: F64, edit rng: Rng) -> Vector {
  Vector { x: tilt * rng.normal(), y: tilt * rng.normal(), z: 1.0 }
}

fn nearly_level(tilt: F64, edit rng: Rng) -> Vector {
  in_disk(edit rng).unit() + up * (tilt * rng.normal())
}

// A point of the level disk whose radius is 1. Every point is as likely as any other.
pub fn in_disk(edit rng: Rng) -> Vector {
  loop {
    point = Vector { x: 2.0 * rng.float() - 1.0, y: 2.0 * rng.float() - 1.0 }
    if 0.0 < point.dot(point) < 1.0 { return point }
  }
}
