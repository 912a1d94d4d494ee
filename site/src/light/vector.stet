// Points and directions in space. In the sky, z is up, y is toward the horizon under the sun, and x
// is to the right of someone who faces the sun.
import json { Json }

pub data Vector { x: F64 = 0.0, y: F64 = 0.0, z: F64 = 0.0 }
pub Vector is vector
pub Vector is Json

pub const up = Vector { z: 1.0 }

// The direction that's `bearing` degrees to the right of the sun, and `height` above the horizon.
pub fn toward(bearing: F64, height: F64) -> Vector {
  (turn, lift) = (bearing.to_radians(), height.to_radians())
  Vector { x: turn.sin() * lift.cos(), y: turn.cos() * lift.cos(), z: lift.sin() }
}

pub fn Vector.dot(self, other: Vector) -> F64 { @x * other.x + @y * other.y + @z * other.z }

pub fn Vector.cross(self, other: Vector) -> Vector {
  Vector {
    x: @y * other.z - @z * other.y,
    y: @z * other.x - @x * other.z,
    z: @x * other.y - @y * other.x,
  }
}

pub fn Vector.length(self) -> F64 { @dot(self).sqrt() }
pub fn Vector.unit(self) -> Vector { self * (1.0 / @length()) }

// The same vector, with left and right exchanged.
pub fn Vector.mirrored(self) -> Vector { Vector { ..self, x: -@x } }

// These three are in degrees.
pub fn Vector.bearing(self) -> F64 { @x.atan2(@y).to_degrees() }
pub fn Vector.height(self) -> F64 { @z.atan2(@x.hypot(@y)).to_degrees() }

pub fn Vector.angle_to(self, other: Vector) -> F64 {
  @cross(other).length().atan2(@dot(other)).to_degrees()
}

// Where the three axes of a crystal or a camera point in the sky.
pub data Axes { x: Vector, y: Vector, z: Vector }
pub Axes is Json

// The axes of someone who looks this way: x is to their right, y is above them and z is ahead.
pub fn facing(bearing: F64, height: F64) -> Axes {
  Axes {
    x: toward(bearing + 90.0, 0.0),
    y: toward(bearing, height + 90.0),
    z: toward(bearing, height),
  }
}

pub fn Axes.to_sky(self, local: Vector) -> Vector { @x * local.x + @y * local.y + @z * local.z }

pub fn Axes.to_local(self, sky: Vector) -> Vector {
  Vector { x: sky.dot(@x), y: sky.dot(@y), z: sky.dot(@z) }
}

pub fn Axes.mirrored(self) -> Axes {
  Axes { x: @x.mirrored(), y: @y.mirrored(), z: @z.mirrored() }
}

test "a direction gives back its bearing and height" {
  direction = toward(-120.0, 35.0)
  expect direction.x < 0.0 and direction.y < 0.0
  expect direction.bearing().is_near(-120.0, 1e-9) and direction.height().is_near(35.0, 1e-9)
  expect direction.angle_to(up).is_near(55.0, 1e-9)
}
