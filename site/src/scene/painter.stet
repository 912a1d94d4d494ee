// Paints the view a pixel at a time. This runs as Wasm.
//
// The backdrop is a plain wash that depends only on height. Everything that glows is from the
// picture, and the lake below the horizon is only a dim mirror of it.
import ../dome/picture { Picture, byte }
import ../light/spectrum { Color }
import ../light/vector { Vector }
import ./camera { Lens, Point }

const shades = 512

const day_zenith = Color { red: 0.0, green: 0.075, blue: 0.25 }
const day_horizon = Color { red: 0.16, green: 0.36, blue: 0.58 }
const dusk_zenith = Color { red: 0.02, green: 0.035, blue: 0.13 }
const dusk_horizon = Color { red: 0.4, green: 0.24, blue: 0.29 }
const deep_water = Color { red: 0.012, green: 0.028, blue: 0.06 }

// How far the day's colors have turned to those of dusk, from 0 to 1.
pub fn duskiness(sun_height: F64) -> F64 { (-sun_height / 7.0).exp() }

// The backdrop from the horizon up to the zenith, by the sine of the height.
fn backdrop(sun_height: F64) -> List<Color> {
  dusk = duskiness(sun_height)
  (zenith, horizon) = (day_zenith.toward(dusk_zenith, dusk), day_horizon.toward(dusk_horizon, dusk))
  List.filled_by(shades + 1, i => zenith.toward(horizon, (-4.0 * F64(i) / F64(shades)).exp()))
}

// What's seen in the lake is the sky above it.
pub inline fn in_sky(direction: Vector) -> Vector { Vector { ..direction, z: direction.z.abs() } }

// There are four bytes for each pixel, as a canvas wants them.
export fn pixels(
  picture: Picture,
  sun_height: F64,
  lens: Lens,
  width: u16,
  height: u16,
) -> List<u8> {
  wash = backdrop(sun_height)
  var bytes = List.filled(4 * Int(width) * height, u8(255))
  for y in 0..Int(height) {
    for x in 0..Int(width) {
      color =
        color_toward(lens.direction(Point { x: F64(x) + 0.5, y: F64(y) + 0.5 }), picture, wash)
      at = 4 * (y * width + x)
      bytes[at] = byte(color.red)
      bytes[at + 1] = byte(color.green)
      bytes[at + 2] = byte(color.blue)
    }
  }

  bytes
}

inline fn color_toward(direction: Vector, picture: Picture, wash: [Color]) -> Color {
  skyward = in_sky(direction)
  behind = wash[(skyward.z * F64(shades)).to_int_clamped(0, shades)]
  glow = picture.glow(skyward)
  sky = Color {
    red: behind.red + (1.0 - behind.red) * glow.red,
    green: behind.green + (1.0 - behind.green) * glow.green,
    blue: behind.blue + (1.0 - behind.blue) * glow.blue,
  }

  if direction.z >= 0.0 { sky } else { deep_water.toward(sky, 0.72 * (1.0 - skyward.z).powi(3)) }
}
