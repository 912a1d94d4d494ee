// The far shore of the lake. It tells the eye where the horizon is, and how far the view has
// turned.
import random
import ../light/vector { Vector, toward }

// Each outline includes its own reflection. They're narrow, so that those behind the viewer can be
// left out.
pub data Layer { color: Text, outlines: List<List<Vector>> }

pub const layers: List<Layer> = [
  Layer { color: "#2a3b5c", outlines: ridge(1, 3.4) },
  Layer { color: "#17243d", outlines: ridge(2, 1.7) },
  Layer { color: "#0a1220", outlines: forest() },
]

// The land is low toward the sun and opposite it, where there's most to see.
fn openness(bearing: F64) -> F64 { 0.1 + 0.9 * bearing.to_radians().sin().abs().pow(1.5) }

fn ridge(seed: Int, tallest: F64) -> List<List<Vector>> {
  var rng = random.new(seed)
  waves = [5.0, 11.0, 23.0, 47.0, 101.0].map(count => (count, 360.0 * rng.float()))
  List.filled_by(24, part => {
    mirrored(List.filled_by(31, step => {
      bearing = 15.0 * F64(part) + 0.5 * F64(step)
      relief = waves.sum(
        ((count, phase)) => (count * bearing + phase).to_radians().sin() / count.pow(0.85)
      )
      toward(bearing, tallest * openness(bearing) * (0.7 + relief))
    }))
  })
}

fn forest() -> List<List<Vector>> {
  var rng = random.new(3), trees = List<List<Vector>>()
  for (middle, half_width) in [
    (-47.0, 11.0), (38.0, 5.0), (88.0, 17.0), (-104.0, 14.0), (152.0, 6.0),
  ] {
    for _ in 0..(half_width * 6.0).to_int_clamped() {
      offset = 2.0 * rng.float() - 1.0
      trees.push(
        spruce(middle + offset * half_width, (1.3 - offset * offset) * (1.0 + 1.2 * rng.float()))
      )
    }
  }

  trees
}

fn spruce(bearing: F64, height: F64) -> List<Vector> {
  boughs = [(0.24, 0.0), (0.11, 0.32), (0.17, 0.3), (0.06, 0.62), (0.1, 0.6), (0.0, 1.0)]
  left = boughs.map(((reach, rise)) => toward(bearing - reach * height, rise * height))
  right = boughs.map(((reach, rise)) => toward(bearing + reach * height, rise * height))
  mirrored(left + right.reversed())
}

fn mirrored(skyline: List<Vector>) -> List<Vector> {
  skyline + skyline.reversed().map(point => Vector { ..point, z: -point.z })
}
