// The far shore of the lake. It tells the eye where the horizon is, and how far the view has
// turned.
import random
import ../light/spectrum { Color }
import ../light/vector { Vector, toward }
import ./painter { duskiness }

// The outlines are narrow, so that those behind the viewer can be left out.
pub data Layer { by_day: Color, at_dusk: Color, outlines: List<List<Vector>> }

// The land turns to dusk along with the backdrop.
pub fn Layer.color(self, sun_height: F64) -> Text {
  color = @by_day.toward(@at_dusk, duskiness(sun_height))
  "rgb({color.red.round()} {color.green.round()} {color.blue.round()})"
}

fn rgb(red: F64, green: F64, blue: F64) -> Color { Color { red, green, blue } }

// They're in order from far to near.
pub fn layers() -> List<Layer> {
  [
    Layer {
      by_day: rgb(39.0, 52.0, 90.0),
      at_dusk: rgb(72.0, 38.0, 44.0),
      outlines: ridge(1, 4.2),
    },
    Layer {
      by_day: rgb(23.0, 32.0, 60.0),
      at_dusk: rgb(44.0, 24.0, 28.0),
      outlines: ridge(2, 2.0),
    },
    Layer { by_day: rgb(10.0, 18.0, 34.0), at_dusk: rgb(20.0, 11.0, 14.0), outlines: forest() },
  ]
}

// The land is low toward the sun and opposite it, where there's most to see.
fn openness(bearing: F64) -> F64 { 0.1 + 0.9 * bearing.to_radians().sin().abs().pow(1.5) }

fn ridge(seed: Int, tallest: F64) -> List<List<Vector>> {
  var rng = random.new(seed)
  waves = [5.0, 11.0, 23.0, 47.0, 101.0].map(count => (count, 360.0 * rng.float()))
  List.filled_by(24, part => {
    first = 15.0 * F64(part)
    skyline = List.filled_by(31, step => {
      bearing = first + 0.5 * F64(step)
      toward(bearing, tallest * openness(bearing) * (0.7 + relief(waves, bearing)))
    })

    skyline + [toward(first + 15.0, 0.0), toward(first, 0.0)]
  })
}

// Each wave has a number of crests around the horizon, and a phase.
fn relief(waves: [(F64, F64)], bearing: F64) -> F64 {
  waves.sum(((count, phase)) => (count * bearing + phase).to_radians().sin() / count.pow(0.75))
}

fn forest() -> List<List<Vector>> {
  var rng = random.new(3), trees = List<List<Vector>>()
  for (middle, half_width) in [
    (-47.0, 11.0), (38.0, 5.0), (88.0, 17.0), (-104.0, 14.0), (152.0, 6.0),
  ] {
    for _ in 0..(half_width * 6.0).to_int_clamped() {
      offset = 2.0 * rng.float() - 1.0
      trees.push(
        spruce(middle + offset * half_width, (1.3 - offset * offset) * (1.0 + 1.2 * rng.float()))
      )
    }
  }

  trees
}

fn spruce(bearing: F64, height: F64) -> List<Vector> {
  boughs = [(0.24, 0.0), (0.11, 0.32), (0.17, 0.3), (0.06, 0.62), (0.1, 0.6), (0.0, 1.0)]
  left = boughs.map(((reach, rise)) => toward(bearing - reach * height, rise * height))
  right = boughs.map(((reach, rise)) => toward(bearing + reach * height, rise * height))
  left + right.reversed()
}
