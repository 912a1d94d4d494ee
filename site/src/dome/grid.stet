// Divides the dome of the sky into cells of equal area, by Lambert's projection.
//
// The sky is the same on the sun's left as on its right, so it's folded in half, and each cell
// stands for two places. That gives every cell twice the rays.
import math { pi }
import ../light/vector { Vector }

// The grid goes a little below the horizon, so that smoothing doesn't darken the sky's edge.
const horizon = 0.96

// Light from further down than this, as a sine, is too far below it to matter.
pub const lowest = -0.3

pub fn is_above_horizon(direction: Vector) -> Bool { direction.z >= 0.0 }

// A direction or its mirror image, whichever is on the sun's right.
pub fn folded(direction: Vector) -> Vector { Vector { ..direction, x: direction.x.abs() } }

// It's twice as tall as it's wide.
pub data Grid { width: Int where 1 <= it <= 1024 }

pub fn Grid.height(self) -> Int { 2 * @width }
pub fn Grid.size(self) -> Int { @width * @height() }

// How far it is from the zenith to the horizon, in cells.
fn Grid.radius(self) -> F64 { horizon * F64(@width) }

// The share of the whole sphere that one cell stands for.
pub fn Grid.cell_share(self) -> F64 { 1.0 / (pi * @radius() * @radius()) }

// A direction's column and row, with their fractions.
pub inline fn Grid.place(self, direction: Vector) -> (F64, F64) {
  scale = @radius() / (1.0 + direction.z).sqrt()
  (direction.x.abs() * scale, direction.y * scale + F64(@width))
}

pub fn Grid.cell(self, direction: Vector) -> Int? {
  (x, y) = @place(direction)
  column = try x.to_int(low: 0, high: @width - 1)
  row = try y.floor().to_int(low: 0, high: @height() - 1)
  row * @width + column
}

// The middle of a cell, on the sun's right.
pub fn Grid.direction(self, cell: Int) -> Vector {
  x = (F64(cell % @width) + 0.5) / @radius()
  y = (F64(cell / @width - @width) + 0.5) / @radius()
  z = max(1.0 - x * x - y * y, -1.0)
  Vector { x: x * (1.0 + z).sqrt(), y: y * (1.0 + z).sqrt(), z }
}
