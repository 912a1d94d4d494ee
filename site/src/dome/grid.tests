import ../light/vector { toward }

test "every direction in the sky has a cell close by, which its mirror image shares" {
  grid = Grid { width: 512 }
  direction = toward(F64(each(0..=12)) * 15.0, each(0.0, 0.1, 22.0, 58.0, 90.0))
  cell = grid.cell(direction) else panic("it's off the grid")
  expect grid.direction(cell).angle_to(direction) < 0.14
  expect grid.cell(direction.mirrored()) == some(cell)
}

test "straight down has no cell" { expect Grid { width: 512 }.cell(Vector { z: -1.0 }) is none }

test "cells have equal areas, high or low" {
  grid = Grid { width: 128 }
  heights = List.filled_by(grid.size(), cell => grid.direction(cell).height())
  expect (F64(heights.count(height => height > 0.0)) * grid.cell_share()).is_near(0.5, 0.002)
  expect (F64(heights.count(height => height > 30.0)) * grid.cell_share()).is_near(0.25, 0.002)
}
