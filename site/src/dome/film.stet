// Gathers the light of rays, as a photographer's film does, and smooths away its grain.
import ../light/spectrum { Color }
import ../light/vector { Vector }
import ./grid { Grid }

// `noise` is the sum of the squares of what each ray added, which is the variance of the gray.
data Cell { red: F32 = 0.0, green: F32 = 0.0, blue: F32 = 0.0, noise: F32 = 0.0 }
Cell is vector

fn Cell.power(self) -> F32 { @red * @red + @green * @green + @blue * @blue }

fn Cell.gray(self) -> Cell {
  level = (@red + @green + @blue) / 3.0
  Cell { red: level, green: level, blue: level }
}

// A film starts dark, and `expose` is the only way to add light to it.
pub type Film { pub readonly grid: Grid, cells: List<Cell> }

pub fn Film.new(grid: Grid) -> Film { Film { grid, cells: List.filled(grid.size(), Cell {}) } }

pub fn Film.expose(edit self, direction: Vector, color: Color) {
  at = @grid.cell(direction) else return
  light = Cell { red: F32(color.red), green: F32(color.green), blue: F32(color.blue) }
  @cells[at] += Cell { ..light, noise: light.gray().power() }
}

pub fn Film.color(self, at: Int) -> Color {
  cell = @cells[at]
  Color {
    red: max(F64(cell.red), 0.0),
    green: max(F64(cell.green), 0.0),
    blue: max(F64(cell.blue), 0.0),
  }
}

// The same light, in cells that are `factor` times as wide.
pub fn Film.coarsened(self, factor: Int) -> Film {
  require factor >= 1, @grid.width % factor == 0

  var coarse = Film(Grid { width: @grid.width / factor })
  for row in 0..@grid.height() {
    for column in 0..@grid.width {
      coarse.cells[row / factor * coarse.grid.width + column / factor] += @cells[row * @grid.width
        + column]
    }
  }

  coarse
}

// For each size of detail, from 1 cell to 16: how much of a cell's variance shows at that size.
const noise_shares: [F32; 5] = [0.64, 0.074, 0.0143, 0.0033, 0.0008]

// A detail is half kept if its power is this many times what chance would give.
const significance: F32 = 6.0

// Each ray has a strong color, so there's more noise in the tint than in the gray.
const tint_noise: F32 = 1.2

// Takes the picture apart into details of five sizes, and puts back those that are too strong to be
// chance. So a sharp arc stays sharp, while thinly scattered rays become an even glow. Astronomers
// know this as denoising by the starlet transform.
pub fn Film.smoothed(take self) -> Film {
  var kept = Film(@grid), fine = take @cells
  for size, noise_share in noise_shares {
    coarse = blurred(fine, kept.grid, 1 << size)
    nearby =
      blurred(List.filled_by(fine.size, at => powers(fine[at], coarse[at])), kept.grid, 1 << size)
    for at, edit cell in kept.cells {
      detail = fine[at] - coarse[at]
      chance = significance * noise_share * nearby[at].noise
      cell += detail.gray() * trust(nearby[at].red, chance)
      cell += (detail - detail.gray()) * trust(nearby[at].green, chance * tint_noise)
    }

    fine = coarse
  }

  for at, edit cell in kept.cells { cell += fine[at] }
  kept
}

// The powers of a detail's gray and of its tint. They ride in a cell's red and green, so that they
// can be blurred: a lone speck then counts for less than a detail that its neighbors share.
inline fn powers(fine: Cell, coarse: Cell) -> Cell {
  detail = fine - coarse
  Cell { red: detail.gray().power(), green: (detail - detail.gray()).power(), noise: coarse.noise }
}

inline fn trust(power: F32, chance: F32) -> F32 { 1.0 / (1.0 + (chance / (power + 1e-20)).powi(3)) }

// Mixes each cell with the eight that are `reach` away. The grid's edges act as mirrors, which for
// the fold is exactly right.
fn blurred(cells: [Cell], grid: Grid, reach: Int) -> List<Cell> {
  (width, height) = (grid.width, grid.height())
  var mixed = List.filled(cells.size, Cell {}), line = List.filled(width, Cell {})
  for row in 0..height {
    (above, below) =
      (reflected(row - reach, height) * width, reflected(row + reach, height) * width)
    for column, edit cell in line {
      cell = cells[above + column] + cells[row * width + column] * 2.0 + cells[below + column]
    }

    for column, cell in line {
      beside = line[reflected(column - reach, width)] + line[reflected(column + reach, width)]
      mixed[row * width + column] = (cell * 2.0 + beside) * 0.0625
    }
  }

  mixed
}

fn reflected(at: Int, size: Int) -> Int {
  if at < 0 { -1 - at } else if at >= size { 2 * size - 1 - at } else { at }
}
