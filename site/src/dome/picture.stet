// The glow of the whole dome, developed from the film into levels that a screen can show.
import ../light/spectrum { Color }
import ../light/vector { Vector }
import ./film { Film }
import ./grid { Grid, is_above_horizon }

// A sun dog is thousands of times as bright as a rare arc. So above the knee, levels go by the
// logarithm of the brightness, as the eye's do.
const knee = 0.45
const dazzling = 36.0

// There are three levels for each cell, which are its red, green and blue.
pub data Picture { grid: Grid, levels: List<u8> }

pub const dark = Picture { grid: Grid { width: 2 }, levels: List.filled(24, u8(0)) }

// `gain` turns the light in a cell into a brightness.
pub fn Picture.new(film: Film, gain: F64) -> Picture {
  var levels = List.filled(3 * film.grid.size(), u8(0))
  for at in 0..film.grid.size() {
    color = softened(toned(film.color(at) * gain))
    levels[3 * at] = byte(color.red)
    levels[3 * at + 1] = byte(color.green)
    levels[3 * at + 2] = byte(color.blue)
  }

  Picture { grid: film.grid, levels }
}

const most_brightening = 30
pub type Brightening = Int where 1 <= it <= most_brightening

// A shape is plain to see at this brightness.
const plain = 1.5

// The least factor that makes half of the light above the horizon plain. Going by the brightest
// part would leave a long arc dark for the sake of one knot in it.
pub fn brightening_for(film: Film, gain: F64) -> Brightening {
  var light_by_need = [0.0; most_brightening + 1]
  for at in 0..film.grid.size() {
    light = film.color(at).brightness() * gain
    if light > 0.0 and is_above_horizon(film.grid.direction(at)) {
      light_by_need[(plain / light).ceil().to_int_clamped(1, most_brightening)] += light
    }
  }

  half = light_by_need.sum() / 2.0
  for factor in 1..most_brightening {
    if light_by_need[..=factor].sum() >= half { return factor }
  }

  most_brightening
}

// The three parts are scaled alike, so the hue is that of the rays.
fn toned(light: Color) -> Color {
  brightness = (light.brightness() + light.strongest()) / 2.0
  if brightness == 0.0 { return light }
  light * ((1.0 + brightness / knee).ln() / (1.0 + dazzling / knee).ln() / brightness)
}

// A screen's pure red, green and blue look harsher than any halo, so no part is left far below the
// strongest.
fn softened(color: Color) -> Color {
  least = 0.22 * color.strongest()
  Color { red: max(color.red, least), green: max(color.green, least), blue: max(color.blue, least) }
}

pub inline fn byte(level: F64) -> u8 { u8((level * 255.0 + 0.5).to_int_clamped(0, 255)) }

// The glow in a direction, from 0 to 1, blended from the four nearest cells.
pub inline fn Picture.glow(self, direction: Vector) -> Color {
  (x, y) = @grid.place(direction)
  column = (x - 0.5).to_int_clamped(0, @grid.width - 2)
  row = (y - 0.5).to_int_clamped(0, @grid.height() - 2)
  (across, down) = (max(x - 0.5 - F64(column), 0.0), y - 0.5 - F64(row))
  at = row * @grid.width + column
  upper = @color(at).toward(@color(at + 1), across)
  lower = @color(at + @grid.width).toward(@color(at + @grid.width + 1), across)
  upper.toward(lower, down) * (1.0 / 255.0)
}

inline fn Picture.color(self, at: Int) -> Color {
  Color {
    red: F64(@levels[3 * at]),
    green: F64(@levels[3 * at + 1]),
    blue: F64(@levels[3 * at + 2]),
  }
}
