// The colors of sunlight, and how much ice and water bend each one.

// Wavelengths are in nanometers.
pub const shortest = 400
pub const longest = 680

pub type Wavelength = Int where shortest <= it <= longest
pub type Material = ice | water

// This is Cauchy's formula, fitted to the measured indexes at 400 and 700 nm.
pub fn refractive_index(material: Material, wavelength: Wavelength) -> F64 {
  claim 1.3 < result < 1.35

  squared = F64(wavelength * wavelength)
  match material {
    :ice => 1.30084 + 2970.0 / squared
    :water => 1.3238 + 3160.0 / squared
  }
}

// No two colors share an index, and the bluer one always has the higher.
pub proof fn each_color_bends_by_its_own_amount(
  material: Material,
  bluer: Wavelength,
  redder: Wavelength,
) {
  require bluer < redder
  claim refractive_index(material, bluer) > refractive_index(material, redder)
}

// Amounts of light, which add up as light does.
pub data Color { red: F64 = 0.0, green: F64 = 0.0, blue: F64 = 0.0 }
pub Color is vector

pub fn Color.brightness(self) -> F64 { (@red + @green + @blue) / 3.0 }
pub fn Color.strongest(self) -> F64 { max(@red, max(@green, @blue)) }

// A blend that's `share` of the way to the other color.
pub fn Color.toward(self, other: Color, share: F64) -> Color { self + (other - self) * share }

fn bell(wavelength: Int, peak: F64, width: F64) -> F64 {
  (-0.5 * ((F64(wavelength) - peak) / width).powi(2)).exp()
}

// Roughly how a screen shows one wavelength. The second bump of red makes violet.
pub fn hue(wavelength: Int) -> Color {
  Color {
    red: bell(wavelength, 606.0, 35.0) + 0.2 * bell(wavelength, 415.0, 18.0),
    green: bell(wavelength, 540.0, 34.0),
    blue: bell(wavelength, 450.0, 30.0),
  }
}

// The share of a wavelength that gets through the air. Air scatters blue most, and a low sun shines
// through more of it.
fn transmission(wavelength: Int, sun_height: F64) -> F64 {
  air_mass = 1.0 / (sun_height.to_radians().sin() + 0.04)
  (-0.09 * (550.0 / F64(wavelength)).powi(4) * max(air_mass - 2.0, 0.0)).exp()
}

// The color of a ray of each wavelength, from the shortest. Their average has a brightness of 1,
// and is white under a high sun.
pub fn sunlight(sun_height: F64) -> List<Color> {
  claim result.size == longest - shortest + 1

  hues = List.filled_by(longest - shortest + 1, i => hue(shortest + i))
  white = average(hues)
  colors = List.filled_by(hues.size, i => {
    balanced = Color {
      red: hues[i].red / white.red,
      green: hues[i].green / white.green,
      blue: hues[i].blue / white.blue,
    }

    balanced * transmission(shortest + i, sun_height)
  })

  brightness = average(colors).brightness()
  colors.map(color => color / brightness)
}

pub fn average(colors: [Color]) -> Color {
  var total = Color {}
  for color in colors { total += color }
  total / F64(colors.size)
}
