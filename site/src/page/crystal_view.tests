// This is how the guidelines for accessible pages measure it, plus their allowance for glare.
fn luminance(color: Color) -> F64 {
  parts =
    [color.red, color.green, color.blue].map(part => ((part / 255.0 + 0.055) / 1.055).pow(2.4))
  0.2126 * parts[0] + 0.7152 * parts[1] + 0.0722 * parts[2] + 0.05
}

test "a ray of any color stands out from the lightest part of a card, and keeps its hue" {
  card = luminance(Color { red: 26.0, green: 47.0, blue: 92.0 })
  for wavelength in spectrum.shortest..=spectrum.longest {
    expect luminance(ink_for(wavelength, white_on_card)) > 4.0 * card
  }

  (blue, red) = (ink_for(450, white_on_card), ink_for(650, white_on_card))
  expect blue.blue > blue.red + 100.0 and red.red > red.blue + 100.0
}
