// The sizes that the code needs from layout.css. They're read from it as the page is built.

const sheet: [u8] = embed "../../layout.css"

pub const phone_width_rem = size_of("limit-phone-width", "em")
pub const short_height_rem = size_of("limit-short-height", "em")
pub const wide_edge = size_of("wide-edge", "px")
pub const tight_edge = size_of("tight-edge", "px")
pub const header_height_rem = size_of("header-height", "rem")
pub const inspector_width_rem = size_of("inspector-width", "rem")
pub const phone_sky_percent = size_of("phone-sky-height", "%")

// How far from its middle a hint's ring needs room.
pub const beacon_reach = size_of("beacon-size", "px") / 2.0 + size_of("beacon-margin", "px")

fn size_of(name: Str, unit: Str) -> F64 {
  value = sheet.utf8_lossy().cut_text("--{name}: ").1?.cut(';').0
  value?.strip_suffix(unit)?.to_float() else panic("layout.css has no --{name} in {unit}")
}
