// A sky, written as the part of an address that follows the #.
import codec
import crc
import ../light/arcs { Arc }
import ../light/weather { Amount, SunHeight, Weather, Wobble }
import ../scene/camera { Camera }
import ./find { Bearing, Find, Height, Radius }

// Links are kept as bookmarks, so another layout would need another prefix.
const prefix = "sky="

pub type Degrees = F64 where it.is_finite()

pub data Link { weather: Weather, sun_bearing: Degrees, camera: Camera, find: Find? = none }

// Each number keeps all of its bits. They're in hex, since a chat or a mail program may take
// punctuation for the end of a link.
pub fn Link.fragment(self) -> Text {
  var bytes = List<u8>()
  put_weather(edit bytes, @weather)
  for angle in [@sun_bearing, @camera.bearing, @camera.height, @camera.field] {
    bytes.put_le64(angle.bits())
  }

  if @find is some(find) { put_find(edit bytes, find) }
  bytes.put_le32(crc.crc32(0, bytes))
  "{prefix}{codec.hex(bytes)}"
}

fn put_weather(edit bytes: List<u8>, weather: Weather) {
  for amount in weather.amounts { bytes.push(u8(amount)) }
  bytes.push(u8(weather.wobble))
  bytes.put_le64(weather.sun_height.bits())
}

fn put_find(edit bytes: List<u8>, find: Find) {
  for angle in [find.bearing, find.height, find.radius] { bytes.put_le64(angle.bits()) }
  bytes.push(u8(find.is_faint))
  if find.source is some(arc) { bytes.extend(arc.name) }
}

// Where the angles and the find begin.
const angles_at = 16
const find_at = 48

pub fn from_fragment(fragment: Str) -> Link? {
  sealed = try codec.from_hex(try fragment.strip_prefix(prefix))
  if sealed.size < find_at + 4 { return none }
  bytes = sealed[..sealed.size - 4]
  if sealed.le32(bytes.size) != crc.crc32(0, bytes) { return none }
  Link {
    weather: try read_weather(bytes),
    sun_bearing: try Degrees.of(try number_at(bytes, angles_at)),
    camera: try read_camera(bytes[angles_at + 8..]),
    find: if bytes.size == find_at { none } else { some(try read_find(bytes[find_at..])) },
  }
}

fn number_at(bytes: [u8], at: Int) -> F64? { F64.from_bits(try bytes.le64(at)) }

fn read_weather(bytes: [u8]) -> Weather? {
  var amounts: [Amount; 7] = [0; 7]
  for i in 0..7 { amounts[i] = try Amount.of(bytes[i]) }
  Weather {
    sun_height: try SunHeight.of(try number_at(bytes, 8)),
    amounts,
    wobble: try Wobble.of(bytes[7]),
  }
}

fn read_camera(bytes: [u8]) -> Camera? {
  Camera.exactly(try number_at(bytes, 0), try number_at(bytes, 8), try number_at(bytes, 16))
}

fn read_find(bytes: [u8]) -> Find? {
  flag = try bytes.get(24)
  if flag > 1 { return none }
  name = bytes[25..]
  Find {
    bearing: try Bearing.of(try number_at(bytes, 0)),
    height: try Height.of(try number_at(bytes, 8)),
    radius: try Radius.of(try number_at(bytes, 16)),
    source: if name.is_empty() { none } else { some(try Arc.from_name(try name.utf8())) },
    is_faint: flag == 1,
  }
}
