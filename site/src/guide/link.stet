// A sky, written as the part of an address that follows the #.
import codec
import crc
import ../dome/spot { Radius }
import ../light/arcs { Arc }
import ../light/weather { Amount, SunHeight, Weather, Wobble }
import ../scene/camera { Camera }
import ./link_find { Bearing, Find, Height }

// Links are kept as bookmarks, so another layout would need another prefix.
const prefix = "sky="

pub type Degrees = F64 where it.is_finite()

pub data Link { weather: Weather, sun_bearing: Degrees, camera: Camera, find: Find? = none }

pub fn Link.fragment(self) -> Text {
  // Every link can be read, and brings back exactly what it was copied from.
  claim identical(from_fragment(result), some(self))

  // With its #, it adds at most 300 characters to the plain address.
  claim result.size < 300

  weather = weather_bytes(@weather)
  sun_bearing = number_bytes(@sun_bearing)
  view = angle_bytes(@camera.bearing, @camera.height, @camera.field)
  find = if @find is some(it) { find_bytes(it) } else { List<u8>() }
  bytes = weather + sun_bearing + view + find
  sealed(bytes)
}

pub fn from_fragment(fragment: Str) -> Link? {
  bytes = try unsealed(fragment)
  if bytes.size < 48 { return none }
  (bearing, height, field) = try read_angles(bytes[24..48])
  Link {
    weather: try read_weather(bytes[..16]),
    sun_bearing: try Degrees.of(try read_number(bytes[16..24])),
    camera: try Camera.exactly(bearing, height, field),
    find: if bytes.size == 48 { none } else { some(try read_find(bytes[48..])) },
  }
}

// The checksum shows if a link has been cut short or mistyped. It's all in hex, since a chat or a
// mail program may take punctuation for the end of a link.
fn sealed(bytes: [u8]) -> Text {
  claim unsealed(result) == some(bytes)
  claim result.size == 2 * bytes.size + 12

  all = bytes + crc.crc32(0, bytes).le_bytes()
  proof codec.hex_round_trip(all)
  prefix + codec.hex(all)
}

fn unsealed(fragment: Str) -> List<u8>? {
  all = try codec.from_hex(try fragment.strip_prefix(prefix))
  if all.size < 4 { return none }
  bytes = all[..all.size - 4]
  if all.le32(bytes.size) == crc.crc32(0, bytes) { bytes } else { none }
}

fn weather_bytes(weather: Weather) -> List<u8> {
  claim result.size == 16 and identical(read_weather(result), some(weather))

  levels = weather.amounts.map(amount => u8(amount)) + [u8(weather.wobble)]
  sun_height = number_bytes(weather.sun_height)
  bytes = levels + sun_height
  bytes
}

fn read_weather(bytes: [u8]) -> Weather? {
  var amounts: [Amount; 7] = [0; 7]
  for i in 0..7 { amounts[i] = try Amount.of(bytes[i]) }
  Weather {
    sun_height: try SunHeight.of(try read_number(bytes[8..])),
    amounts,
    wobble: try Wobble.of(bytes[7]),
  }
}

// An arc goes by its name, as it does in the book, so that more arcs can be added in any order.
fn find_bytes(find: Find) -> List<u8> {
  claim 0 < result.size <= 90 and identical(read_find(result), some(find))

  spot = angle_bytes(find.bearing, find.height, find.radius)
  name = find.source?.name else ""
  bytes = spot + [u8(find.is_faint)] + name.bytes
  bytes
}

fn read_find(bytes: [u8]) -> Find? {
  flag = try bytes.get(24)
  if flag > 1 { return none }
  (bearing, height, radius) = try read_angles(bytes[..24])
  name = bytes[25..]
  Find {
    bearing: try Bearing.of(bearing),
    height: try Height.of(height),
    radius: try Radius.of(radius),
    source: if name.is_empty() { none } else { some(try Arc.from_name(try name.utf8())) },
    is_faint: flag == 1,
  }
}

fn angle_bytes(bearing: F64, height: F64, size: F64) -> List<u8> {
  claim result.size == 24
  claim if not (bearing.is_nan() or height.is_nan() or size.is_nan()) {
    identical(read_angles(result), some((bearing, height, size)))
  }

  (a, b, c) = (number_bytes(bearing), number_bytes(height), number_bytes(size))
  bytes = a + b + c
  bytes
}

fn read_angles(bytes: [u8]) -> (F64, F64, F64)? {
  (try read_number(bytes[..8]), try read_number(bytes[8..16]), try read_number(bytes[16..]))
}

// A number keeps all of its bits.
fn number_bytes(number: F64) -> List<u8> {
  claim result.size == 8
  claim if not number.is_nan() { identical(read_number(result), some(number)) }

  var bytes = List<u8>()
  bytes.put_le64(number.bits())
  bytes
}

fn read_number(bytes: [u8]) -> F64? { F64.from_bits(try bytes.le64(0)) }
