import ./days { Day }

const wegener = Link {
  weather: Day.diamond_dust.weather(),
  sun_bearing: -15.0,
  camera: Camera(0.0, 85.0, 90.0),
  find: Find { bearing: 86.2, height: 43.5, radius: 1.0, source: :wegener, is_faint: false },
}

test "a link reads back exactly, and is short enough" (link: Link) {
  expect from_fragment(link.fragment()) == link
  expect "#{link.fragment()}".size <= 300
}

test "a link can have any arc" {
  find = Find { bearing: -180.0, height: 0.0, radius: 2.5, source: each(Arc.all), is_faint: true }
  link = Link { ..wegener, find }
  expect from_fragment(link.fragment()) == link and "#{link.fragment()}".size <= 300
}

// People have bookmarked links like this one, so it must go on meaning what it does.
test "an old link still opens" {
  bookmark = "sky=050303010000000100000000000034400000000000002ec000000000000000000000000000405540"
    + "0000000000805640cdcccccccc8c55400000000000c04540000000000000f03f00776567656e6572a5ae1389"
  expect from_fragment(bookmark) == wegener
}

test "a link that has lost its end, gained one or been mistyped isn't read" (link: Link) {
  whole = link.fragment()
  expect from_fragment("{whole}.") is none and from_fragment("{whole}00") is none
  for at in 0..whole.size {
    slip = if whole[at] == '1' { "2" } else { "1" }
    expect from_fragment(whole[..at]) is none
    expect from_fragment("{whole[..at]}{slip}{whole[at + 1..]}") is none
  }
}

// Changes some bytes of a link, as only someone who also mends its checksum could.
fn forged(at: Int, patch: [u8]) -> Text {
  sealed = codec.from_hex(wegener.fragment()[prefix.size..]) else panic("it isn't hex")
  var bytes = concat([sealed[..at], patch, sealed[at + patch.size..sealed.size - 4]])
  bytes.put_le32(crc.crc32(0, bytes))
  "{prefix}{codec.hex(bytes)}"
}

test "a link isn't read if any of its parts is out of range" {
  expect from_fragment(forged(0, [10]))?.weather.amount(:tumbling) == 10
  for (at, byte) in [(0, u8(11)), (6, 255), (7, 0), (7, 9), (72, 2), (73, 'x'), (73, 255)] {
    expect from_fragment(forged(at, [byte])) is none
  }

  for (at, number) in [(8, 0.5), (24, 181.0), (32, 91.0), (40, 11.0), (56, 91.0), (64, 2.6)] {
    expect from_fragment(forged(at, number.bits().le_bytes())) is none
  }

  for at in 8..72 by 8 {
    for number in [F64.nan(), F64.infinity()] {
      expect from_fragment(forged(at, number.bits().le_bytes())) is none
    }
  }
}
