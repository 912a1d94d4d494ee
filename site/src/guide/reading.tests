import ../light/strand { barely_plain }
import ../light/vector { toward }

const dog = barely_plain(:plates, [3, 5])

const reading = Reading {
  weather: Weather(20.0, [(:plates, 3)]),
  spot: Spot { direction: toward(25.0, 20.0), radius: 1.0 },
  strands: [dog],
  rays: 60_000,
}

test "a reading is in doubt while it has too few rays, until the sky has 3 million" {
  expect not reading.is_in_doubt()
  sparse = Reading {
    ..reading,
    strands: if each(false, true) { [] } else { [Strand { ..dog, rays: 39 }] },
  }

  expect Reading { ..sparse, rays: 2_999_999 }.is_in_doubt()
  expect not Reading { ..sparse, rays: 3_000_000 }.is_in_doubt()
}

test "a selection's state follows its rows, and how far the lone light has been sought" {
  (shown, dogs, halo) = (reading.selection(), Filter.source(:sun_dog), Filter.source(:halo_22))
  expect Selection { weather: reading.weather, spot: reading.spot }.state(dogs) == :unread
  expect Selection { ..shown, strands: [] }.state(dogs) == :empty
  expect Selection { ..shown, chosen: 0 }.state(dogs) == :chosen and shown.state(none) == :unchosen
  searches = [59_999, 60_000, 20_000_000].map(searched => Selection { ..shown, searched })
  expect searches.map(it => it.state(dogs)) == [:catching_up, :lacks_ray, :absent]
  expect searches.map(it => it.state(halo)) == [:lacks_row, :lacks_row, :absent]
}
