import ../dome/sky { Sky }

test "every arc can be found and named on the day that's suggested for it" {
  set_time_limit(5m)
  for weather in distinct_weathers() {
    var sky = Sky(weather), missing = Arc.all.filter(arc => best_weather(arc) == weather)
    for _ in 0..20 {
      sky.gather(100_000)
      found = sky.survey()
      missing.retain(arc => not found.has(arc))
      if missing.is_empty() { break }
    }

    expect missing == []
  }
}

fn distinct_weathers() -> List<Weather> {
  var weathers = List<Weather>()
  for weather in Arc.all.map(best_weather) {
    if not weathers.has(weather) { weathers.push(weather) }
  }

  weathers
}

test "an arc isn't found when the sun is at the wrong height for it" {
  set_time_limit(2m)
  var sky = Sky(Weather(45.0, [(:plates, 8), (:rain, 2)]))
  sky.gather(200_000)
  found = sky.survey()
  expect found.has(:sun_dog)
  expect not found.has(:circumzenithal) and not found.has(:circumhorizontal)
  expect not found.has(:primary_bow) and not found.has(:pillar)
}
