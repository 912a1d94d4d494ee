import ../light/strand { barely_plain }

pub fn sighting_of(strand: Strand) -> Sighting {
  Sighting { weather: Weather(20.0, [(:plates, 3)]), strand }
}

test "the book takes a named arc once, and nothing else" {
  var book = Book()
  dog = barely_plain(:plates, [3, 5])
  expect not book.add(sighting_of(Strand { ..dog, share: 0.1 }))
  expect not book.add(sighting_of(barely_plain(:plates, [3, 6])))
  expect book.add(sighting_of(dog))
  expect not book.add(sighting_of(Strand { ..dog, share: 0.9 }))
  expect book.pages.keys() == [:sun_dog] and book.pages.get(:sun_dog) == sighting_of(dog)
}
