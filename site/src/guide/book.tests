import ../light/strand { barely_plain }

fn sighting_of(strand: Strand) -> Sighting {
  Sighting { weather: Weather(20.0, [(:plates, 3)]), strand }
}

test "the book takes a named arc once, and nothing else" {
  var book = Book()
  dog = barely_plain(:plates, [3, 5])
  expect not book.add(sighting_of(Strand { ..dog, share: 0.1 }))
  expect not book.add(sighting_of(barely_plain(:plates, [3, 6])))
  expect book.add(sighting_of(dog))
  expect not book.add(sighting_of(Strand { ..dog, share: 0.9 }))
  expect book.pages.keys() == [:sun_dog] and book.pages.get(:sun_dog) == sighting_of(dog)
}

test "a saved book reads back, unless a name in it has been changed" {
  var book = Book()
  _ = book.add(sighting_of(barely_plain(:plates, [3, 5])))
  saved = json.encode(book)
  expect json.try_decode<Book>(saved) == book
  expect json.try_decode<Book>(saved.replace("sun_dog", "kern")) is none
}
