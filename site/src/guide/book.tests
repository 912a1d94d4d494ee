import ../light/strand { barely_plain }

fn sighting_of(strand: Strand) -> Sighting {
  Sighting { weather: Weather(20.0, [(:plates, 3)]), strand }
}

test "the book takes a named arc once, and nothing else" {
  var book = Book()
  dog = barely_plain(:plates, [3, 5])
  expect not book.add(sighting_of(Strand { ..dog, share: 0.1 }))
  expect not book.add(sighting_of(barely_plain(:plates, [3, 6])))
  expect book.add(sighting_of(dog))
  expect not book.add(sighting_of(Strand { ..dog, share: 0.9 }))
  expect book.pages.keys() == [:sun_dog] and book.pages.get(:sun_dog) == sighting_of(dog)
}

test "a saved book reads back, unless a name in it has been changed" {
  var book = Book()
  _ = book.add(sighting_of(barely_plain(:plates, [3, 5])))
  saved = json.encode(book)
  expect json.try_decode<Book>(saved) == book
  expect json.try_decode<Book>(saved.replace("sun_dog", "kern")) is none
}

fn three_finds() -> Book {
  var book = Book()
  _ = book.add(sighting_of(barely_plain(:plates, [3, 5])))
  _ = book.add(sighting_of(Strand { ..barely_plain(:tumbling, [4, 6]), rays: 41 }))
  _ = book.add(sighting_of(barely_plain(:rain, [0, 0, 0])))
  book
}

test "a sound book opens as it was saved, with no warning" {
  book = each(Book(), three_finds())
  expect from_text(json.encode(book)) == book
}

test "a spoiled page is set aside with a warning, and the others stay" {
  (sound, spoiled) = each(
    (`"halo_22"`, `"kern"`),
    (`"halo_22"`, `"sun_dog"`),
    (`"halo_22"`, `"primary_bow"`),
    (`"halo_22"`, `"tricker"`),
    (`"rays":41`, `"rays":39`),
    (`"rays":41`, `"rays":null`),
    (`"face":6`, `"face":7`),
    (`"face":6`, `"face":99`),
  )
  book = from_text(json.encode(three_finds()).replace(sound, spoiled))
  expect book.pages.keys() == [:sun_dog, :primary_bow] and book.has_warning
  expect book.pages.all((arc, sighting) => three_finds().pages.get(arc) == sighting)
  expect book.set_aside.size == 1 and book.set_aside[0].text().contains(spoiled)
  expect from_text(json.encode(book)) == book
}

// Its 22° halo is a ray short, as it would be if what counts as faint had been changed.
fn warned_book() -> Book {
  var book = from_text(json.encode(three_finds()).replace(`"rays":41`, `"rays":39`))
  book.dismiss_warning()
  book
}

test "a page that's set aside is warned of once, and comes back if it earns its name again" {
  saved = json.encode(warned_book())
  expect not from_text(saved).has_warning and from_text(saved).set_aside.size == 1
  expect from_text(saved.replace(`"rays":39`, `"rays":41`)) == three_finds()
}

test "an arc that was set aside can be found again, and its old page doesn't replace the new" {
  var book = warned_book()
  again = sighting_of(barely_plain(:tumbling, [3, 5]))
  expect book.add(again)
  later = from_text(json.encode(book).replace(`"rays":39`, `"rays":41`))
  expect later.pages.get(:halo_22) == again and later.set_aside.size == 1 and not later.has_warning
}

test "text that isn't a book is set aside whole, with a warning" {
  text = each("", "[]", `{"pagez":[]}`, `{"pages":3}`, `{"pages":[["sun_d`)
  book = from_text(json.encode(from_text(text)))
  expect book.pages.is_empty() and book.has_warning
  expect book.set_aside.map(page => page.decode<Text>()) == [text]
}

test "a book that the first version of the page saved still opens" {
  saved = `{"pages":[["sun_dog",{"weather":{"sun_height":20,"amounts":[5,3,3,1,0,0,0],"wobble":1},`
    + `"strand":{"ray":{"cloud":"plates","wavelength":420,`
    + `"pose":{"x":{"x":-0.67,"y":-0.74,"z":0.02},"y":{"x":-0.74,"y":0.67,"z":-0.01},`
    + `"z":{"x":0.01,"y":0.02,"z":1}},"arriving":{"x":0,"y":-0.94,"z":-0.34},"steps":[`
    + `{"face":6,"point":{"x":-0.87,"y":-0.31,"z":0.22},`
    + `"leaving":{"x":0.93,"y":0.08,"z":-0.37},"strength":0.03},`
    + `{"face":8,"point":{"x":0.17,"y":-0.9,"z":-0.12},`
    + `"leaving":{"x":-0.4,"y":-0.85,"z":-0.34},"strength":0.88}]},`
    + `"rays":10478,"brightness":134.04,"share":0.94}}]]}`
  expect from_text(saved).pages.keys() == [:sun_dog] and not from_text(saved).has_warning
}
