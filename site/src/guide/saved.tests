import ../light/strand { Strand, barely_plain }
import ./book { sighting_of }

test "a saved page reads back, unless its name has been changed" {
  dog = sighting_of(barely_plain(:plates, [3, 5]))
  text = to_text(:sun_dog, dog)
  expect text
    == `{"pages":[["sun_dog",` + json.encode(dog) + `]],"set_aside":[],"has_warning":false}`
  expect from_text(text).pages.into_list() == [(:sun_dog, dog)]
    and not from_text(text).needs_warning
  expect json.try_decode<SavedPage>(text.replace("sun_dog", "kern")) is none
  renamed = from_text(text.replace("sun_dog", "kern"))
  expect renamed.pages.is_empty() and renamed.set_aside.size == 1 and renamed.needs_warning
}

// What the page wrote while it saved the book whole. It saved the book again when the viewer
// dismissed a warning, which is what `is_dismissed` stands for.
fn older_text(book: Book, is_dismissed: Bool = false) -> Text {
  pages = book.pages.map((arc, sighting) => json.encode_raw((arc, sighting)))
  has_warning = book.needs_warning and not is_dismissed
  json.encode(Unread { pages, set_aside: book.set_aside, has_warning })
}

fn three_finds() -> Book {
  var book = Book()
  _ = book.add(sighting_of(barely_plain(:plates, [3, 5])))
  _ = book.add(sighting_of(Strand { ..barely_plain(:tumbling, [4, 6]), rays: 41 }))
  _ = book.add(sighting_of(barely_plain(:rain, [0, 0, 0])))
  book
}

test "a sound older book opens as it was saved, with no warning" {
  book = each(Book(), three_finds())
  expect from_text(older_text(book)) == book
}

test "a spoiled page is set aside with a warning, and the others stay" {
  (sound, spoiled) = each(
    (`"halo_22"`, `"kern"`),
    (`"halo_22"`, `"sun_dog"`),
    (`"halo_22"`, `"primary_bow"`),
    (`"halo_22"`, `"tricker"`),
    (`"rays":41`, `"rays":39`),
    (`"rays":41`, `"rays":null`),
    (`"face":6`, `"face":7`),
    (`"face":6`, `"face":99`),
  )
  book = from_text(older_text(three_finds()).replace(sound, spoiled))
  expect book.pages.keys() == [:sun_dog, :primary_bow] and book.needs_warning
  expect book.pages.all((arc, sighting) => three_finds().pages.get(arc) == sighting)
  expect book.set_aside.size == 1 and book.set_aside[0].text().contains(spoiled)
  expect from_text(older_text(book)) == book
}

// Its 22° halo is a ray short, as it would be if what counts as faint had been changed.
fn book_with_page_aside() -> Book {
  from_text(older_text(three_finds()).replace(`"rays":41`, `"rays":39`))
}

test "an older book's dismissed page isn't warned of again, and comes back if it earns its name" {
  saved = older_text(book_with_page_aside(), is_dismissed: true)
  expect not from_text(saved).needs_warning and from_text(saved).set_aside.size == 1
  expect from_text(saved.replace(`"rays":39`, `"rays":41`)) == three_finds()
}

test "in an older book, a set-aside page doesn't replace the one that was found after it" {
  var book = book_with_page_aside()
  again = sighting_of(barely_plain(:tumbling, [3, 5]))
  expect book.add(again)
  later = from_text(older_text(book, is_dismissed: true).replace(`"rays":39`, `"rays":41`))
  expect later.pages.get(:halo_22) == again
    and later.set_aside.size == 1
    and not later.needs_warning
}

test "text that isn't a book is set aside whole, with a warning" {
  text = each("", "[]", `{"pagez":[]}`, `{"pages":3}`, `{"pages":[["sun_d`)
  book = from_text(older_text(from_text(text)))
  expect book.pages.is_empty() and book.needs_warning
  expect book.set_aside.map(page => page.decode<Text>()) == [text]
}

test "a book that the first version of the page saved still opens" {
  saved = `{"pages":[["sun_dog",{"weather":{"sun_height":20,"amounts":[5,3,3,1,0,0,0],"wobble":1},`
    + `"strand":{"ray":{"cloud":"plates","wavelength":420,`
    + `"pose":{"x":{"x":-0.67,"y":-0.74,"z":0.02},"y":{"x":-0.74,"y":0.67,"z":-0.01},`
    + `"z":{"x":0.01,"y":0.02,"z":1}},"arriving":{"x":0,"y":-0.94,"z":-0.34},"steps":[`
    + `{"face":6,"point":{"x":-0.87,"y":-0.31,"z":0.22},`
    + `"leaving":{"x":0.93,"y":0.08,"z":-0.37},"strength":0.03},`
    + `{"face":8,"point":{"x":0.17,"y":-0.9,"z":-0.12},`
    + `"leaving":{"x":-0.4,"y":-0.85,"z":-0.34},"strength":0.88}]},`
    + `"rays":10478,"brightness":134.04,"share":0.94}}]]}`
  expect from_text(saved).pages.keys() == [:sun_dog] and not from_text(saved).needs_warning
}
