// The viewer's record of the arcs that she has found.
import json { Json, RawJson }
import ../dome/spot { Spot }
import ../light/arcs { Arc }
import ../light/strand { Strand }
import ../light/weather { Weather }

// `spot` is where the strand was read. An older page has none.
pub data Sighting { weather: Weather, strand: Strand, spot: Spot? = none }
pub Sighting is Json { spot as "place" }

// A saved page that can't go in the book is set aside as it was written, since a later correction
// may let it back in. `has_warning` is true until the viewer has seen that this happened.
pub type Book {
  pub readonly pages: Map<Arc, Sighting> = Map(),
  pub readonly set_aside: List<RawJson> = [],
  pub readonly has_warning: Bool = false,
}
  // Each page holds the light that earned its name.
  claim every arc, sighting in @pages { sighting.strand.verdict() == :named(arc) }

pub Book is Json { is_saved = true }

pub fn Book.new() -> Book { Book {} }

// Returns true if the sighting is of an arc that's new to the book.
pub fn Book.add(edit self, sighting: Sighting) -> Bool {
  claim if sighting.strand.verdict() is :named(arc) { @pages.has(arc) }
  claim result == (sighting.strand.verdict() is :named(arc) and not (old @pages).has(arc))
  claim @pages.size == old @pages.size + Int(result)
  claim if result and sighting.strand.verdict() is :named(arc) {
    identical(@pages.get(arc), some(sighting))
  }

  // A first sighting is never lost or replaced.
  claim every arc, _ in old @pages { identical(@pages.get(arc), (old @pages).get(arc)) }
  claim identical(@set_aside, old @set_aside) and @has_warning == old @has_warning

  :named(arc) = sighting.strand.verdict() else return false
  if @pages.has(arc) { return false }
  @pages[arc] = sighting
  true
}

pub fn Book.dismiss_warning(edit self) {
  claim identical(self, Book { ..old self, has_warning: false })

  @has_warning = false
}

// One book with all that's in these. If several have an arc, it has the first one's page.
pub fn bound(books: [Book]) -> Book {
  claim every part in books { result.covers(part) }
  claim result.has_warning == books.any(part => part.has_warning)

  // No page is made up.
  claim every arc, sighting in result.pages {
    any part in books { identical(part.pages.get(arc), some(sighting)) }
  }

  var whole = Book()
  for part in books {
    for _, sighting in part.pages { _ = whole.add(sighting) }
    whole.set_aside += part.set_aside
    whole.has_warning = whole.has_warning or part.has_warning
  }

  whole
}

pub spec fn Book.covers(self, part: Book) -> Bool {
  (every arc, _ in part.pages { @pages.has(arc) })
    and every page in part.set_aside { @set_aside.has(page) }
}

// A Book as it's saved, with its pages still unread, so that one of them can't spoil the others.
data SavedBook { pages: List<RawJson>, set_aside: List<RawJson> = [], has_warning: Bool = false }
SavedBook is Json

pub fn from_text(text: Str) -> Book {
  claim if json.try_decode<SavedBook>(text) is some(saved) { identical(result, reopened(saved)) }

  // Text that isn't a book at all is set aside whole.
  claim if json.try_decode<SavedBook>(text) is none {
    result.has_warning and result.set_aside == [json.encode_raw(Text(text))]
  }

  if json.try_decode<SavedBook>(text) is some(saved) { return reopened(saved) }
  Book { set_aside: [json.encode_raw(Text(text))], has_warning: true }
}

fn reopened(saved: SavedBook) -> Book {
  spec all_pages = saved.pages + saved.set_aside

  // An arc with a sound page is still found, whatever the other pages say.
  claim every page in all_pages {
    if read_page(page) is some((arc, _)) { result.pages.has(arc) }
  }

  // No page is thrown away, and none is made up.
  claim every page in all_pages { result.shows(page) or result.set_aside.has(page) }
  claim result.size() == all_pages.size

  // No page leaves the book without a warning, and only the viewer ends one.
  claim every page in saved.pages { result.shows(page) or result.has_warning }
  claim if saved.has_warning { result.has_warning }

  var book = Book()
  book.put_back(saved.pages)
  book.has_warning = saved.has_warning or not book.set_aside.is_empty()
  book.put_back(saved.set_aside)
  book
}

spec fn Book.shows(self, page: RawJson) -> Bool {
  read_page(page) is some((arc, sighting)) and identical(@pages.get(arc), some(sighting))
}

fn Book.put_back(edit self, loose: [RawJson]) {
  claim every page in loose {
    if read_page(page) is some((arc, _)) { @pages.has(arc) }
  }

  claim every page in loose { @shows(page) or @set_aside.has(page) }
  claim @size() == old @size() + loose.size and @has_all_of(old self)

  for at, page in loose {
    invariant every done in loose[..at] { @shows(done) or @set_aside.has(done) }

    if read_page(page) is some((_, sighting)) and @add(sighting) { continue }
    @set_aside.push(page)
  }
}

spec fn Book.size(self) -> Int { @pages.size + @set_aside.size }

spec fn Book.has_all_of(self, earlier: Book) -> Bool {
  (every arc, sighting in earlier.pages { identical(@pages.get(arc), some(sighting)) })
    and every page in earlier.set_aside { @set_aside.has(page) }
}

// A page is read as a book of its own, so it has to earn the name that it was saved under. If its
// ray now has another name, that won't do, since its rays were counted for the old one.
fn read_page(page: RawJson) -> (Arc, Sighting)? {
  claim if result is some((arc, sighting)) { sighting.strand.verdict() == :named(arc) }

  alone = try json.try_decode<Book>(json.encode(SavedBook { pages: [page] }))
  arc = try alone.pages.keys().first()
  (arc, try alone.pages.get(arc))
}
