// The text under one of the field book's keys: what's written today, and what can be read.
import json { Json, RawJson }
import ../light/arcs { Arc }
import ./book { Book, Sighting }

// Today's form has just one page. Its other two fields are left from the older form, and are always
// written as they are here.
type SavedPage {
  pages: Map<Arc, Sighting> = Map(),
  set_aside: List<RawJson> = [],
  has_warning: Bool = false,
}
  // A page can be read only if its light earns the name that it was saved under. If its ray now has
  // another name, that won't do, since its rays were counted for the old one.
  claim every arc, sighting in @pages { sighting.strand.verdict() == :named(arc) }

SavedPage is Json { is_saved = true }

pub fn to_text(arc: Arc, sighting: Sighting) -> Text {
  require sighting.strand.verdict() == :named(arc)

  var saved = SavedPage {}
  saved.pages[arc] = sighting
  json.encode(saved)
}

fn read_page(page: RawJson) -> (Arc, Sighting)? {
  claim if result is some((arc, sighting)) { sighting.strand.verdict() == :named(arc) }

  alone = try json.try_decode<SavedPage>(json.encode(Unread { pages: [page] }))
  arc = try alone.pages.keys().first()
  (arc, try alone.pages.get(arc))
}

// Either form, with its pages still unread, so that one of them can't spoil the others. Only an
// older book, which was saved whole, has more than one page or uses the other two fields.
data Unread {
  pages: List<RawJson>,
  // The older page had already set these aside.
  set_aside: List<RawJson> = [],
  // It was showing a warning that the viewer hadn't yet dismissed.
  has_warning: Bool = false,
}

Unread is Json

pub fn from_text(text: Str) -> Book {
  claim if json.try_decode<Unread>(text) is some(saved) { identical(result, reopened(saved)) }

  // Text that isn't a book at all is set aside whole.
  claim if json.try_decode<Unread>(text) is none {
    result.needs_warning and result.set_aside == [json.encode_raw(Text(text))]
  }

  if json.try_decode<Unread>(text) is some(saved) { return reopened(saved) }
  var book = Book()
  book.put_aside(json.encode_raw(Text(text)))
  book.call_for_warning()
  book
}

fn reopened(saved: Unread) -> Book {
  spec all_pages = saved.pages + saved.set_aside

  // An arc with a sound page is still found, whatever the other pages say.
  claim every page in all_pages {
    if read_page(page) is some((arc, _)) { result.pages.has(arc) }
  }

  // No page is thrown away, and none is made up.
  claim every page in all_pages { shows(result, page) or result.set_aside.has(page) }
  claim size_of(result) == all_pages.size

  // No page leaves the book without a warning, and only the viewer ends one.
  claim every page in saved.pages { shows(result, page) or result.needs_warning }
  claim if saved.has_warning { result.needs_warning }

  var book = Book()
  put_back(edit book, saved.pages)
  if saved.has_warning or not book.set_aside.is_empty() { book.call_for_warning() }
  put_back(edit book, saved.set_aside)
  book
}

spec fn shows(book: Book, page: RawJson) -> Bool {
  read_page(page) is some((arc, sighting)) and identical(book.pages.get(arc), some(sighting))
}

fn put_back(edit book: Book, loose: [RawJson]) {
  claim every page in loose {
    if read_page(page) is some((arc, _)) { book.pages.has(arc) }
  }

  claim every page in loose { shows(book, page) or book.set_aside.has(page) }
  claim size_of(book) == size_of(old book) + loose.size and has_all_of(book, old book)

  for at, page in loose {
    invariant every done in loose[..at] { shows(book, done) or book.set_aside.has(done) }

    if read_page(page) is some((_, sighting)) and book.add(sighting) { continue }
    book.put_aside(page)
  }
}

spec fn size_of(book: Book) -> Int { book.pages.size + book.set_aside.size }

spec fn has_all_of(book: Book, earlier: Book) -> Bool {
  (every arc, sighting in earlier.pages { identical(book.pages.get(arc), some(sighting)) })
    and every page in earlier.set_aside { book.set_aside.has(page) }
}
