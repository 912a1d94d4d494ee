// The viewer's record of the arcs that she has found, as it is in memory. It's never saved whole:
// shelf.stet binds it afresh from what's under each of the browser's keys.
import json { Json, RawJson }
import ../dome/spot { Spot }
import ../light/arcs { Arc }
import ../light/strand { Strand }
import ../light/weather { Weather }

// `spot` is where the strand was read. An older page has none.
pub data Sighting { weather: Weather, strand: Strand, spot: Spot? = none }
pub Sighting is Json { spot as "place" }

// A saved page that can't go in the book is set aside as it was written, since a later correction
// may let it back in. `needs_warning` says that this happened, and the shelf knows whether the
// viewer has been told.
pub type Book {
  pub readonly pages: Map<Arc, Sighting> = Map(),
  pub readonly set_aside: List<RawJson> = [],
  pub readonly needs_warning: Bool = false,
}
  // Each page holds the light that earned its name.
  claim every arc, sighting in @pages { sighting.strand.verdict() == :named(arc) }

pub fn Book.new() -> Book { Book {} }

// Returns true if the sighting is of an arc that's new to the book.
pub fn Book.add(edit self, sighting: Sighting) -> Bool {
  claim if sighting.strand.verdict() is :named(arc) { @pages.has(arc) }
  claim result == (sighting.strand.verdict() is :named(arc) and not (old @pages).has(arc))
  claim @pages.size == old @pages.size + Int(result)
  claim if result and sighting.strand.verdict() is :named(arc) {
    identical(@pages.get(arc), some(sighting))
  }

  // A first sighting is never lost or replaced.
  claim every arc, _ in old @pages { identical(@pages.get(arc), (old @pages).get(arc)) }
  claim identical(@set_aside, old @set_aside) and @needs_warning == old @needs_warning

  :named(arc) = sighting.strand.verdict() else return false
  if @pages.has(arc) { return false }
  @pages[arc] = sighting
  true
}

pub fn Book.put_aside(edit self, page: RawJson) { @set_aside.push(page) }
pub fn Book.call_for_warning(edit self) { @needs_warning = true }

// One book with all that's in these. If several have an arc, it has the first one's page.
pub fn bound(books: [Book]) -> Book {
  claim every part in books { result.covers(part) }
  claim result.needs_warning == books.any(part => part.needs_warning)

  // No page is made up.
  claim every arc, sighting in result.pages {
    any part in books { identical(part.pages.get(arc), some(sighting)) }
  }

  var whole = Book()
  for part in books {
    for _, sighting in part.pages { _ = whole.add(sighting) }
    whole.set_aside += part.set_aside
    whole.needs_warning = whole.needs_warning or part.needs_warning
  }

  whole
}

pub spec fn Book.covers(self, part: Book) -> Bool {
  (every arc, _ in part.pages { @pages.has(arc) })
    and every page in part.set_aside { @set_aside.has(page) }
}
