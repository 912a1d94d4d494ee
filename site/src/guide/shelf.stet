// The field book as the browser keeps it. Tabs can't take turns at their storage, so a saved page
// is never written again. Each goes under a new key, and the viewer sees them all bound together.
import crc
import json { RawJson }
import ../light/arcs { Arc }
import ./book { Book, Sighting }
import ./saved

// Every key begins with this. A page's key goes on to name its arc, as in "field-book/sun_dog/".
pub const shelf_name = "field-book"

// This has a checksum of each set-aside page that the viewer has been warned of. Nothing else
// records that she has pressed OK.
const warned_key = "{shelf_name}-warned"

// An older book was saved whole under this key. It's read and erased, but never written.
const older_key = shelf_name

pub data Shelf { texts: Map<Text, Text> = Map() }
pub data Entry { name: Text, text: Text }

pub fn is_on_shelf(key: Str) -> Bool { holds_pages(key) or key == warned_key }

fn holds_pages(key: Str) -> Bool { key == older_key or key.starts_with("{shelf_name}/") }

pub fn Shelf.book(self) -> Book {
  // Whatever else is on the shelf, each saved arc is in the book, and each set-aside page is kept.
  claim every key, text in @texts {
    if holds_pages(key) { result.covers(saved.from_text(text)) }
  }

  // An arc's latest page is first. An earlier one had been set aside when she found it again.
  keys = @texts.keys().filter(key => holds_pages(key)).sorted().reversed()
  books = keys.map(key => saved.from_text(@texts[key]))
  prove every key, _ in @texts {
    if holds_pages(key) { keys.has(key) }
  }

  whole = book.bound(books)
  prove every key in keys { whole.covers(saved.from_text(@texts[key])) }
  whole
}

// What to save for a sighting, if it's of an arc that's new to the book.
pub fn Shelf.entry_for(self, sighting: Sighting) -> Entry? {
  claim (result is not none)
    == (sighting.strand.verdict() is :named(arc) and not @book().pages.has(arc))

  // It's saved over nothing that this tab knows of, nor over another tab's page for another arc.
  claim if result is some(entry) and sighting.strand.verdict() is :named(arc) {
    not @texts.has(entry.name) and entry.name.starts_with(key_prefix(arc))
  }

  :named(arc) = sighting.strand.verdict() else return none
  if @book().pages.has(arc) { return none }

  // The arc's key may hold a page that's been set aside, which mustn't be saved over. A longer key
  // sorts later, so `book` takes the new page even if the old one earns its name again.
  var name = key_prefix(arc)
  while @texts.has(name) { name += "+" }
  Entry { name, text: saved.to_text(arc, sighting) }
}

fn key_prefix(arc: Arc) -> Text { "{shelf_name}/{arc.name}/" }

// No two arcs' keys can be the same.
claim every arc: Arc {
  every other: Arc {
    arc == other or not key_prefix(arc).starts_with(key_prefix(other))
  }
}

// Whether the viewer has still to be told of what was set aside from this shelf's book.
pub fn Shelf.must_warn_of(self, whole: Book) -> Bool {
  // A warning ends only once she has pressed OK, and for every page that's set aside.
  claim if result { whole.needs_warning }
  claim if whole.needs_warning and not result {
    @warned() is some(seen) and every page in whole.set_aside { seen.has(checksum(page)) }
  }

  has_seen_all = @warned() is some(seen) and whole.set_aside.all(page => seen.has(checksum(page)))
  whole.needs_warning and not has_seen_all
}

// What to save once the viewer has seen the warning.
pub fn Shelf.dismissal(self) -> Entry {
  claim not holds_pages(result.name)

  Entry { name: warned_key, text: json.encode(@book().set_aside.map(checksum)) }
}

fn Shelf.warned(self) -> List<u32>? { json.try_decode<List<u32>>(try @texts.get(warned_key)) }

fn checksum(page: RawJson) -> u32 { crc.crc32(0, page.text()) }
