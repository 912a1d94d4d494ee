// The viewer's field book, which is kept in her browser.
import storage
import ../guide/book { Book, Sighting }

live saved = storage.slot("field-book", Book())

pub live pages = @saved.value.pages

// Returns true if it's of an arc that's new to the book.
pub fn record(sighting: Sighting) -> Bool { @saved.change(it => it.add(sighting)) }

pub fn erase() { @saved.set(Book()) }
