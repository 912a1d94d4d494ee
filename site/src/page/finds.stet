// The viewer's field book, which is kept in her browser.
import storage
import ../guide/book { Book, Sighting }

live saved = storage.slot("field-book", Book(), from_text: text => book.from_text(text))

pub live pages = @saved.value.pages
pub live has_warning = @saved.value.has_warning

// Returns true if it's of an arc that's new to the book.
pub fn record(sighting: Sighting) -> Bool { @saved.change(it => it.add(sighting)) }

pub fn erase() { @saved.set(Book()) }
pub fn dismiss_warning() { @saved.change(it => it.dismiss_warning()) }
