// The viewer's field book, which is kept in her browser.
import calls { CallError }
import notices
import storage
import ../guide/book { Sighting }
import ../guide/shelf { Entry, Shelf, is_on_shelf, shelf_name }

const unsaved_notice = "Your changes couldn't be saved on this device."

var saved = stored_texts()

// What the browser had no room for stays in this tab, and is tried again at the next save.
var unsaved = Map<Text, Text>()

live known = Shelf { texts: Map.of_pairs(@saved.into_list() + @unsaved.into_list()) }
live whole = @known.book()

// Nothing reads this. A watch is a helper, so it listens for as long as a live line holds it.
live other_tabs = storage.watch(shelf_name, on.outside_change: read_again())

pub live pages = @whole.pages
pub live has_warning = @known.must_warn_of(@whole)

// Returns true if it's of an arc that's new to the book.
pub fn record(sighting: Sighting) -> Bool {
  read_again()
  save(@known.entry_for(sighting) else return false)
  true
}

pub fn dismiss_warning() { save(@known.dismissal()) }

pub fn erase() {
  for key, _ in stored_texts() { _ = Storage.set(:local, key, none) }
  (@saved, @unsaved) = (stored_texts(), Map())
}

fn save(entry: Entry) {
  @unsaved[entry.name] = entry.text
  @unsaved.retain((key, text) => not Storage.set(:local, key, text))
  @saved = stored_texts()
  for notice in notices.all {
    if notice.text == unsaved_notice { notice.choose(:dismiss) }
  }

  if not @unsaved.is_empty() { report_unsaved() }
}

// A page can't post one of Stet's notices itself, but an action's uncaught CallError is shown as
// one, until the next press of a button. It's an action so that its caller goes on.
action report_unsaved() { fail CallError { kind: :failed, message: unsaved_notice } }

fn read_again() {
  latest = stored_texts()

  // Only erasing takes a key away.
  was_erased = @saved.any((key, _) => not latest.has(key))
  @unsaved.retain((key, _) => not was_erased and not latest.has(key))
  @saved = latest
}

fn stored_texts() -> Map<Text, Text> {
  var texts = Map<Text, Text>()
  for key in Storage.keys(:local) {
    if is_on_shelf(key) and Storage.get(:local, key) is some(text) { texts[key] = text }
  }

  texts
}
