// The viewer's field book, which is kept in her browser.
import storage
import widgets/toasts
import ../guide/book { Book, Sighting }
import ../light/arcs { Arc }

live saved = storage.slot("field-book", Book())

pub live pages = @saved.value.pages

pub fn record(sighting: Sighting) {
  :named(arc) = sighting.strand.verdict() else return
  if not @saved.change(it => it.add(sighting)) { return }
  toasts.show("New in your field book: {arc.title}", kind: :success)
  if @pages.size == Arc.all.size {
    toasts.show("That was the last one. Now go and look up!", kind: :success)
  }
}

pub fn erase() { @saved.set(Book()) }
