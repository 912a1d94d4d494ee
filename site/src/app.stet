import site
import widgets/dialog
import widgets/tooltips
import ./dome/film { Film }
import ./dome/sky { Sky }
import ./dome/solo { Solo }
import ./page/alone
import ./page/book_view
import ./page/caption_view { Caption }
import ./page/compass { Compass }
import ./page/copy_link { BrowserCopier, Copier }
import ./page/dock { Dock }
import ./page/field_book
import ./page/inspector { Inspector }
import ./page/masthead { Masthead }
import ./page/selection
import ./page/stage { Stage }

const config = site.Config {
  base: "./",
  wasm: ["site/src/dome/sky", "site/src/dome/solo", "site/src/scene/painter"],
}

with Copier = BrowserCopier {}

// Only a traced ray puts light on the film.
claim never uses Film.expose except [Sky.receive, Solo.receive]

// The field book is erased only after asking.
claim never uses field_book.erase except [book_view.ask_to_erase]

// Nothing else writes to the storage that tabs share.
claim never uses Storage.set except [field_book.save, field_book.erase]

view Page() {
  <main class="dark" on.keydown.escape={selection.clear()}>
    <Stage/>
    <Masthead/>
    <Compass/>
    <Dock/>
    if selection.current is some(shown) { <Inspector shown={shown}/> }
    if alone.showing is some(showing) { <Caption showing={showing}/> }
    <dialog.ConfirmDialog/>
    <tooltips.Tooltips/>
  </main>
}
