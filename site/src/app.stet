import site
import widgets/dialog
import widgets/tooltips
import ./page/compass { Compass }
import ./page/dock { Dock }
import ./page/inspector { Inspector }
import ./page/masthead { Masthead }
import ./page/selection
import ./page/stage { Stage }

const config = site.Config { base: "./", wasm: ["site/src/dome/sky", "site/src/scene/painter"] }

view Page() {
  <main class="dark" on.keydown.escape={selection.clear()}>
    <Stage/>
    <Masthead/>
    <Compass/>
    <Dock/>
    if selection.current is some(shown) { <Inspector shown={shown}/> }
    <dialog.ConfirmDialog/>
    <tooltips.Tooltips/>
  </main>
}
