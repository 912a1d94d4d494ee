import site
import ./page/compass { Compass }
import ./page/dock { Dock }
import ./page/stage { Stage }

const config = site.Config { base: "./", wasm: ["site/src/dome/sky", "site/src/scene/painter"] }

view Page() {
  <main class="dark">
    <Stage/>
    <Compass/>
    <Dock/>
  </main>
}
