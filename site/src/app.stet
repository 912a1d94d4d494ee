import site
import ./page/canvas { SkyCanvas }

const config = site.Config { base: "./", wasm: ["site/src/dome/sky", "site/src/scene/painter"] }

view Page() {
  <main class="dark">
    <SkyCanvas/>
  </main>
}
