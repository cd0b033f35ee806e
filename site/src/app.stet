import site
import ./sky_view { SkyView }
import ./telescope

const config = site.Config { base: "./", wasm: ["site/src/camera"] }

view Page() {
  <main class="dark">
    <h1>"Eighteen Trembling Mirrors"</h1>
    <SkyView/>
    <button class="primary" on.click={telescope.shake()}>"Shake the frame"</button>
  </main>
}
