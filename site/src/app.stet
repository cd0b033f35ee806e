import icons { Icon }
import site
import ./mirror_view { MirrorView }
import ./sky_view { SkyView }
import ./telescope

const config = site.Config { base: "./", wasm: ["site/src/camera"] }

view Page() {
  <main class="dark">
    <header class="masthead">
      <hgroup>
        <h1>"Eighteen Trembling Mirrors"</h1>
        <p>"Nobody is allowed to touch a telescope’s mirror. This one is built for it."</p>
      </hgroup>
    </header>
    <div class="stage">
      <MirrorView/>
      <SkyView/>
      <div class="toolbar">
        <button class="primary" on.click={telescope.shake()}>
          <Icon name={icons.vibrate}/>"Shake the frame"
        </button>
      </div>
    </div>
  </main>
}
