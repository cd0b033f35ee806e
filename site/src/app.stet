import icons { Icon }
import site
import ./experiments_view { ExperimentsView }
import ./gauges { Gauges }
import ./mirror_view { MirrorView }
import ./sky_view { SkyView }
import ./telescope
import ./toolbar { Toolbar }

const config = site.Config { base: "./", wasm: ["site/src/camera"] }

view Page() {
  <main class="dark">
    <header class="masthead">
      <hgroup>
        <h1>"Eighteen Trembling Mirrors"</h1>
        <p>"Nobody is allowed to touch a telescope’s mirror. This one is built for it."</p>
      </hgroup>
      <div class="row">
        <button class="ghost" on.click={telescope.start_over()}>
          <Icon name={icons.rotate_ccw}/><span class="wordy">"Start over"</span>
        </button>
      </div>
    </header>
    <div class="stage">
      <MirrorView/>
      <SkyView/>
      <Toolbar/>
      <Gauges/>
    </div>
    <ExperimentsView/>
  </main>
}
