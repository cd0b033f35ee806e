import site
import ./commands
import ./experiments_view { ExperimentsView }
import ./gauges { Gauges }
import ./masthead { Masthead }
import ./mirror_view { MirrorView }
import ./sky_view { SkyView }
import ./toolbar { Toolbar }

const config = site.Config { base: "./", wasm: ["site/src/camera"] }

view Page() {
  <main class="dark" on.keydown={commands.press(event)}>
    <Masthead/>
    <div class="stage">
      <MirrorView/>
      <SkyView/>
      <Toolbar/>
      <Gauges/>
    </div>
    <ExperimentsView/>
  </main>
}
