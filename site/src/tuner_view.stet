// The controls and the readings that come with Tune.
import ./nudges { Stride, Way }
import ./readout { Readout }
import ./telescope
import ./tuner

pub view Nudges() {
  // On a phone, the page may have been scrolled to reach Tune.
  <div
    class="nudges"
    role="group"
    aria-label="Nudge {tuner.chosen.label}"
    on.mount={Window.scroll_into_view("sky")}
  >
    for way in Way.all {
      <button on.click={tuner.nudge(way)}>{way.label}</button>
    }
    <div class="segmented" role="group" aria-label="Size of a nudge">
      for stride in Stride.all {
        <button
          title="{stride.nanometers} nm"
          aria-pressed={tuner.stride == stride}
          on.click={tuner.set_stride(stride)}
        >
          {stride.label}
        </button>
      }
    </div>
  </div>
}

pub view Readings() {
  live readout = Readout.of(telescope.mirror, tuner.chosen)

  <section class="readings" aria-label="Readings">
    <div class="tilt">
      <h2><strong>{tuner.chosen.label}</strong>" tilt, nm"</h2>
      <p>{@readout.sideways()}</p>
      <p>{@readout.up_or_down()}</p>
    </div>
    <div class="edges">
      <h2>"Height above, nm"</h2>
      <dl>
        for edge in @readout.edges {
          <div><dt>{edge.neighbor.label()}</dt><dd>{edge.signed_height()}</dd></div>
        }
      </dl>
    </div>
  </section>
}
