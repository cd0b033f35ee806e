// The figures under the star.
import runs
import ./challenge { shown_sharpness, shown_step }
import ./layout { Place, segment_count }
import ./report { Report }
import ./telescope

pub view Gauges() {
  var report = Report.of(telescope.mirror, telescope.beams)
  live motors_on = Place.all.count(place => telescope.mirror.at(place).is_motor_on)

  // Figures that changed with every frame would be a blur.
  task refresh {
    loop {
      await sleep(150ms)
      @report = Report.of(telescope.mirror, telescope.beams)
    }
  }

  <div class="gauges">
    <dl>
      <Gauge name="Sharpness" share={@report.sharpness else 0.0}>
        if @report.sharpness is some(share) { "{shown_sharpness(share)}%" } else { "–" }
      </Gauge>
      <Gauge name="Largest step" share={@report.largest_step / 3000.0}>
        "{shown_step(@report.largest_step).with_commas()} nm"
      </Gauge>
      <Count name="Beams" count={telescope.beams.size}/>
      <Count name="Motors on" count={@motors_on}/>
    </dl>
    <p class="hint">
      <span role="status">{@report.condition.sentence()}</span>
      if @report.condition is :stranded(_) { <SwitchOn/> }
    </p>
  </div>
}

pub view SwitchOn() {
  // Gauges may sleep, but this part of it can switch motors, so it may not.
  claim never uses runs.sleep

  <button class="link" on.click={telescope.switch_all_motors(true)}>"Switch on"</button>
}

view Count(name: Str, count: Int) {
  <Gauge name={name} share={F64(count) / F64(segment_count)}>"{count} of {segment_count}"</Gauge>
}

// `share` is how much of the bar under the figure is filled.
view Gauge(name: Str, share: F64, children: view()) {
  <div class="gauge" style.--filled="{(min(share, 1.0) * 100.0).round()}%">
    <dt>{name}</dt>
    <dd>children()</dd>
  </div>
}
