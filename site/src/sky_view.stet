// The view of the star.
import browser
import icons { Icon }
import ./beams { Beam }
import ./camera { Lens }
import ./settings
import ./telescope
import ./touch

// The arrow stands this far from the middle, in percent of the picture's width.
const arrow_reach = 44.0

// A browser may wipe a canvas when it resets its graphics, and needn't say so. So even a star at
// rest is painted again, after this many milliseconds.
const repaint_after = 1000.0

live percent_per_tilt = 100.0 * settings.lens.pixels_per_tilt / F64(camera.size)

// `children` goes at the end of the row of buttons under the star.
pub view SkyView(children: view()) {
  <div id="sky" class="sky">
    <Film key={settings.lens} lens={settings.lens}/>
    for beam in telescope.beams key beam.place {
      <Marker beam={beam}/>
      if touch.being_tuned == beam.place { <ChosenSpot beam={beam}/> }
    }
  </div>
  <div class="sky-options">
    <Toggle is_on={settings.shows_names} on.click={settings.toggle_names()}>
      <Icon name={icons.tag}/>"Names"
    </Toggle>
    <Toggle is_on={settings.lens == :close} on.click={settings.toggle_lens()}>
      <Icon name={icons.zoom_in}/>"Close-up"
    </Toggle>
    <Toggle is_on={settings.is_slow} on.click={settings.toggle_slow()}>
      <Icon name={icons.snail}/>"Slow"
    </Toggle>
    children()
  </div>
}

view Toggle(is_on: Bool, children: view(), ...button) {
  <button class="ghost small" aria-pressed={is_on} ...>children()</button>
}

view Film(lens: Lens) {
  <canvas
    width={camera.size}
    height={camera.size}
    role="img"
    aria-label="The star, as the mirror shows it"
    on.mount={await film(element, lens)}
  ></canvas>
}

fn film(canvas: HTMLCanvasElement, lens: Lens) {
  pen = canvas.get_context("2d", alpha: false) else return
  tables = camera.new_camera(lens)
  var shown: List<Beam>? = none, shown_at = 0.0, now = 0.0
  loop {
    if shown != telescope.beams or now - shown_at >= repaint_after {
      shown = telescope.beams
      shown_at = now
      pen.put_image_data(ImageData(camera.expose(tables, telescope.beams), camera.size), 0, 0)
    }

    now = await Window.next_frame()
  }
}

// Shows whose spot this is. The crowd in the middle isn't marked, since that would hide the star.
view Marker(beam: Beam) {
  live is_in_hand = touch.in_hand.has(beam.place)
  live is_apart = beam.pose.tilt.length() > 1.0

  if @is_apart and (@is_in_hand or settings.shows_names) {
    <span
      class="marker"
      class.in-hand={@is_in_hand}
      style.left="{50.0 + beam.pose.tilt.x * @percent_per_tilt}%"
      style.top="{50.0 + beam.pose.tilt.y * @percent_per_tilt}%"
      style.width="{2.3 * @percent_per_tilt}%"
    >
      {beam.place.label}
    </span>
  }
}

// The ring is hollow, and lies in the dark gap round a spot, so the star shows through it.
view ChosenSpot(beam: Beam) {
  live spot = beam.pose.tilt * @percent_per_tilt
  live reach = max(@spot.x.abs(), @spot.y.abs())

  if @reach <= 50.0 {
    <span
      class="spot-ring"
      role="img"
      aria-label="{beam.place.label}’s spot"
      style.left="{50.0 + @spot.x}%"
      style.top="{50.0 + @spot.y}%"
      style.width="{2.3 * @percent_per_tilt}%"
    ></span>
  } else {
    <span
      class="spot-arrow"
      role="img"
      aria-label="An arrow to {beam.place.label}’s spot, which is outside the picture"
      style.left="{50.0 + @spot.x * arrow_reach / @reach}%"
      style.top="{50.0 + @spot.y * arrow_reach / @reach}%"
      style.rotate="{@spot.y.atan2(@spot.x)}rad"
    ></span>
  }
}
