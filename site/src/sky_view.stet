// The view of the star.
import browser
import icons { Icon }
import ./beams { Beam }
import ./camera
import ./settings
import ./telescope

pub view SkyView() {
  <div id="sky" class="sky">
    <canvas
      width={camera.size}
      height={camera.size}
      role="img"
      aria-label="The star, as the mirror shows it"
      on.mount={await film(element)}
    ></canvas>
    <div class="sky-options">
      <button class="ghost small" aria-pressed={settings.is_slow} on.click={settings.toggle_slow()}>
        <Icon name={icons.snail}/>"Slow"
      </button>
    </div>
  </div>
}

fn film(canvas: HTMLCanvasElement) {
  pen = canvas.get_context("2d", alpha: false) else return
  sensor = camera.new_camera()
  var shown: List<Beam>? = none
  loop {
    if shown != telescope.beams {
      shown = telescope.beams
      pixels = camera.expose(sensor, telescope.beams)
      pen.put_image_data(ImageData(pixels, camera.size), 0, 0)
    }

    _ = await Window.next_frame()
  }
}
