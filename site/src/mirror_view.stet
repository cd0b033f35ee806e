// The view of the mirror.
import browser
import ./mirror_picture
import ./telescope

pub view MirrorView() {
  <div class="mirror">
    <canvas
      width={mirror_picture.size}
      height={mirror_picture.size}
      role="img"
      aria-label="Eighteen gold hexagons in a round frame"
      on.mount={await paint(element)}
    ></canvas>
  </div>
}

fn paint(canvas: HTMLCanvasElement) {
  pen = canvas.get_context("2d") else return
  loop {
    mirror_picture.draw(pen, telescope.mirror)
    _ = await Window.next_frame()
  }
}
