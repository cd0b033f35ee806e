// The view of the mirror.
import browser
import ./layout { Place, corner_radius }
import ./mirror_picture { span }
import ./telescope
import ./touch
import ./vector { Vector }

pub view MirrorView() {
  live sway = telescope.frame.offset * (100.0 / span)

  <div
    class="mirror"
    class.can-shake={touch.tool == :flick}
    role="group"
    aria-label="The mirror"
    on.pointerdown={
      if event.button == 0 { touch.press(event.id, point_of(event), on_screen(event)) }
    }
    on.pointermove={
      if not event.touch { touch.hover(point_of(event)) }
      touch.move(event.id, point_of(event), on_screen(event))
    }
    on.pointerleave={touch.hover(none)}
    on.pointerup={touch.lift(event.id)}
    on.pointercancel={touch.cancel(event.id)}
  >
    <canvas
      width={mirror_picture.size}
      height={mirror_picture.size}
      role="img"
      aria-label="Eighteen gold hexagons in a round frame"
      style.translate="{@sway.x.round_to(2)}% {@sway.y.round_to(2)}%"
      on.mount={await paint(element)}
    ></canvas>
    for place in Place.all { <SegmentButton place={place}/> }
  </div>
}

// An unseen button lies over each hexagon, for the keyboard and for screen readers. A pointer's
// presses are heard by the whole mirror, so only a click that came from no pointer counts here.
pub view SegmentButton(place: Place) {
  live cover = if telescope.covered.has(place) { ", covered" } else { "" }
  live motor = if telescope.mirror.at(place).is_motor_on { "" } else { ", motor off" }
  live stack = if telescope.to_stack.has(place) { ", to stack" } else { "" }
  live choice = if touch.being_tuned == place { ", chosen" } else { "" }

  <button
    id="segment-{place.label}"
    class="plain segment"
    data-place={place.label}
    aria-label="Segment {place.label}{@cover}{@motor}{@stack}{@choice}"
    style.left="{50.0 + 100.0 * place.center().x / span}%"
    style.top="{50.0 + 100.0 * place.center().y / span}%"
    style.width="{200.0 * corner_radius / span}%"
    style.height="{100.0 / span}%"
    on.click={if event.click_count == 0 { touch.tap(place, Vector {}) }}
    on.keydown={
      if event.shift and arrow_of(event.key) is some(direction) {
        event.prevent_default()
        touch.steer(place, direction)
      }
    }
    on.keyup={if not event.shift { touch.lift(touch.keyboard) }}
    on.blur={touch.cancel(touch.keyboard)}
  ></button>
}

table arrow_of(key: Str) -> Vector? {
  "ArrowLeft"  => Vector { x: -1.0 }
  "ArrowRight" => Vector { x: 1.0 }
  "ArrowUp"    => Vector { y: -1.0 }
  "ArrowDown"  => Vector { y: 1.0 }
  else         => none
}

fn point_of(event: PointerEvent) -> Vector {
  Vector { x: event.x / event.width - 0.5, y: event.y / event.height - 0.5 } * span
}

fn on_screen(event: PointerEvent) -> Vector { Vector { x: event.client_x, y: event.client_y } }

fn paint(canvas: HTMLCanvasElement) {
  // This runs with no player, so it may not act as a hand, though the rest of MirrorView may.
  claim never uses touch.press
  claim never uses touch.move
  claim never uses touch.lift

  pen = canvas.get_context("2d") else return
  loop {
    mirror_picture.draw(
      pen, telescope.mirror, telescope.covered, telescope.to_stack, touch.being_tuned,
    )
    _ = await Window.next_frame()
  }
}
