// How the frame sways when it's shaken. That's only for show, since the hub and the segments sway
// together and the sensors can't tell.
import ./segment { tick_seconds }
import ./vector { Vector }

const stiffness = 520.0
const friction = 7.0
const widest_sway = 0.16

pub type Frame { pub readonly offset: Vector = Vector {}, speed: Vector = Vector {} }

pub fn Frame.new() -> Frame { Frame {} }

pub fn Frame.shove(edit self, push: Vector) { @speed += push * 5.0 }

pub fn Frame.tick(edit self) {
  @speed -= (@offset * stiffness + @speed * friction) * tick_seconds
  @offset = (@offset + @speed * tick_seconds).limited_to(widest_sway)
}

test "a shoved frame sways a little, and settles" {
  var frame = Frame(), farthest = 0.0
  frame.shove(Vector { x: 50.0 })
  for _ in 0..360 {
    frame.tick()
    farthest = max(farthest, frame.offset.length())
  }

  expect farthest.is_near(widest_sway, 1e-9) and frame.offset.length() < 0.001
}
