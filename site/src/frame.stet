// How the frame sways when it's shaken. That's only for show, since the hub and the segments sway
// together and the sensors can't tell.
import ./ticks { Tick }
import ./vector { Vector }

const stiffness = 520.0
const friction = 7.0
const widest_sway = 0.16

pub type Frame { pub readonly offset: Vector = Vector {}, speed: Vector = Vector {} }

pub fn Frame.new() -> Frame { Frame {} }

pub fn Frame.shove(edit self, push: Vector) { @speed += push * 5.0 }

pub fn Frame.tick(edit self, seconds: Tick) {
  @speed -= (@offset * stiffness + @speed * friction) * seconds
  @offset = (@offset + @speed * seconds).limited_to(widest_sway)
}

test "a shoved frame sways a little, and settles" {
  var frame = Frame(), farthest = 0.0
  frame.shove(Vector { x: 50.0 })
  for _ in 0..360 {
    frame.tick(ticks.longest_tick)
    farthest = max(farthest, frame.offset.length())
  }

  expect farthest.is_near(widest_sway, 1e-9) and frame.offset.length() < 0.001
}
