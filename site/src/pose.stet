import ./vector { Vector }

// The light is infrared, of 2,000 nm. It goes in and comes back, so half of that makes a wave.
pub const nanometers_per_wave = 1000.0

// How a segment lies, told by what that does to its light. At zero, it's perfectly in line.
// - `piston` is how far ahead it puts the light, in waves.
// - `tilt` is how many more waves that comes to across its width. A tilt of 1 moves its spot by
//   about the spot's own radius.
pub data Pose { piston: F64 = 0.0, tilt: Vector = Vector {} }
pub Pose is vector

// The height of the surface at a point that's measured from the segment's center.
pub fn Pose.height_at(self, point: Vector) -> F64 { @piston + @tilt.dot(point) }

pub fn Pose.length(self) -> F64 { @piston.hypot(@tilt.length()) }

// The nearest pose whose piston and tilt are each no larger than `largest`.
pub fn Pose.limited_to(self, largest: F64) -> Pose {
  claim if @is_within(largest) { identical(result, self) }

  Pose { piston: @piston.clamp(-largest, largest), tilt: @tilt.limited_to(largest) }
}

pub spec fn Pose.is_within(self, largest: F64) -> Bool {
  -largest <= @piston <= largest and (@tilt.x * @tilt.x + @tilt.y * @tilt.y).sqrt() <= largest
}
