// Time passes in ticks that are short enough to keep the springs and the motors stable.
import math

pub const longest_tick = 1.0 / 120.0

// A length of time, in seconds.
pub type Tick = F64 where 0.0 < it <= longest_tick

// Cuts a frame's time into equal ticks. None of it is left over for the next frame, so that motion
// is smooth on any screen, and in slow motion too.
pub fn split(seconds: F64) -> List<Tick> {
  if seconds <= 0.0 { return [] }
  count = (seconds / longest_tick).floor().to_int_clamped() + 1
  List.filled(count, min(seconds / F64(count), longest_tick))
}

expect split(0.0).is_empty() and split(-0.001).is_empty()
expect split(0.004) == [0.004]

test "the ticks add up to the frame" (microseconds: u16) {
  seconds = F64(microseconds) / 1e6
  expect math.sum_of(split(seconds), tick => F64(tick)).is_near(seconds, 1e-12)
}
