// How a motor chooses its correction. It's given the readings along its own edges and nothing else,
// so it doesn't know where its segment really is, where the star is, or whose motors are off.
import ./pose { Pose }

// What the sensors on one edge measure. `gap` is the neighbor less this segment: its piston is the
// step between them at the middle of the edge, and its tilt is the fold.
pub data Reading { gap: Pose, faces_hub: Bool }

// A larger gap pulls no harder than this, so one wild neighbor can't drag a segment far.
const largest_gap = 0.06

// The hub never moves, so its edges count for more. If they didn't, a single stuck segment of the
// inner ring could tow the whole mirror after it.
const hub_weight = 4.0

// How fast a motor moves, for each unit of pull.
const gain = 3.0

// The result is a speed, which is how far to move the segment in a second.
pub fn correction(readings: [Reading]) -> Pose {
  // A motor leaves a segment alone if all its edges are flush.
  claim if readings.all(reading => reading.gap == Pose {}) { result == Pose {} }

  // It raises a segment that's below all of its neighbors, and lowers one that's above them all.
  claim if not readings.is_empty() and readings.all(reading => reading.gap.piston > 0.0) {
    result.piston > 0.0
  }

  claim if not readings.is_empty() and readings.all(reading => reading.gap.piston < 0.0) {
    result.piston < 0.0
  }

  // It never tilts a segment away from all of its neighbors.
  claim if readings.all(reading => reading.gap.tilt.x >= 0.0) { not (result.tilt.x < 0.0) }
  claim if readings.all(reading => reading.gap.tilt.x <= 0.0) { not (result.tilt.x > 0.0) }
  claim if readings.all(reading => reading.gap.tilt.y >= 0.0) { not (result.tilt.y < 0.0) }
  claim if readings.all(reading => reading.gap.tilt.y <= 0.0) { not (result.tilt.y > 0.0) }

  var pull = Pose {}
  for done, reading in readings {
    invariant if done == 0 { pull.piston == 0.0 }
    invariant if done > 0 and readings.all(one => one.gap.piston > 0.0) { pull.piston > 0.0 }
    invariant if done > 0 and readings.all(one => one.gap.piston < 0.0) { pull.piston < 0.0 }

    weight = if reading.faces_hub { hub_weight } else { 1.0 }
    spec share = (reading.gap.limited_to(largest_gap) * weight).piston
    prove if reading.gap.piston > 0.0 { share > 0.0 }
    prove if reading.gap.piston < 0.0 { share < 0.0 }
    pull += reading.gap.limited_to(largest_gap) * weight
  }

  pull * gain
}
