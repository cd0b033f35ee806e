import ./beams { reflect }
import ./helpers { flat_except }
import ./layout { segment_count }
import ./segment { Knock }
import ./ticks
import ./vector { Vector }

fn sharpness_with(poses: [Pose], covered: [Place]) -> F64 {
  sharpness_of(reflect(poses, Set.of(covered))) else panic("there's no light")
}

test "losing one beam in eighteen costs a ninth of the sharpness, unless that one is covered" {
  poses = flat_except(:b2, Pose { tilt: Vector { x: 7.0 } })
  expect sharpness_with(poses, []).is_near(17.0 * 17.0 / (18.0 * 18.0), 0.002)
  expect sharpness_with(poses, [:b2]).is_near(1.0, 1e-12)
}

// Green cancels exactly, and red and blue leave sin²(0.055π) and sin²(0.06π).
test "two beams that are half a wave apart all but cancel" {
  others = Place.all.filter(place => place != :a1 and place != :a4)
  expect sharpness_with(flat_except(:a1, Pose { piston: 0.5 }), others).is_near(0.021557, 1e-6)
}

test "the largest step is at the highest corner that has a neighbor" {
  expect largest_step(flat_except(:b2, Pose { piston: -0.25 })) == 250.0
  expect largest_step(flat_except(:a1, Pose { tilt: Vector { x: 1.0 } })).is_near(577.35, 0.01)
}

fn condition_after(edit mirror: Mirror, seconds: F64) -> Condition {
  for tick in ticks.split(seconds) { mirror.tick(List.filled(segment_count, Pose {}), tick) }
  Report.of(mirror, reflect(mirror.poses(), Set())).condition
}

test "the condition follows a segment from a knock until it's home" {
  var mirror = Mirror()
  expect condition_after(edit mirror, 0.0) == :sharp
  mirror.switch_motor(:b3, false)
  expect condition_after(edit mirror, 0.0) == :sharp
  mirror.knock(:b3, Knock { kick: Pose {}, slip: Pose { tilt: Vector { y: 3.0 } } })
  expect condition_after(edit mirror, 0.01) == :dancing
  expect condition_after(edit mirror, 10.0) == :stranded(1)
  mirror.switch_motor(:b3, true)
  expect condition_after(edit mirror, 0.01) == :gathering
  expect condition_after(edit mirror, 10.0) == :sharp
  mirror.hold(:a1, Vector {})
  expect condition_after(edit mirror, 0.0) == :held
}

expect Report.of(Mirror(), []) == Report { sharpness: none, largest_step: 0.0, condition: :dark }
