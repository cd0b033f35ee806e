import ./segment { Knock, Segment, travel }
import ./ticks { split }

// Nudges until a stop refuses, and returns how many nudges did something.
fn nudge_to_stop(edit segment: Segment, way: Way, stride: Stride) -> Int {
  var count = 0
  while count < 999 and segment.nudge(step(way, stride)) { count += 1 }
  count
}

test "nudges go all the way to each stop, and no farther" {
  var segment = Segment(:a1)
  way = each(Way.all)
  (stride, count) = each((Stride.coarse, 15), (Stride.fine, 150))
  expect nudge_to_stop(edit segment, way, stride) == count
  expect (segment.mount - way.direction * 7.5).length() < 1e-12
  expect (segment.pose - segment.mount).length() < 1e-12
}

test "the stop on tilt is round, and a mount that's on it can still be raised or brought back" {
  var segment = Segment(:a1)
  for _ in 0..9 { expect segment.nudge(step(:left, :coarse)) }
  expect nudge_to_stop(edit segment, :down, :fine) == 120
  expect not segment.nudge(step(:left, :fine))
  expect segment.nudge(step(:raise, :coarse)) and segment.nudge(step(:right, :fine))
}

test "a mount that has been knocked onto its stop can be raised" (x: i8, y: i8) {
  var segment = Segment(:a1)
  segment.knock(Knock { kick: Pose {}, slip: Pose { tilt: Vector { x: F64(x), y: F64(y) } } })
  expect segment.nudge(step(:raise, :fine))
}

test "a nudge sets nothing swinging" (way: Way, stride: Stride, is_motor_on: Bool) {
  var segment = Segment(:b2)
  segment.switch_motor(is_motor_on)
  expect segment.nudge(step(way, stride))
  for tick in split(1.0) {
    segment.swing(Pose {}, tick)
    expect segment.pose == step(way, stride)
  }
}

test "a hexagon that's being dragged can't be nudged" (way: Way, stride: Stride) {
  var segment = Segment(:b2)
  segment.hold(Vector { x: 1.0 })
  expect not segment.nudge(step(way, stride)) and segment.mount == Pose {}
}

// The star's picture has no room for a spot beyond the stops.
test "a nudge in mid-swing moves the mount in full, and doesn't take the hexagon past a stop" {
  var segment = Segment(:a1)
  segment.knock(Knock { kick: Pose { tilt: Vector { x: 99.0 } } })
  for tick in split(0.1) { segment.swing(Pose {}, tick) }
  expect segment.pose.tilt.x > 7.2
  expect segment.nudge(step(:right, :coarse))
  expect segment.mount.tilt.x == 0.5 and segment.pose.tilt.x.is_near(travel, 1e-12)
}
