import ./ticks { split }

const right = Pose { tilt: Vector { x: 1.0 } }

fn swing_for(edit segment: Segment, seconds: F64) {
  for tick in split(seconds) { segment.swing(Pose {}, tick) }
}

test "a kicked segment swings to both sides, and comes to rest where it began" (place: Place) {
  var segment = Segment(place), tilts = List<F64>()
  segment.knock(Knock { kick: right * 20.0 })
  for tick in split(2.0) {
    segment.swing(Pose {}, tick)
    tilts.push(segment.pose.tilt.x)
  }

  expect tilts.any(x => x > 2.0) and tilts.any(x => x < -1.0)
  swing_for(edit segment, 10.0)
  expect segment.pose.tilt.length() < 0.01
}

test "a slip doesn't make the segment jump, but it comes to rest there" {
  var segment = Segment(:a1)
  segment.knock(Knock { kick: Pose {}, slip: right * 3.0 })
  expect segment.pose == Pose {}
  swing_for(edit segment, 12.0)
  expect segment.pose.tilt.x.is_near(3.0, 0.01)
}

test "no knock takes a segment past its stops" (x: i16, y: i16, piston: i16) {
  var segment = Segment(:c2)
  push = Pose { piston: F64(piston), tilt: Vector { x: F64(x), y: F64(y) } }
  segment.knock(Knock { kick: push, slip: push })
  for tick in split(1.0) {
    segment.swing(Pose {}, tick)
    expect segment.pose.tilt.length() < travel + 1e-9 and segment.pose.piston.abs() <= travel
  }
}

// A stop that sent it anywhere else could be a correction in disguise.
test "a segment that slips too far rests on the stop that it was heading for" (x: i8, y: i8) {
  var segment = Segment(:c2)
  way = Vector.from_angle(F64(y).atan2(F64(x)))
  side = if x < 0 { -1.0 } else { 1.0 }
  segment.knock(Knock { kick: Pose {}, slip: Pose { piston: side, tilt: way } * 9.0 })
  swing_for(edit segment, 20.0)
  expect (segment.pose - Pose { piston: side, tilt: way } * travel).length() < 0.01
}

// Where a segment comes to rest after it's been held at a tilt of 5.
fn rest_after_holding(seconds: F64) -> F64 {
  var segment = Segment(:b1)
  segment.hold(Vector { x: 5.0 })
  swing_for(edit segment, seconds)
  expect segment.pose.tilt.x.is_near(5.0, 0.1)
  segment.hold(none)
  swing_for(edit segment, 12.0)
  segment.pose.tilt.x
}

expect rest_after_holding(0.2) < 1.5
expect rest_after_holding(4.0) > 4.9

test "a correction moves the segment only while its motor is on" {
  var segment = Segment(:a1)
  segment.correct(right)
  expect segment.pose == right and segment.mount == right
  segment.switch_motor(false)
  segment.correct(right)
  expect segment.pose == right and segment.mount == right
}

expect Set.of(Place.all.map(place => swings_per_second(place).bits())).size == segment_count
