import ./ticks { split }

const calm = List.filled(segment_count, Pose {})

fn run_for(edit mirror: Mirror, seconds: F64) {
  for tick in split(seconds) { mirror.tick(calm, tick) }
}

fn error_of(pose: Pose) -> F64 { max(pose.piston.abs(), pose.tilt.length()) }

fn slip(x: F64, y: F64, piston: F64) -> Knock {
  Knock { kick: Pose {}, slip: Pose { piston, tilt: Vector { x, y } } }
}

test "a mirror that's in line stays exactly so" {
  var mirror = Mirror()
  run_for(edit mirror, 1.0)
  expect mirror.poses() == calm
}

test "the motors bring back any one segment" {
  var mirror = Mirror()
  mirror.knock(each(Place.all), slip(3.0, -2.0, 1.0))
  run_for(edit mirror, 12.0)
  expect mirror.poses().all(pose => error_of(pose) < 0.02)
}

test "the motors bring back a mirror that has all slipped as far as it can" {
  var mirror = Mirror()
  spread = each(0.0, 1.0, 2.4)
  for i, place in Place.all {
    way = Vector.from_angle(F64(i) * spread) * 99.0
    mirror.knock(place, slip(way.x, way.y, way.x))
  }

  run_for(edit mirror, 45.0)
  expect mirror.poses().all(pose => error_of(pose) < 0.02)
}

test "a segment whose motor is off stays out, and hardly leads the others astray" {
  var mirror = Mirror()
  stuck = each(Place.all)
  mirror.switch_motor(stuck, false)
  mirror.knock(stuck, slip(4.0, 0.0, 0.0))
  run_for(edit mirror, 12.0)
  expect mirror.at(stuck).pose.tilt.x.is_near(4.0, 0.01)
  expect Place.all.all(place => place == stuck or error_of(mirror.at(place).pose) < 0.25)

  mirror.switch_motor(stuck, true)
  run_for(edit mirror, 12.0)
  expect mirror.poses().all(pose => error_of(pose) < 0.02)
}

// A motor that knew where its segment really was would go back to zero.
test "a motor lines up with its neighbors, even when they're the ones that are wrong" {
  var mirror = Mirror()
  for place in [Place.a1, Place.c1, Place.c6] {
    mirror.switch_motor(place, false)
    mirror.knock(place, slip(0.0, 0.0, 2.0))
  }

  run_for(edit mirror, 15.0)
  expect mirror.at(:b1).pose.piston.is_near(2.0, 0.01)
}

// Only the inner ring has edges against the hub, so with its motors off nothing can tell.
test "no motor brings home a mirror that leans as one" {
  plane = each(Pose { piston: 2.0 }, Pose { piston: -1.0, tilt: Vector { x: 1.5, y: -0.5 } })
  var mirror = Mirror()
  for place in Place.all {
    mirror.switch_motor(place, false)
    mirror.knock(place, slip(plane.tilt.x, plane.tilt.y, plane.height_at(place.center())))
  }

  run_for(edit mirror, 40.0)
  for place in Place.all { mirror.switch_motor(place, not place.label.starts_with("A")) }
  run_for(edit mirror, 5.0)
  for place in Place.all {
    leaning = Pose { ..plane, piston: plane.height_at(place.center()) }
    expect error_of(mirror.at(place).pose - leaning) < 1e-6
  }
}

test "a switch leaves its segment where it is, even in mid-swing" (place: Place, is_on: Bool) {
  var mirror = Mirror()
  mirror.switch_motor(place, not is_on)
  mirror.knock(place, slip(3.0, -2.0, 1.0))
  run_for(edit mirror, 0.2)
  before = copy mirror.at(place)
  mirror.switch_motor(place, is_on)
  after = mirror.at(place)
  expect (after.pose, after.mount, after.speed) == (before.pose, before.mount, before.speed)
}

type Step = knock(Place, i8, i8, i8) | hold(Place, i8, i8) | let_go(Place) | switch(Place, Bool)

fn play(edit mirror: Mirror, step: Step) {
  match step {
    :knock(place, x, y, piston) => {
      slipped = slip(F64(x), F64(y), F64(piston))
      mirror.knock(place, Knock { ..slipped, kick: slipped.slip })
    }
    :hold(place, x, y) => mirror.hold(place, Vector { x: F64(x), y: F64(y) })
    :let_go(place) => mirror.hold(place, none)
    :switch(place, is_on) => mirror.switch_motor(place, is_on)
  }
}

test "whatever has been done to the mirror, the motors can put it right" (steps: [Step; 12]) {
  set_time_limit(120s)
  var mirror = Mirror()
  for step in steps {
    play(edit mirror, step)
    run_for(edit mirror, 0.2)
    expect mirror.poses().all(pose => error_of(pose) < segment.travel + 1e-9)
  }

  for place in Place.all {
    mirror.hold(place, none)
    mirror.switch_motor(place, true)
  }

  run_for(edit mirror, 30.0)
  expect mirror.poses().all(pose => error_of(pose) < 0.02)
}
