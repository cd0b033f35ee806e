import ./helpers { flat_except }
import ./layout { corners }
import ./nudges { step }
import ./readout { Readout }
import ./ticks { split }
import ./vector { Vector }

const in_line = List.filled(segment_count, Pose {})

fn mounted_at(mounts: [Pose]) -> Mirror { Challenge(mounts).scrambled_mirror() }

fn with_a1(mount: Pose) -> Mirror { mounted_at(flat_except(:a1, mount)) }

fn outcome_for(mirror: Mirror, covered: [Place] = []) -> Outcome {
  var challenge = Challenge(in_line)
  challenge.judge(mirror, Set.of(covered))
  challenge.outcome
}

test "a scramble puts just that many mounts out, each within its limits" (seed: Int) {
  var rng = random.new(seed)
  size = each(3, 6, 18)
  mirror = mounted_at(random_scramble(size, edit rng))
  out = mirror.mounts().filter(mount => mount != Pose {})
  expect out.size == size and unstacked(mirror).size == size
  expect out.all(mount => 2.0 <= mount.tilt.length() <= 6.0 and 0.3 <= mount.piston.abs() <= 1.5)
  expect outcome_for(mirror) == :playing
}

test "scrambles fall on every mount, in every direction, and from end to end of the limits" {
  var rng = random.new(1), seen = Set<(Int, Bool, Bool, Bool)>(), out = List<Pose>()
  for _ in 0..1000 {
    for i, mount in random_scramble(3, edit rng) {
      if mount == Pose {} { continue }
      seen.add((i, mount.tilt.x > 0.0, mount.tilt.y > 0.0, mount.piston > 0.0))
      out.push(mount)
    }
  }

  expect seen.size == segment_count * 8
  expect out.any(mount => mount.tilt.length() < 2.05)
    and out.any(mount => mount.tilt.length() > 5.95)
  expect out.any(mount => mount.piston.abs() < 0.32) and out.any(mount => mount.piston.abs() > 1.48)
}

expect unstacked(with_a1(Pose { piston: 1.0, tilt: Vector { y: -0.08 } })) == []
expect unstacked(with_a1(Pose { tilt: Vector { x: 0.057, y: 0.057 } })) == [:a1]

test "a step of just 200 nm wins, however the nudges got there, and one of 201 doesn't" {
  var mirror = mounted_at(in_line)
  expect mirror.nudge(:a1, step(:raise, :coarse))
  for _ in 0..6 {
    expect outcome_for(mirror) == :playing
    expect mirror.nudge(:a1, step(:lower, :fine))
  }

  expect outcome_for(mirror) == :won
  expect outcome_for(with_a1(Pose { piston: -0.201 })) == :playing
}

// The inner ring is a third of the light, which makes these 90.02% and 89.84%.
test "small steps don't win without the sharpness" {
  (piston, outcome) = each((0.108, Outcome.won), (0.109, Outcome.playing))
  mounts =
    Place.all.map(place => if place.label.starts_with("A") { Pose { piston } } else { Pose {} })
  expect outcome_for(mounted_at(mounts)) == outcome
}

expect [0.0, 0.8849, 0.8851, 0.896, 0.89999, 0.9, 0.906, 0.996].map(shown_sharpness)
  == [0, 88, 89, 89, 89, 90, 91, 100]

expect [0.4, 199.4, 199.6, 200.0000000001, 200.01, 200.5, 201.4, 201.6].map(shown_step)
  == [0, 199, 200, 200, 201, 201, 201, 202]

test "it can be won with a spot still to stack" {
  mirror = with_a1(Pose { tilt: Vector { x: 0.2 } })
  expect unstacked(mirror) == [:a1] and outcome_for(mirror) == :won
}

test "a perfect mirror doesn't win with a cover, a hand or a motor on any segment" {
  place = each(Place.all)
  var mirror = mounted_at(in_line)
  expect outcome_for(mirror) == :won and outcome_for(mirror, covered: [place]) == :playing
  mirror.hold(place, Vector {})
  expect outcome_for(mirror) == :playing
  mirror.hold(place, none)
  mirror.switch_motor(place, true)
  expect outcome_for(mirror) == :taken_over
}

test "a lucky swing doesn't win, and an unlucky one doesn't spoil it" {
  lucky = with_a1(Pose { piston: 0.5 })
  expect lucky.poses() == in_line and outcome_for(lucky) == :playing

  var unlucky = mounted_at(in_line)
  unlucky.knock(:a1, Knock { kick: Pose { piston: 9.0 } })
  for tick in split(0.2) { unlucky.tick(in_line, tick) }
  expect largest_step(unlucky.poses()) > 1000.0 and outcome_for(unlucky) == :won
}

// Works from the hexagons' corners, and shares no code with the gauges.
fn highest_step_at_a_corner(mounts: [Pose]) -> F64 {
  hexagons = Place.all.map(place => (place.center(), mounts[Int(place)])) + [(Vector {}, Pose {})]
  points = hexagons.flat_map(((center, mount)) => {
    corners.map(corner => (center + corner, mount.piston + mount.tilt.dot(corner)))
  })

  var highest = 0.0
  for (point, height) in points {
    for (other, other_height) in points {
      if (point - other).length() < 0.01 { highest = max(highest, height - other_height) }
    }
  }

  highest * 1000.0
}

// One segment can't cost a tenth of the sharpness with steps this small, so they alone decide.
test "with one mount out, it's won just if no corner has a step of over 200 nm" (
  place: Place,
  x: i8,
  y: i8,
  piston: i8,
) {
  mount = Pose { piston: F64(piston), tilt: Vector { x: F64(x), y: F64(y) } } / 499.0
  mounts = flat_except(place, mount)
  expect (outcome_for(mounted_at(mounts)) == :won) == (highest_step_at_a_corner(mounts) <= 200.0)
}

// The step that takes `nanometers` off a reading, in whole fine nudges.
fn to_cancel(nanometers: Int) -> F64 { -(F64(nanometers) / 50.0).round() * 0.05 }

test "any scramble can be won from the readings, working outward from the hub" (seed: Int) {
  var rng = random.new(seed), mirror = mounted_at(random_scramble(each(sizes), edit rng))
  for place in Place.all {
    readout = Readout.of(mirror, place)
    tilt = Vector { x: to_cancel(readout.tilt_right), y: to_cancel(readout.tilt_down) }
    expect mirror.nudge(place, Pose { tilt })
  }

  expect unstacked(mirror) == []

  // The first edge is against the hub or the inner ring.
  for place in Place.all {
    expect mirror.nudge(place, Pose {
      piston: to_cancel(Readout.of(mirror, place).edges[0].height),
    })
  }

  expect outcome_for(mirror) == :won
}
