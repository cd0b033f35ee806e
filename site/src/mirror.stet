// The eighteen segments together, and the loop from their sensors to their motors.
import ./layout { Place, segment_count }
import ./motor { Reading }
import ./pose { Pose }
import ./segment { Knock, Segment, travel }
import ./sensors
import ./ticks { Tick }
import ./vector { Vector }

pub type Mirror { segments: List<Segment> }
  claim @segments.size == segment_count
  claim every i, segment in @segments { Int(segment.place) == i }
  // Only a knock, a nudge or time moves anything. That holds for a method that's added later.
  claim every method except [knock, nudge, tick] { is_unmoved(old self, self) }
  claim every method except [switch_motor, switch_all_motors] {
    every place: Place { @at(place).is_motor_on == old @at(place).is_motor_on }
  }
  claim every method except [hold] {
    every place: Place { identical(@at(place).hand, old @at(place).hand) }
  }

// Each segment is where it was, on the same mount and at the same speed.
pub spec fn is_unmoved(before: Mirror, after: Mirror) -> Bool {
  every place: Place {
    (was, now) = (before.at(place), after.at(place))
    identical((now.pose, now.mount, now.speed), (was.pose, was.mount, was.speed))
  }
}

// The segment at `place` has moved by just `step` if it could, and otherwise not at all. Its speed
// hasn't changed, and nor has any other segment.
pub spec fn is_nudged(before: Mirror, after: Mirror, place: Place, step: Pose) -> Bool {
  (was, now) = (before.at(place), after.at(place))
  is_right = if was.can_take(step) {
    identical(now.mount, was.mount + step)
      and identical(now.pose, (was.pose + step).limited_to(travel))
      and identical(now.speed, was.speed)
  } else {
    identical(now, was)
  }

  is_right and every other: Place {
    other == place or identical(after.at(other), before.at(other))
  }
}

// Each mount and switch is just as it was, and each hexagon is let go, and lies still on its mount.
pub spec fn is_put_back(before: Mirror, after: Mirror) -> Bool {
  every place: Place {
    (was, now) = (before.at(place), after.at(place))
    identical((now.mount, now.is_motor_on), (was.mount, was.is_motor_on))
      and identical((now.pose, now.speed), (was.mount, Pose {}))
      and now.hand is none
  }
}

pub fn Mirror.new() -> Mirror {
  Mirror { segments: List.filled_by(segment_count, i => Segment(Place.all[i])) }
}

pub fn Mirror.at(self, place: Place) -> read Segment {
  claim result.place == place

  @segments[Int(place)]
}

pub fn Mirror.poses(self) -> List<Pose> {
  claim result.size == segment_count
  claim every place: Place { identical(result[Int(place)], @at(place).pose) }

  @segments.map(segment => segment.pose)
}

// The poses that the segments would come to rest in.
pub fn Mirror.mounts(self) -> List<Pose> {
  claim result.size == segment_count
  claim every place: Place { identical(result[Int(place)], @at(place).mount) }

  @segments.map(segment => segment.mount)
}

pub fn Mirror.at_rest(self) -> Mirror {
  claim is_put_back(self, result)

  Mirror { segments: @segments.map(segment => segment.at_rest()) }
}

pub fn Mirror.readings(self, place: Place) -> List<Reading> {
  claim sensors.are_edge_readings(result, @poses(), place)

  sensors.read_edges(@poses(), place)
}

// A motor can't learn anything about a segment that it doesn't touch, or about anyone's mount,
// speed or switch.
pub proof fn readings_are_local(one: Mirror, another: Mirror, place: Place) {
  require every other: Place {
    if other == place or place.touches(:segment(other)) {
      identical(one.at(other).pose, another.at(other).pose)
    }
  }

  claim identical(one.readings(place), another.readings(place))
}

pub fn Mirror.knock(edit self, place: Place, knock: Knock) {
  claim identical(@at(place), knocked(old @at(place), knock))
  claim every other: Place { other == place or identical(@at(other), old @at(other)) }

  @segments[Int(place)].knock(knock)
}

// Returns whether it did anything.
pub fn Mirror.nudge(edit self, place: Place, step: Pose) -> Bool {
  claim result == old @at(place).can_take(step)
  claim is_nudged(old self, self, place, step)

  @segments[Int(place)].nudge(step)
}

// Holds a segment at a tilt, or lets go of it if that's none.
pub fn Mirror.hold(edit self, place: Place, tilt: Vector?) {
  claim identical(@at(place).hand, tilt)
  claim every other: Place { other == place or identical(@at(other), old @at(other)) }

  @segments[Int(place)].hold(tilt)
}

pub fn Mirror.switch_motor(edit self, place: Place, is_on: Bool) {
  claim @at(place).is_motor_on == is_on
  claim every other: Place { other == place or identical(@at(other), old @at(other)) }

  @segments[Int(place)].switch_motor(is_on)
}

pub fn Mirror.switch_all_motors(edit self, is_on: Bool) {
  claim every place: Place { @at(place).is_motor_on == is_on }

  for place in Place.all { @switch_motor(place, is_on) }
}

// Lets a tick pass. `forces` has what's pushing on each segment from outside.
pub fn Mirror.tick(edit self, forces: [Pose], seconds: Tick) {
  require forces.size == segment_count

  // A segment whose motor is off does just what it would do with no motors anywhere.
  claim every place: Place {
    if not old @at(place).is_motor_on {
      identical(@at(place), swung(old @at(place), forces[Int(place)], seconds))
    }
  }

  // Each of the others is first moved by what its own edges' readings call for, and by nothing
  // else.
  claim every place: Place {
    if old @at(place).is_motor_on {
      identical(
        @at(place),
        swung(
          corrected(old @at(place), motor.correction(old @readings(place)) * seconds),
          forces[Int(place)],
          seconds,
        ),
      )
    }
  }

  // Time alone never moves the mount of a segment whose motor is off.
  claim every place: Place {
    if not old @at(place).is_motor_on and old @at(place).hand is none {
      identical(@at(place).mount, old @at(place).mount)
    }
  }

  // All the sensors are read before any motor moves.
  corrections = Place.all.map(place => motor.correction(@readings(place)) * seconds)
  for i, edit segment in @segments {
    // This spares the prover a long search.
    invariant every done in 0..i {
      identical(
        @segments[done],
        swung(corrected((old @segments)[done], corrections[done]), forces[done], seconds),
      )
    }

    segment.correct(corrections[i])
    segment.swing(forces[i], seconds)
  }
}

// These three let a claim speak of a segment after a step.
fn knocked(take segment: Segment, knock: Knock) -> Segment {
  segment.knock(knock)
  segment
}

fn corrected(take segment: Segment, correction: Pose) -> Segment {
  segment.correct(correction)
  segment
}

fn swung(take segment: Segment, force: Pose, seconds: Tick) -> Segment {
  segment.swing(force, seconds)
  segment
}
