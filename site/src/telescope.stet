// The page's telescope, and all that a player can do to it.
import random
import ./beams { reflect }
import ./chimes
import ./experiment { Experiment, best_lens }
import ./frame { Frame }
import ./knocks
import ./layout { Place }
import ./mirror { Mirror, is_unmoved }
import ./pose { Pose }
import ./settings
import ./ticks { Tick }
import ./touch
import ./vector { Vector }
import ./wind { Wind }

pub var mirror = first_mirror()
pub var covered = Set<Place>()
pub var frame = Frame()

var rng = random.new(Random.below(1_000_000_000))

pub live beams = reflect(@mirror.poses(), @covered)

// This has a name so that app.stet can say who else may make a mirror.
fn first_mirror() -> Mirror { Mirror() }

// All that happens to a telescope that's left alone. `time` is how many seconds it has had so far.
pub fn tick(time: F64, seconds: Tick) {
  claim identical(@covered, old @covered)
  claim every place: Place {
    (was, now) = ((old @mirror).at(place), @mirror.at(place))
    now.is_motor_on == was.is_motor_on
      and identical(now.hand, was.hand)
      and (was.is_motor_on or was.hand is not none or identical(now.seat, was.seat))
  }

  // The only force from outside is the wind.
  claim before Mirror.tick(_, forces, _) {
    last Wind.forces returned wind and identical(forces, wind)
  }

  @mirror.tick(settings.wind.forces(time), seconds)
  @frame.tick(seconds)
}

pub fn shake() {
  claim never uses Mirror.at
  claim never uses Mirror.poses

  shove(knocks.random_direction(edit @rng))
  chimes.jangle()
}

pub fn shove(push: Vector) {
  claim identical(@covered, old @covered)

  @frame.shove(push)
  knocks.shake(edit @mirror, push, edit @rng)
}

pub fn hold(place: Place, tilt: Vector?) {
  claim identical(@covered, old @covered)

  @mirror.hold(place, tilt)
}

// `offset` is where the segment was hit, from its center. A hit near the center can go any way.
pub fn flick(place: Place, offset: Vector) {
  claim identical(@covered, old @covered)
  claim never uses Mirror.at
  claim never uses Mirror.poses

  direction = if offset.length() < 0.15 {
    knocks.random_direction(edit @rng)
  } else {
    offset / offset.length()
  }

  knocks.flick(edit @mirror, place, direction, edit @rng)
}

pub fn nudge(place: Place, step: Pose) {
  claim identical(@covered, old @covered)

  _ = @mirror.nudge(place, step)
}

pub fn toggle_cover(place: Place) {
  claim identical(@mirror, old @mirror)
  claim every other: Place {
    @covered.has(other) == ((old @covered).has(other) != (other == place))
  }

  // The page's own beams lose or gain this segment's, and the others are as they were.
  claim every other: Place {
    @beams.count(beam => beam.place == other)
      == if (old @covered).has(other) == (other == place) { 1 } else { 0 }
  }

  claim every beam in @beams { identical(beam.pose, (old @mirror).at(beam.place).pose) }

  if @covered.has(place) { @covered.swap_remove(place) } else { @covered.add(place) }
}

pub fn toggle_motor(place: Place) {
  claim is_unmoved(old @mirror, @mirror) and identical(@covered, old @covered)
  claim every other: Place {
    @mirror.at(other).is_motor_on == ((old @mirror).at(other).is_motor_on != (other == place))
  }

  @mirror.switch_motor(place, not @mirror.at(place).is_motor_on)
}

pub fn cover_all() {
  claim identical(@mirror, old @mirror)
  claim every place: Place { @covered.has(place) }

  @covered = Set.of(Place.all)
}

pub fn uncover_all() {
  claim identical(@mirror, old @mirror)
  claim every place: Place { not @covered.has(place) }

  @covered = Set()
}

pub fn switch_all_motors(is_on: Bool) {
  claim is_unmoved(old @mirror, @mirror) and identical(@covered, old @covered)
  claim every place: Place { @mirror.at(place).is_motor_on == is_on }

  for place in Place.all { @mirror.switch_motor(place, is_on) }
}

pub fn set_up(experiment: Experiment) {
  touch.cancel_all()
  experiment.arrange(edit @mirror)
  @covered = experiment.covered()
  settings.set_lens(best_lens(experiment))
}

pub fn start_over() {
  touch.cancel_all()
  @mirror = Mirror()
  uncover_all()
  settings.set_lens(:wide)
}
