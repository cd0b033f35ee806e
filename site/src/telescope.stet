// The page's telescope, and all that a player can do to it.
import random
import ./beams { reflect }
import ./camera { Lens }
import ./challenge { Challenge, is_first_light, random_scramble, unstacked }
import ./chimes
import ./experiment { Experiment, best_lens }
import ./frame { Frame }
import ./knocks
import ./layout { Place }
import ./mirror { Mirror, is_nudged, is_unmoved }
import ./past { Past, is_recorded, is_recorded_if, is_restored }
import ./pose { Pose }
import ./settings
import ./state { State }
import ./ticks { Tick }
import ./touch
import ./vector { Vector }
import ./wind { Wind }

pub var state = State { mirror: opening_mirror() }
pub var history = Past()
pub var frame = Frame()

var rng = random.new(Random.below(1_000_000_000))

// These are for the views, which would all be drawn again at every tick if they read `state`.
pub live mirror = @state.mirror
pub live covered = @state.covered
pub live first_light = @state.first_light

pub live beams = reflect(@mirror.poses(), @covered)

pub live to_stack: List<Place> = if is_playing(@first_light) { unstacked(@mirror) } else { [] }

fn is_playing(attempt: Challenge?) -> Bool { attempt?.outcome == :playing }

// No motor is ever on while a challenge can still be won.
tested claim not is_playing(@state.first_light)
  or Place.all.all(place => not @state.mirror.at(place).is_motor_on)

// This has a name so that app.stet can say who else may make a mirror.
fn opening_mirror() -> Mirror { Mirror() }

// All that happens to a telescope that's left alone. `time` is how many seconds it has had so far.
pub fn tick(time: F64, seconds: Tick) {
  claim identical(@state.covered, old @state.covered)
  claim identical(@history, old @history)
  claim every place: Place {
    (was, now) = ((old @state.mirror).at(place), @state.mirror.at(place))
    now.is_motor_on == was.is_motor_on
      and identical(now.hand, was.hand)
      and (was.is_motor_on or was.hand is not none or identical(now.mount, was.mount))
  }

  // The only force from outside is the wind.
  claim before Mirror.tick(_, forces, _) {
    last Wind.forces returned wind and identical(forces, wind)
  }

  @state.mirror.tick(settings.wind.forces(time), seconds)
  @frame.tick(seconds)
  judge()
}

// Each tick calls this. So does a nudge or a motor's switch, since another could come before the
// next tick.
fn judge() {
  claim identical(@history, old @history)
  claim identical((@state.mirror, @state.covered), old (@state.mirror, @state.covered))
  claim if is_playing(old @state.first_light)
      and any place: Place { @state.mirror.at(place).is_motor_on } {
    @state.first_light?.outcome == :taken_over
  }

  claim if is_playing(old @state.first_light) {
    (@state.first_light?.outcome == :won) == is_first_light(@state.mirror, @state.covered)
  } else {
    identical(@state.first_light, old @state.first_light)
  }

  if edit @state.first_light is some(attempt) { attempt.judge(@state.mirror, @state.covered) }
}

// Each action calls this once, before it changes anything.
pub fn remember() {
  claim is_recorded(old @history, @history, old @state)
  claim identical(@state, old @state)

  @history.record(@state)
}

pub fn undo() {
  claim identical(@history, (old @history).without_step())
  claim if (old @history).last() is some(before) {
    is_restored(before, @state)
  } else {
    identical(@state, old @state) and touch.cancel_all never called
  }

  before = @history.take_back() else return
  touch.cancel_all()
  @state = before
  @frame = Frame()
}

pub fn count_move() {
  claim identical(@history, old @history)
  claim identical((@state.mirror, @state.covered), old (@state.mirror, @state.covered))

  if edit @state.first_light is some(attempt) { attempt.count_move() }
}

pub fn shake() {
  claim remember.calls.size == 1
  claim before shove(_) { remember returned _ }
  claim never uses Mirror.at
  claim never uses Mirror.poses
  claim never uses Mirror.mounts

  remember()
  shove(knocks.random_direction(edit @rng))
  chimes.jangle()
}

pub fn shove(push: Vector) {
  claim identical(@state.covered, old @state.covered)
  claim identical(@history, old @history)

  @frame.shove(push)
  knocks.shake(edit @state.mirror, push, edit @rng)
}

pub fn hold(place: Place, tilt: Vector?) {
  claim identical(@history, old @history)
  claim is_unmoved(old @state.mirror, @state.mirror)
    and identical(@state.covered, old @state.covered)

  @state.mirror.hold(place, tilt)
}

// `offset` is where the segment was hit, from its center. A hit near the center can go any way.
pub fn flick(place: Place, offset: Vector) {
  claim is_recorded(old @history, @history, old @state)
  claim identical(@state.covered, old @state.covered)
  claim never uses Mirror.at
  claim never uses Mirror.poses
  claim never uses Mirror.mounts

  remember()
  direction = if offset.length() < 0.15 {
    knocks.random_direction(edit @rng)
  } else {
    offset / offset.length()
  }

  knocks.flick(edit @state.mirror, place, direction, edit @rng)
}

pub fn nudge(place: Place, step: Pose) {
  spec is_action = (old @state.mirror).at(place).can_take(step)
  claim is_recorded_if(is_action, old @history, @history, old @state)
  claim is_nudged(old @state.mirror, @state.mirror, place, step)
    and identical(@state.covered, old @state.covered)

  if @state.mirror.at(place).allows_nudge(step) {
    remember()
    _ = @state.mirror.nudge(place, step)
    count_move()
  }

  judge()
}

pub fn toggle_cover(place: Place) {
  claim is_recorded(old @history, @history, old @state)
  claim identical(@state.mirror, old @state.mirror)
  claim every other: Place {
    @state.covered.has(other) == ((old @state.covered).has(other) != (other == place))
  }

  // The page's own beams lose or gain this segment's, and the others are as they were.
  claim every other: Place {
    @beams.count(beam => beam.place == other)
      == if (old @state.covered).has(other) == (other == place) { 1 } else { 0 }
  }

  claim every beam in @beams {
    identical(beam.pose, (old @state.mirror).at(beam.place).pose)
  }

  remember()
  if @state.covered.has(place) {
    @state.covered.swap_remove(place)
  } else {
    @state.covered.add(place)
  }
}

pub fn toggle_motor(place: Place) {
  claim is_recorded(old @history, @history, old @state)
  claim is_unmoved(old @state.mirror, @state.mirror)
    and identical(@state.covered, old @state.covered)
  claim every other: Place {
    @state.mirror.at(other).is_motor_on
      == ((old @state.mirror).at(other).is_motor_on != (other == place))
  }

  claim if is_playing(old @state.first_light) and @state.mirror.at(place).is_motor_on {
    @state.first_light?.outcome == :taken_over
  }

  remember()
  @state.mirror.switch_motor(place, not @state.mirror.at(place).is_motor_on)
  judge()
}

pub fn cover_all() {
  spec is_action = any place: Place { not (old @state.covered).has(place) }
  claim is_recorded_if(is_action, old @history, @history, old @state)
  claim identical(@state.mirror, old @state.mirror)
  claim every place: Place { @state.covered.has(place) }

  if Place.all.any(place => not @state.covered.has(place)) { remember() }

  // This spares the prover a long search.
  prove is_recorded_if(is_action, old @history, @history, old @state)
  @state.covered = Set.of(Place.all)
}

pub fn uncover_all() {
  spec is_action = any place: Place { (old @state.covered).has(place) }
  claim is_recorded_if(is_action, old @history, @history, old @state)
  claim identical(@state.mirror, old @state.mirror)
  claim every place: Place { not @state.covered.has(place) }

  if Place.all.any(place => @state.covered.has(place)) { remember() }
  @state.covered = Set()
}

pub fn switch_all_motors(is_on: Bool) {
  spec is_action = any place: Place { (old @state.mirror).at(place).is_motor_on != is_on }
  claim is_recorded_if(is_action, old @history, @history, old @state)
  claim is_unmoved(old @state.mirror, @state.mirror)
    and identical(@state.covered, old @state.covered)
  claim every place: Place { @state.mirror.at(place).is_motor_on == is_on }
  claim if is_playing(old @state.first_light) and is_on {
    @state.first_light?.outcome == :taken_over
  }

  if Place.all.any(place => @state.mirror.at(place).is_motor_on != is_on) { remember() }
  @state.mirror.switch_all_motors(is_on)
  judge()
}

// An experiment, Start over and a challenge all begin with this, and then arrange the mirror.
fn start_afresh(lens: Lens) {
  claim is_recorded(old @history, @history, old @state)

  remember()
  touch.cancel_all()
  @state.first_light = none
  @state.covered = Set()
  settings.set_lens(lens)
}

pub fn set_up(experiment: Experiment) {
  claim is_recorded(old @history, @history, old @state)
  claim @state.first_light is none

  start_afresh(best_lens(experiment))
  experiment.arrange(edit @state.mirror)
  @state.covered = experiment.covered()
}

pub fn start_over() {
  claim is_recorded(old @history, @history, old @state)
  claim @state.first_light is none

  start_afresh(:wide)
  @state.mirror = Mirror()
}

pub fn start_challenge(size: Int) { begin(Challenge(random_scramble(size, edit @rng))) }

pub fn try_again() {
  if @state.first_light is some(attempt) { begin(Challenge(attempt.scramble)) }
}

fn begin(attempt: Challenge) {
  claim is_recorded(old @history, @history, old @state)
  claim every place: Place {
    not @state.mirror.at(place).is_motor_on and not @state.covered.has(place)
  }

  start_afresh(:wide)
  touch.choose(:tune)
  settings.set_wind(:still)
  @state.mirror = attempt.scrambled_mirror()
  @state.first_light = attempt
}
