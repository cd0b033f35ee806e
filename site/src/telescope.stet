// The page's telescope, and all that a player can do to it.
import random
import ./beams { reflect }
import ./camera { Lens }
import ./challenge { Challenge, is_first_light, random_scramble, unstacked }
import ./chimes
import ./experiment { Experiment, best_lens }
import ./frame { Frame }
import ./knocks
import ./layout { Place }
import ./mirror { Mirror, is_nudged, is_unmoved }
import ./past { Past, Snapshot, is_recorded, is_recorded_if, is_restored }
import ./pose { Pose }
import ./settings
import ./ticks { Tick }
import ./touch
import ./vector { Vector }
import ./wind { Wind }

pub var mirror = opening_mirror()
pub var covered = Set<Place>()
pub var frame = Frame()

// This stays, with its result, after it has ended.
pub var first_light: Challenge? = none

pub var history = Past()

var rng = random.new(Random.below(1_000_000_000))

pub live beams = reflect(@mirror.poses(), @covered)

pub live to_stack: List<Place> = if is_playing(@first_light) { unstacked(@mirror) } else { [] }

fn is_playing(attempt: Challenge?) -> Bool { attempt?.outcome == :playing }

// No motor is ever on while a challenge can still be won.
tested claim not is_playing(@first_light)
  or Place.all.all(place => not @mirror.at(place).is_motor_on)

// This has a name so that app.stet can say who else may make a mirror.
fn opening_mirror() -> Mirror { Mirror() }

// All that happens to a telescope that's left alone. `time` is how many seconds it has had so far.
pub fn tick(time: F64, seconds: Tick) {
  claim identical(@covered, old @covered)
  claim identical(@history, old @history)
  claim every place: Place {
    (was, now) = ((old @mirror).at(place), @mirror.at(place))
    now.is_motor_on == was.is_motor_on
      and identical(now.hand, was.hand)
      and (was.is_motor_on or was.hand is not none or identical(now.mount, was.mount))
  }

  // The only force from outside is the wind.
  claim before Mirror.tick(_, forces, _) {
    last Wind.forces returned wind and identical(forces, wind)
  }

  @mirror.tick(settings.wind.forces(time), seconds)
  @frame.tick(seconds)
  judge()
}

// Each tick calls this. So does a nudge or a motor's switch, since another could come before the
// next tick.
fn judge() {
  claim identical(@history, old @history)
  claim identical((@mirror, @covered), (old @mirror, old @covered))
  claim if is_playing(old @first_light) and any place: Place { @mirror.at(place).is_motor_on } {
    @first_light?.outcome == :taken_over
  }

  claim if is_playing(old @first_light) {
    (@first_light?.outcome == :won) == is_first_light(@mirror, @covered)
  } else {
    identical(@first_light, old @first_light)
  }

  if edit @first_light is some(attempt) { attempt.judge(@mirror, @covered) }
}

fn snapshot() -> Snapshot { Snapshot.of(@mirror, @covered, @first_light) }

// Each action calls this once, before it changes anything.
pub fn remember() {
  claim is_recorded(old @history, @history, old Snapshot.of(@mirror, @covered, @first_light))
  claim identical((@mirror, @covered, @first_light), old (@mirror, @covered, @first_light))

  @history.record(snapshot())
}

pub fn undo() {
  claim identical(
    @history,
    (old @history).without_step(old Snapshot.of(@mirror, @covered, @first_light)),
  )
  claim if (old @history).last() is some(before) {
    is_restored(before, Snapshot.of(@mirror, @covered, @first_light))
  } else {
    identical((@mirror, @covered, @first_light), old (@mirror, @covered, @first_light))
      and touch.cancel_all never called
  }

  before = @history.take_back(snapshot()) else return
  touch.cancel_all()
  @mirror = before.mirror
  @covered = before.covered
  @first_light = before.first_light
  @frame = Frame()
}

pub fn count_move() {
  claim identical(@history, old @history)
  claim identical((@mirror, @covered), (old @mirror, old @covered))

  if edit @first_light is some(attempt) { attempt.count_move() }
}

pub fn shake() {
  claim remember.calls.size == 1
  claim before shove(_) { remember returned _ }
  claim never uses Mirror.at
  claim never uses Mirror.poses
  claim never uses Mirror.mounts

  remember()
  shove(knocks.random_direction(edit @rng))
  chimes.jangle()
}

pub fn shove(push: Vector) {
  claim identical(@covered, old @covered)
  claim identical(@history, old @history)

  @frame.shove(push)
  knocks.shake(edit @mirror, push, edit @rng)
}

pub fn hold(place: Place, tilt: Vector?) {
  claim identical(@history, old @history)
  claim is_unmoved(old @mirror, @mirror) and identical(@covered, old @covered)

  @mirror.hold(place, tilt)
}

// `offset` is where the segment was hit, from its center. A hit near the center can go any way.
pub fn flick(place: Place, offset: Vector) {
  claim is_recorded(old @history, @history, old Snapshot.of(@mirror, @covered, @first_light))
  claim identical(@covered, old @covered)
  claim never uses Mirror.at
  claim never uses Mirror.poses
  claim never uses Mirror.mounts

  remember()
  direction = if offset.length() < 0.15 {
    knocks.random_direction(edit @rng)
  } else {
    offset / offset.length()
  }

  knocks.flick(edit @mirror, place, direction, edit @rng)
}

pub fn nudge(place: Place, step: Pose) {
  spec is_action = (old @mirror).at(place).can_take(step)
  spec start = old Snapshot.of(@mirror, @covered, @first_light)
  claim is_recorded_if(is_action, old @history, @history, start)
  claim is_nudged(old @mirror, @mirror, place, step) and identical(@covered, old @covered)

  before = snapshot()
  if @mirror.nudge(place, step) {
    @history.record(before)
    count_move()
  }

  judge()
}

pub fn toggle_cover(place: Place) {
  claim is_recorded(old @history, @history, old Snapshot.of(@mirror, @covered, @first_light))
  claim identical(@mirror, old @mirror)
  claim every other: Place {
    @covered.has(other) == ((old @covered).has(other) != (other == place))
  }

  // The page's own beams lose or gain this segment's, and the others are as they were.
  claim every other: Place {
    @beams.count(beam => beam.place == other)
      == if (old @covered).has(other) == (other == place) { 1 } else { 0 }
  }

  claim every beam in @beams { identical(beam.pose, (old @mirror).at(beam.place).pose) }

  remember()
  if @covered.has(place) { @covered.swap_remove(place) } else { @covered.add(place) }
}

pub fn toggle_motor(place: Place) {
  claim is_recorded(old @history, @history, old Snapshot.of(@mirror, @covered, @first_light))
  claim is_unmoved(old @mirror, @mirror) and identical(@covered, old @covered)
  claim every other: Place {
    @mirror.at(other).is_motor_on == ((old @mirror).at(other).is_motor_on != (other == place))
  }

  claim if is_playing(old @first_light) and @mirror.at(place).is_motor_on {
    @first_light?.outcome == :taken_over
  }

  remember()
  @mirror.switch_motor(place, not @mirror.at(place).is_motor_on)
  judge()
}

pub fn cover_all() {
  spec is_action = any place: Place { not (old @covered).has(place) }
  spec start = old Snapshot.of(@mirror, @covered, @first_light)
  claim is_recorded_if(is_action, old @history, @history, start)
  claim identical(@mirror, old @mirror)
  claim every place: Place { @covered.has(place) }

  if Place.all.any(place => not @covered.has(place)) { remember() }

  // This spares the prover a long search.
  prove is_recorded_if(is_action, old @history, @history, start)
  @covered = Set.of(Place.all)
}

pub fn uncover_all() {
  spec is_action = any place: Place { (old @covered).has(place) }
  spec start = old Snapshot.of(@mirror, @covered, @first_light)
  claim is_recorded_if(is_action, old @history, @history, start)
  claim identical(@mirror, old @mirror)
  claim every place: Place { not @covered.has(place) }

  if Place.all.any(place => @covered.has(place)) { remember() }
  @covered = Set()
}

pub fn switch_all_motors(is_on: Bool) {
  spec is_action = any place: Place { (old @mirror).at(place).is_motor_on != is_on }
  spec start = old Snapshot.of(@mirror, @covered, @first_light)
  claim is_recorded_if(is_action, old @history, @history, start)
  claim is_unmoved(old @mirror, @mirror) and identical(@covered, old @covered)
  claim every place: Place { @mirror.at(place).is_motor_on == is_on }
  claim if is_playing(old @first_light) and is_on { @first_light?.outcome == :taken_over }

  if Place.all.any(place => @mirror.at(place).is_motor_on != is_on) { remember() }
  @mirror.switch_all_motors(is_on)
  judge()
}

// An experiment, Start over and a challenge all begin with this, and then arrange the mirror.
fn start_afresh(lens: Lens) {
  remember()
  touch.cancel_all()
  @first_light = none
  @covered = Set()
  settings.set_lens(lens)
}

pub fn set_up(experiment: Experiment) {
  claim is_recorded(old @history, @history, old Snapshot.of(@mirror, @covered, @first_light))
  claim @first_light is none

  start_afresh(best_lens(experiment))
  experiment.arrange(edit @mirror)
  @covered = experiment.covered()
}

pub fn start_over() {
  claim is_recorded(old @history, @history, old Snapshot.of(@mirror, @covered, @first_light))
  claim @first_light is none

  start_afresh(:wide)
  @mirror = Mirror()
}

pub fn start_challenge(size: Int) { begin(Challenge(random_scramble(size, edit @rng))) }

pub fn try_again() {
  if @first_light is some(attempt) { begin(Challenge(attempt.scramble)) }
}

fn begin(attempt: Challenge) {
  claim is_recorded(old @history, @history, old Snapshot.of(@mirror, @covered, @first_light))
  claim every place: Place {
    not @mirror.at(place).is_motor_on and not @covered.has(place)
  }

  start_afresh(:wide)
  touch.choose(:tune)
  settings.set_wind(:still)
  @mirror = attempt.scrambled_mirror()
  @first_light = attempt
}
