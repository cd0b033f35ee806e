// The rules of First light, in which the player lines up a scrambled mirror by hand. They go by the
// mounts and not the poses, so neither the wind nor a swing makes any difference.
import random { Rng }
import ./beams { reflect }
import ./knocks { random_direction }
import ./layout { Place, segment_count }
import ./mirror { Mirror }
import ./pose { Pose, nanometers_per_wave }
import ./report { largest_step, sharpness_of }
import ./segment { Knock }

// How many mounts a challenge may scramble.
pub const sizes = [3, 6, 18]

// This is in percent.
pub const sharpness_goal = 90

// These are in nanometers. Fine nudges don't add up exactly, so a step may be over by `rounding`.
pub const step_goal = 200
const rounding = 1e-6
const stacked_tilt = 80.0

pub type Outcome = playing | won | taken_over

pub type Challenge {
  // Where each mount starts, in the order of `Place.all`.
  pub readonly scramble: List<Pose>,
  pub readonly moves: Int = 0,
  pub readonly outcome: Outcome = :playing,
}
  // These hold for a method that's added later too.
  claim every method except [judge] { @outcome == old @outcome }
  claim every method { old @outcome == :playing or identical(self, old self) }
  claim every method { identical(@scramble, old @scramble) }

pub fn Challenge.new(scramble: [Pose]) -> Challenge {
  claim result.outcome == :playing and result.moves == 0 and identical(result.scramble, scramble)

  Challenge { scramble }
}

pub fn random_scramble(size: Int, edit rng: Rng) -> List<Pose> {
  var scramble = List.filled(segment_count, Pose {})
  for place in rng.sample(Place.all, size) {
    tilt = random_direction(edit rng) * random_length(2000.0, 6000.0, edit rng)
    side = if rng.chance(0.5) { 1.0 } else { -1.0 }
    scramble[Int(place)] = Pose { piston: side * random_length(300.0, 1500.0, edit rng), tilt }
  }

  scramble
}

// The bounds are in nanometers, and the result is in waves.
fn random_length(least: F64, most: F64, edit rng: Rng) -> F64 {
  (least + (most - least) * rng.float()) / nanometers_per_wave
}

// The mirror to start from. Only its mounts are scrambled, so the spots swing out from the middle.
pub fn Challenge.scrambled_mirror(self) -> Mirror {
  claim every place: Place { not result.at(place).is_motor_on }

  var mirror = Mirror()
  for place in Place.all {
    mirror.knock(place, Knock { kick: Pose {}, slip: @scramble[Int(place)] })
  }

  mirror.switch_all_motors(false)
  mirror
}

pub fn Challenge.count_move(edit self) {
  claim if old @outcome == :playing { @moves == old @moves + 1 }

  if @outcome == :playing { @moves += 1 }
}

pub fn Challenge.judge(edit self, mirror: Mirror, covered: Set<Place>) {
  claim @moves == old @moves
  claim if old @outcome == :playing {
    (@outcome == :won) == is_first_light(mirror, covered)
      and (@outcome == :taken_over) == any place: Place { mirror.at(place).is_motor_on }
  }

  if @outcome != :playing { return }
  if Place.all.any(place => mirror.at(place).is_motor_on) {
    @outcome = :taken_over
  } else if is_clear(mirror, covered) and meets_goal(mirror.mounts()) {
    @outcome = :won
  }
}

// The figures are spelled out, so that a slip in a constant can't change this too.
pub spec fn is_first_light(mirror: Mirror, covered: Set<Place>) -> Bool {
  is_unaided = every place: Place {
    not mirror.at(place).is_motor_on and mirror.at(place).hand is none and not covered.has(place)
  }

  is_unaided
    and largest_step(mirror.mounts()) <= 200.0 + 1e-6
    and sharpness_of(reflect(mirror.mounts(), Set())) is some(share)
    and share >= 0.9
}

fn is_clear(mirror: Mirror, covered: Set<Place>) -> Bool {
  Place.all.all(place => not covered.has(place) and mirror.at(place).hand is none)
}

fn meets_goal(mounts: [Pose]) -> Bool {
  is_level_enough(largest_step(mounts))
    and sharpness_of(reflect(mounts, Set())) is some(share)
    and is_sharp_enough(share)
}

fn is_sharp_enough(share: F64) -> Bool { share >= F64(sharpness_goal) / 100.0 }
fn is_level_enough(step: F64) -> Bool { step <= F64(step_goal) + rounding }

// These two are what the gauges read, in percent and in nanometers. Each is the nearest whole
// number, unless that would show a goal as met when it isn't.
pub fn shown_sharpness(share: F64) -> Int {
  claim (result >= 90) == (share >= 0.9)
  claim (0.89 < share < 0.9 and result == 89) or result == (share * 100.0).round().to_int_clamped()

  percent = (share * 100.0).round().to_int_clamped()
  if is_sharp_enough(share) { percent } else { min(percent, sharpness_goal - 1) }
}

pub fn shown_step(step: F64) -> Int {
  claim if step >= 0.0 { (result <= 200) == (step <= 200.0 + 1e-6) }
  claim if step >= 0.0 {
    (200.0 < step < 201.0 and result == 201) or result == step.round().to_int_clamped()
  }

  nanometers = step.round().to_int_clamped()
  if is_level_enough(step) { nanometers } else { max(nanometers, step_goal + 1) }
}

// The stage is Stack while there are any of these, and Phase once there are none.
pub fn unstacked(mirror: Mirror) -> List<Place> {
  Place.all.filter(
    place => mirror.at(place).mount.tilt.length() * nanometers_per_wave > stacked_tilt
  )
}
