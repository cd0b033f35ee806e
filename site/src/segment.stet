// One hexagon on its springs. The springs stand on a mount, which a knock can make slip, and which
// only the motor or the player can bring back.
import math { tau }
import ./layout { Place, segment_count }
import ./pose { Pose }
import ./ticks { Tick }
import ./vector { Vector }

// Stops keep a segment within this piston and tilt, so that its spot stays in the wide view.
pub const travel = 7.5

// Fine nudges don't add up exactly, so a mount that's over by no more than this is at its stop.
const rounding = 1e-9

// These are rates, for each second.
const friction = 1.1
const grip = 30.0
const creep = 1.4

// `kick` is added to the segment's speed, and `slip` to its mount.
pub data Knock { kick: Pose, slip: Pose = Pose {} }

pub type Segment {
  pub readonly place: Place,
  pub readonly pose: Pose = Pose {},
  pub readonly mount: Pose = Pose {},
  pub readonly speed: Pose = Pose {},
  // How far its motor has moved it in all, which turns the gear in its picture.
  pub readonly distance_driven: F64 = 0.0,
  // The tilt that a hand is holding it at.
  pub readonly hand: Vector? = none,
  pub readonly is_motor_on: Bool = true,
}
  // These hold for a method that's added later too.
  claim every pub method except [knock, nudge, correct, swing] {
    identical((@pose, @mount, @speed), (old @pose, old @mount, old @speed))
  }
  claim every pub method except [switch_motor] { @is_motor_on == old @is_motor_on }
  claim every pub method except [hold] { identical(@hand, old @hand) }

pub fn Segment.new(place: Place) -> Segment { Segment { place } }

pub fn Segment.hold(edit self, tilt: Vector?) { @hand = tilt }
pub fn Segment.switch_motor(edit self, is_on: Bool) { @is_motor_on = is_on }

// The same segment, let go and lying still on its mount.
pub fn Segment.at_rest(self) -> Segment {
  Segment { ..self, pose: @mount, speed: Pose {}, hand: none }
}

pub fn Segment.knock(edit self, knock: Knock) {
  claim identical(self, Segment {
    ..old self,
    speed: old @speed + knock.kick,
    mount: (old @mount + knock.slip).limited_to(travel),
  })

  @speed += knock.kick
  @mount = (@mount + knock.slip).limited_to(travel)
}

// The player's own adjustment, which pays no heed to the motor. Returns whether it did anything.
pub fn Segment.nudge(edit self, step: Pose) -> Bool {
  claim result == (old self).can_take(step)
  claim if not result { identical(self, old self) }
  claim if result {
    identical(self, Segment { ..old self, mount: old @mount + step, pose: @pose })
  }

  // The hexagon goes with its mount, unless it has swung so far out that it meets a stop.
  claim if result { identical(@pose, (old @pose + step).limited_to(travel)) }

  if not @allows_nudge(step) { return false }
  @mount += step
  @pose = (@pose + step).limited_to(travel)
  true
}

pub fn Segment.allows_nudge(self, step: Pose) -> Bool {
  claim result == @can_take(step)

  moved = @mount + step
  fits = moved.piston.abs() <= travel + rounding and moved.tilt.length() <= travel + rounding
  @hand is none and fits
}

// Only a hand or a stop gets in the way of a nudge. The figures are spelled out, so that a slip in
// a constant can't change this too.
pub spec fn Segment.can_take(self, step: Pose) -> Bool {
  @hand is none and (@mount + step).is_within(7.5 + 1e-9)
}

// Moves the mount, which carries the springs and the hexagon with it. This is all that a motor can
// do, so it's here that one that's off is refused.
pub fn Segment.correct(edit self, correction: Pose) {
  claim if not old @is_motor_on { identical(self, old self) }
  claim if old @is_motor_on {
    identical(self, Segment {
      ..old self,
      mount: (old @mount + correction).limited_to(travel),
      pose: (old @pose + correction).limited_to(travel),
      distance_driven: @distance_driven,
    })
  }

  if not @is_motor_on { return }
  @mount = (@mount + correction).limited_to(travel)
  @pose = (@pose + correction).limited_to(travel)
  @distance_driven += correction.length()
}

// Lets the segment swing for a tick, while `force` pushes on it.
pub fn Segment.swing(edit self, force: Pose, seconds: Tick) {
  claim identical(self, (old self).after_swinging(force, seconds))
  claim if @hand is none { identical(@mount, old @mount) }

  @speed += (spring_force(@place, @mount - @pose) + force - @speed * friction) * seconds
  if @hand is some(tilt) { @follow_hand(tilt, seconds) }

  // Hitting a stop takes away whatever speed would have gone through it.
  free = @pose + @speed * seconds
  @pose = free.limited_to(travel)
  @speed += (@pose - free) / seconds
}

// All that acts on a swinging segment: its springs, the force, friction, a hand and the stops.
spec fn Segment.after_swinging(self, force: Pose, seconds: Tick) -> Segment {
  pushed = @speed + (spring_force(@place, @mount - @pose) + force - @speed * friction) * seconds
  (speed, mount) = match @hand {
    none => (pushed, @mount)
    some(tilt) => (
      Pose { ..pushed, tilt: (tilt - @pose.tilt) * grip },
      Pose { ..@mount, tilt: @mount.tilt + (@pose.tilt - @mount.tilt) * (creep * seconds) },
    )
  }

  free = @pose + speed * seconds
  pose = free.limited_to(travel)
  Segment { ..self, pose, mount, speed: speed + (pose - free) / seconds }
}

// Nothing in a swing draws a segment home. One that's at rest on its mount stays there, wherever
// between the stops that is.
pub proof fn stays_at_rest(segment: Segment, seconds: Tick) {
  require segment.hand is none, segment.speed == Pose {}
  require segment.pose == segment.mount, segment.pose.is_within(travel)

  spec after = segment.after_swinging(Pose {}, seconds)
  claim after.pose == segment.pose and after.speed == Pose {}

  pose = segment.pose
  prove pose.tilt.x.is_finite() and pose.tilt.y.is_finite()
  prove segment.mount - pose == Pose {}
  pull = spring_force(segment.place, segment.mount - pose)
  prove pull == Pose {}
  speed = segment.speed + (pull + Pose {} - segment.speed * friction) * seconds
  prove speed == Pose {}
  free = pose + speed * seconds
  prove free == pose
  prove free.is_within(travel)
  prove identical(after.pose, free)
  prove speed + (after.pose - free) / seconds == Pose {}
}

// A motor plays no part in a swing, so the same segment swings the same way with it on or off.
pub proof fn swing_ignores_motor(segment: Segment, is_on: Bool, force: Pose, seconds: Tick) {
  claim identical(
    Segment { ..segment, is_motor_on: is_on }.after_swinging(force, seconds),
    Segment { ..segment.after_swinging(force, seconds), is_motor_on: is_on },
  )
}

// About how far it's swinging to each side. This stays steady through a swing.
pub fn Segment.swing_size(self) -> F64 {
  (@pose - @mount).length().hypot(@speed.length() / (tau * swings_per_second(@place)))
}

// The mount gives way slowly, so a quick pull twangs back and a long one stays where it's left.
fn Segment.follow_hand(edit self, tilt: Vector, seconds: Tick) {
  @speed.tilt = (tilt - @pose.tilt) * grip
  @mount.tilt += (@pose.tilt - @mount.tilt) * (creep * seconds)
}

// The springs are stiffer one way than the other, which makes a spot swing in loops.
// They only feel how far they're stretched, so they can't tell where the segment ought to be.
fn spring_force(place: Place, stretch: Pose) -> Pose {
  claim if stretch == Pose {} { result == Pose {} }

  stiffness = (tau * swings_per_second(place)).powi(2)
  tilt = Vector { x: stretch.tilt.x, y: stretch.tilt.y * 1.35 }
  Pose { piston: stretch.piston * 0.6, tilt } * stiffness
}

// No two segments swing at the same rate, and the steps of seven keep neighbors well apart.
fn swings_per_second(place: Place) -> F64 { 0.62 + 0.02 * F64(Int(place) * 7 % segment_count) }
