// One hexagon on its springs. The springs stand on a seat, which a knock can make slip, and which
// only the motor can bring back.
import math { tau }
import ./layout { Place, segment_count }
import ./pose { Pose }
import ./ticks { Tick }
import ./vector { Vector }

// Stops keep a segment within this piston and tilt, so that its spot stays in the wide view.
pub const travel = 7.5

// These are rates, for each second.
const friction = 1.1
const grip = 30.0
const creep = 1.4

// `kick` is added to the segment's speed, and `slip` to its seat.
pub data Knock { kick: Pose, slip: Pose = Pose {} }

pub type Segment {
  pub readonly place: Place,
  pub readonly pose: Pose = Pose {},
  pub readonly seat: Pose = Pose {},
  pub readonly speed: Pose = Pose {},
  // How far its motor has moved it in all, which turns the gear in its picture.
  pub readonly distance_driven: F64 = 0.0,
  // The tilt that a hand is holding it at.
  pub hand: Vector? = none,
  pub is_motor_on: Bool = true,
}

pub fn Segment.new(place: Place) -> Segment { Segment { place } }

pub fn Segment.knock(edit self, knock: Knock) {
  @speed += knock.kick
  @seat = (@seat + knock.slip).limited_to(travel)
}

// Moves the seat, which carries the springs and the hexagon with it. This is all that a motor can
// do, so it's here that one that's off is refused.
pub fn Segment.correct(edit self, correction: Pose) {
  claim if not old @is_motor_on { identical(self, old self) }
  claim if old @is_motor_on {
    identical(@seat, (old @seat + correction).limited_to(travel))
  }

  if not @is_motor_on { return }
  @seat = (@seat + correction).limited_to(travel)
  @pose = (@pose + correction).limited_to(travel)
  @distance_driven += correction.length()
}

// Lets the segment swing for a tick, while `force` pushes on it.
pub fn Segment.swing(edit self, force: Pose, seconds: Tick) {
  claim if @hand is none { identical(@seat, old @seat) }

  @speed += (@spring_force() + force - @speed * friction) * seconds
  if @hand is some(tilt) { @follow_hand(tilt, seconds) }

  // Hitting a stop takes away whatever speed would have gone through it.
  free = @pose + @speed * seconds
  @pose = free.limited_to(travel)
  @speed += (@pose - free) / seconds
}

// About how far it's swinging to each side. This stays steady through a swing.
pub fn Segment.swing_size(self) -> F64 {
  (@pose - @seat).length().hypot(@speed.length() / (tau * swings_per_second(@place)))
}

// The seat gives way slowly, so a quick pull twangs back and a long one stays where it's left.
fn Segment.follow_hand(edit self, tilt: Vector, seconds: Tick) {
  @speed.tilt = (tilt - @pose.tilt) * grip
  @seat.tilt += (@pose.tilt - @seat.tilt) * (creep * seconds)
}

// The springs are stiffer one way than the other, which makes a spot swing in loops.
fn Segment.spring_force(self) -> Pose {
  stretch = @seat - @pose
  stiffness = (tau * swings_per_second(@place)).powi(2)
  tilt = Vector { x: stretch.tilt.x, y: stretch.tilt.y * 1.35 }
  Pose { piston: stretch.piston * 0.6, tilt } * stiffness
}

// No two segments swing at the same rate, and the steps of seven keep neighbors well apart.
fn swings_per_second(place: Place) -> F64 { 0.62 + 0.02 * F64(Int(place) * 7 % segment_count) }
