// The things that disturb the mirror. Neither may ask where a segment or its mount is, since that
// could make it a correction in disguise.
import math { tau }
import random { Rng }
import ./layout { Place, segment_count }
import ./mirror { Mirror }
import ./pose { Pose }
import ./segment { Knock }
import ./vector { Vector }

// Steps of this angle spread points evenly over a disk, like a sunflower's seeds.
const golden_angle = 2.399963

// Tips a segment toward `direction`, which has a length of 1. The kick is a little to one side of
// the slip, so that the spot swings in loops. The others feel a shiver, and the nearest feel most.
pub fn flick(edit mirror: Mirror, place: Place, direction: Vector, edit rng: Rng) {
  claim never uses Mirror.at
  claim never uses Mirror.poses
  claim never uses Mirror.mounts

  jitter = random_pose(edit rng)
  kick = Pose { tilt: direction.rotated(0.6) * 19.0 } + jitter * 3.0
  mirror.knock(place, Knock { kick, slip: Pose { tilt: direction * 4.0 } + jitter * 0.5 })

  for other in Place.all {
    if other == place { continue }
    distance = (other.center() - place.center()).length()
    mirror.knock(other, Knock { kick: random_pose(edit rng) * (0.9 / distance) })
  }
}

// Each mount passes the frame's push on with its own strength and direction, and slips a little.
// A push of length 1 is a good hard shake.
pub fn shake(edit mirror: Mirror, push: Vector, edit rng: Rng) {
  claim never uses Mirror.at
  claim never uses Mirror.poses
  claim never uses Mirror.mounts

  for i, place in Place.all {
    strength = ((F64(i * 5 % segment_count) + 2.0) / F64(segment_count + 1)).sqrt()
    throw = push.rotated(F64(i) * golden_angle) * strength
    jitter = random_pose(edit rng) * push.length()
    kick = Pose { tilt: throw * 28.0 } + jitter * 3.0
    mirror.knock(place, Knock {
      kick,
      slip: Pose { tilt: throw.rotated(1.3) * 5.2 } + jitter * 0.8,
    })
  }
}

pub fn random_direction(edit rng: Rng) -> Vector { Vector.from_angle(rng.float() * tau) }

fn random_pose(edit rng: Rng) -> Pose {
  Pose { piston: rng.float() * 2.0 - 1.0, tilt: random_direction(edit rng) * rng.float() }
}
