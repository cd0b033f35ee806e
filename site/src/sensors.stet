// The sensors that straddle each shared edge. They can only compare its two sides.
import ./layout { Neighbor, Place }
import ./motor { Reading }
import ./pose { Pose }

// `poses` has every segment's, in the order of `Place.all`.
pub fn read_edges(poses: [Pose], place: Place) -> List<Reading> {
  place.neighbors().map(neighbor => read_edge(poses, place, neighbor))
}

pub fn read_edge(poses: [Pose], place: Place, neighbor: Neighbor) -> Reading {
  near = poses[Int(place)]
  far = match neighbor {
    :hub => Pose {}
    :segment(other) => poses[Int(other)]
  }

  to_edge = (neighbor.center() - place.center()) / 2.0
  step = far.height_at(-to_edge) - near.height_at(to_edge)
  Reading { gap: Pose { piston: step, tilt: far.tilt - near.tilt }, faces_hub: neighbor == :hub }
}
