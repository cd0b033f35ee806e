// The sensors that straddle each shared edge. They can only compare its two sides.
import ./layout { Neighbor, Place, segment_count }
import ./motor { Reading }
import ./pose { Pose }

// `poses` has every segment's, in the order of `Place.all`.
pub fn read_edges(poses: [Pose], place: Place) -> List<Reading> {
  require poses.size == segment_count

  claim are_edge_readings(result, poses, place)

  place.neighbors().map(neighbor => read_edge(poses, place, neighbor))
}

pub fn read_edge(poses: [Pose], place: Place, neighbor: Neighbor) -> Reading {
  require poses.size == segment_count

  claim compares_edge(result, poses, place, neighbor)

  near = poses[Int(place)]
  far = match neighbor {
    :hub => Pose {}
    :segment(other) => poses[Int(other)]
  }

  to_edge = (neighbor.center() - place.center()) / 2.0
  step = far.height_at(-to_edge) - near.height_at(to_edge)
  Reading { gap: Pose { piston: step, tilt: far.tilt - near.tilt }, faces_hub: neighbor == :hub }
}

// There's one reading for each of the segment's shared edges, and there are no others.
pub spec fn are_edge_readings(readings: [Reading], poses: [Pose], place: Place) -> Bool {
  require poses.size == segment_count

  neighbors = place.neighbors()
  readings.size == neighbors.size
    and every i, reading in readings { compares_edge(reading, poses, place, neighbors[i]) }
}

// A reading is the far side of its edge less the near side, and the hub counts as level. The
// heights are spelled out, so that a slip in `height_at` can't change this too.
spec fn compares_edge(reading: Reading, poses: [Pose], place: Place, neighbor: Neighbor) -> Bool {
  require poses.size == segment_count

  near = poses[Int(place)]
  far = match neighbor {
    :hub => Pose {}
    :segment(other) => poses[Int(other)]
  }

  x = (neighbor.center().x - place.center().x) / 2.0
  y = (neighbor.center().y - place.center().y) / 2.0
  far_height = far.piston + (far.tilt.x * -x + far.tilt.y * -y)
  near_height = near.piston + (near.tilt.x * x + near.tilt.y * y)
  identical(reading.gap.piston, far_height - near_height)
    and identical(reading.gap.tilt, far.tilt - near.tilt)
    and reading.faces_hub == (neighbor == :hub)
}
