import ./helpers { flat_except }
import ./vector { Vector }

test "a raised segment reads a step down, and its neighbor reads a step up" {
  poses = flat_except(:b1, Pose { piston: 2.0 })
  expect read_edges(poses, :b1).map(reading => reading.gap.piston) == [-2.0, -2.0, -2.0]
  expect read_edge(poses, :a1, :segment(:b1)).gap == Pose { piston: 2.0 }
  expect read_edges(poses, :a2).all(reading => reading.gap == Pose {})
}

test "a tilted segment has one edge high and the opposite one low" {
  poses = flat_except(:a1, Pose { tilt: Vector { y: 3.0 } })
  fold = Vector { y: -3.0 }
  expect read_edge(poses, :a1, :hub)
    == Reading { gap: Pose { piston: -1.5, tilt: fold }, faces_hub: true }
  expect read_edge(poses, :a1, :segment(:b1))
    == Reading { gap: Pose { piston: 1.5, tilt: fold }, faces_hub: false }
}

test "only the hub's edges notice if the whole mirror leans as one" (x: i8, y: i8, piston: i8) {
  plane = Pose { piston: F64(piston), tilt: Vector { x: F64(x), y: F64(y) } }
  poses = Place.all.map(place => Pose { ..plane, piston: plane.height_at(place.center()) })
  for place in Place.all {
    for reading in read_edges(poses, place) {
      expect reading.faces_hub
        or (reading.gap.piston.abs() < 1e-9 and reading.gap.tilt == Vector {})
    }
  }
}
