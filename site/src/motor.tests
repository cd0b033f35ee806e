import ./vector { Vector }

fn step(piston: F64, faces_hub: Bool = false) -> Reading {
  Reading { gap: Pose { piston }, faces_hub }
}

test "a motor moves toward its neighbors" {
  expect correction([step(0.05)]).piston.is_near(0.15, 1e-12)
  expect correction([step(-0.05)]).piston.is_near(-0.15, 1e-12)
  fold = Reading { gap: Pose { tilt: Vector { y: 0.05 } }, faces_hub: false }
  expect correction([fold]).tilt.y.is_near(0.15, 1e-12)
}

test "two neighbors that agree outvote a wild one" {
  expect correction([step(-0.05), step(-0.05), step(7.0)]).piston < 0.0
}

test "the hub outvotes three neighbors" {
  expect correction([step(-1.0, faces_hub: true), step(1.0), step(1.0), step(1.0)]).piston < 0.0
}
