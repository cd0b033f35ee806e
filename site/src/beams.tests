const poses = List.filled_by(segment_count, i => Pose { piston: F64(i) })

expect reflect(poses, Set()).size == 18
expect reflect(poses, Set.of(Place.all)).is_empty()

test "the beams that are left keep their own segments' poses" {
  covered = Set.of(Place.all.filter(place => place != :a3 and place != :c6))
  expect reflect(poses, covered) == [
    Beam { place: :a3, pose: Pose { piston: 2.0 } },
    Beam { place: :c6, pose: Pose { piston: 17.0 } },
  ]
}
