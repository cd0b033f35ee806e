test "a shake throws every segment out of line, and in all directions" (seed: u8) {
  var mirror = Mirror(), rng = random.new(seed)
  shake(edit mirror, random_direction(edit rng), edit rng)
  mounts = Place.all.map(place => mirror.at(place).mount.tilt)
  expect mounts.all(mount => mount.length() > 0.5)
  expect mounts.count(mount => mount.x > 0.0) >= 5 and mounts.count(mount => mount.x < 0.0) >= 5
}

test "a flick makes only its own segment slip, and the rest just shiver" (place: Place, seed: u8) {
  var mirror = Mirror(), rng = random.new(seed)
  flick(edit mirror, place, Vector { y: 1.0 }, edit rng)
  expect mirror.at(place).mount.tilt.y >= 3.5
  for other in Place.all.filter(other => other != place) {
    expect mirror.at(other).mount == Pose {} and 0.0 < mirror.at(other).speed.tilt.length() < 1.0
  }
}
