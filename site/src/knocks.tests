test "a shake throws every segment out of line, and in all directions" (seed: u8) {
  var mirror = Mirror(), rng = random.new(seed)
  shake(edit mirror, random_direction(edit rng), edit rng)
  seats = Place.all.map(place => mirror.at(place).seat.tilt)
  expect seats.all(seat => seat.length() > 0.5)
  expect seats.count(seat => seat.x > 0.0) >= 5 and seats.count(seat => seat.x < 0.0) >= 5
}
