import ./pose { Pose }

const picture_size = 96
const middle = 48
const pixels_per_tilt = 24.0

fn beam(place: Place, piston: F64 = 0.0, x: F64 = 0.0, y: F64 = 0.0) -> Beam {
  Beam { place, pose: Pose { piston, tilt: Vector { x, y } } }
}

// The brightness at a pixel that's measured from the middle of the picture.
fn at(band: Band, beams: [Beam], x: Int, y: Int) -> F64 {
  F64(band.brightness(beams, middle + y)[middle + x])
}

test "a lone beam makes one spot, which its tilt moves" {
  band = Band(picture_size, pixels_per_tilt, 1.0)
  beams = [beam(:c4, piston: 0.3, x: 1.0, y: -0.5)]
  expect at(band, beams, 24, -12).is_near(1.0, 1e-5)
  expect at(band, beams, -24, 12) < 0.02
  expect at(band, [], 0, 0) == 0.0
}

test "eighteen beams in line are eighteen squared times as bright as one" {
  expect at(Band(picture_size, pixels_per_tilt, 1.0), Place.all.map(place => beam(place)), 0, 0)
    .is_near(324.0, 0.01)
}

test "two segments that are four widths apart make stripes that are six pixels apart" {
  band = Band(picture_size, pixels_per_tilt, 1.0)
  pair = [beam(:b1), beam(:b4)]
  expect at(band, pair, 0, 0).is_near(4.0, 1e-5)
  expect at(band, pair, 0, 3) < 1e-5 and at(band, pair, 0, 9) < 1e-5
  expect at(band, pair, 0, 6) > 3.0 and at(band, pair, 3, 0) > 3.0

  // Half a wave of piston puts a dark stripe in the middle.
  expect at(band, [beam(:b1, piston: 0.5), beam(:b4)], 0, 0) < 1e-5
}

test "a spot can be drawn at each end of its travel" {
  band = Band(picture_size, pixels_per_tilt, 1.0)
  tilt = each(-travel, travel)
  beams = [beam(:a1, x: tilt), beam(:a2, y: tilt)]
  expect band.brightness(beams, 0).size == picture_size
  expect band.brightness(beams, picture_size - 1).size == picture_size
}

// The slow and plain way, which adds up a wavelet from each point of a fine grid on the glass.
fn amplitude_by_wavelets(beams: [Beam], direction: Vector, frequency: F64) -> F64 {
  points = points_in_hexagon()
  var sum = Vector {}
  for one in beams {
    for point in points {
      path = one.pose.height_at(point) - direction.dot(one.place.center() + point)
      sum += Vector.from_angle(tau * frequency * path)
    }
  }

  sum.length() / F64(points.size)
}

fn points_in_hexagon() -> List<Vector> {
  steps = List.filled_by(72, i => (F64(i) - 35.5) / 60.0)
  grid = steps.flat_map(y => steps.map(x => Vector { x, y }))
  grid.filter(p => p.y.abs() < 0.5 and p.x.abs() * F64(3).sqrt() + p.y.abs() < 1.0)
}

test "the picture agrees with adding up wavelets from all over the glass" {
  frequency = each(0.85, 1.15)
  band = Band(picture_size, pixels_per_tilt, frequency)
  beams = [
    beam(:a2, piston: 0.2, x: 0.5, y: -0.25),
    beam(:b5, piston: -0.35, x: -0.75, y: 0.5),
    beam(:c3, piston: 1.1, x: 0.25, y: 1.0),
    beam(:c6, x: 3.0, y: -2.0),
  ]

  for y in -44..48 by 13 {
    for x in -47..48 by 11 {
      direction = Vector { x: F64(x), y: F64(y) } / pixels_per_tilt
      expected = amplitude_by_wavelets(beams, direction, frequency)
      expect at(band, beams, x, y).sqrt().is_near(expected, 0.01)
    }
  }
}

// Each tilt is a whole number of pixels, since the picture rounds it to one.
test "it agrees for any segments in any poses too" (picks: [(Place, i8, i8, i8); 4]) {
  set_time_limit(120s)
  band = Band(picture_size, pixels_per_tilt, 1.0)
  beams = picks.map(((place, piston, x, y)) => {
    beam(
      place,
      piston: F64(piston) / 17.0,
      x: F64(x) / pixels_per_tilt,
      y: F64(y) / pixels_per_tilt,
    )
  })

  for (x, y) in [(0, 0), (-47, 29), (13, -7), (31, 44)] {
    direction = Vector { x: F64(x), y: F64(y) } / pixels_per_tilt
    expect at(band, beams, x, y).sqrt().is_near(amplitude_by_wavelets(beams, direction, 1.0), 0.01)
  }
}

test "the quick sum for the middle agrees with the picture" {
  frequency = each(Color.all).frequency
  beams = [beam(:a2, piston: 0.2, x: 0.5), beam(:b5, piston: -0.1, y: 0.25), beam(:c1, x: -1.5)]
  in_picture = at(Band(picture_size, pixels_per_tilt, frequency), beams, 0, 0)
  expect brightness_in_middle(beams, frequency).is_near(in_picture, 1e-4)
}
