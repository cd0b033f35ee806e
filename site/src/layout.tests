expect Place.all.size == segment_count

expect Place.a1.neighbors()
  == [:segment(:a2), :segment(:a6), :segment(:b1), :segment(:c1), :segment(:c6), :hub]

expect Place.b3.neighbors() == [:segment(:a3), :segment(:c2), :segment(:c3)]

test "inner segments have six neighbors, corners have three, and the rest have four" {
  place = each(Place.all)
  expected = match place.label[0] {
    'A' => 6
    'B' => 3
    else => 4
  }

  expect place.neighbors().size == expected
  expect place.neighbors().has(:hub) == place.label.starts_with("A")
}

test "no two hexagons overlap" (one: Place, other: Place) {
  expect one == other or (one.center() - other.center()).length() > 0.999
}

expect Place.all.all(place => place.label == place.name.upper_ascii())

// Six edges face the hub, six are within the inner ring, twelve within the outer, and eighteen
// between the two.
expect edges.size == 42 and Set.of(edges).size == 42

test "a point is on its own segment right up to each corner" {
  place = each(Place.all)
  for corner in corners {
    expect place_at(place.center() + corner * 0.98) == place
    expect place_at(place.center() + corner * 1.02) != place
  }
}

expect place_at(Vector {}) is none and place_at(Vector { x: 2.4 }) is none
