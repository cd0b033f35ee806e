import ./layout { Place }
import ./pose { Pose }
import ./vector { Vector }

// The eighteen spots stand well apart, in the mirror's own pattern.
fn parted(place: Place) -> Beam { Beam { place, pose: Pose { tilt: place.center() * 3.6 } } }

// The red, green and blue at the middle of a beam's spot.
fn color_of_spot(pixels: [u8], beam: Beam, lens: Lens) -> List<Int> {
  x = size / 2 + (beam.pose.tilt.x * lens.pixels_per_tilt).round().to_int_clamped()
  y = size / 2 + (beam.pose.tilt.y * lens.pixels_per_tilt).round().to_int_clamped()
  List.filled_by(3, channel => Int(pixels[4 * (y * size + x) + channel]))
}

// These were worked out apart from the camera, for a brightness of 1 in all three colors.
table lone_spot(lens: Lens) -> List<Int> {
  :wide  => [246, 192, 121]
  :close => [144, 128, 104]
}

test "any one beam makes a spot of the same color, through either lens" {
  set_time_limit(120s)
  lens = each(Lens.all)
  camera = new_camera(lens)
  for place in Place.all {
    beam = Beam { place, pose: Pose { piston: 0.3, tilt: Vector { x: 2.0, y: -1.0 } } }
    expect color_of_spot(expose(camera, [beam]), beam, lens) == lone_spot(lens)
  }
}

// The faint rings of the others move a spot's color by up to a twelfth, and light the gap a little.
test "of eighteen spots, leaving out any beam puts out its own and no other" {
  set_time_limit(120s)
  camera = new_camera(:wide)
  all = Place.all.map(place => parted(place))
  for gone in Place.all.map(place => some(place)) + [none] {
    pixels = expose(camera, all.filter(beam => beam.place != gone))
    for beam in all {
      color = color_of_spot(pixels, beam, :wide)
      if beam.place == gone {
        expect color.all(level => level < 60)
      } else {
        expect every i, level in color { (level - lone_spot(:wide)[i]).abs() <= 20 }
      }
    }
  }
}
