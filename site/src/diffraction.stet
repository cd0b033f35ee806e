// How the beams add up where they meet, in light of one color.
//
// Each beam makes the spot of a lone hexagon, moved aside by its tilt. The spots are added as
// waves, each arriving from its own part of the mirror, and that's where the stripes come from.
import math { pi, tau }
import ./beams { Beam }
import ./layout { Place, corners }
import ./segment { travel }
import ./vector { Vector }

// The picture is made in three colors. Each has this many waves in one of a Pose's.
pub table Color | frequency: F64 {
  red           | 0.89
  green         | 1.0
  blue          | 1.12
}

// A row of complex numbers, in two lists so that the loops over it can use vector instructions.
data Waves { real: List<F32>, imaginary: List<F32> }

// What stays the same from one picture to the next, for one color.
pub type Band {
  // The picture is this many pixels wide and high.
  size: Int,
  // A tilt of 1 moves a spot by this many pixels.
  pixels_per_tilt: F64,
  frequency: F64,
  // The lower half of a lone hexagon's spot, large enough to fill the picture wherever it is.
  spot: List<List<F32>>,
  // How each segment's phase turns along a row of the picture.
  across: List<Waves>,
}

pub fn Band.new(size: Int, pixels_per_tilt: F64, frequency: F64) -> Band {
  reach = size / 2 + to_pixels(travel, pixels_per_tilt)
  scale = frequency / pixels_per_tilt
  spot = List.filled_by(reach + 1, y => spot_row(y, reach, scale))
  across = Place.all.map(place => phases_across(place, size, scale))
  Band { size, pixels_per_tilt, frequency, spot, across }
}

// How bright each pixel of a row is. The middle of one lone spot is 1.
pub fn Band.brightness(self, beams: [Beam], row: Int) -> List<F32> {
  var sum = Waves { real: List.filled(@size, F32(0)), imaginary: List.filled(@size, F32(0)) }
  y = row - @size / 2
  for beam in beams {
    spot = @row_of_spot(beam.pose.tilt, y)
    phase =
      tau * @frequency * (beam.pose.piston - F64(y) / @pixels_per_tilt * beam.place.center().y)
    add_beam(edit sum, spot, @across[Int(beam.place)], F32(phase.cos()), F32(phase.sin()))
  }

  List.filled_by(@size, x => sum.real[x] * sum.real[x] + sum.imaginary[x] * sum.imaginary[x])
}

// The part of a spot that falls on the row that's `y` pixels below the middle.
fn Band.row_of_spot(self, tilt: Vector, y: Int) -> [F32] {
  left = to_pixels(travel, @pixels_per_tilt) - to_pixels(tilt.x, @pixels_per_tilt)
  @spot[(y - to_pixels(tilt.y, @pixels_per_tilt)).abs()][left..left + @size]
}

// How bright the very middle is, on the same scale, without making a picture.
pub fn brightness_in_middle(beams: [Beam], frequency: F64) -> F64 {
  var sum = Vector {}
  for beam in beams {
    amplitude = hexagon_amplitude(beam.pose.tilt * frequency)
    sum += Vector.from_angle(tau * frequency * beam.pose.piston) * amplitude
  }

  sum.dot(sum)
}

// Nearly all of the page's time is spent in this loop.
simd fn add_beam(edit sum: Waves, spot: [F32], across: Waves, cos: F32, sin: F32) {
  require sum.real.size == spot.size, sum.imaginary.size == spot.size
  require across.real.size == spot.size, across.imaginary.size == spot.size

  for x, amplitude in spot {
    sum.real[x] += amplitude * (across.real[x] * cos - across.imaginary[x] * sin)
    sum.imaginary[x] += amplitude * (across.real[x] * sin + across.imaginary[x] * cos)
  }
}

// A spot is at least fifty pixels wide and has no sharp edge, so whole pixels place it well enough.
fn to_pixels(tilt: F64, pixels_per_tilt: F64) -> Int {
  (tilt * pixels_per_tilt).round().to_int() else panic("a tilt isn't a number")
}

fn phases_across(place: Place, size: Int, scale: F64) -> Waves {
  turn = -tau * scale * place.center().x
  phases = List.filled_by(size, x => turn * F64(x - size / 2))
  Waves { real: phases.map(p => F32(p.cos())), imaginary: phases.map(p => F32(p.sin())) }
}

// The row runs from `reach` pixels left of the spot's middle to as many on its right.
fn spot_row(y: Int, reach: Int, scale: F64) -> List<F32> {
  right = List.filled_by(reach + 1, x => {
    F32(hexagon_amplitude(Vector { x: F64(x), y: F64(y) } * scale))
  })

  right[1..].reversed() + right
}

// The Fourier transform of a hexagon, which is the sum of those of the three rhombuses in it.
fn hexagon_amplitude(direction: Vector) -> F64 {
  a = pi * direction.dot(corners[0])
  b = pi * direction.dot(corners[2])
  c = pi * direction.dot(corners[4])
  (sinc_a, sinc_b, sinc_c) = (sinc(a), sinc(b), sinc(c))
  (sinc_a * sinc_b * c.cos() + sinc_b * sinc_c * a.cos() + sinc_c * sinc_a * b.cos()) / 3.0
}

fn sinc(x: F64) -> F64 {
  if x == 0.0 { 1.0 } else { x.sin() / x }
}
