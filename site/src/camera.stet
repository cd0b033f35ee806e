// Takes the star's picture in three colors. The page runs this module as Wasm.
import ./beams { Beam }
import ./diffraction { Band, Color }

// The picture is this many pixels wide and high.
pub const size = 432

// The wide lens has room for a spot at its stops, and its finest stripes are six pixels apart.
// Light whose amplitude is `midtone` comes out halfway between black and white.
pub table Lens | pixels_per_tilt: F64 | midtone: F32 {
  wide         | 24.0                 | 0.68
  close        | 64.0                 | 1.3
}

// It's unique so that its tables stay in the Wasm's memory, and aren't copied for each picture.
pub unique type Camera { lens: Lens, red: Band, green: Band, blue: Band }

export fn new_camera(lens: Lens) -> Camera {
  Camera { lens, red: band(lens, :red), green: band(lens, :green), blue: band(lens, :blue) }
}

fn band(lens: Lens, color: Color) -> Band { Band(size, lens.pixels_per_tilt, color.frequency) }

// Four bytes for each pixel, which are red, green, blue and alpha. The exposure never adjusts
// itself, so covering one segment doesn't brighten the others' spots.
export fn expose(camera: Camera, beams: [Beam]) -> List<u8> {
  var pixels = List.filled(size * size * 4, u8(255))
  for row in 0..size {
    develop(
      edit pixels[row * size * 4..(row + 1) * size * 4],
      camera.red.brightness(beams, row),
      camera.green.brightness(beams, row),
      camera.blue.brightness(beams, row),
      camera.lens.midtone,
    )
  }

  pixels
}

// The colors bleed into each other as a real sensor's do. Faint light is tinted blue and bright
// light gold, over a sky that isn't quite black.
simd fn develop(edit pixels: [u8], red: [F32], green: [F32], blue: [F32], midtone: F32) {
  require pixels.size == size * 4, red.size == size, green.size == size, blue.size == size

  for x in 0..size {
    r = stretch(0.66 * red[x] + 0.28 * green[x] + 0.06 * blue[x], midtone)
    g = stretch(0.28 * red[x] + 0.52 * green[x] + 0.2 * blue[x], midtone)
    b = stretch(0.08 * red[x] + 0.3 * green[x] + 0.62 * blue[x], midtone)
    pixels[4 * x] = to_byte(4.0 + r * r * (900.0 - 360.0 * r))
    pixels[4 * x + 1] = to_byte(6.0 + g * (90.0 + g * (630.0 - 430.0 * g)))
    pixels[4 * x + 2] = to_byte(14.0 + b * (540.0 + b * (1010.0 * b - 1205.0)))
  }
}

// The whole mirror's point is 324 times as bright as a lone spot, so this squeezes both into the
// range from 0 to 1.
inline fn stretch(brightness: F32, midtone: F32) -> F32 {
  amplitude = brightness.sqrt()
  amplitude / (amplitude + midtone)
}

inline fn to_byte(level: F32) -> u8 { u8.wrap(level.to_int_clamped(0, 255)) }
