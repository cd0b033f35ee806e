// Takes the star's picture in three colors. The page runs this module as Wasm.
import ./beams { Beam }
import ./diffraction { Band, Color }

// The picture is this many pixels wide and high, which leaves room for a spot at its stops.
pub const size = 432

// It's unique so that its tables stay in the Wasm's memory, and aren't copied for each picture.
pub unique type Camera { red: Band, green: Band, blue: Band }

export fn new_camera() -> Camera {
  Camera {
    red: Band(size, Color.red.frequency),
    green: Band(size, Color.green.frequency),
    blue: Band(size, Color.blue.frequency),
  }
}

// Four bytes for each pixel, which are red, green, blue and alpha. The exposure is always the same,
// so covering one segment doesn't brighten the others' spots.
export fn expose(camera: Camera, beams: [Beam]) -> List<u8> {
  var pixels = List.filled(size * size * 4, u8(255))
  for row in 0..size {
    develop(
      edit pixels[row * size * 4..(row + 1) * size * 4],
      camera.red.brightness(beams, row),
      camera.green.brightness(beams, row),
      camera.blue.brightness(beams, row),
    )
  }

  pixels
}

// The colors bleed into each other as a real sensor's do. Faint light is tinted blue and bright
// light gold, over a sky that isn't quite black.
simd fn develop(edit pixels: [u8], red: [F32], green: [F32], blue: [F32]) {
  require pixels.size == size * 4, red.size == size, green.size == size, blue.size == size

  for x in 0..size {
    r = stretch(0.66 * red[x] + 0.28 * green[x] + 0.06 * blue[x])
    g = stretch(0.28 * red[x] + 0.52 * green[x] + 0.2 * blue[x])
    b = stretch(0.08 * red[x] + 0.3 * green[x] + 0.62 * blue[x])
    pixels[4 * x] = to_byte(4.0 + r * r * (860.0 - 400.0 * r))
    pixels[4 * x + 1] = to_byte(6.0 + g * (110.0 + g * (460.0 - 290.0 * g)))
    pixels[4 * x + 2] = to_byte(14.0 + b * (540.0 + b * (1030.0 * b - 1240.0)))
  }
}

// The whole mirror's point is 324 times as bright as a lone spot, so this squeezes both into the
// range from 0 to 1.
inline fn stretch(brightness: F32) -> F32 {
  amplitude = brightness.sqrt()
  amplitude / (amplitude + 0.68)
}

inline fn to_byte(level: F32) -> u8 { u8.wrap(level.to_int_clamped(0, 255)) }
