// What Tune says about one segment. It reads the mounts, so that it holds still in wind or a swing.
import ./layout { Neighbor, Place }
import ./mirror { Mirror }
import ./pose { nanometers_per_wave }
import ./sensors

// `height` is how far the segment stands above this neighbor, at the middle of their edge.
pub data Edge { key neighbor: Neighbor, height: Int }

// All the figures are in nanometers.
pub data Readout { tilt_right: Int, tilt_down: Int, edges: List<Edge> }

pub fn Readout.of(mirror: Mirror, place: Place) -> Readout {
  mounts = mirror.mounts()
  edges = place.neighbors().map(neighbor => {
    Edge { neighbor, height: to_nanometers(-sensors.read_edge(mounts, place, neighbor).gap.piston) }
  })

  tilt = mirror.at(place).mount.tilt
  Readout {
    tilt_right: to_nanometers(tilt.x),
    tilt_down: to_nanometers(tilt.y),
    // The hub comes first, since it's what the rest are leveled from.
    edges: edges.sorted_by(edge => edge.neighbor != :hub),
  }
}

fn to_nanometers(waves: F64) -> Int {
  (waves * nanometers_per_wave).round().to_int() else panic("a reading isn't a number")
}

pub fn Readout.sideways(self) -> Text { describe(@tilt_right, "left", "sideways", "right") }
pub fn Readout.up_or_down(self) -> Text { describe(@tilt_down, "up", "up or down", "down") }

fn describe(tilt: Int, negative: Str, zero: Str, positive: Str) -> Text {
  way = if tilt < 0 { negative } else if tilt == 0 { zero } else { positive }
  "{tilt.abs().with_commas()} {way}"
}

pub fn Edge.signed_height(self) -> Text {
  sign = if @height < 0 { "−" } else if @height == 0 { "" } else { "+" }
  "{sign}{@height.abs().with_commas()}"
}
