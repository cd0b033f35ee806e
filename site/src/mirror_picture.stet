// Draws the mirror. The pen works in widths of a segment, with the hub at its origin.
import browser
import math { tau }
import ./layout { Place, frame_radius }
import ./mirror { Mirror }
import ./shapes { fill, stroke, trace_circle, trace_hexagon, trace_line }
import ./segment_picture
import ./sensors
import ./vector { Vector }

// The canvas is this many pixels across, which is sharp on a dense screen too.
pub const size = 1100

// It's also this many widths of a segment across.
pub const span = 5.8

pub fn draw(
  pen: CanvasRenderingContext2D,
  mirror: Mirror,
  covered: Set<Place>,
  to_stack: [Place],
  chosen: Place?,
) {
  pen.reset()
  pen.translate(size / 2, size / 2)
  pen.scale(F64(size) / span, F64(size) / span)
  pen.line_join = :round
  pen.line_cap = :round

  draw_frame(pen)
  for place in Place.all { draw_well(pen, place) }
  gold = segment_picture.gold_reflection(pen)
  for place in Place.all {
    segment_picture.draw(pen, mirror.at(place), covered.has(place), gold)
  }

  for place in to_stack { segment_picture.mark_to_stack(pen, mirror.at(place)) }
  if chosen is some(place) { segment_picture.mark_chosen(pen, mirror.at(place)) }
  draw_sensors(pen, mirror)
}

fn draw_frame(pen: CanvasRenderingContext2D) {
  pen.begin_path()
  for i in 0..12 {
    foot = Vector.from_angle(F64(i) * tau / 12.0) * frame_radius
    for side in [-1.0, 1.0] {
      trace_line(pen, foot, Vector.from_angle((F64(i) + side / 2.0) * tau / 12.0) * 1.9)
    }
  }

  stroke(pen, "#222a3f", 0.035)
  trace_circle(pen, Vector {}, frame_radius)
  stroke(pen, "#36405c", 0.15)
  stroke(pen, "#1c2336", 0.12)
  for i in 0..12 {
    trace_circle(pen, Vector.from_angle(F64(i) * tau / 12.0) * frame_radius, 0.026)
    fill(pen, "#6a7699")
  }

  trace_hexagon(pen, Vector {}, 1.0)
  fill(pen, "#161c2e")
  for (scale, color) in [(0.9, "#36405c"), (0.42, "#2a324a")] {
    trace_hexagon(pen, Vector {}, scale)
    stroke(pen, color, 0.02)
  }
}

// The dark well that shows when a segment swings aside.
fn draw_well(pen: CanvasRenderingContext2D, place: Place) {
  trace_hexagon(pen, place.center(), 1.03)
  fill(pen, "#0b0f1c")
  stroke(pen, "#2a324a", 0.015)
}

// Each edge has a lamp, which goes from green to red as its two sides part.
fn draw_sensors(pen: CanvasRenderingContext2D, mirror: Mirror) {
  poses = mirror.poses()
  for (place, neighbor) in layout.edges {
    gap = sensors.read_edge(poses, place, neighbor).gap
    alarm = min(gap.length(), 1.0)
    middle = (place.center() + neighbor.center()) / 2.0
    along = (neighbor.center() - place.center()).rotated(tau / 4.0) * (0.045 + 0.04 * alarm)
    pen.begin_path()
    trace_line(pen, middle - along, middle + along)
    stroke(pen, "#0b0f1c", 0.085)
    stroke(pen, "hsl({160.0 - 165.0 * alarm} 90% 60%)", 0.04)
  }
}
