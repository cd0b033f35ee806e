// Draws one segment, with its motor and its cover.
import browser
import math { tau }
import ./outline { Outline }
import ./segment { Segment }
import ./shapes { fill, stroke, trace_circle, trace_hexagon, trace_line, write }
import ./vector { Vector }

// Real tilts are far too small to see, so this says how much a tilt of 1 is made to show.
const reflection_for_tilt = 0.42

// All the segments reflect one glow. It runs smoothly across them only while they're in line.
pub fn gold_reflection(pen: CanvasRenderingContext2D) -> CanvasGradient {
  glow = pen.create_radial_gradient(-1.0, -1.2, 0.0, -0.4, -0.5, 6.0)
  stops = [
    (0.0, "#fff6d2"),
    (0.1, "#fbdc85"),
    (0.24, "#e5ac3e"),
    (0.36, "#b9781f"),
    (0.43, "#dfa63f"),
    (0.52, "#a5661a"),
    (0.7, "#6b3f12"),
    (0.85, "#b57a26"),
    (1.0, "#59340f"),
  ]

  for (offset, color) in stops { glow.add_color_stop(offset, color) }
  glow
}

pub fn draw(
  pen: CanvasRenderingContext2D,
  segment: Segment,
  is_covered: Bool,
  gold: CanvasGradient,
) {
  tilt = segment.pose.tilt
  Outline { center, scale } = Outline.of(segment)

  // The glass has some thickness, which shows on the side that's lifted.
  trace_hexagon(pen, center - tilt * 0.009 + Vector { y: 0.014 }, scale)
  fill(pen, "#4a2f0d")

  if is_covered {
    draw_cover(pen, center, scale)
  } else {
    draw_glass(pen, center, scale, tilt, gold)
  }

  ink = if is_covered { "#8f9bbd" } else { "rgb(50 26 0 / 0.7)" }
  write(pen, segment.place.label, center + Vector { y: 0.28 }, ink)
  if segment.is_motor_on {
    draw_gear(pen, center, segment.distance_driven * 5.0, ink)
  } else {
    draw_stop_sign(pen, center)
  }
}

pub fn mark_chosen(pen: CanvasRenderingContext2D, segment: Segment) {
  Outline { center, scale } = Outline.of(segment)
  trace_hexagon(pen, center, scale - 0.06)
  stroke(pen, "#0b0f1c", 0.13)
  stroke(pen, "#ffffff", 0.07)
}

// The ring goes round the motor's sign, and stops short of the label.
pub fn mark_to_stack(pen: CanvasRenderingContext2D, segment: Segment) {
  trace_circle(pen, Outline.of(segment).center, 0.175)
  stroke(pen, "#0b0f1c", 0.09)
  stroke(pen, "#38a8ff", 0.065)
}

fn draw_glass(
  pen: CanvasRenderingContext2D,
  center: Vector,
  scale: F64,
  tilt: Vector,
  gold: CanvasGradient,
) {
  trace_hexagon(pen, center, scale)
  pen.save()
  pen.translate(tilt.x * reflection_for_tilt, tilt.y * reflection_for_tilt)
  pen.fill_style = gold
  pen.fill()
  pen.restore()
  stroke(pen, "rgb(255 240 190 / 0.55)", 0.01)
}

fn draw_cover(pen: CanvasRenderingContext2D, center: Vector, scale: F64) {
  trace_hexagon(pen, center, scale)
  fill(pen, "#252c42")
  stroke(pen, "#4a5577", 0.012)
  trace_hexagon(pen, center, scale * 0.86)
  fill(pen, "#1b2134")
}

// The gear turns only as its motor works.
fn draw_gear(pen: CanvasRenderingContext2D, center: Vector, angle: F64, ink: Str) {
  trace_circle(pen, center, 0.048)
  for tooth in 0..8 {
    way = Vector.from_angle(angle + F64(tooth) * tau / 8.0)
    trace_line(pen, center + way * 0.055, center + way * 0.074)
  }

  stroke(pen, ink, 0.025)
}

fn draw_stop_sign(pen: CanvasRenderingContext2D, center: Vector) {
  trace_circle(pen, center, 0.14)
  fill(pen, "#c92a3d")
  stroke(pen, "#2b0a10", 0.015)
  write(pen, "off", center + Vector { y: 0.005 }, "#ffffff")
}
