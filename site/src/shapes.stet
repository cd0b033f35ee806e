// Shorthand for a canvas's pen.
import browser
import math { tau }
import ./layout { corners }
import ./vector { Vector }

// Starts a path. At a scale of 1, the hexagon touches its neighbors.
pub fn trace_hexagon(pen: CanvasRenderingContext2D, center: Vector, scale: F64) {
  pen.begin_path()
  for corner in corners {
    pen.line_to(center.x + corner.x * scale, center.y + corner.y * scale)
  }

  pen.close_path()
}

// Starts a path.
pub fn trace_circle(pen: CanvasRenderingContext2D, center: Vector, radius: F64) {
  pen.begin_path()
  pen.arc(center.x, center.y, radius, 0, tau)
}

// Adds to the path that's been started.
pub fn trace_line(pen: CanvasRenderingContext2D, from: Vector, to: Vector) {
  pen.move_to(from.x, from.y)
  pen.line_to(to.x, to.y)
}

pub fn fill(pen: CanvasRenderingContext2D, color: Str) {
  pen.fill_style = color
  pen.fill()
}

pub fn stroke(pen: CanvasRenderingContext2D, color: Str, width: F64) {
  pen.stroke_style = color
  pen.line_width = width
  pen.stroke()
}

// Browsers draw tiny fonts badly, so this writes in a large one and scales it down.
pub fn write(pen: CanvasRenderingContext2D, text: Str, at: Vector, color: Str) {
  pen.save()
  pen.translate(at.x, at.y)
  pen.scale(0.005, 0.005)
  pen.font = "600 26px system-ui, sans-serif"
  pen.text_align = :center
  pen.text_baseline = :middle
  pen.fill_style = color
  pen.fill_text(text, 0, 0)
  pen.restore()
}
