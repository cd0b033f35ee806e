// A point or a direction in the plane, with y pointing down as it does on a screen.
pub data Vector { x: F64 = 0.0, y: F64 = 0.0 }
pub Vector is vector

pub fn Vector.from_angle(radians: F64) -> Vector { Vector { x: radians.cos(), y: radians.sin() } }

pub fn Vector.dot(self, other: Vector) -> F64 { @x * other.x + @y * other.y }
pub fn Vector.length(self) -> F64 { @dot(self).sqrt() }

pub fn Vector.rotated(self, radians: F64) -> Vector {
  turn = Vector.from_angle(radians)
  Vector { x: @x * turn.x - @y * turn.y, y: @x * turn.y + @y * turn.x }
}

// The same vector, shortened if it's longer than `longest`.
pub fn Vector.limited_to(self, longest: F64) -> Vector {
  if @length() > longest { self * (longest / @length()) } else { self }
}

expect Vector { x: 3.0, y: 4.0 }.limited_to(2.5) == Vector { x: 1.5, y: 2.0 }
expect Vector { x: 3.0, y: 4.0 }.limited_to(6.0) == Vector { x: 3.0, y: 4.0 }
expect Vector {}.limited_to(1.0) == Vector {}
