// A position or a move in the plane, with y pointing down.
pub data Vector { x: F64 = 0.0, y: F64 = 0.0 }
pub Vector is vector

// The vector of length 1 at this angle, in radians.
pub fn heading(angle: F64) -> Vector { Vector { x: angle.cos(), y: angle.sin() } }

pub fn Vector.length(self) -> F64 { (@x * @x + @y * @y).sqrt() }
pub fn Vector.distance_to(self, other: Vector) -> F64 { (self - other).length() }
pub fn Vector.angle(self) -> F64 { @y.atan2(@x) }

// A vector of zero has no direction, so it's given one. That lets two things on the same spot part.
pub fn Vector.direction(self) -> Vector {
  length = @length()
  if length == 0.0 { Vector { x: 1.0 } } else { self * (1.0 / length) }
}

pub fn Vector.turned(self, angle: F64) -> Vector {
  turn = heading(angle)
  Vector { x: @x * turn.x - @y * turn.y, y: @x * turn.y + @y * turn.x }
}
