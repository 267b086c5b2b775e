// A position or a velocity in the plane, with y pointing down.
pub data Vector { x: F64 = 0.0, y: F64 = 0.0 }
pub Vector is vector

pub fn Vector.new(x: F64, y: F64) -> Vector { Vector { x, y } }
pub fn Vector.at_angle(radians: F64) -> Vector { Vector(radians.cos(), radians.sin()) }

pub fn Vector.dot(self, other: Vector) -> F64 { @x * other.x + @y * other.y }
pub fn Vector.length(self) -> F64 { @dot(self).sqrt() }
pub fn Vector.distance_to(self, other: Vector) -> F64 { (other - self).length() }
pub fn Vector.angle(self) -> F64 { @y.atan2(@x) }
pub fn Vector.quarter_turn(self) -> Vector { Vector(-@y, @x) }

// The point that's this fraction of the way to `other`.
pub fn Vector.toward(self, other: Vector, fraction: F64) -> Vector {
  self + (other - self) * fraction
}

// The same direction, with a length of 1. A vector of zero has no direction, and stays zero.
pub fn Vector.unit(self) -> Vector {
  length = @length()
  if length == 0.0 { self } else { self * (1.0 / length) }
}

pub fn Vector.capped(self, longest: F64) -> Vector { @unit() * min(@length(), longest) }

expect Vector(1.0, 1.0).distance_to(Vector(4.0, 5.0)) == 5.0
expect Vector(0.0, 8.0).capped(2.0) == Vector(0.0, 2.0)
expect Vector {}.unit() == Vector {}
