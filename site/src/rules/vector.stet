import math { pi, tau }

// A point or a displacement on the bank, with y pointing down.
pub data Vector { x: F64 = 0.0, y: F64 = 0.0 }
pub Vector is vector

pub fn polar(angle: F64, length: F64) -> Vector {
  Vector { x: angle.cos() * length, y: angle.sin() * length }
}

pub fn Vector.length(self) -> F64 { (@x * @x + @y * @y).sqrt() }
pub fn Vector.angle(self) -> F64 { @y.atan2(@x) }
pub fn Vector.distance_to(self, other: Vector) -> F64 { (other - self).length() }

// A vector of zero has no direction, so it stays zero.
pub fn Vector.with_length(self, length: F64) -> Vector {
  if @length() == 0.0 { self } else { self * (length / @length()) }
}

pub fn Vector.limited_to(self, length: F64) -> Vector { @with_length(min(@length(), length)) }

pub fn Vector.rotated(self, angle: F64) -> Vector { polar(@angle() + angle, @length()) }

// The point that's this share of the way to another.
pub fn Vector.toward(self, other: Vector, share: F64) -> Vector { self + (other - self) * share }

// The shorter way round from one angle to another.
pub fn turn_between(from: F64, to: F64) -> F64 { (to - from + pi).floor_mod(tau) - pi }
