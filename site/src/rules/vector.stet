// A position or a velocity, in meters. The stand is at the origin, x is to the right and y is up.
pub data Vector { x: F64 = 0.0, y: F64 = 0.0 }
pub Vector is vector

// The unit vector that leans this many radians to the right of upright.
pub fn Vector.leaning(lean: F64) -> Vector { Vector { x: lean.sin(), y: lean.cos() } }

pub fn Vector.lean(self) -> F64 { @x.atan2(@y) }

pub fn Vector.length(self) -> F64 { (@x * @x + @y * @y).sqrt() }
