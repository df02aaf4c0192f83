// How thrust, gravity and the air move the rocket over one short step of time.
import ./vector { Vector }

pub const gravity = 9.81

// The stand's rail holds the rocket's direction until it first gets this far away, in meters.
const rail_length = 1.0

// Drag is these many newtons times the square of the speed through the air.
const bottle_drag = 0.00085
const parachute_drag = 0.05

// The lean is the way that the nose points, in radians to the right of upright.
pub data Body {
  position: Vector = Vector {},
  velocity: Vector = Vector {},
  lean: F64,
  is_on_rail: Bool = true,
}

// The canopy goes from 0 while the parachute is packed to 1 when it's fully open.
pub data Surroundings { kilograms: F64, wind: F64, canopy: F64 }

pub fn Body.is_on_ground(self) -> Bool { @position.y == 0.0 }

// The thrust is in micronewtons.
pub fn moved(body: Body, thrust: Int, around: Surroundings, seconds: F64) -> Body {
  nose = Vector.leaning(body.lean)
  push = F64(thrust) / 1e6 / around.kilograms
  velocity = if body.is_on_rail {
    body.velocity + nose * ((push - gravity * nose.y) * seconds)
  } else {
    dragged(body.velocity + (nose * push - Vector { y: gravity }) * seconds, around, seconds)
  }

  position = body.position + (body.velocity + velocity) * (seconds / 2.0)
  if position.y <= 0.0 {
    return Body { ..body, position: landing_place(body.position, position), velocity: Vector {} }
  }

  // Off the rail, the fins keep the nose pointing the way that the rocket is going.
  lean = if body.is_on_rail { body.lean } else { velocity.lean() }
  Body { position, velocity, lean, is_on_rail: body.is_on_rail and position.length() < rail_length }
}

// Where a step that ends on or under the ground meets it. The path is straight within a step.
fn landing_place(from: Vector, to: Vector) -> Vector {
  claim result.y == 0.0

  // It's on that straight line, to within rounding. No flight goes anywhere near this far.
  claim if from.x.abs() <= 1000.0
      and to.x.abs() <= 1000.0
      and 1e-9 <= from.y <= 1000.0
      and -1000.0 <= to.y <= 0.0 {
    ((result.x - from.x) * (from.y - to.y) - (to.x - from.x) * from.y).abs() <= 1e-8
  }

  // A rocket that hasn't left the ground stays put.
  if from.y == 0.0 { return from }
  Vector { x: from.x + (to.x - from.x) * (from.y / (from.y - to.y)) }
}

// This form is exact for drag alone, so it stays steady when the parachute opens at speed.
fn dragged(velocity: Vector, around: Surroundings, seconds: F64) -> Vector {
  wind = Vector { x: around.wind }
  through_air = velocity - wind
  drag = (bottle_drag + parachute_drag * around.canopy) / around.kilograms
  wind + through_air / (1.0 + drag * through_air.length() * seconds)
}
