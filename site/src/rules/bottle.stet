// What's inside the bottle, and the thrust that it gives. Amounts are whole numbers of small units,
// so that "runs out" means exactly zero.
import ./setup { Strokes, Water }

// Volumes are in microliters.
pub const capacity = 2_000_000
const air_per_stroke = 200_000

// Pressures are in pascals.
const atmosphere = 101_325
pub const valve_pressure = 800_000

// A hose connector with a bore of 9 mm, in square millimeters.
const nozzle_area = 64

// The weight of the empty rocket with its thermometer and parachute, in kilograms.
const dry_mass = 0.12

pub type Volume = Int where 0 <= it <= 1_600_000

// How far the pressure is above that of the air outside.
pub type Pressure = Int where 0 <= it <= valve_pressure

pub data Bottle { water: Volume, pressure: Pressure }

// Each stroke adds the same amount of air, so the pressure climbs faster when the water leaves it
// less room. The safety valve lets out whatever is over the limit.
pub fn Bottle.pumped(water: Water, strokes: Strokes) -> Bottle {
  claim result.water == water * 1000 and result.pressure > 0

  room = capacity - water * 1000
  pressure = atmosphere * strokes * air_per_stroke / room
  Bottle { water: water * 1000, pressure: min(pressure, valve_pressure) }
}

pub fn Bottle.is_spent(self) -> Bool { @water == 0 or @pressure == 0 }

// In micronewtons. By Bernoulli's law, a jet pushes with twice its area times the pressure.
pub fn Bottle.thrust(self) -> Int {
  claim result >= 0
  claim (result == 0) == (@water == 0 or @pressure == 0)

  if @water == 0 { 0 } else { 2 * nozzle_area * @pressure }
}

// Whether this is the push that's given by the water that leaves in this long, rounded up to a
// micronewton. A whole jet gives the whole thrust, half as much water gives half, and none gives
// none.
pub spec fn Bottle.pays_for(self, push: Int, ms: u8) -> Bool {
  used = @water - @drained(ms).water
  (push - 1) * @jet_volume(ms) < @thrust() * used <= push * @jet_volume(ms)
}

// The average thrust over this long, which is less if the water runs out on the way.
pub fn Bottle.mean_thrust(self, ms: u8) -> Int {
  claim 0 <= result <= @thrust() and (result == 0) == (@thrust() == 0)

  wanted = @jet_volume(ms)
  if wanted <= @water { @thrust() } else { (@thrust() * @water).ceil_div(wanted) }
}

// How much water the jet would carry off in this long, if there were enough.
fn Bottle.jet_volume(self, ms: u8) -> Int {
  // A square millimeter of jet that moves at a meter a second carries a microliter each
  // millisecond.
  jet_speed = (2.0 * F64(@pressure) / 1000.0).sqrt()
  (jet_speed * F64(nozzle_area * Int(ms))).round().to_int_clamped(1, capacity)
}

// The bottle after the air has driven the water out for this long.
pub fn Bottle.drained(self, ms: u8) -> Bottle {
  claim result.water <= @water and result.pressure <= @pressure
  claim if @is_spent() { result == self } else { result.water < @water }

  if @is_spent() { return self }

  outflow = min(@jet_volume(ms), @water)

  // The air has no time to take in heat, so its pressure falls 1.4 times as fast as it swells.
  // The loss is rounded up, or the last few pascals would never run out.
  room = capacity - @water
  loss = ((@pressure + atmosphere) * 14 * outflow).ceil_div(10 * room + 12 * outflow)
  Bottle { water: @water - outflow, pressure: max(@pressure - loss, 0) }
}

pub fn Bottle.newtons(self) -> F64 { F64(@thrust()) / 1e6 }

pub fn Bottle.bar(self) -> F64 { F64(@pressure) / 1e5 }

pub fn Bottle.milliliters(self) -> F64 { F64(@water) / 1000.0 }

pub fn Bottle.kilograms(self) -> F64 { dry_mass + F64(@water) / 1e6 }
