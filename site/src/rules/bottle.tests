fn run_out(take bottle: Bottle) -> Bottle {
  while not bottle.is_spent() { bottle = bottle.drained(2) }
  bottle
}

test "ten strokes into a liter of air add two atmospheres" {
  expect Bottle.pumped(1000, 10) == Bottle { water: 1_000_000, pressure: 202_650 }
}

test "the safety valve holds the pressure at 8 bar" { expect Bottle.pumped(1600, 40).bar() == 8.0 }

test "4 bar behind a 64 square millimeter jet gives 51.2 newtons" {
  expect Bottle { water: 1, pressure: 400_000 }.newtons() == 51.2
}

// At 4.5 bar the jet moves at 30 m/s, and so carries 3840 microliters in 2 ms.
test "water that lasts a quarter of a step gives a quarter of the thrust" {
  expect Bottle { water: 960, pressure: 450_000 }.mean_thrust(2) == 14_400_000
  expect Bottle { water: 3840, pressure: 450_000 }.mean_thrust(2) == 57_600_000
}

test "air alone gives no thrust, and nor does water alone" {
  expect Bottle.pumped(0, 40).thrust() == 0
  expect Bottle { water: 500_000, pressure: 0 }.thrust() == 0
}

test "with little water, the water runs out first" {
  left = run_out(Bottle.pumped(200, 20))
  expect left.water == 0 and left.pressure > 0
}

test "with little air, the pressure runs out first" {
  left = run_out(Bottle.pumped(1500, 5))
  expect left.water > 0 and left.pressure == 0
}

test "the air follows the adiabatic law" (water: Water, strokes: Strokes) {
  full = Bottle.pumped(water, strokes)
  left = run_out(full)
  swelling = F64(capacity - left.water) / F64(capacity - full.water)
  expected = F64(full.pressure + atmosphere) / swelling.pow(1.4)
  expect F64(left.pressure + atmosphere).is_near(expected, expected / 100.0)
}
