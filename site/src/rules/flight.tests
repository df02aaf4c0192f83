import ./examples { upright }
import ./survey
import ./vector { Vector }

// The textbook equations of an upright flight in still air, in SI units and in much finer steps.
fn textbook_peak(milliliters: Int, strokes: Int) -> F64 {
  dt = 0.0002
  first_air = 0.002 - F64(milliliters) / 1e6
  first_pressure = 101_325.0 + min(101_325.0 * F64(strokes) * 0.0002 / first_air, 800_000.0)
  var air = first_air, speed = 0.0, height = 0.0
  loop {
    pressure = first_pressure * (first_air / air).pow(1.4) - 101_325.0
    jet = if air < 0.002 and pressure > 0.0 { (pressure / 500.0).sqrt() } else { 0.0 }
    force = 1000.0 * 64e-6 * jet * jet - 0.00085 * speed * speed
    speed += (force / (0.12 + (0.002 - air) * 1000.0) - 9.81) * dt
    if speed <= 0.0 { return height }
    height += speed * dt
    air += 64e-6 * jet * dt
  }
}

// The 5 mm only matters to a rocket that hops less than 17 cm.
test "every upright flight peaks within 3% of the textbook's answer, or within 5 mm" {
  set_time_limit(2m)
  water = each(0..=setup.max_water / setup.water_step) * setup.water_step
  for strokes in 1..=setup.max_strokes {
    expected = textbook_peak(water, strokes)
    for day in Day.all {
      peak = fly(Setup { water, strokes, tilt: 0, timer: 70 }, day).peak().height()
      expect peak.is_near(expected, max(expected * 0.03, 0.005))
    }
  }
}

test "too little water and too much both fly lower than a balance" {
  balanced = upright(900, 15).peak().height()
  expect upright(200, 15).peak().height() < balanced / 2.0
  expect upright(1500, 15).peak().height() < balanced / 2.0
}

test "an empty bottle stays on the stand" { expect upright(0, 40).samples.size == 1 }

test "a bottle that's too heavy to lift drains on the stand until its pressure is gone" {
  flight = upright(1000, 2)
  expect flight.peak().height() == 0.0
  expect flight.burnout().bottle.pressure == 0 and flight.burnout().bottle.water > 700_000
}

test "a rocket that comes down while it's thrusting drains where it fell" {
  flight = fly(Setup { water: 1400, strokes: 12, tilt: 35, timer: 10 }, :monday)
  fell = flight.samples[1..].first_where(it => it.height() == 0.0) else panic("it lands")
  expect fell.bottle.thrust() > 0 and fell.ms < flight.burnout().ms
  expect fell.body.position.x > 1.0 and flight.landing() == fell and flight.end().body == fell.body
}

test "the parachute settles to the speed at which its drag equals the weight" {
  flight = upright(1000, 30, timer: 40)
  expected = (0.12 * 9.81 / 0.05085).sqrt()
  expect flight.at(9000).body.velocity.y.is_near(-expected, 0.1)
}

test "the breeze carries the parachute, and a tilt into it brings the rocket back" {
  straight = Setup { water: 800, strokes: 20, tilt: 0, timer: 32 }
  expect fly(straight, :tuesday).landing_x() > 30.0
  expect fly(straight, :wednesday).landing_x() < -10.0
  expect fly(Setup { ..straight, tilt: -15 }, :tuesday).landing_x().abs() < 15.0
}

test "every flight lands within 40 seconds, and stays between 0 and 95 m" (
  choice: Setup,
  day: Day,
) {
  flight = fly(choice, day)
  expect flight.end().ms < 40_000
  expect flight.samples.all(sample => 0.0 <= sample.height() < 95.0)
}

// Nothing flies as fast as 60 m/s, so a longer step would be a jump.
test "the rocket never jumps, even as it lands" (choice: Setup, day: Day) {
  samples = fly(choice, day).samples
  for i in 1..samples.size {
    (from, to) = (samples[i - 1], samples[i])
    expect (to.body.position - from.body.position).length() < 60.0 * (to.seconds() - from.seconds())
  }
}

test "a moment of the flight is its latest sample so far" {
  flight = upright(800, 20)
  expect flight.at(-5).ms == 0 and flight.at(2019).ms == 2000 and flight.at(2020).ms == 2020
  expect flight.at(99_000) == flight.end()
}

test "a parachute that brings the rocket back to its stand holds it up all the way" {
  flight = fly(Setup { water: 800, strokes: 20, tilt: -6, timer: 32 }, :monday)
  expect flight.landing_x().abs() < 0.5
  expect flight.at(flight.landing().ms - 1).body.velocity.y.is_near(-4.7, 0.1)
}

// The momentum that the water carried off between two samples, for each second between them.
fn jet_newtons(from: Sample, to: Sample) -> F64 {
  kilograms = (from.bottle.milliliters() - to.bottle.milliliters()) / 1000.0
  jet_speed = (F64(from.bottle.pressure) / 500.0).sqrt()
  kilograms * jet_speed / (to.seconds() - from.seconds())
}

// Newton's second law for each step of a flight, from the textbook's forces. The rail is the first
// meter.
fn check_forces(choice: Setup, day: Day) {
  samples = fly(choice, day).samples
  off_rail = samples.find_where(it => it.body.position.length() >= 1.0) else return
  for i in off_rail + 1..samples.size {
    (from, to) = (samples[i - 1], samples[i])
    if to.height() == 0.0 { return }

    mass = 0.12 + from.bottle.milliliters() / 1000.0
    opened = ((from.seconds() - F64(choice.timer) / 10.0) / 0.5).clamp(0.0, 1.0)
    air = (from.body.velocity + to.body.velocity) / 2.0 - Vector { x: day.wind_at(from.height()) }
    drag = air * (air.length() * (0.00085 + 0.05 * opened))
    thrust = Vector.leaning(from.body.velocity.lean()) * jet_newtons(from, to)
    expected = (thrust - drag) / mass - Vector { y: 9.81 }
    found = (to.body.velocity - from.body.velocity) / (to.seconds() - from.seconds())
    expect (found - expected).length() < 0.5 + 0.05 * drag.length() / mass
  }
}

test "off the rail, only thrust, gravity and the air move the rocket" (choice: Setup, day: Day) {
  check_forces(choice, day)
}

// Generated launches seldom land near the stand, and some tilt here does on every day.
test "only thrust, gravity and the air move the rocket at every tilt, wherever it lands" {
  day = each(Day.all)
  for (water, strokes, timer) in [(400, 12, 20), (800, 20, 32), (1500, 11, 17), (1000, 40, 68)] {
    for tilt in -setup.max_tilt..=setup.max_tilt {
      check_forces(Setup { water, strokes, tilt, timer }, day)
    }
  }
}

// The rail has no drag, so this is exact but for a jet's being rounded to whole microliters.
fn check_rail(choice: Setup, day: Day) {
  samples = fly(choice, day).samples
  for i in 1..samples.size {
    (from, to) = (samples[i - 1], samples[i])
    if not from.body.is_on_rail or to.height() == 0.0 { return }

    mass = 0.12 + from.bottle.milliliters() / 1000.0
    nose = Vector.leaning(F64(choice.tilt).to_radians())
    expected = nose * (jet_newtons(from, to) / mass - 9.81 * nose.y)
    found = (to.body.velocity - from.body.velocity) / (to.seconds() - from.seconds())
    expect (found - expected).length() < 0.02 / mass
  }
}

test "every fill is pushed by just the water that leaves it, on the rail and off it" {
  strokes = each(8, 23, 40)
  for water in 0..=setup.max_water {
    choice = Setup { water, strokes, tilt: 0, timer: 70 }
    check_rail(choice, :monday)
    check_forces(choice, :monday)
  }
}

test "a rocket that's drifting as it lands comes down beyond its last place in the air" {
  (tilt, meters, within) = each((28, 25.04, 0.005), (27, 24.8, 0.05))
  flight = fly(Setup { water: 150, strokes: 23, tilt, timer: 11 }, :friday)
  expect flight.landing_x().is_near(meters, within)
}

// Takes the step after this sample again with the ground out of the way, and closes in on the place
// where it passes the ground's level.
fn where_path_meets_ground(from: Sample, ms: u8, choice: Setup, day: Day) -> F64 {
  up = Vector { y: 100.0 }
  raised = Body { ..from.body, position: from.body.position + up }
  around = Surroundings {
    kilograms: from.bottle.kilograms(),
    wind: day.wind_at(from.height()),
    canopy: canopy(choice, from.ms),
  }

  through = motion.moved(raised, from.bottle.mean_thrust(ms), around, F64(ms) / 1000.0)
  var above = from.body.position, below = through.position - up
  for _ in 0..50 {
    middle = (above + below) / 2.0
    if middle.y > 0.0 { above = middle } else { below = middle }
  }

  above.x
}

// Returns how far from the stand the rocket's path meets the ground.
fn check_landing(choice: Setup, day: Day) -> F64 {
  attempt = survey.Survey.after(day, [choice]).attempts[0]
  landing = attempt.flight.landing()
  last = attempt.flight.samples.last_where(it => it.height() > 0.0)
  x = last.map(it => where_path_meets_ground(it, u8(landing.ms - it.ms), choice, day)) else 0.0
  expect landing.body.position.x.is_near(x, 1e-9)
  expect attempt.kept == if x.abs() <= 25.0 { attempt.taken } else { [] }
  x.abs()
}

test "a rocket lands where its path meets the ground, and that decides its readings" (
  choice: Setup,
  day: Day,
) {
  _ = check_landing(choice, day)
}

// Generated launches seldom land within a step of the fence.
test "a rocket lands where its path meets the ground, just inside the fence and just outside it" {
  day = each(Day.all)
  var distances = List<F64>()
  for strokes in 8..=setup.max_strokes {
    for tilt in -setup.max_tilt..=setup.max_tilt {
      distances.push(check_landing(Setup { water: 500, strokes, tilt, timer: 22 }, day))
    }
  }

  expect distances.any(it => 24.9 < it <= 25.0) and distances.any(it => 25.0 < it < 25.1)
}
