// A whole flight, worked out in advance from the launch to the landing.
import ./bottle { Bottle }
import ./motion { Body, Surroundings }
import ./setup { Setup }
import ./weather { Day, Wind }

// The water is gone in a moment, so it needs finer steps than the rest of the flight.
const thrust_step_ms = 2
const coast_step_ms = 20

const unfolding_ms = 500.0

// The rocket at one moment, this many milliseconds after the launch.
pub data Sample { ms: Int, body: Body, bottle: Bottle }

pub fn Sample.height(self) -> F64 { @body.position.y }

pub fn Sample.seconds(self) -> F64 { F64(@ms) / 1000.0 }

pub type Flight { pub readonly setup: Setup, pub readonly samples: List<Sample> }
  // A flight ends on the ground, after its water or its pressure has run out.
  claim @samples.last() is some(last) and last.height() == 0.0 and last.bottle.is_spent()
  // It starts with the water that was poured and the strokes that were paid for, and gains no more.
  claim @samples[0].bottle == Bottle.pumped(@setup.water, @setup.strokes)
  claim only_drains(@samples)
  // Thrust that has ended never starts again.
  claim has_no_second_burn(@samples)
  // A rocket that comes down stays where it fell, even if it's still thrusting.
  claim stays_where_it_fell(@samples)
  // Time moves forward from the launch, with a sample at each tenth of a second, so no step
  // straddles the start or the end of the logging.
  claim keeps_time(@samples)

spec fn only_drains(samples: [Sample]) -> Bool {
  every i in 1..samples.size {
    (from, to) = (samples[i - 1].bottle, samples[i].bottle)
    to.water <= from.water and to.pressure <= from.pressure
  }
}

spec fn has_no_second_burn(samples: [Sample]) -> Bool {
  every later in 0..samples.size {
    every earlier in 0..later {
      if samples[earlier].bottle.thrust() == 0 { samples[later].bottle.thrust() == 0 }
    }
  }
}

// Whether the rocket is in the air at the sample before this one, and on the ground at this one.
pub spec fn touches_down(samples: [Sample], at: Int) -> Bool {
  0 < at < samples.size and samples[at - 1].height() != 0.0 and samples[at].height() == 0.0
}

spec fn stays_where_it_fell(samples: [Sample]) -> Bool {
  every later in 0..samples.size {
    every fell in 0..later {
      if touches_down(samples, fell) { identical(samples[later].body, samples[fell].body) }
    }
  }
}

spec fn keeps_time(samples: [Sample]) -> Bool {
  samples.size > 0 and samples[0].ms == 0 and every i in 1..samples.size {
    0 <= samples[i - 1].ms < samples[i].ms <= (samples[i - 1].ms / 100 + 1) * 100
  }
}

pub fn fly(setup: Setup, day: Day) -> Flight {
  claim result.setup == setup

  fly_in(setup, day.wind())
}

pub fn fly_in(setup: Setup, wind: Wind) -> Flight {
  claim result.setup == setup

  var now = on_stand(setup)
  var samples: List<Sample> = [now]
  var has_fallen = false
  while not (now.bottle.is_spent() and now.body.is_on_ground()) {
    invariant samples.last() is some(last) and identical(last, now)
    invariant keeps_time(samples) and now.ms >= 0 and now.ms % thrust_step_ms == 0

    // A spent bottle stays as it is, so no step can add a second burn.
    invariant has_no_second_burn(samples)

    // Once the rocket has fallen, the steps only drain its bottle.
    invariant has_fallen == any at in 0..samples.size { touches_down(samples, at) }

    var next = step(now, setup, wind.at(now.height()))
    if has_fallen { next.body = now.body }
    if next.body.is_on_ground() and not now.body.is_on_ground() { has_fallen = true }
    now = next
    samples.push(now)
  }

  Flight { setup, samples }
}

// A flight is the same in any wind that's the same at the heights that it goes through.
pub proof fn only_feels_its_own_heights(setup: Setup, wind: Wind, other: Wind) {
  require fly_in(setup, wind) returns _
  require fly_in(setup, other) returns _
  require every sample in fly_in(setup, wind).samples {
    identical(wind.at(sample.height()), other.at(sample.height()))
  }

  claim identical(fly_in(setup, wind), fly_in(setup, other))

  spec passes = fly_in.given(setup, wind).passes()
  prove every n in 0..=passes {
    fly_in.given(setup, wind).after(n).samples.size == n + 1 and every i in 0..=n {
      identical(
        fly_in.given(setup, wind).after(n).samples[i],
        fly_in.given(setup, wind).after(i).now,
      )
    }
  }

  prove every n in 0..=passes {
    identical(fly_in(setup, wind).samples[n], fly_in.given(setup, wind).after(n).now)
  }

  prove every n in 0..=passes {
    fly_in.given(setup, other).reaches(n)
      and identical(fly_in.given(setup, wind).after(n).now, fly_in.given(setup, other).after(n).now)
      and identical(
        fly_in.given(setup, wind).after(n).samples,
        fly_in.given(setup, other).after(n).samples,
      )
      and fly_in.given(setup, wind).after(n).has_fallen
        == fly_in.given(setup, other).after(n).has_fallen
  }

  prove fly_in.given(setup, other).passes() == passes
}

pub fn on_stand(setup: Setup) -> Sample {
  body = Body { lean: F64(setup.tilt).to_radians() }
  Sample { ms: 0, body, bottle: Bottle.pumped(setup.water, setup.strokes) }
}

fn step(now: Sample, setup: Setup, wind: F64) -> Sample {
  // The rocket is pushed exactly while the bottle has both water and pressure.
  claim before motion.moved(_, push, _, _) {
    (push != 0) == (now.bottle.water > 0 and now.bottle.pressure > 0)
  }

  // No water that isn't there gives any push, however much was poured.
  claim before motion.moved(_, push, _, seconds) {
    push == 0
      or now.bottle.pays_for(push, thrust_step_ms) and seconds == F64(thrust_step_ms) / 1000.0
  }

  claim result.bottle == now.bottle.drained(thrust_step_ms)

  // Coasting steps end on round times, so that one of them falls exactly on the timer.
  ms = if now.bottle.is_spent() { coast_step_ms - now.ms % coast_step_ms } else { thrust_step_ms }
  around = Surroundings { kilograms: now.bottle.kilograms(), wind, canopy: canopy(setup, now.ms) }

  body = motion.moved(now.body, now.bottle.mean_thrust(u8(ms)), around, F64(ms) / 1000.0)
  Sample { ms: now.ms + ms, body, bottle: now.bottle.drained(u8(ms)) }
}

// How far the parachute has opened, from 0 to 1.
pub fn canopy(setup: Setup, ms: Int) -> F64 {
  (F64(ms - setup.timer_ms()) / unfolding_ms).clamp(0.0, 1.0)
}

// The first moment at which the rocket is both on the ground and out of thrust.
pub fn Flight.end(self) -> read Sample {
  claim result.height() == 0.0 and @samples.last() is some(last) and identical(result, last)

  @samples[@samples.size - 1]
}

// A rocket that never lifts off counts as landing when its flight ends.
pub fn Flight.landing(self) -> read Sample {
  claim result.height() == 0.0 and identical(result.body, @end().body)

  // It's the moment at which the rocket comes down, even if its thrust goes on.
  claim every at, sample in @samples {
    if touches_down(@samples, at) { identical(result, sample) }
  }

  for at in 1..@samples.size {
    if @samples[at].body.is_on_ground() and not @samples[at - 1].body.is_on_ground() {
      return @samples[at]
    }
  }

  @end()
}

// How many meters to the right of the stand it came down.
pub fn Flight.landing_x(self) -> F64 { @landing().body.position.x }

pub fn Flight.peak(self) -> Sample {
  claim any sample in @samples { identical(sample, result) }
  claim every sample in @samples { not (sample.height() > result.height()) }

  @samples.max_by(sample => sample.height()) else panic("a flight has samples")
}

// The first moment at which there's no thrust.
pub fn Flight.burnout(self) -> Sample {
  claim any at, sample in @samples {
    identical(sample, result)
      and sample.bottle.thrust() == 0
      and every earlier in 0..at { @samples[earlier].bottle.thrust() > 0 }
  }

  @samples.first_where(sample => sample.bottle.is_spent()) else panic("a flight ends spent")
}

// The latest sample at or before this time.
pub fn Flight.at(self, ms: Int) -> read Sample {
  @samples[max(@samples.partition_point(sample => sample.ms <= ms) - 1, 0)]
}
