// The thermometer is packed under the parachute, so it's only out in the air once that opens. Its
// logger then runs for a few seconds, and takes a reading at each wanted height that it passes.
import ./flight { Flight, Sample }
import ./setup { Setup }
import ./weather { Day }

pub const logging_ms = 4000

// The wind is in meters a second toward the right.
pub data Reading { height: Int, celsius: F64, wind: F64, ms: Int }

pub fn is_logging(setup: Setup, ms: Int) -> Bool {
  setup.timer_ms() <= ms <= setup.timer_ms() + logging_ms
}

pub spec fn reaches(flight: Flight, height: Int) -> Bool {
  any sample in flight.samples { sample.body.position.y >= F64(height) }
}

// Whether the step that ends at this sample goes past the height, up or down, and any part of that
// step is in the 4 seconds after the parachute opens.
spec fn is_passing(flight: Flight, height: Int, at: Int) -> Bool {
  (from, to) = (flight.samples[at - 1], flight.samples[at])
  opening_ms = flight.setup.timer * 100
  goes_up = from.height() < F64(height) and to.height() >= F64(height)
  goes_down = from.height() >= F64(height) and to.height() < F64(height)
  (goes_up or goes_down) and to.ms > opening_ms and from.ms < opening_ms + 4000
}

pub spec fn should_read(flight: Flight, day: Day, height: Int) -> Bool {
  day.wants(height) and any at in 1..flight.samples.size { is_passing(flight, height, at) }
}

pub spec fn is_true(reading: Reading, day: Day) -> Bool {
  identical(reading.celsius, day.temperature_at(F64(reading.height)))
    and identical(reading.wind, day.wind_at(F64(reading.height)))
}

pub fn readings(flight: Flight, day: Day) -> List<Reading> {
  // Each wanted height that's passed in the logger's 4 seconds is read, and no other is.
  claim every height: Int {
    should_read(flight, day, height) == any reading in result { reading.height == height }
  }

  claim every reading in result { reaches(flight, reading.height) }
  claim every reading in result { is_true(reading, day) }
  claim every reading in result { 0 < reading.ms - flight.setup.timer * 100 <= 4000 }

  // The readings come from the lowest up, so no height is there twice.
  claim every later in 0..result.size {
    every earlier in 0..later { result[earlier].height < result[later].height }
  }

  var taken = List<Reading>()
  wanted = day.wanted_heights()
  for done, height in wanted {
    invariant every reading in taken { reading.height <= done * weather.spacing }
    invariant every i in 0..done {
      if should_read(flight, day, wanted[i]) {
        any reading in taken { reading.height == wanted[i] }
      }
    }

    ms = time_of_passing(flight, height) else continue
    (celsius, wind) = (day.temperature_at(F64(height)), day.wind_at(F64(height)))
    taken.push(Reading { height, celsius, wind, ms })
  }

  taken
}

// When the rocket first passes this height, going up or down, with its logger running.
fn time_of_passing(flight: Flight, height: Int) -> Int? {
  claim (result is not none) == any at in 1..flight.samples.size { is_passing(flight, height, at) }
  claim if result is some(ms) {
    reaches(flight, height) and is_logging(flight.setup, ms) and ms > flight.setup.timer_ms()
  }

  for i in 1..flight.samples.size {
    from = flight.samples[i - 1]
    to = flight.samples[i]
    is_logged = is_logging(flight.setup, from.ms) and is_logging(flight.setup, to.ms)
    if is_logged and passes(from, to, F64(height)) { return to.ms }
  }

  none
}

fn passes(from: Sample, to: Sample, height: F64) -> Bool {
  from.height() < height <= to.height() or to.height() < height <= from.height()
}

// The lowest and the highest that the logger ran at, or none if the rocket landed before it began.
pub fn span(flight: Flight) -> (F64, F64)? {
  claim if flight.landing().ms <= flight.setup.timer * 100 { result is none }

  if flight.landing().ms <= flight.setup.timer_ms() { return none }
  logged = flight.samples.filter(sample => is_logging(flight.setup, sample.ms))
  heights = logged.map(sample => sample.height())
  (try heights.min(), try heights.max())
}
