// The thermometer is packed under the parachute, so it's only out in the air once that opens. Its
// logger then runs for a few seconds, and takes a reading at each wanted height that it passes.
import ./flight { Flight, Sample }
import ./setup { Setup }
import ./weather { Day }

pub const logging_ms = 4000

pub data Reading { height: Int, celsius: F64, ms: Int }

pub fn is_logging(setup: Setup, ms: Int) -> Bool {
  setup.timer_ms() <= ms <= setup.timer_ms() + logging_ms
}

pub spec fn reaches(flight: Flight, height: Int) -> Bool {
  any sample in flight.samples { sample.height() >= F64(height) }
}

// The readings come from the lowest up.
pub fn readings(flight: Flight, day: Day) -> List<Reading> {
  claim every reading in result { reaches(flight, reading.height) }

  var taken = List<Reading>()
  for height in day.wanted_heights() {
    ms = time_of_passing(flight, height) else continue
    taken.push(Reading { height, celsius: day.temperature_at(F64(height)), ms })
  }

  taken
}

// When the rocket first passes this height, going up or down, with its logger running.
fn time_of_passing(flight: Flight, height: Int) -> Int? {
  claim if result is not none { reaches(flight, height) }

  for i in 1..flight.samples.size {
    from = flight.samples[i - 1]
    to = flight.samples[i]
    is_logged = is_logging(flight.setup, from.ms) and is_logging(flight.setup, to.ms)
    if is_logged and passes(from, to, F64(height)) { return to.ms }
  }

  none
}

fn passes(from: Sample, to: Sample, height: F64) -> Bool {
  from.height() < height <= to.height() or to.height() < height <= from.height()
}

// The lowest and the highest that the logger ran at, or none if the rocket landed before it began.
pub fn span(flight: Flight) -> (F64, F64)? {
  logged = flight.samples.filter(sample => is_logging(flight.setup, sample.ms))
  heights = logged.map(sample => sample.height())
  (try heights.min(), try heights.max())
}
