// How a flight is shown: the pumping, the thrust in slow motion, the coast and the logging at their
// true speed, and then the long drift down in fast forward.
import ./flight { Flight, Sample }
import ./logger
import ./setup { Setup }

const slow_motion = 3.0
const fast_forward = 3.0
const longest_slow_motion_ms = 1800.0
const ms_per_stroke = 110.0
const longest_pumping_ms = 1600.0
const rest_ms = 500.0

// The pump's handle is shown going down once for this many strokes, or it would be a blur.
pub const strokes_per_push = 3.0

// A point in the show: some strokes into the pumping, or some milliseconds into the flight.
pub type Cue = pumping(strokes: F64) | flying(ms: Int)

// Returns none once the show is over.
pub fn cue_at(flown: Flight, elapsed_ms: F64) -> Cue? {
  strokes = F64(flown.setup.strokes)
  pumping_ms = min(strokes * ms_per_stroke, longest_pumping_ms)
  if elapsed_ms < pumping_ms { return :pumping(strokes * elapsed_ms / pumping_ms) }

  var remaining = elapsed_ms - pumping_ms, from = 0
  for (to, speed) in speeds(flown) {
    length = F64(to - from) / speed
    if remaining < length { return :flying(from + (remaining * speed).to_int_clamped()) }
    remaining -= length
    from = to
  }

  if remaining < rest_ms { :flying(flown.end().ms) } else { none }
}

// When each part of the flight ends, and how fast it's played.
fn speeds(flown: Flight) -> [(Int, F64); 3] {
  burnout = flown.burnout().ms
  end = flown.end().ms
  logged = (flown.setup.timer_ms() + logger.logging_ms).clamp(burnout, end)
  slow = (F64(burnout) / longest_slow_motion_ms).clamp(1.0 / slow_motion, 1.0)
  [(burnout, slow), (logged, 1.0), (end, fast_forward)]
}

// How much of the flight has been seen at this cue. With no cue, that's all of it.
pub fn seen_ms(flown: Flight, cue: Cue?) -> Int {
  match cue {
    some(:pumping(_)) => -1
    some(:flying(ms)) => ms
    none => flown.end().ms
  }
}

pub type Phase = thrust | coast | logging | drift

pub fn phase(setup: Setup, sample: Sample) -> Phase {
  if logger.is_logging(setup, sample.ms) { return :logging }
  if not sample.bottle.is_spent() { return :thrust }
  if sample.ms < setup.timer_ms() { :coast } else { :drift }
}

// A part of a line that's all in one phase.
pub data Stretch { phase: Phase, points: List<(F64, F64)> }

// The flight so far as a line. Each stretch starts at the point where the one before it ends.
pub fn stretches(flown: Flight, until_ms: Int, point: fn(Sample) -> (F64, F64)) -> List<Stretch> {
  var line = List<Stretch>()
  for sample in flown.samples {
    if sample.ms > until_ms { break }
    now = phase(flown.setup, sample)
    if edit line.last() is some(latest) {
      latest.points.push(point(sample))
      if latest.phase == now { continue }
    }

    line.push(Stretch { phase: now, points: [point(sample)] })
  }

  line
}
