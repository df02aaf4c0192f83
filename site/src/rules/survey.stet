// One day's work: the flights so far, the readings that they brought back and the strokes left.
import ./flight { Flight }
import ./logger { Reading }
import ./setup { Setup }
import ./weather { Day }

// The fence is this many meters from the stand, on each side.
pub const fence = 25.0

// Going round by the gate for a rocket takes this many strokes' worth of time from the pump.
pub const fetching_cost = 10

pub fn is_inside_fence(x: F64) -> Bool { x.abs() <= fence }

pub fn lands_inside(flown: Flight) -> Bool {
  claim result == (-25.0 <= flown.landing().body.position.x <= 25.0)

  // That's the place where it first came down.
  claim every at, sample in flown.samples {
    if flight.touches_down(flown.samples, at) {
      result == (-25.0 <= sample.body.position.x <= 25.0)
    }
  }

  is_inside_fence(flown.landing_x())
}

// A flight, every reading that it took, those of them that went into the notebook, and the strokes
// that were paid for fetching it from over the fence.
pub data Attempt { flight: Flight, taken: List<Reading>, kept: List<Reading>, fetching: Int }

pub type Survey {
  pub readonly day: Day,
  pub readonly strokes_left: Int,
  pub readonly attempts: List<Attempt>,
}
  // The allowance never goes negative, and every stroke is either left or was spent on a flight.
  claim @strokes_left >= 0
  claim @strokes_left + spent_on(@attempts) == @day.allowance
  // No flight pays for more than one fetching, and one that lands inside the fence pays for none.
  claim every attempt in @attempts {
    0 <= attempt.fetching <= 10 and if lands_inside(attempt.flight) { attempt.fetching == 0 }
  }
  // Each flight is the one that its settings always make on this day.
  claim every attempt in @attempts {
    identical(attempt.flight, flight.fly(attempt.flight.setup, @day))
  }
  // A reading is kept only for a height that was reached, on a flight that landed inside the fence.
  claim every attempt in @attempts {
    every reading in attempt.kept {
      logger.reaches(attempt.flight, reading.height) and lands_inside(attempt.flight)
    }
  }
  // It's one that the logger should have read, with the day's temperature and wind for its height.
  claim every attempt in @attempts {
    every reading in attempt.kept {
      logger.should_read(attempt.flight, @day, reading.height) and logger.is_true(reading, @day)
    }
  }
  // Whatever the logger should have read on a flight that landed inside the fence has been kept.
  claim every attempt in @attempts {
    every height: Int {
      if lands_inside(attempt.flight) and logger.should_read(attempt.flight, @day, height) {
        has_kept(@attempts, height)
      }
    }
  }

spec fn spent_on(attempts: [Attempt]) -> Int {
  attempts.sum(attempt => attempt.flight.setup.strokes + attempt.fetching)
}

spec fn has_kept(attempts: [Attempt], height: Int) -> Bool {
  any attempt in attempts {
    any reading in attempt.kept { reading.height == height }
  }
}

pub fn Survey.new(day: Day) -> Survey {
  claim result.day == day and result.attempts.is_empty()

  Survey { day, strokes_left: day.allowance, attempts: [] }
}

// The survey that these launches lead to. Any that it would have refused are left out. Only the
// last `liable` launches can be charged for fetching, and unless that's given, they all can.
pub fn Survey.after(day: Day, launches: [Setup], liable: Int = Int.max_value()) -> Survey {
  claim result.day == day
  claim if launches.is_empty() { result.attempts.is_empty() }
  claim if liable <= 0 {
    every attempt in result.attempts { attempt.fetching == 0 }
  }

  var survey = Survey(day)
  for index, setup in launches {
    _ = survey.launch(setup, is_liable: launches.size - index <= liable)
  }

  survey
}

// The survey as it would be after one more launch, for use in claims.
pub fn launched(take survey: Survey, setup: Setup) -> Survey {
  _ = survey.launch(setup)
  survey
}

// Flying the earlier launches and then one more is the same as flying them all from the start.
pub proof fn replays_in_order(day: Day, earlier: [Setup], all: [Setup], setup: Setup, liable: Int) {
  require all == earlier + [setup] and 0 <= liable <= earlier.size
  require Survey.after(day, earlier, liable) returns _
  require launched(Survey.after(day, earlier, liable), setup) returns _
  claim identical(
    Survey.after(day, all, liable + 1),
    launched(Survey.after(day, earlier, liable), setup),
  )

  prove every n in 0..earlier.size + 1 {
    identical(
      Survey.after.given(day, all, liable + 1).after(n).survey,
      Survey.after.given(day, earlier, liable).after(n).survey,
    )
  }
}

// Returns false if there aren't enough strokes left, or if there's nothing left to measure.
pub fn Survey.launch(edit self, setup: Setup, is_liable: Bool = true) -> Bool {
  claim result == (setup.strokes <= old @strokes_left and not old @is_complete())
  claim if not result { identical(self, old self) }

  // A flight over the fence costs 10 strokes more than its pumping, or all that's left.
  claim if result and @attempts.last() is some(latest) {
    cost = setup.strokes + if is_liable and not lands_inside(latest.flight) { 10 } else { 0 }
    @strokes_left == max(old @strokes_left - cost, 0)
  }

  // Nobody gains a score by a fetching that they couldn't pay for in full.
  claim if result and is_liable and @attempts.last() is some(latest) {
    lands_inside(latest.flight)
      or latest.fetching == 10
      or @strokes_left == 0 and not @is_complete()
  }

  // The strokes on show in mid-air are the same wherever it's going to land.
  claim if result { @strokes_left_in_air() == old @strokes_left - setup.strokes }

  // The flight that's added is the one that was set up, in this day's weather.
  claim @day == old @day
  claim if result {
    @attempts.last() is some(latest) and identical(latest.flight, flight.fly(setup, @day))
  }

  // What it's said to have logged is what its logger read.
  claim if result and @attempts.last() is some(latest) {
    identical(latest.taken, logger.readings(latest.flight, @day))
  }

  // Earlier flights and their readings are never lost.
  claim if result {
    identical(@attempts[..@attempts.size - 1], old @attempts[..])
  }

  // Every reading that comes back inside the fence is in the notebook afterward.
  claim if result and @attempts.last() is some(latest) and lands_inside(latest.flight) {
    every reading in latest.taken { @has_reading(reading.height) }
  }

  if setup.strokes > @strokes_left or @is_complete() { return false }
  flown = flight.fly(setup, @day)
  taken = logger.readings(flown, @day)
  kept = taken.filter(reading => lands_inside(flown) and not @has_reading(reading.height))
  due = if is_liable and not lands_inside(flown) { fetching_cost } else { 0 }

  // The allowance never goes negative, and refusing the launch would give its landing away.
  fetching = min(due, @strokes_left - setup.strokes)
  @strokes_left -= setup.strokes + fetching
  @attempts.push(Attempt { flight: flown, taken, kept, fetching })
  true
}

// The strokes that were left before the latest flight came down.
pub fn Survey.strokes_left_in_air(self) -> Int {
  @strokes_left + (@attempts.last()?.fetching else 0)
}

// Whether one and the same flight reached this wanted height, passed it with its logger running
// and landed inside the fence.
pub spec fn Survey.has_earned(self, height: Int) -> Bool {
  any attempt in @attempts {
    logger.reaches(attempt.flight, height)
      and logger.should_read(attempt.flight, @day, height)
      and lands_inside(attempt.flight)
  }
}

pub fn Survey.has_reading(self, height: Int) -> Bool {
  claim result == @has_earned(height)

  @attempts.any(attempt => attempt.kept.any(reading => reading.height == height))
}

// The notebook, from the lowest reading up.
pub fn Survey.readings(self) -> List<Reading> {
  claim every height: Int {
    @has_earned(height) == any reading in result { reading.height == height }
  }

  claim every reading in result { logger.is_true(reading, @day) }

  kept_readings(@attempts)
}

// What these flights brought back, from the lowest reading up.
pub fn kept_readings(attempts: [Attempt]) -> List<Reading> {
  claim every attempt in attempts {
    every reading in attempt.kept {
      any it in result { identical(it, reading) }
    }
  }

  claim every reading in result {
    any attempt in attempts {
      any it in attempt.kept { identical(it, reading) }
    }
  }

  attempts.flat_map(attempt => attempt.kept).sorted_by(reading => reading.height)
}

pub fn Survey.missing_heights(self) -> List<Int> {
  @day.wanted_heights().filter(height => not @has_reading(height))
}

pub fn Survey.is_complete(self) -> Bool {
  claim result == every height: Int {
    if @day.wants(height) { @has_earned(height) }
  }

  @missing_heights().is_empty()
}

pub fn Survey.strokes_used(self) -> Int {
  claim result == spent_on(@attempts)

  @day.allowance - @strokes_left
}
